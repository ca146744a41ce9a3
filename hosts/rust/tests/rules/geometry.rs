//! Measures outlines and sides, in other ways than the library does, so that they share no slips.

use stet_squaring::{Features, Point};

pub type Side = (Point, Point);

pub fn place_list(indexes: &[usize], points: &[Point]) -> Vec<Point> {
    indexes.iter().map(|&i| points[i]).collect()
}

/// Returns the indexes of an outline's corners, without those that were clicked twice.
pub fn corners(outline: &[usize], traced: &[Point]) -> Vec<usize> {
    let next = |i: usize| outline[(i + 1) % outline.len()];
    (0..outline.len()).filter(|&i| traced[outline[i]] != traced[next(i)]).map(next).collect()
}

pub fn index_pairs(ring: &[usize]) -> impl Iterator<Item = (usize, usize)> + '_ {
    (0..ring.len()).map(|i| (ring[i], ring[(i + 1) % ring.len()]))
}

/// Returns the ends of each building's walls in turn, and then those of the paths' sides. A path
/// with only one point has a side from that point to itself.
pub fn all_sides(rings: &[Vec<usize>], paths: &[Vec<usize>]) -> Vec<(usize, usize)> {
    let walls = rings.iter().flat_map(|ring| index_pairs(ring));
    let steps = paths.iter().flat_map(|path| path.windows(2).map(|pair| (pair[0], pair[1])));
    let dots = paths.iter().filter(|path| path.len() == 1).map(|path| (path[0], path[0]));
    walls.chain(steps).chain(dots).collect()
}

/// Returns the angle to the left of an outline at each corner, from 0 to 360 degrees.
pub fn angles(ring: &[Point]) -> Vec<f64> {
    let heading = |a: Point, b: Point| ((b.y - a.y) as f64).atan2((b.x - a.x) as f64).to_degrees();
    let n = ring.len();
    let angle = |i| heading(ring[i], ring[(i + n - 1) % n]) - heading(ring[i], ring[(i + 1) % n]);
    (0..n).map(|i| angle(i).rem_euclid(360.0)).collect()
}

pub fn off_square(angle: f64) -> f64 {
    [90.0, 180.0, 270.0].map(|meant| (angle - meant).abs()).into_iter().fold(360.0, f64::min)
}

pub fn is_near_right_angle(angle: f64, tolerance: f64) -> bool {
    (angle % 180.0 - 90.0).abs() < tolerance - 1e-9
}

pub fn is_square(outline: &[usize], points: &[Point]) -> bool {
    angles(&place_list(outline, points)).into_iter().all(|angle| off_square(angle) < 0.1)
}

/// Returns how many degrees a map's corners are from square or straight in all, even odd ones.
pub fn total_off_square(map: &Features, points: &[Point]) -> f64 {
    let outlines = map.buildings.iter();
    outlines.flat_map(|outline| angles(&place_list(outline, points))).map(off_square).sum()
}

/// Adds up the strips under an outline's walls, where the library adds up triangles.
pub fn area(ring: &[usize], points: &[Point]) -> f64 {
    let strip = |(a, b): Side| i128::from(a.x - b.x) * i128::from(a.y + b.y);
    index_pairs(ring).map(|(a, b)| strip((points[a], points[b]))).sum::<i128>().abs() as f64 / 2.0
}

#[derive(Debug, PartialEq, PartialOrd)]
pub enum Meeting {
    Apart,
    AtAnEnd,
    Along,
    Through,
}

/// Solves a + s(b - a) = c + t(d - c), where the library compares orientations.
pub fn meeting((a, b): Side, (c, d): Side) -> Meeting {
    let minus = |p: Point, q: Point| (i128::from(p.x - q.x), i128::from(p.y - q.y));
    let cross = |u: (i128, i128), v: (i128, i128)| u.0 * v.1 - u.1 * v.0;
    let (u, v, w) = (minus(b, a), minus(d, c), minus(c, a));
    let (whole, s, t) = (cross(u, v), cross(w, v), cross(w, u));
    if whole == 0 {
        let (start, end) = (a.min(b).max(c.min(d)), a.max(b).min(c.max(d)));
        return match (s == 0 && t == 0 && start <= end, start == end) {
            (false, _) => Meeting::Apart,
            (true, true) => Meeting::AtAnEnd,
            (true, false) => Meeting::Along,
        };
    }

    let (s, t, whole) = (s * whole.signum(), t * whole.signum(), whole.abs());
    if s.min(t) > 0 && s.max(t) < whole {
        Meeting::Through
    } else if s.min(t) >= 0 && s.max(t) <= whole {
        Meeting::AtAnEnd
    } else {
        Meeting::Apart
    }
}

/// Returns how far a point is from the nearest point of a side. The library's test has no floats.
pub fn distance(point: Point, (a, b): Side) -> f64 {
    let minus = |p: Point, q: Point| ((p.x - q.x) as f64, (p.y - q.y) as f64);
    let (u, w) = (minus(b, a), minus(point, a));
    let share = if a == b { 0.0 } else { (u.0 * w.0 + u.1 * w.1) / (u.0 * u.0 + u.1 * u.1) };
    let share = share.clamp(0.0, 1.0);
    (w.0 - share * u.0).hypot(w.1 - share * u.1)
}

pub fn farthest_move(points: &[usize], traced: &[Point], now: &[Point]) -> f64 {
    points.iter().map(|&i| distance(traced[i], (now[i], now[i]))).fold(0.0, f64::max)
}

/// Returns the shortest distance between two outlines, rounded down, or None if one is empty.
pub fn gap(one: &[usize], other: &[usize], points: &[Point]) -> Option<i64> {
    let between = |a: Side, b: Side| match meeting(a, b) {
        Meeting::Apart => [(a.0, b), (a.1, b), (b.0, a), (b.1, a)]
            .map(|(end, side)| (distance(end, side) + 1e-9) as i64),
        _ => [0; 4],
    };
    let side = |(a, b): (usize, usize)| (points[a], points[b]);
    let from = |a| index_pairs(other).flat_map(move |b| between(side(a), side(b)));
    index_pairs(one).flat_map(from).min()
}

/// Returns whether a ring goes around a point an odd number of times. The point isn't on it.
pub fn is_inside(point: Point, ring: &[usize], points: &[Point]) -> bool {
    let bearing = |p: Point| ((p.y - point.y) as f64).atan2((p.x - point.x) as f64).to_degrees();
    let sweep = |(a, b)| (bearing(points[b]) - bearing(points[a]) + 540.0) % 360.0 - 180.0;
    (index_pairs(ring).map(sweep).sum::<f64>() / 360.0).round() % 2.0 != 0.0
}

/// Returns how many times a ring goes counterclockwise around the places just to each hand of a
/// wall, between each two corners that are on it.
pub fn windings_beside((a, b): Side, ring: &[Point]) -> Vec<i64> {
    let is_on = |&p: &Point| meeting((a, b), (p, p)) != Meeting::Apart;
    let mut stops: Vec<_> = ring.iter().copied().filter(is_on).collect();
    stops.sort();
    stops.dedup();

    let from_a = |p: Point| ((p.x - a.x) as f64, (p.y - a.y) as f64);
    let winding = |x: f64, y: f64| {
        let corner = |i: usize| from_a(ring[i % ring.len()]);
        let bearing = |i: usize| (corner(i).1 - y).atan2(corner(i).0 - x).to_degrees();
        let sweep = |i: usize| (bearing(i + 1) - bearing(i) + 540.0) % 360.0 - 180.0;
        ((0..ring.len()).map(sweep).sum::<f64>() / 360.0).round() as i64
    };
    let beside = |pair: &[Point]| {
        let (p, q, wall) = (from_a(pair[0]), from_a(pair[1]), from_a(b));
        let (x, y) = ((p.0 + q.0) / 2.0, (p.1 + q.1) / 2.0);
        [1e-8, -1e-8].map(|step| winding(x - step * wall.1, y + step * wall.0))
    };
    stops.windows(2).flat_map(beside).collect()
}
