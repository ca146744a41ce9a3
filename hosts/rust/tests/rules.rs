//! Checks the rules in NOTES.md on many maps, slowly, and with none of the library's geometry.

use editor::sample::{Dice, Snap, Tracer};
use editor::Editor;
use std::collections::BTreeSet;
use stet_squaring::{
    square, Feature, Features, NarrowGap, Options, PathWidth, Point, Reason, Report,
};

type Side = (Point, Point);

fn place_list(indexes: &[usize], points: &[Point]) -> Vec<Point> {
    indexes.iter().map(|&i| points[i]).collect()
}

/// Returns the indexes of an outline's corners, without those that were clicked twice.
fn corners(outline: &[usize], traced: &[Point]) -> Vec<usize> {
    let next = |i: usize| outline[(i + 1) % outline.len()];
    (0..outline.len()).filter(|&i| traced[outline[i]] != traced[next(i)]).map(next).collect()
}

fn index_pairs(ring: &[usize]) -> impl Iterator<Item = (usize, usize)> + '_ {
    (0..ring.len()).map(|i| (ring[i], ring[(i + 1) % ring.len()]))
}

/// Returns the ends of each building's walls in turn, and then those of the paths' sides. A path
/// with only one point has a side from that point to itself.
fn all_sides(rings: &[Vec<usize>], paths: &[Vec<usize>]) -> Vec<(usize, usize)> {
    let walls = rings.iter().flat_map(|ring| index_pairs(ring));
    let steps = paths.iter().flat_map(|path| path.windows(2).map(|pair| (pair[0], pair[1])));
    let dots = paths.iter().filter(|path| path.len() == 1).map(|path| (path[0], path[0]));
    walls.chain(steps).chain(dots).collect()
}

/// Returns the angle to the left of an outline at each corner, from 0 to 360 degrees.
fn angles(ring: &[Point]) -> Vec<f64> {
    let heading = |a: Point, b: Point| ((b.y - a.y) as f64).atan2((b.x - a.x) as f64).to_degrees();
    let n = ring.len();
    let angle = |i| heading(ring[i], ring[(i + n - 1) % n]) - heading(ring[i], ring[(i + 1) % n]);
    (0..n).map(|i| angle(i).rem_euclid(360.0)).collect()
}

/// Adds up the strips under an outline's walls, where the library adds up triangles.
fn area(ring: &[usize], points: &[Point]) -> f64 {
    let strip = |(a, b): Side| i128::from(a.x - b.x) * i128::from(a.y + b.y);
    index_pairs(ring).map(|(a, b)| strip((points[a], points[b]))).sum::<i128>().abs() as f64 / 2.0
}

fn off_square(angle: f64) -> f64 {
    [90.0, 180.0, 270.0].map(|meant| (angle - meant).abs()).into_iter().fold(360.0, f64::min)
}

/// Returns how many degrees a map's corners are from square or straight in all, even odd ones.
fn total_off_square(map: &Features, points: &[Point]) -> f64 {
    let outlines = map.buildings.iter();
    outlines.flat_map(|outline| angles(&place_list(outline, points))).map(off_square).sum()
}

fn is_near_right_angle(angle: f64, tolerance: f64) -> bool {
    (angle % 180.0 - 90.0).abs() < tolerance - 1e-9
}

/// Returns whether a corner is part of a curve, as NOTES.md describes one.
fn is_in_curve(angles: &[f64], corner: usize, tolerance: f64) -> bool {
    let n = angles.len();
    let turn = |i: usize| 180.0 - angles[i % n];
    if (0..n).all(|i| turn(i).abs() < 60.0) {
        return true;
    }

    let is_gentle = |i: &usize| turn(*i).abs() < 40.0;
    let Some(first) = (0..=corner + n).rev().take_while(is_gentle).last() else { return false };
    let mut headings = vec![0.0];
    for i in (first..).take_while(is_gentle) {
        headings.push(headings[headings.len() - 1] + turn(i));
    }
    let differ = |a: &f64| headings.iter().any(|b| a - b > 2.0 * tolerance + 1e-9);
    headings.len() > 3 && headings.iter().any(differ)
}

#[derive(Debug, PartialEq, PartialOrd)]
enum Meeting {
    Apart,
    AtAnEnd,
    Along,
    Through,
}

/// Solves a + s(b - a) = c + t(d - c), where the library compares orientations.
fn meeting((a, b): Side, (c, d): Side) -> Meeting {
    let minus = |p: Point, q: Point| (i128::from(p.x - q.x), i128::from(p.y - q.y));
    let cross = |u: (i128, i128), v: (i128, i128)| u.0 * v.1 - u.1 * v.0;
    let (u, v, w) = (minus(b, a), minus(d, c), minus(c, a));
    let (whole, s, t) = (cross(u, v), cross(w, v), cross(w, u));
    if whole == 0 {
        let (start, end) = (a.min(b).max(c.min(d)), a.max(b).min(c.max(d)));
        return match (s == 0 && t == 0 && start <= end, start == end) {
            (false, _) => Meeting::Apart,
            (true, true) => Meeting::AtAnEnd,
            (true, false) => Meeting::Along,
        };
    }

    let (s, t, whole) = (s * whole.signum(), t * whole.signum(), whole.abs());
    if s.min(t) > 0 && s.max(t) < whole {
        Meeting::Through
    } else if s.min(t) >= 0 && s.max(t) <= whole {
        Meeting::AtAnEnd
    } else {
        Meeting::Apart
    }
}

/// Returns how far a point is from the nearest point of a side. The library's test has no floats.
fn distance(point: Point, (a, b): Side) -> f64 {
    let minus = |p: Point, q: Point| ((p.x - q.x) as f64, (p.y - q.y) as f64);
    let (u, w) = (minus(b, a), minus(point, a));
    let share = if a == b { 0.0 } else { (u.0 * w.0 + u.1 * w.1) / (u.0 * u.0 + u.1 * u.1) };
    let share = share.clamp(0.0, 1.0);
    (w.0 - share * u.0).hypot(w.1 - share * u.1)
}

/// Two of their four ends, more than 10 mm apart, are each at most 2 mm from the other side.
fn nearly_along(a: Side, b: Side) -> bool {
    let ends = [(a.0, b), (a.1, b), (b.0, a), (b.1, a)].into_iter();
    let near: Vec<_> = ends.filter(|&(end, other)| distance(end, other) <= 2.0 + 1e-9).collect();
    near.iter().any(|(p, _)| near.iter().any(|(q, _)| distance(*p, (*q, *q)) > 10.0 + 1e-9))
}

/// Returns each point that touches another feature's wall or side, and the ends of what it touches.
fn points_in_touches(traced: &[Point], map: &Features) -> Vec<usize> {
    let buildings = map.buildings.iter().map(|outline| (outline, outline.len()));
    let paths = map.paths.iter().map(|path| (path, path.len().saturating_sub(1)));
    let features: Vec<_> = buildings.chain(paths).collect();
    let mut found = Vec::new();
    for (i, &(own, side_count)) in features.iter().enumerate() {
        for (a, b) in index_pairs(own).take(side_count).filter(|&(a, b)| traced[a] != traced[b]) {
            let others = features[..i].iter().chain(&features[i + 1..]);
            for &point in others.flat_map(|other| other.0) {
                let (place, side) = (traced[point], (traced[a], traced[b]));
                if distance(place, side) <= 2.0 + 1e-9 && place != side.0 && place != side.1 {
                    found.extend([point, a, b]);
                }
            }
        }
    }
    found
}

/// Returns whether a ring goes around a point an odd number of times. The point isn't on it.
fn is_inside(point: Point, ring: &[usize], points: &[Point]) -> bool {
    let bearing = |p: Point| ((p.y - point.y) as f64).atan2((p.x - point.x) as f64).to_degrees();
    let sweep = |(a, b)| (bearing(points[b]) - bearing(points[a]) + 540.0) % 360.0 - 180.0;
    (index_pairs(ring).map(sweep).sum::<f64>() / 360.0).round() % 2.0 != 0.0
}

/// Returns a building and the selected ones that can be reached from it, through corners at one
/// place and no unselected building. They're in order.
fn group_of(building: usize, map: &Features, traced: &[Point]) -> Vec<usize> {
    let (mut group, mut next) = (vec![building], 0);
    while let Some(&member) = group.get(next) {
        let places = place_list(&map.buildings[member], traced);
        for (index, outline) in map.buildings.iter().enumerate() {
            let is_attached = outline.iter().any(|&i| places.contains(&traced[i]));
            if is_attached && is_selected(index, map) && !group.contains(&index) {
                group.push(index);
            }
        }
        next += 1;
    }
    group.sort();
    group
}

fn moved_groups(map: &Features, traced: &[Point], now: &[Point]) -> Vec<Vec<usize>> {
    let mut groups: Vec<Vec<usize>> = Vec::new();
    for (building, outline) in map.buildings.iter().enumerate() {
        let has_moved = place_list(outline, now) != place_list(outline, traced);
        if has_moved && !groups.iter().any(|group| group.contains(&building)) {
            groups.push(group_of(building, map, traced));
        }
    }
    groups
}

/// Returns how many times a ring goes counterclockwise around the places just to each hand of a
/// wall, between each two corners that are on it.
fn windings_beside((a, b): Side, ring: &[Point]) -> Vec<i64> {
    let is_on = |&p: &Point| meeting((a, b), (p, p)) != Meeting::Apart;
    let mut stops: Vec<_> = ring.iter().copied().filter(is_on).collect();
    stops.sort();
    stops.dedup();

    let from_a = |p: Point| ((p.x - a.x) as f64, (p.y - a.y) as f64);
    let winding = |x: f64, y: f64| {
        let corner = |i: usize| from_a(ring[i % ring.len()]);
        let bearing = |i: usize| (corner(i).1 - y).atan2(corner(i).0 - x).to_degrees();
        let sweep = |i: usize| (bearing(i + 1) - bearing(i) + 540.0) % 360.0 - 180.0;
        ((0..ring.len()).map(sweep).sum::<f64>() / 360.0).round() as i64
    };
    let beside = |pair: &[Point]| {
        let (p, q, wall) = (from_a(pair[0]), from_a(pair[1]), from_a(b));
        let (x, y) = ((p.0 + q.0) / 2.0, (p.1 + q.1) / 2.0);
        [1e-8, -1e-8].map(|step| winding(x - step * wall.1, y + step * wall.0))
    };
    stops.windows(2).flat_map(beside).collect()
}

/// A sound outline goes around each place once or not at all, and always the same way.
fn is_broken(ring: &[usize], traced: &[Point]) -> bool {
    let corners = place_list(ring, traced);
    let walls: Vec<_> = index_pairs(ring).map(|(a, b)| (traced[a], traced[b])).collect();
    let windings: Vec<_> = walls.iter().flat_map(|&wall| windings_beside(wall, &corners)).collect();
    BTreeSet::from_iter(&corners).len() < 3
        || walls.iter().any(|&a| walls.iter().any(|&b| meeting(a, b) == Meeting::Through))
        || ![1, -1].iter().any(|&once| windings.iter().all(|&n| n == 0 || n == once))
}

/// Returns how far off each corner now is that was meant to be square or straight, if that's more
/// than rounding explains.
fn errors(ring: &[usize], traced: &[Point], now: &[Point], tolerance: f64) -> Vec<f64> {
    let (before, after) = (angles(&place_list(ring, traced)), angles(&place_list(ring, now)));
    let length = |(a, b): (usize, usize)| distance(traced[a], (traced[b], traced[b]));
    let slack: Vec<_> = index_pairs(ring).map(|wall| (1.5 / length(wall)).to_degrees()).collect();
    let wobbles = |&i: &usize| {
        let is_meant = off_square(before[i]) <= tolerance && !is_in_curve(&before, i, tolerance);
        let allowed = 0.1 + slack[i] + slack[(i + ring.len() - 1) % ring.len()];
        is_meant && off_square(after[i]) > allowed + 1e-9
    };
    (0..ring.len()).filter(wobbles).map(|i| off_square(after[i])).collect()
}

/// Returns how many of a group's buildings wobble, and the sum of the squares of their wobbly
/// corners' errors. A pair that's less is better.
fn score(group: &[&[usize]], traced: &[Point], now: &[Point], tolerance: f64) -> (usize, f64) {
    let errors: Vec<_> = group.iter().map(|ring| errors(ring, traced, now, tolerance)).collect();
    let wobbly = errors.iter().filter(|house| !house.is_empty()).count();
    (wobbly, errors.iter().flatten().map(|error| error * error).sum())
}

fn farthest_move(points: &[usize], traced: &[Point], now: &[Point]) -> f64 {
    points.iter().map(|&i| distance(traced[i], (now[i], now[i]))).fold(0.0, f64::max)
}

fn is_selected(building: usize, map: &Features) -> bool {
    map.selection.as_ref().map_or(true, |selection| selection.contains(&building))
}

/// Returns the corners of the buildings that aren't selected.
fn unselected_points(map: &Features) -> Vec<usize> {
    let others = (0..map.buildings.len()).filter(|&building| !is_selected(building, map));
    others.flat_map(|building| map.buildings[building].clone()).collect()
}

/// Returns the shortest distance between two outlines, rounded down, or None if one is empty.
fn gap(one: &[usize], other: &[usize], points: &[Point]) -> Option<i64> {
    let between = |a: Side, b: Side| match meeting(a, b) {
        Meeting::Apart => [(a.0, b), (a.1, b), (b.0, a), (b.1, a)]
            .map(|(end, side)| (distance(end, side) + 1e-9) as i64),
        _ => [0; 4],
    };
    let side = |(a, b): (usize, usize)| (points[a], points[b]);
    let from = |a| index_pairs(other).flat_map(move |b| between(side(a), side(b)));
    index_pairs(one).flat_map(from).min()
}

/// A building, and a later building or one side of a path, with the gap that's wanted between them.
/// `outline` is the other's.
struct Pair<'a> {
    building: usize,
    other: Feature,
    outline: &'a [usize],
    wanted: i64,
}

/// Returns every pair that wants a gap, in the order of the report.
fn pairs(map: &Features, clearance: i64) -> Vec<Pair<'_>> {
    let mut pairs = Vec::new();
    for building in 0..map.buildings.len() {
        for (index, outline) in map.buildings.iter().enumerate().skip(building + 1) {
            let other = Feature::Building(index);
            pairs.push(Pair { building, other, outline, wanted: clearance });
        }
        for (index, path) in map.paths.iter().enumerate() {
            let widths = map.widths.iter().filter(|given| given.path == index);
            let wanted = (widths.map(|given| given.width).max().unwrap_or(clearance) + 1) / 2;
            for outline in path.windows(if path.len() == 1 { 1 } else { 2 }) {
                pairs.push(Pair { building, other: Feature::Path(index), outline, wanted });
            }
        }
    }
    pairs.retain(|pair| pair.wanted > 0);
    pairs
}

/// Squares a map, checks every rule, and returns the report and the new points.
fn square_by_the_rules(traced: &[Point], map: &Features, options: Options) -> (Report, Vec<Point>) {
    let mut editor = Editor::new(traced.to_vec(), map.clone());
    let report = editor.square(&options).unwrap();
    let now = editor.points().to_vec();
    let rings: Vec<_> = map.buildings.iter().map(|outline| corners(outline, traced)).collect();
    let sides = all_sides(&rings, &map.paths);
    let call =
        Call { traced, map, options, report: &report, now: &now, rings: &rings, sides: &sides };

    // The rules that must always hold, by their numbers in NOTES.md.
    check_limit(call); // 1
    check_pins_and_paths(call); // 2
    check_shared_walls(call); // 3
    check_angles(call); // 4
    check_meetings(call); // 3 and 5
    check_nothing_is_swallowed(call); // 5
    check_left_alone(call); // 6
    check_areas(call); // 7
    check_touches(call); // 8
    check_gaps(call); // 9
    check_selection(call); // 10
    for group in moved_groups(map, traced, &now) {
        check_ends_up_better(call, &group); // 11
        check_is_worth_it(call, &group); // 12
    }

    // The other rules.
    check_curves(call);
    check_giving_way(call);
    check_partly_squared(call);

    editor.undo();
    assert_eq!(editor.points(), traced);
    (report, now)
}

/// What the library was asked, and what came of it.
#[derive(Clone, Copy)]
struct Call<'a> {
    traced: &'a [Point],
    map: &'a Features,
    options: Options,
    report: &'a Report,
    /// The points once the moves have been made.
    now: &'a [Point],
    /// Each building's `corners`.
    rings: &'a [Vec<usize>],
    /// The map's walls and its paths' sides, as `all_sides` lists them.
    sides: &'a [(usize, usize)],
}

fn check_limit(Call { traced, now, options, .. }: Call) {
    for (from, to) in traced.iter().zip(now) {
        assert!((from.x - to.x).pow(2) + (from.y - to.y).pow(2) <= options.limit.pow(2));
    }
}

fn check_pins_and_paths(Call { traced, now, map, .. }: Call) {
    for &point in map.pinned.iter().chain(map.paths.iter().flatten()) {
        assert_eq!(now[point], traced[point], "a pin or a path moved");
    }
}

/// Checks that a wall which lies along another side stays put, unless they have the same two ends.
fn check_shared_walls(Call { traced, now, rings, sides, .. }: Call) {
    let has_moved = |&(a, b): &(usize, usize)| (now[a], now[b]) != (traced[a], traced[b]);

    // The sides begin with each building's walls in turn, so the others are before and after them.
    let mut first = 0;
    for ring in rings {
        let others = [&sides[..first], &sides[first + ring.len()..]].concat();
        first += ring.len();
        for (a, b) in index_pairs(ring).filter(has_moved) {
            for &(c, d) in &others {
                let (wall, other) = ((traced[a], traced[b]), (traced[c], traced[d]));
                let is_joined = wall == other || wall == (other.1, other.0);
                assert!(is_joined || !nearly_along(wall, other), "{a}-{b} moved off {c}-{d}");
            }
        }
    }
}

/// Checks that no odd angle is forced, and that no nearly right angle becomes an odd one.
fn check_angles(Call { traced, now, rings, options, .. }: Call) {
    for ring in rings {
        let [before, after] = [traced, now].map(|at| angles(&place_list(ring, at)));
        for (before, after) in before.into_iter().zip(after) {
            if off_square(before) > options.tolerance + 1e-9 {
                let change = (after - before).abs();
                assert!(change <= options.tolerance / 2.0 + 1e-9, "{before} became {after}");
            }
            if is_near_right_angle(before, options.tolerance) {
                assert!(off_square(after) <= options.tolerance + 1e-9, "{before} became {after}");
            }
        }
    }
}

/// Checks that no two sides meet more than they did, and that two which overlapped still do.
fn check_meetings(Call { traced, now, sides, .. }: Call) {
    for (i, &(a, b)) in sides.iter().enumerate() {
        for &(c, d) in &sides[..i] {
            let before = meeting((traced[a], traced[b]), (traced[c], traced[d]));
            let after = meeting((now[a], now[b]), (now[c], now[d]));
            assert!(after <= before, "{a}-{b} and {c}-{d} went from {before:?} to {after:?}");
            assert!(before != Meeting::Along || after == before, "{a}-{b} parted from {c}-{d}");
        }
    }
}

/// A side that's clear of a building's walls has to stay clear, but it could be swallowed whole.
fn check_nothing_is_swallowed(Call { traced, now, rings, sides, .. }: Call) {
    for ring in rings {
        for &(a, b) in sides.iter().filter(|(a, _)| is_inside(now[*a], ring, now)) {
            let meets = |(c, d)| meeting((traced[a], traced[b]), (traced[c], traced[d]));
            let was_clear = index_pairs(ring).all(|wall| meets(wall) == Meeting::Apart);
            assert!(!was_clear || is_inside(traced[a], ring, traced), "{a}-{b} was swallowed");
        }
    }
}

/// Checks that the groups that are left alone are whole, unmoved and in order, and had cause to be.
fn check_left_alone(Call { traced, now, map, options, report, rings, .. }: Call) {
    for group in &report.left_alone {
        assert!(group.buildings.iter().all(|&i| is_selected(i, map)), "{group:?} isn't selected");
        assert_eq!(group.buildings, group_of(group.buildings[0], map, traced));
        let own: Vec<_> = group.buildings.iter().flat_map(|&i| map.buildings[i].clone()).collect();
        let places = place_list(&own, traced);
        assert_eq!(place_list(&own, now), places, "a group that was left alone moved");

        let members = || group.buildings.iter();
        let broken = members().find(|&&i| is_broken(&rings[i], traced));
        let mut angles = members().flat_map(|&i| angles(&place_list(&rings[i], traced)));
        let wobbles = |angle| (0.1..=options.tolerance + 1e-9).contains(&off_square(angle));
        assert!(broken.is_some() || angles.any(wobbles), "{group:?} has nothing to square");
        match group.reason {
            Reason::BrokenOutline(building) => assert_eq!(broken, Some(&building)),
            _ => assert_eq!(broken, None),
        }
    }

    assert_in_order(&Vec::from_iter(report.left_alone.iter().map(|group| group.buildings[0])));
}

fn check_areas(Call { traced, now, rings, .. }: Call) {
    for ring in rings {
        let (before, after) = (area(ring, traced), area(ring, now));
        assert!((after - before).abs() <= before / 4.0, "an area of {before} became {after}");
    }
}

/// Checks that a touch holds its three points just as pins would.
fn check_touches(Call { traced, now, map, options, report, .. }: Call) {
    let touching = points_in_touches(traced, map);
    assert_eq!(place_list(&touching, now), place_list(&touching, traced), "a touch moved");
    if !touching.is_empty() {
        let with_pins = Features { pinned: [touching, map.pinned.clone()].concat(), ..map.clone() };
        assert_eq!(&square(traced, &with_pins, &options).unwrap(), report);
    }
}

/// Checks that no gap has narrowed too far, and that just the narrow ones are listed.
fn check_gaps(Call { traced, now, map, options, report, .. }: Call) {
    let mut narrow = Vec::new();
    for Pair { building, other, outline, wanted } in pairs(map, options.clearance) {
        let gaps = [traced, now].map(|points| gap(&map.buildings[building], outline, points));
        let [Some(before), Some(gap)] = gaps else { continue };
        assert!(gap >= wanted.min(before), "{building} and {other:?} went from {before} to {gap}");
        let has_selected = is_selected(building, map)
            || matches!(other, Feature::Building(index) if is_selected(index, map));
        if has_selected && 2 < gap && gap < wanted {
            narrow.push(NarrowGap { building, other, gap });
        }
    }
    narrow.sort();
    narrow.dedup_by_key(|entry| (entry.building, entry.other.clone()));
    assert_eq!(report.narrow_gaps, narrow);
}

fn check_selection(Call { traced, now, map, .. }: Call) {
    for point in unselected_points(map) {
        assert_eq!(now[point], traced[point], "a building that isn't selected moved");
    }
}

fn check_ends_up_better(Call { traced, now, options, rings, .. }: Call, group: &[usize]) {
    let own: Vec<_> = group.iter().map(|&i| &rings[i][..]).collect();
    let [before, after] = [traced, now].map(|at| score(&own, traced, at, options.tolerance));
    assert!(after < before, "{group:?} went from {before:?} to {after:?}");
}

fn check_is_worth_it(Call { traced, now, options, rings, .. }: Call, group: &[usize]) {
    let own: Vec<_> = group.iter().map(|&i| &rings[i][..]).collect();
    let wobbles = |ring, at| !errors(ring, traced, at, options.tolerance).is_empty();
    let squares_a_house = own.iter().any(|ring| wobbles(ring, traced) && !wobbles(ring, now));
    let wobble = |at| score(&own, traced, at, options.tolerance).1.sqrt();
    let (farthest, gain) =
        (farthest_move(&own.concat(), traced, now), wobble(traced) - wobble(now));

    // Only later calls can show that a move which the limit cut short was going to square one.
    let is_cut_short = farthest >= options.limit as f64 - 2.0;
    let is_worth_it = squares_a_house || is_cut_short || gain + 1e-9 >= farthest.max(20.0) / 200.0;
    assert!(is_worth_it, "{group:?} moved {farthest:.0} mm for {gain:.2} degrees");
}

/// Checks that a curve keeps its angles, except next to a corner that was meant to be square.
fn check_curves(Call { traced, now, rings, options, .. }: Call) {
    for ring in rings {
        let [before, after] = [traced, now].map(|at| angles(&place_list(ring, at)));
        let n = before.len();
        let is_meant = |i: usize| (before[i % n] % 180.0 - 90.0).abs() <= options.tolerance + 1e-9;
        for i in (0..n).filter(|&i| is_in_curve(&before, i, options.tolerance)) {
            let may_give = is_meant(i + 1) || is_meant(i + n - 1);
            assert!((after[i] - before[i]).abs() < 0.1 || may_give, "{before:?} became {after:?}");
        }
    }
}

/// Checks that no group is refused for crossing something that it should have given way to.
fn check_giving_way(Call { traced, map, options, report, .. }: Call) {
    for group in &report.left_alone {
        let Reason::WouldCross(obstacle) = &group.reason else { continue };
        let meets = |outline: &[usize]| {
            group.buildings.iter().any(|&i| gap(&map.buildings[i], outline, traced) == Some(0))
        };
        let has_a_gap_to_keep = match obstacle {
            Feature::Building(other) => options.clearance > 0 && !meets(&map.buildings[*other]),
            Feature::Path(_) => {
                let mut sides = pairs(map, options.clearance);
                sides.retain(|pair| pair.other == *obstacle);
                !sides.is_empty() && !sides.iter().any(|side| meets(side.outline))
            }
        };
        assert!(!has_a_gap_to_keep, "{group:?} didn't give way");
    }
}

/// Checks that a partly squared building is selected and wobbles, and that none goes unlisted.
fn check_partly_squared(Call { traced, now, map, options, report, rings, .. }: Call) {
    assert_in_order(&report.partly_squared);
    for (index, ring) in rings.iter().enumerate() {
        let is_left = report.left_alone.iter().any(|group| group.buildings.contains(&index));
        if report.partly_squared.contains(&index) {
            let angles = angles(&place_list(ring, now));
            assert!(!is_left && angles.into_iter().any(|angle| off_square(angle) > 0.1));
            assert!(is_selected(index, map), "building {index} is listed, but isn't selected");
        } else if !is_left && is_selected(index, map) {
            let is_fine =
                !is_broken(ring, traced) && errors(ring, traced, now, options.tolerance).is_empty();
            assert!(is_fine, "building {index} wasn't squared, and isn't listed");
        }
    }
}

fn assert_in_order(list: &[usize]) {
    assert!(list.windows(2).all(|pair| pair[0] < pair[1]), "{list:?} isn't in order");
}

#[test]
fn settlements_keep_the_rules_and_come_out_square() {
    let (mut buildings, mut listed) = (0, 0);
    for seed in 0..150 {
        let mut tracer = Tracer::new(seed, 0.15);
        tracer.settlement(5);
        let (traced, map) = (tracer.points, tracer.features);
        let (report, now) = square_by_the_rules(&traced, &map, Options::default());

        for (index, outline) in map.buildings.iter().enumerate() {
            buildings += 1;
            let is_round_hut = outline.len() == 14;
            if is_round_hut {
                assert_eq!(place_list(outline, &now), place_list(outline, &traced));
                continue;
            }

            let is_left = report.left_alone.iter().any(|group| group.buildings.contains(&index));
            if is_left || report.partly_squared.contains(&index) {
                listed += 1;
                continue;
            }

            let before = angles(&place_list(outline, &traced));
            for (before, after) in before.into_iter().zip(angles(&place_list(outline, &now))) {
                assert!(off_square(before) > 10.0 || off_square(after) < 0.2, "seed {seed}");
            }
        }
    }
    assert!(listed * 20 < buildings, "{listed} of {buildings} buildings weren't squared");
}

/// Traces an L, a house with a slight step, a staggered row or a bent one. A seed gives the same
/// shape, whatever the wobble.
fn free_group(seed: u64, wobble: f64) -> Tracer {
    let (mut dice, mut tracer) = (Dice(!seed), Tracer::new(seed, wobble));
    let (width, depth) = (dice.between(3.0, 8.0), dice.between(3.0, 6.0));
    match dice.below(20) {
        0 => tracer.bent_row(2 + dice.below(19), dice.between(0.5, 3.0), (width, depth)),
        1..=7 => {
            let count = 2 + dice.below(4);
            let house = |_| (dice.between(-0.7, 0.7), depth + dice.between(-0.7, 0.7));
            tracer.staggered_row(width, &Vec::from_iter((0..count).map(house)));
        }
        kind => {
            let step = if kind < 14 { dice.between(0.02, 0.6) } else { dice.between(0.6, 2.0) };
            let (x, y) = (width * dice.between(0.3, 0.7), depth - step);
            let corners = [(0.0, 0.0), (width, 0.0), (width, y), (x, y), (x, depth), (0.0, depth)];
            tracer.building(&corners);
        }
    }
    tracer
}

#[test]
fn a_group_that_nothing_holds_comes_out_square_if_every_corner_was_meant_to_be() {
    let mut tried = 0;
    for seed in 0..100_000 {
        let meant = free_group(seed, 0.0).points;
        let tracer = free_group(seed, [0.1, 0.2, 0.3][seed as usize % 3]);
        let (traced, map) = (tracer.points, tracer.features);
        let is_within_tolerance = |outline: &Vec<usize>| {
            let [meant, traced] = [&meant, &traced].map(|at| angles(&place_list(outline, at)));
            meant.iter().zip(traced).all(|(a, b)| ((a / 90.0).round() * 90.0 - b).abs() < 10.0)
        };
        if !map.buildings.iter().all(is_within_tolerance) {
            continue;
        }

        tried += 1;
        let options = Options { limit: 20_000, ..Options::default() };
        let (report, _) = square_by_the_rules(&traced, &map, options);
        assert!(report.left_alone.is_empty() && report.partly_squared.is_empty(), "seed {seed}");
    }
    assert!(tried > 20_000, "only {tried} groups were within the tolerance");
}

/// Squares a map, checks that each snapped point is still on its side, and returns the new points.
/// This goes by what the mapper did, and not by the library's rules for shared walls and touches.
fn square_with_snaps(seed: u64, tracer: &Tracer) -> Vec<Point> {
    let (report, now) = square_by_the_rules(&tracer.points, &tracer.features, Options::default());
    for &Snap { point, side: (a, b) } in &tracer.snaps {
        let gap = distance(now[point], (now[a], now[b]));
        assert!(gap < 1.0, "seed {seed}: {point} is {gap} mm from {a}-{b}");
    }
    assert!(report.left_alone.is_empty() && report.partly_squared.is_empty(), "seed {seed}");
    now
}

fn is_square(outline: &[usize], points: &[Point]) -> bool {
    angles(&place_list(outline, points)).into_iter().all(|angle| off_square(angle) < 0.1)
}

#[test]
fn snapped_corners_stay_on_their_walls_whichever_way_the_map_is_turned() {
    for seed in 0..150 {
        let mut tracer = Tracer::new(seed, 0.1);
        tracer.snapped_settlement(5);
        let now = square_with_snaps(seed, &tracer);
        for outline in &tracer.features.buildings {
            assert!(is_square(outline, &now), "seed {seed}");
        }
    }
}

#[test]
fn single_snapped_points_stay_on_their_walls_and_paths_whichever_way_the_map_is_turned() {
    for seed in 0..150 {
        let mut tracer = Tracer::new(seed, 0.1);
        tracer.touching_settlement(5);
        let now = square_with_snaps(seed, &tracer);
        for outline in &tracer.features.buildings {
            // One that's traced square but for rounding isn't moved, and `check_lists` judges that.
            let is_as_traced = place_list(outline, &now) == place_list(outline, &tracer.points);
            assert!(is_as_traced || is_square(outline, &now), "seed {seed}");
        }
    }
}

#[test]
fn very_shaky_settlements_keep_the_rules_under_any_options() {
    for seed in 0..300 {
        let mut dice = Dice(seed);
        let mut tracer = Tracer::new(seed, dice.between(0.0, 1.2));
        tracer.settlement(4);
        let limit = [0, 1, 40, 500, 100_000][dice.below(5)];
        let options = Options { limit, tolerance: dice.between(1.0, 30.0), clearance: 0 };
        square_by_the_rules(&tracer.points, &tracer.features, options);
    }
}

#[test]
fn a_block_with_odd_corners_all_over_still_loses_most_of_its_wobble() {
    let mut tracer = Tracer::new(1, 0.3);
    tracer.block(20, 20, (80.0, 80.0));
    let (_, now) = square_by_the_rules(&tracer.points, &tracer.features, Options::default());
    let [before, after] = [&tracer.points, &now].map(|at| total_off_square(&tracer.features, at));
    assert!(after < before / 2.0);
}

/// Most of these rows can't be straightened, and making their houses smaller doesn't help. One that
/// can be gives up some of its longer, outer side.
#[test]
fn bent_rows_keep_their_area() {
    for seed in 0..400 {
        let mut dice = Dice(seed);
        let (houses, degrees) = (2 + dice.below(19), dice.between(0.5, 8.0));
        let mut tracer = Tracer::new(seed, dice.between(0.0, 0.1));
        tracer.bent_row(houses, degrees, (dice.between(2.5, 5.0), dice.between(2.5, 5.0)));
        let (traced, map) = (tracer.points, tracer.features);
        let options = Options { limit: [100, 500, 1000][dice.below(3)], ..Options::default() };
        let (_, now) = square_by_the_rules(&traced, &map, options);

        let total = |points| map.buildings.iter().map(|house| area(house, points)).sum::<f64>();
        let kept = total(&now) / total(&traced);
        let is_straightened = total_off_square(&map, &now) < total_off_square(&map, &traced) / 10.0;
        let allowed = if is_straightened { 0.07 } else { 0.05 };
        assert!((kept - 1.0).abs() < allowed, "seed {seed}: the row kept {kept} of its area");
    }
}

#[test]
fn curves_with_stalls_along_them_keep_the_rules() {
    let mut with_moves = 0;
    for seed in 0..1000 {
        let mut dice = Dice(seed);
        let (walls, is_round) = (8 + dice.below(80), dice.below(2) == 0);
        let degrees = if is_round { 360.0 } else { dice.between(25.0, 200.0) } / walls as f64;
        let mut tracer = Tracer::new(seed, dice.between(0.0, 0.1));
        tracer.bent_row(walls, degrees, (3.0, 2.5));
        let (traced, mut map) = (tracer.points, tracer.features);
        map.buildings.retain(|_| dice.below(3) == 0);
        map.buildings.push((0..walls + usize::from(!is_round)).collect());
        let (report, _) = square_by_the_rules(&traced, &map, Options::default());
        with_moves += usize::from(!report.moves.is_empty());
    }
    assert!(with_moves > 500, "only {with_moves} maps had a move");
}

#[test]
fn blocks_that_are_pinned_askew_keep_the_rules() {
    for seed in 0..1500 {
        let mut dice = Dice(seed);
        let (columns, rows) = (2 + dice.below(3), 1 + dice.below(3));
        let mut tracer = Tracer::new(seed, dice.between(0.05, 0.3));
        tracer.block(columns, rows, (3.0 * columns as f64, 3.0 * rows as f64));
        tracer.features.pinned = (0..3).map(|_| dice.below(tracer.points.len())).collect();
        let options = Options { limit: [500, 2000, 100_000][dice.below(3)], ..Options::default() };
        square_by_the_rules(&tracer.points, &tracer.features, options);
    }
}

/// Squares a map until nothing moves, and returns the last report and the points.
fn square_to_rest(
    traced: &[Point],
    map: &Features,
    options: Options,
    most_calls: usize,
) -> Option<(Report, Vec<Point>)> {
    let mut points = traced.to_vec();
    for _ in 0..most_calls {
        let (report, now) = square_by_the_rules(&points, map, options);
        if report.moves.is_empty() {
            return Some((report, now));
        }
        points = now;
    }
    None
}

/// Few of these can be squared. Their clicks miss by at most 142 mm, so a corner that goes much
/// farther than twice that has left its roof.
#[test]
fn rows_that_are_held_askew_come_to_rest_on_their_roofs() {
    for seed in 0..3000 {
        let mut dice = Dice(seed);
        let count = 4 + dice.below(4);
        let mut tracer = Tracer::new(seed, 0.1);
        tracer.block(count, 1, (3.0 * count as f64, 4.0));
        let (traced, mut map) = (tracer.points, tracer.features);
        if dice.below(2) == 0 {
            map.selection = Some((1..count - 1).collect());
        } else {
            map.pinned = vec![0, count, count + 1, 2 * count + 1, dice.below(traced.len())];
        }
        let (limit, clearance) = ([200, 500, 2000][dice.below(3)], [0, 600][dice.below(2)]);
        let options = Options { limit, clearance, ..Options::default() };

        let Some((_, now)) = square_to_rest(&traced, &map, options, 5) else {
            panic!("seed {seed} is still moving");
        };
        let farthest = farthest_move(&map.buildings.concat(), &traced, &now);
        assert!(farthest < 400.0, "seed {seed}: a corner has moved {farthest:.0} mm");
    }
}

/// Part of the way to square can be no better than the start, if it bends a square neighbour.
#[test]
fn houses_that_only_the_limit_holds_back_are_finished_by_later_calls() {
    for seed in 0..900 {
        let mut dice = Dice(seed);
        let (count, (size, limit)) = (2 + dice.below(7), [(3.0, 10), (30.0, 100)][dice.below(2)]);
        let mut tracer = Tracer::new(seed, if seed % 3 == 0 { size / 30.0 } else { 0.0 });
        if seed % 3 == 1 {
            tracer.bent_row(count, dice.between(0.5, 1.0), (size, size));
        } else {
            tracer.block(count, 1 + dice.below(2), (size * count as f64, 2.0 * size));
        }
        let (mut traced, mut map) = (tracer.points, tracer.features);
        map.pinned = vec![dice.below(traced.len()); dice.below(2)];

        // The east end is slid north, which makes one column crooked.
        let (first, slip) = (1 + dice.below(count), (size * dice.between(-50.0, 50.0)) as i64);
        for point in traced.chunks_mut(count + 1).flat_map(|line| &mut line[first..]) {
            point.y += slip;
        }

        let options = Options { limit, ..Options::default() };
        let (report, _) = square_to_rest(&traced, &map, options, 100).expect("it comes to rest");
        assert!(report.left_alone.is_empty(), "seed {seed}");
    }
}

/// Houses get in each other's way here, so groups are put back, wait and take more turns.
#[test]
fn crowded_houses_keep_the_rules() {
    let (mut squared, mut blocked) = (0, 0);
    for seed in 0..1500 {
        let mut tracer = Tracer::new(seed, 0.25);
        tracer.crowd(5, Dice(seed).between(4.1, 4.4));
        let (report, _) = square_by_the_rules(&tracer.points, &tracer.features, Options::default());
        blocked += report.left_alone.len();
        squared += 25 - report.left_alone.len() - report.partly_squared.len();
    }
    assert!(squared > 10_000 && blocked > 5_000, "{squared} squared and {blocked} blocked");
}

/// Returns whether a building is where it would be with no neighbours, or else has a gap that's
/// within 20 mm of the least that's allowed.
fn gives_no_more_than_it_must(
    building: usize,
    [traced, now]: [&[Point]; 2],
    map: &Features,
    clearance: i64,
) -> bool {
    let own = &map.buildings[building];
    let mut alone = Editor::new(traced.to_vec(), Features::with_defaults(vec![own.clone()]));
    alone.square(&Options::default()).unwrap();
    let is_tight = |other: &Vec<usize>| {
        let [before, after] = [traced, now].map(|points| gap(own, other, points).unwrap());
        other != own && after <= before.min(clearance) + 20
    };
    place_list(own, now) == place_list(own, alone.points()) || map.buildings.iter().any(is_tight)
}

/// A house that stands free can always be squared smaller, however little room it has.
#[test]
fn crowded_houses_give_way_and_come_out_square() {
    let mut gave_way = 0;
    for seed in 0..600 {
        let mut dice = Dice(seed);
        let mut tracer = Tracer::new(seed, 0.1);
        tracer.crowd(5, dice.between(4.29, 4.8));
        let (traced, map) = (tracer.points, tracer.features);
        let options = Options { clearance: [50, 600][dice.below(2)], ..Options::default() };
        let (report, now) = square_by_the_rules(&traced, &map, options);
        assert!(report.left_alone.is_empty() && report.partly_squared.is_empty(), "seed {seed}");
        for (index, outline) in map.buildings.iter().enumerate() {
            let is_as_traced = place_list(outline, &now) == place_list(outline, &traced);
            assert!(is_as_traced || is_square(outline, &now), "seed {seed}");
            let is_least =
                gives_no_more_than_it_must(index, [&traced, &now], &map, options.clearance);
            assert!(is_least, "seed {seed}: {index} gave way too far");
        }
        let plain = square(&traced, &map, &Options::default()).unwrap();
        gave_way += usize::from(report.moves != plain.moves);
    }
    assert!(gave_way > 200, "only {gave_way} maps gave way");
}

/// A post that's a few millimetres from a corner could slip past it in one step of the descent.
/// The row would then be refused, which `check_giving_way` doesn't allow.
#[test]
fn rows_give_way_to_posts_right_by_their_corners() {
    for seed in 0..600 {
        let mut dice = Dice(seed);
        let mut tracer = Tracer::new(seed, dice.between(0.02, 0.3));
        tracer.bent_row(8, dice.between(0.5, 8.0), (3.0, 3.0));
        let (mut traced, mut map) = (tracer.points, tracer.features);
        for _ in 0..6 {
            let corner = traced[dice.below(18)];
            let mut miss = || dice.between(-20.0, 20.0) as i64;
            map.paths.push(vec![traced.len()]);
            traced.push(Point { x: corner.x + miss(), y: corner.y + miss() });
        }

        square_by_the_rules(&traced, &map, Options { clearance: 600, ..Options::default() });
    }
}

/// A wall that moves far enough can swallow a small thing whole, and have its gap again.
#[test]
fn rows_give_way_to_posts_and_tiny_sheds_by_their_walls_whatever_the_limit() {
    for seed in 0..1000 {
        let mut dice = Dice(seed);
        let mut tracer = Tracer::new(seed, 0.15);
        tracer.block(6, 1, (14.4, 5.0));
        for _ in 0..2 {
            let (x, y) = (dice.between(-7.0, 7.0), dice.between(2.5, 2.65));
            tracer.building(&[(x, y), (x + 0.1, y + 0.1), (x - 0.1, y + 0.1)]);
        }
        let (mut traced, mut map) = (tracer.points, tracer.features);
        for front in 0..6 {
            let (a, b, share) = (traced[front], traced[front + 1], dice.between(0.0, 1.0));
            let mut by = |a, b| a + ((b - a) as f64 * share + dice.between(-80.0, 80.0)) as i64;
            map.paths.push(vec![traced.len()]);
            traced.push(Point { x: by(a.x, b.x), y: by(a.y, b.y) });
        }
        select_some(&mut map, &mut dice);
        for limit in [200, 1000, 100_000] {
            let options = Options { limit, clearance: 600, ..Options::default() };
            square_by_the_rules(&traced, &map, options);
        }
    }
}

/// Returns a random map, and how wide it is. On a coarse grid, points coincide, walls overlap and
/// outlines collapse all the time.
fn scribble(dice: &mut Dice) -> (Vec<Point>, Features, usize) {
    let (cells, cell) = ([4, 8, 30][dice.below(3)], [1, 7, 1000][dice.below(3)]);
    let mut coordinate = || (dice.below(cells) * cell) as i64;
    let points: Vec<_> = (0..14).map(|_| Point { x: coordinate(), y: coordinate() }).collect();
    let mut lists = |most: usize, longest: usize| -> Vec<Vec<usize>> {
        let list = |dice: &mut Dice| (0..dice.below(longest + 1)).map(|_| dice.below(14)).collect();
        (0..=dice.below(most)).map(|_| list(dice)).collect()
    };
    let (buildings, paths, pinned) = (lists(3, 6), lists(1, 3), lists(1, 2).concat());
    (points, Features { paths, pinned, ..Features::with_defaults(buildings) }, cells * cell)
}

/// What a scribble has besides its buildings, paths and pins.
enum Extra {
    Nothing,
    /// A clearance, and widths for its paths.
    Gaps,
    /// A selection, and half of the time a clearance.
    Selection,
}

/// Squares many scribbles, and returns how many had a move and how many narrow gaps were listed.
fn square_scribbles(extra: Extra) -> (usize, usize) {
    let (mut with_moves, mut narrow) = (0, 0);
    for seed in 0..60_000 {
        let mut dice = Dice(seed);
        let (points, mut map, size) = scribble(&mut dice);
        let widest = size.min(20_000);
        match extra {
            Extra::Nothing => {}
            Extra::Gaps => give_widths(&mut map, &mut dice, widest),
            Extra::Selection => select_some(&mut map, &mut dice),
        }
        let limit = dice.below(size) as i64;
        let clearance = match extra {
            Extra::Nothing => 0,
            Extra::Gaps => dice.below(widest),
            Extra::Selection => dice.below(2) * dice.below(widest),
        } as i64;
        let options = Options { limit, tolerance: dice.between(1.0, 30.0), clearance };

        let (report, _) = square_by_the_rules(&points, &map, options);
        with_moves += usize::from(!report.moves.is_empty());
        narrow += report.narrow_gaps.len();
    }
    (with_moves, narrow)
}

#[test]
fn scribbles_keep_the_rules() {
    let (with_moves, _) = square_scribbles(Extra::Nothing);
    assert!(with_moves > 2000, "only {with_moves} maps had a move");
}

#[test]
fn scribbles_keep_their_gaps() {
    let (with_moves, narrow) = square_scribbles(Extra::Gaps);
    assert!(with_moves > 2000 && narrow > 2000, "{with_moves} had a move, {narrow} narrow gaps");
}

#[test]
fn scribbles_with_a_selection_keep_the_rules() {
    let (with_moves, _) = square_scribbles(Extra::Selection);
    assert!(with_moves > 1000, "only {with_moves} maps had a move");
}

/// Gives each path no width, one or two.
fn give_widths(map: &mut Features, dice: &mut Dice, most: usize) {
    for path in 0..map.paths.len() {
        for _ in 0..dice.below(3) {
            map.widths.push(PathWidth { path, width: dice.below(most + 1) as i64 });
        }
    }
}

#[test]
fn shaky_settlements_keep_their_gaps_under_any_options() {
    for seed in 0..400 {
        let mut dice = Dice(seed);
        let mut tracer = Tracer::new(seed, dice.between(0.0, 0.6));
        let limit = [1, 40, 500, 500, 100_000][dice.below(5)];
        let clearance = [0, 3, 601, 1500, 20_000][dice.below(5)];
        // At the widest, every building has a gap to keep from every other.
        tracer.settlement(if clearance == 20_000 { 2 } else { 4 });
        give_widths(&mut tracer.features, &mut dice, 2000);
        let options = Options { limit, tolerance: dice.between(1.0, 30.0), clearance };
        square_by_the_rules(&tracer.points, &tracer.features, options);
    }
}

/// Selects some of the buildings, in any order and with repeats.
fn select_some(map: &mut Features, dice: &mut Dice) {
    let count = map.buildings.len();
    map.selection = Some((0..dice.below(2 * count + 1)).map(|_| dice.below(count)).collect());
}

#[test]
fn settlements_keep_the_rules_with_all_of_their_buildings_selected_or_some() {
    for seed in 0..600 {
        let mut dice = Dice(seed);
        let mut tracer = Tracer::new(seed, dice.between(0.0, 0.4));
        let kinds = [Tracer::settlement, Tracer::snapped_settlement, Tracer::touching_settlement];
        kinds[dice.below(3)](&mut tracer, 4);
        let (traced, mut map) = (tracer.points, tracer.features);
        let options = Options { clearance: [0, 600, 1500][dice.below(3)], ..Options::default() };

        let with_none = square(&traced, &map, &options).unwrap();
        map.selection = Some((0..map.buildings.len()).rev().collect());
        assert_eq!(square(&traced, &map, &options).unwrap(), with_none, "seed {seed}");

        select_some(&mut map, &mut dice);
        square_by_the_rules(&traced, &map, options);
    }
}

/// The rules would also hold if a selected house were never squared.
#[test]
fn selected_houses_in_a_crowd_move_as_if_the_others_were_pinned() {
    for seed in 0..400 {
        let mut dice = Dice(seed);
        let mut tracer = Tracer::new(seed, 0.2);
        tracer.crowd(5, dice.between(4.1, 4.8));
        let (traced, mut map) = (tracer.points, tracer.features);
        select_some(&mut map, &mut dice);
        let options = Options { clearance: [0, 600][dice.below(2)], ..Options::default() };
        let (report, _) = square_by_the_rules(&traced, &map, options);
        let with_pins = Features { pinned: unselected_points(&map), selection: None, ..map };
        assert_eq!(report.moves, square(&traced, &with_pins, &options).unwrap().moves, "{seed}");
    }
}

#[test]
fn each_selected_stretch_of_a_row_fares_as_if_it_were_selected_alone() {
    for seed in 0..1000 {
        let mut dice = Dice(seed);
        let mut tracer = Tracer::new(seed, 0.15);
        tracer.block(9, 1, (27.0, 4.0));
        let (traced, mut map) = (tracer.points, tracer.features);
        map.buildings[dice.below(9)].swap(1, 2); // That makes a bow tie.
        select_some(&mut map, &mut dice);
        let (report, now) = square_by_the_rules(&traced, &map, Options::default());

        for building in (0..9).filter(|&building| is_selected(building, &map)) {
            let alone =
                Features { selection: Some(group_of(building, &map, &traced)), ..map.clone() };
            let (own_report, own_now) = square_by_the_rules(&traced, &alone, Options::default());
            let outline = &map.buildings[building];
            assert_eq!(place_list(outline, &now), place_list(outline, &own_now), "seed {seed}");
            assert!(own_report.left_alone.iter().all(|group| report.left_alone.contains(group)));
        }
    }
}

/// On a tiny grid, a long outline keeps coming back to its own corners and walls.
#[test]
fn tangled_outlines_are_listed_just_when_they_are_broken() {
    let grid: Vec<_> = (0..12).map(|i| Point { x: i % 4 * 1000, y: i / 4 * 1000 }).collect();
    let mut sound = 0;
    for seed in 0..100_000 {
        let mut dice = Dice(seed);
        let outline = (0..5 + dice.below(6)).map(|_| dice.below(grid.len())).collect();
        let map = Features::with_defaults(vec![outline]);
        let (report, _) = square_by_the_rules(&grid, &map, Options::default());
        sound += usize::from(report.left_alone.is_empty());
    }
    assert!(sound > 5000, "only {sound} outlines were sound");
}

#[test]
fn the_moves_do_not_depend_on_the_origin() {
    let mut tracer = Tracer::new(1, 0.2);
    tracer.settlement(5);
    let far = |p: &Point| Point { x: p.x - 99_000_000_000, y: p.y + 80_000_000_000 };
    let elsewhere: Vec<_> = tracer.points.iter().map(far).collect();
    let (_, here) = square_by_the_rules(&tracer.points, &tracer.features, Options::default());
    let (_, there) = square_by_the_rules(&elsewhere, &tracer.features, Options::default());
    assert_eq!(here.iter().map(far).collect::<Vec<_>>(), there);
}
