//! Checks the rules in NOTES.md on many maps, slowly, and with none of the library's geometry.

mod checks;
mod geometry;
mod model;

use crate::checks::square_by_the_rules;
use crate::geometry::{
    angles, area, distance, farthest_move, gap, is_square, off_square, place_list, total_off_square,
};
use crate::model::{group_of, is_selected, unselected_points};
use editor::sample::{Dice, Snap, Tracer};
use editor::Editor;
use stet_squaring::{square, Features, Options, PathWidth, Point, Report};

#[test]
fn settlements_keep_the_rules_and_come_out_square() {
    let (mut buildings, mut listed) = (0, 0);
    for seed in 0..150 {
        let mut tracer = Tracer::new(seed, 0.15);
        tracer.settlement(5);
        let (traced, map) = (tracer.points, tracer.features);
        let (report, now) = square_by_the_rules(&traced, &map, Options::default());

        for (index, outline) in map.buildings.iter().enumerate() {
            buildings += 1;
            let is_round_hut = outline.len() == 14;
            if is_round_hut {
                assert_eq!(place_list(outline, &now), place_list(outline, &traced));
                continue;
            }

            let is_left = report.left_alone.iter().any(|group| group.buildings.contains(&index));
            if is_left || report.partly_squared.contains(&index) {
                listed += 1;
                continue;
            }

            let before = angles(&place_list(outline, &traced));
            for (before, after) in before.into_iter().zip(angles(&place_list(outline, &now))) {
                assert!(off_square(before) > 10.0 || off_square(after) < 0.2, "seed {seed}");
            }
        }
    }
    assert!(listed * 20 < buildings, "{listed} of {buildings} buildings weren't squared");
}

/// Traces an L, a house with a slight step, a staggered row or a bent one. A seed gives the same
/// shape, whatever the wobble.
fn free_group(seed: u64, wobble: f64) -> Tracer {
    let (mut dice, mut tracer) = (Dice(!seed), Tracer::new(seed, wobble));
    let (width, depth) = (dice.between(3.0, 8.0), dice.between(3.0, 6.0));
    match dice.below(20) {
        0 => tracer.bent_row(2 + dice.below(19), dice.between(0.5, 3.0), (width, depth)),
        1..=7 => {
            let count = 2 + dice.below(4);
            let house = |_| (dice.between(-0.7, 0.7), depth + dice.between(-0.7, 0.7));
            tracer.staggered_row(width, &Vec::from_iter((0..count).map(house)));
        }
        kind => {
            let step = if kind < 14 { dice.between(0.02, 0.6) } else { dice.between(0.6, 2.0) };
            let (x, y) = (width * dice.between(0.3, 0.7), depth - step);
            let corners = [(0.0, 0.0), (width, 0.0), (width, y), (x, y), (x, depth), (0.0, depth)];
            tracer.building(&corners);
        }
    }
    tracer
}

#[test]
fn a_group_that_nothing_holds_comes_out_square_if_every_corner_was_meant_to_be() {
    let mut tried = 0;
    for seed in 0..100_000 {
        let meant = free_group(seed, 0.0).points;
        let tracer = free_group(seed, [0.1, 0.2, 0.3][seed as usize % 3]);
        let (traced, map) = (tracer.points, tracer.features);
        let is_within_tolerance = |outline: &Vec<usize>| {
            let [meant, traced] = [&meant, &traced].map(|at| angles(&place_list(outline, at)));
            meant.iter().zip(traced).all(|(a, b)| ((a / 90.0).round() * 90.0 - b).abs() < 10.0)
        };
        if !map.buildings.iter().all(is_within_tolerance) {
            continue;
        }

        tried += 1;
        let options = Options { limit: 20_000, ..Options::default() };
        let (report, _) = square_by_the_rules(&traced, &map, options);
        assert!(report.left_alone.is_empty() && report.partly_squared.is_empty(), "seed {seed}");
    }
    assert!(tried > 20_000, "only {tried} groups were within the tolerance");
}

/// Squares a map, checks that each snapped point is still on its side, and returns the new points.
/// This goes by what the mapper did, and not by the library's rules for shared walls and touches.
fn square_with_snaps(seed: u64, tracer: &Tracer) -> Vec<Point> {
    let (report, now) = square_by_the_rules(&tracer.points, &tracer.features, Options::default());
    for &Snap { point, side: (a, b) } in &tracer.snaps {
        let gap = distance(now[point], (now[a], now[b]));
        assert!(gap < 1.0, "seed {seed}: {point} is {gap} mm from {a}-{b}");
    }
    assert!(report.left_alone.is_empty() && report.partly_squared.is_empty(), "seed {seed}");
    now
}

#[test]
fn snapped_corners_stay_on_their_walls_whichever_way_the_map_is_turned() {
    for seed in 0..150 {
        let mut tracer = Tracer::new(seed, 0.1);
        tracer.snapped_settlement(5);
        let now = square_with_snaps(seed, &tracer);
        for outline in &tracer.features.buildings {
            assert!(is_square(outline, &now), "seed {seed}");
        }
    }
}

#[test]
fn single_snapped_points_stay_on_their_walls_and_paths_whichever_way_the_map_is_turned() {
    for seed in 0..150 {
        let mut tracer = Tracer::new(seed, 0.1);
        tracer.touching_settlement(5);
        let now = square_with_snaps(seed, &tracer);
        for outline in &tracer.features.buildings {
            // One that's traced square but for rounding isn't moved, and `check_lists` judges that.
            let is_as_traced = place_list(outline, &now) == place_list(outline, &tracer.points);
            assert!(is_as_traced || is_square(outline, &now), "seed {seed}");
        }
    }
}

#[test]
fn very_shaky_settlements_keep_the_rules_under_any_options() {
    for seed in 0..300 {
        let mut dice = Dice(seed);
        let mut tracer = Tracer::new(seed, dice.between(0.0, 1.2));
        tracer.settlement(4);
        let limit = [0, 1, 40, 500, 100_000][dice.below(5)];
        let options = Options { limit, tolerance: dice.between(1.0, 30.0), clearance: 0 };
        square_by_the_rules(&tracer.points, &tracer.features, options);
    }
}

#[test]
fn a_block_with_odd_corners_all_over_still_loses_most_of_its_wobble() {
    let mut tracer = Tracer::new(1, 0.3);
    tracer.block(20, 20, (80.0, 80.0));
    let (_, now) = square_by_the_rules(&tracer.points, &tracer.features, Options::default());
    let [before, after] = [&tracer.points, &now].map(|at| total_off_square(&tracer.features, at));
    assert!(after < before / 2.0);
}

/// Most of these rows can't be straightened, and making their houses smaller doesn't help. One that
/// can be gives up some of its longer, outer side.
#[test]
fn bent_rows_keep_their_area() {
    for seed in 0..400 {
        let mut dice = Dice(seed);
        let (houses, degrees) = (2 + dice.below(19), dice.between(0.5, 8.0));
        let mut tracer = Tracer::new(seed, dice.between(0.0, 0.1));
        tracer.bent_row(houses, degrees, (dice.between(2.5, 5.0), dice.between(2.5, 5.0)));
        let (traced, map) = (tracer.points, tracer.features);
        let options = Options { limit: [100, 500, 1000][dice.below(3)], ..Options::default() };
        let (_, now) = square_by_the_rules(&traced, &map, options);

        let total = |points| map.buildings.iter().map(|house| area(house, points)).sum::<f64>();
        let kept = total(&now) / total(&traced);
        let is_straightened = total_off_square(&map, &now) < total_off_square(&map, &traced) / 10.0;
        let allowed = if is_straightened { 0.07 } else { 0.05 };
        assert!((kept - 1.0).abs() < allowed, "seed {seed}: the row kept {kept} of its area");
    }
}

#[test]
fn curves_with_stalls_along_them_keep_the_rules() {
    let mut with_moves = 0;
    for seed in 0..1000 {
        let mut dice = Dice(seed);
        let (walls, is_round) = (8 + dice.below(80), dice.below(2) == 0);
        let degrees = if is_round { 360.0 } else { dice.between(25.0, 200.0) } / walls as f64;
        let mut tracer = Tracer::new(seed, dice.between(0.0, 0.1));
        tracer.bent_row(walls, degrees, (3.0, 2.5));
        let (traced, mut map) = (tracer.points, tracer.features);
        map.buildings.retain(|_| dice.below(3) == 0);
        map.buildings.push((0..walls + usize::from(!is_round)).collect());
        let (report, _) = square_by_the_rules(&traced, &map, Options::default());
        with_moves += usize::from(!report.moves.is_empty());
    }
    assert!(with_moves > 500, "only {with_moves} maps had a move");
}

#[test]
fn blocks_that_are_pinned_askew_keep_the_rules() {
    for seed in 0..1500 {
        let mut dice = Dice(seed);
        let (columns, rows) = (2 + dice.below(3), 1 + dice.below(3));
        let mut tracer = Tracer::new(seed, dice.between(0.05, 0.3));
        tracer.block(columns, rows, (3.0 * columns as f64, 3.0 * rows as f64));
        tracer.features.pinned = (0..3).map(|_| dice.below(tracer.points.len())).collect();
        let options = Options { limit: [500, 2000, 100_000][dice.below(3)], ..Options::default() };
        square_by_the_rules(&tracer.points, &tracer.features, options);
    }
}

/// Squares a map until nothing moves, and returns the last report and the points.
fn square_to_rest(
    traced: &[Point],
    map: &Features,
    options: Options,
    most_calls: usize,
) -> Option<(Report, Vec<Point>)> {
    let mut points = traced.to_vec();
    for _ in 0..most_calls {
        let (report, now) = square_by_the_rules(&points, map, options);
        if report.moves.is_empty() {
            return Some((report, now));
        }
        points = now;
    }
    None
}

/// Few of these can be squared. Their clicks miss by at most 142 mm, so a corner that goes much
/// farther than twice that has left its roof.
#[test]
fn rows_that_are_held_askew_come_to_rest_on_their_roofs() {
    for seed in 0..3000 {
        let mut dice = Dice(seed);
        let count = 4 + dice.below(4);
        let mut tracer = Tracer::new(seed, 0.1);
        tracer.block(count, 1, (3.0 * count as f64, 4.0));
        let (traced, mut map) = (tracer.points, tracer.features);
        if dice.below(2) == 0 {
            map.selection = Some((1..count - 1).collect());
        } else {
            map.pinned = vec![0, count, count + 1, 2 * count + 1, dice.below(traced.len())];
        }
        let (limit, clearance) = ([200, 500, 2000][dice.below(3)], [0, 600][dice.below(2)]);
        let options = Options { limit, clearance, ..Options::default() };

        let Some((_, now)) = square_to_rest(&traced, &map, options, 5) else {
            panic!("seed {seed} is still moving");
        };
        let farthest = farthest_move(&map.buildings.concat(), &traced, &now);
        assert!(farthest < 400.0, "seed {seed}: a corner has moved {farthest:.0} mm");
    }
}

/// Part of the way to square can be no better than the start, if it bends a square neighbour.
#[test]
fn houses_that_only_the_limit_holds_back_are_finished_by_later_calls() {
    for seed in 0..900 {
        let mut dice = Dice(seed);
        let (count, (size, limit)) = (2 + dice.below(7), [(3.0, 10), (30.0, 100)][dice.below(2)]);
        let mut tracer = Tracer::new(seed, if seed % 3 == 0 { size / 30.0 } else { 0.0 });
        if seed % 3 == 1 {
            tracer.bent_row(count, dice.between(0.5, 1.0), (size, size));
        } else {
            tracer.block(count, 1 + dice.below(2), (size * count as f64, 2.0 * size));
        }
        let (mut traced, mut map) = (tracer.points, tracer.features);
        map.pinned = vec![dice.below(traced.len()); dice.below(2)];

        // The east end is slid north, which makes one column crooked.
        let (first, slip) = (1 + dice.below(count), (size * dice.between(-50.0, 50.0)) as i64);
        for point in traced.chunks_mut(count + 1).flat_map(|line| &mut line[first..]) {
            point.y += slip;
        }

        let options = Options { limit, ..Options::default() };
        let (report, _) = square_to_rest(&traced, &map, options, 100).expect("it comes to rest");
        assert!(report.left_alone.is_empty(), "seed {seed}");
    }
}

/// Houses get in each other's way here, so groups are put back, wait and take more turns.
#[test]
fn crowded_houses_keep_the_rules() {
    let (mut squared, mut blocked) = (0, 0);
    for seed in 0..1500 {
        let mut tracer = Tracer::new(seed, 0.25);
        tracer.crowd(5, Dice(seed).between(4.1, 4.4));
        let (report, _) = square_by_the_rules(&tracer.points, &tracer.features, Options::default());
        blocked += report.left_alone.len();
        squared += 25 - report.left_alone.len() - report.partly_squared.len();
    }
    assert!(squared > 10_000 && blocked > 5_000, "{squared} squared and {blocked} blocked");
}

/// Returns whether a building is where it would be with no neighbours, or else has a gap that's
/// within 20 mm of the least that's allowed.
fn gives_no_more_than_it_must(
    building: usize,
    [traced, now]: [&[Point]; 2],
    map: &Features,
    clearance: i64,
) -> bool {
    let own = &map.buildings[building];
    let mut alone = Editor::new(traced.to_vec(), Features::with_defaults(vec![own.clone()]));
    alone.square(&Options::default()).unwrap();
    let is_tight = |other: &Vec<usize>| {
        let [before, after] = [traced, now].map(|points| gap(own, other, points).unwrap());
        other != own && after <= before.min(clearance) + 20
    };
    place_list(own, now) == place_list(own, alone.points()) || map.buildings.iter().any(is_tight)
}

/// A house that stands free can always be squared smaller, however little room it has.
#[test]
fn crowded_houses_give_way_and_come_out_square() {
    let mut gave_way = 0;
    for seed in 0..600 {
        let mut dice = Dice(seed);
        let mut tracer = Tracer::new(seed, 0.1);
        tracer.crowd(5, dice.between(4.29, 4.8));
        let (traced, map) = (tracer.points, tracer.features);
        let options = Options { clearance: [50, 600][dice.below(2)], ..Options::default() };
        let (report, now) = square_by_the_rules(&traced, &map, options);
        assert!(report.left_alone.is_empty() && report.partly_squared.is_empty(), "seed {seed}");
        for (index, outline) in map.buildings.iter().enumerate() {
            let is_as_traced = place_list(outline, &now) == place_list(outline, &traced);
            assert!(is_as_traced || is_square(outline, &now), "seed {seed}");
            let is_least =
                gives_no_more_than_it_must(index, [&traced, &now], &map, options.clearance);
            assert!(is_least, "seed {seed}: {index} gave way too far");
        }
        let plain = square(&traced, &map, &Options::default()).unwrap();
        gave_way += usize::from(report.moves != plain.moves);
    }
    assert!(gave_way > 200, "only {gave_way} maps gave way");
}

/// A post that's a few millimetres from a corner could slip past it in one step of the descent.
/// The row would then be refused, which `check_giving_way` doesn't allow.
#[test]
fn rows_give_way_to_posts_right_by_their_corners() {
    for seed in 0..600 {
        let mut dice = Dice(seed);
        let mut tracer = Tracer::new(seed, dice.between(0.02, 0.3));
        tracer.bent_row(8, dice.between(0.5, 8.0), (3.0, 3.0));
        let (mut traced, mut map) = (tracer.points, tracer.features);
        for _ in 0..6 {
            let corner = traced[dice.below(18)];
            let mut miss = || dice.between(-20.0, 20.0) as i64;
            map.paths.push(vec![traced.len()]);
            traced.push(Point { x: corner.x + miss(), y: corner.y + miss() });
        }

        square_by_the_rules(&traced, &map, Options { clearance: 600, ..Options::default() });
    }
}

/// A wall that moves far enough can swallow a small thing whole, and have its gap again.
#[test]
fn rows_give_way_to_posts_and_tiny_sheds_by_their_walls_whatever_the_limit() {
    for seed in 0..1000 {
        let mut dice = Dice(seed);
        let mut tracer = Tracer::new(seed, 0.15);
        tracer.block(6, 1, (14.4, 5.0));
        for _ in 0..2 {
            let (x, y) = (dice.between(-7.0, 7.0), dice.between(2.5, 2.65));
            tracer.building(&[(x, y), (x + 0.1, y + 0.1), (x - 0.1, y + 0.1)]);
        }
        let (mut traced, mut map) = (tracer.points, tracer.features);
        for front in 0..6 {
            let (a, b, share) = (traced[front], traced[front + 1], dice.between(0.0, 1.0));
            let mut by = |a, b| a + ((b - a) as f64 * share + dice.between(-80.0, 80.0)) as i64;
            map.paths.push(vec![traced.len()]);
            traced.push(Point { x: by(a.x, b.x), y: by(a.y, b.y) });
        }
        select_some(&mut map, &mut dice);
        for limit in [200, 1000, 100_000] {
            let options = Options { limit, clearance: 600, ..Options::default() };
            square_by_the_rules(&traced, &map, options);
        }
    }
}

/// Returns a random map, and how wide it is. On a coarse grid, points coincide, walls overlap and
/// outlines collapse all the time.
fn scribble(dice: &mut Dice) -> (Vec<Point>, Features, usize) {
    let (cells, cell) = ([4, 8, 30][dice.below(3)], [1, 7, 1000][dice.below(3)]);
    let mut coordinate = || (dice.below(cells) * cell) as i64;
    let points: Vec<_> = (0..14).map(|_| Point { x: coordinate(), y: coordinate() }).collect();
    let mut lists = |most: usize, longest: usize| -> Vec<Vec<usize>> {
        let list = |dice: &mut Dice| (0..dice.below(longest + 1)).map(|_| dice.below(14)).collect();
        (0..=dice.below(most)).map(|_| list(dice)).collect()
    };
    let (buildings, paths, pinned) = (lists(3, 6), lists(1, 3), lists(1, 2).concat());
    (points, Features { paths, pinned, ..Features::with_defaults(buildings) }, cells * cell)
}

/// What a scribble has besides its buildings, paths and pins.
enum Extra {
    Nothing,
    /// A clearance, and widths for its paths.
    Gaps,
    /// A selection, and half of the time a clearance.
    Selection,
}

/// Squares many scribbles, and returns how many had a move and how many narrow gaps were listed.
fn square_scribbles(extra: Extra) -> (usize, usize) {
    let (mut with_moves, mut narrow) = (0, 0);
    for seed in 0..60_000 {
        let mut dice = Dice(seed);
        let (points, mut map, size) = scribble(&mut dice);
        let widest = size.min(20_000);
        match extra {
            Extra::Nothing => {}
            Extra::Gaps => give_widths(&mut map, &mut dice, widest),
            Extra::Selection => select_some(&mut map, &mut dice),
        }
        let limit = dice.below(size) as i64;
        let clearance = match extra {
            Extra::Nothing => 0,
            Extra::Gaps => dice.below(widest),
            Extra::Selection => dice.below(2) * dice.below(widest),
        } as i64;
        let options = Options { limit, tolerance: dice.between(1.0, 30.0), clearance };

        let (report, _) = square_by_the_rules(&points, &map, options);
        with_moves += usize::from(!report.moves.is_empty());
        narrow += report.narrow_gaps.len();
    }
    (with_moves, narrow)
}

#[test]
fn scribbles_keep_the_rules() {
    let (with_moves, _) = square_scribbles(Extra::Nothing);
    assert!(with_moves > 2000, "only {with_moves} maps had a move");
}

#[test]
fn scribbles_keep_their_gaps() {
    let (with_moves, narrow) = square_scribbles(Extra::Gaps);
    assert!(with_moves > 2000 && narrow > 2000, "{with_moves} had a move, {narrow} narrow gaps");
}

#[test]
fn scribbles_with_a_selection_keep_the_rules() {
    let (with_moves, _) = square_scribbles(Extra::Selection);
    assert!(with_moves > 1000, "only {with_moves} maps had a move");
}

/// Gives each path no width, one or two.
fn give_widths(map: &mut Features, dice: &mut Dice, most: usize) {
    for path in 0..map.paths.len() {
        for _ in 0..dice.below(3) {
            map.widths.push(PathWidth { path, width: dice.below(most + 1) as i64 });
        }
    }
}

#[test]
fn shaky_settlements_keep_their_gaps_under_any_options() {
    for seed in 0..400 {
        let mut dice = Dice(seed);
        let mut tracer = Tracer::new(seed, dice.between(0.0, 0.6));
        let limit = [1, 40, 500, 500, 100_000][dice.below(5)];
        let clearance = [0, 3, 601, 1500, 20_000][dice.below(5)];
        // At the widest, every building has a gap to keep from every other.
        tracer.settlement(if clearance == 20_000 { 2 } else { 4 });
        give_widths(&mut tracer.features, &mut dice, 2000);
        let options = Options { limit, tolerance: dice.between(1.0, 30.0), clearance };
        square_by_the_rules(&tracer.points, &tracer.features, options);
    }
}

/// Selects some of the buildings, in any order and with repeats.
fn select_some(map: &mut Features, dice: &mut Dice) {
    let count = map.buildings.len();
    map.selection = Some((0..dice.below(2 * count + 1)).map(|_| dice.below(count)).collect());
}

#[test]
fn settlements_keep_the_rules_with_all_of_their_buildings_selected_or_some() {
    for seed in 0..600 {
        let mut dice = Dice(seed);
        let mut tracer = Tracer::new(seed, dice.between(0.0, 0.4));
        let kinds = [Tracer::settlement, Tracer::snapped_settlement, Tracer::touching_settlement];
        kinds[dice.below(3)](&mut tracer, 4);
        let (traced, mut map) = (tracer.points, tracer.features);
        let options = Options { clearance: [0, 600, 1500][dice.below(3)], ..Options::default() };

        let with_none = square(&traced, &map, &options).unwrap();
        map.selection = Some((0..map.buildings.len()).rev().collect());
        assert_eq!(square(&traced, &map, &options).unwrap(), with_none, "seed {seed}");

        select_some(&mut map, &mut dice);
        square_by_the_rules(&traced, &map, options);
    }
}

/// The rules would also hold if a selected house were never squared.
#[test]
fn selected_houses_in_a_crowd_move_as_if_the_others_were_pinned() {
    for seed in 0..400 {
        let mut dice = Dice(seed);
        let mut tracer = Tracer::new(seed, 0.2);
        tracer.crowd(5, dice.between(4.1, 4.8));
        let (traced, mut map) = (tracer.points, tracer.features);
        select_some(&mut map, &mut dice);
        let options = Options { clearance: [0, 600][dice.below(2)], ..Options::default() };
        let (report, _) = square_by_the_rules(&traced, &map, options);
        let with_pins = Features { pinned: unselected_points(&map), selection: None, ..map };
        assert_eq!(report.moves, square(&traced, &with_pins, &options).unwrap().moves, "{seed}");
    }
}

#[test]
fn each_selected_stretch_of_a_row_fares_as_if_it_were_selected_alone() {
    for seed in 0..1000 {
        let mut dice = Dice(seed);
        let mut tracer = Tracer::new(seed, 0.15);
        tracer.block(9, 1, (27.0, 4.0));
        let (traced, mut map) = (tracer.points, tracer.features);
        map.buildings[dice.below(9)].swap(1, 2); // That makes a bow tie.
        select_some(&mut map, &mut dice);
        let (report, now) = square_by_the_rules(&traced, &map, Options::default());

        for building in (0..9).filter(|&building| is_selected(building, &map)) {
            let alone =
                Features { selection: Some(group_of(building, &map, &traced)), ..map.clone() };
            let (own_report, own_now) = square_by_the_rules(&traced, &alone, Options::default());
            let outline = &map.buildings[building];
            assert_eq!(place_list(outline, &now), place_list(outline, &own_now), "seed {seed}");
            assert!(own_report.left_alone.iter().all(|group| report.left_alone.contains(group)));
        }
    }
}

/// On a tiny grid, a long outline keeps coming back to its own corners and walls.
#[test]
fn tangled_outlines_are_listed_just_when_they_are_broken() {
    let grid: Vec<_> = (0..12).map(|i| Point { x: i % 4 * 1000, y: i / 4 * 1000 }).collect();
    let mut sound = 0;
    for seed in 0..100_000 {
        let mut dice = Dice(seed);
        let outline = (0..5 + dice.below(6)).map(|_| dice.below(grid.len())).collect();
        let map = Features::with_defaults(vec![outline]);
        let (report, _) = square_by_the_rules(&grid, &map, Options::default());
        sound += usize::from(report.left_alone.is_empty());
    }
    assert!(sound > 5000, "only {sound} outlines were sound");
}

#[test]
fn the_moves_do_not_depend_on_the_origin() {
    let mut tracer = Tracer::new(1, 0.2);
    tracer.settlement(5);
    let far = |p: &Point| Point { x: p.x - 99_000_000_000, y: p.y + 80_000_000_000 };
    let elsewhere: Vec<_> = tracer.points.iter().map(far).collect();
    let (_, here) = square_by_the_rules(&tracer.points, &tracer.features, Options::default());
    let (_, there) = square_by_the_rules(&elsewhere, &tracer.features, Options::default());
    assert_eq!(here.iter().map(far).collect::<Vec<_>>(), there);
}
