//! Tests that houses come out square, and keep their sizes and curves where they can't.

use crate::checks::square_by_the_rules;
use crate::geometry::{angles, area, off_square, place_list, total_off_square};
use crate::maps::free_group;
use editor::sample::{Dice, Tracer};
use stet_squaring::{Options, Point};

#[test]
fn settlements_keep_the_rules_and_come_out_square() {
    let (mut buildings, mut listed) = (0, 0);
    for seed in 0..150 {
        let mut tracer = Tracer::new(seed, 0.15);
        tracer.settlement(5);
        let (traced, map) = (tracer.points, tracer.features);
        let (report, now) = square_by_the_rules(&traced, &map, Options::default());

        for (index, outline) in map.buildings.iter().enumerate() {
            buildings += 1;
            let is_round_hut = outline.len() == 14;
            if is_round_hut {
                assert_eq!(place_list(outline, &now), place_list(outline, &traced));
                continue;
            }

            let is_left = report.left_alone.iter().any(|group| group.buildings.contains(&index));
            if is_left || report.partly_squared.contains(&index) {
                listed += 1;
                continue;
            }

            let before = angles(&place_list(outline, &traced));
            for (before, after) in before.into_iter().zip(angles(&place_list(outline, &now))) {
                assert!(off_square(before) > 10.0 || off_square(after) < 0.2, "seed {seed}");
            }
        }
    }
    assert!(listed * 20 < buildings, "{listed} of {buildings} buildings weren't squared");
}

#[test]
fn a_group_that_nothing_holds_comes_out_square_if_every_corner_was_meant_to_be() {
    let mut tried = 0;
    for seed in 0..100_000 {
        let meant = free_group(seed, 0.0).points;
        let tracer = free_group(seed, [0.1, 0.2, 0.3][seed as usize % 3]);
        let (traced, map) = (tracer.points, tracer.features);
        let is_within_tolerance = |outline: &Vec<usize>| {
            let [meant, traced] = [&meant, &traced].map(|at| angles(&place_list(outline, at)));
            meant.iter().zip(traced).all(|(a, b)| ((a / 90.0).round() * 90.0 - b).abs() < 10.0)
        };
        if !map.buildings.iter().all(is_within_tolerance) {
            continue;
        }

        tried += 1;
        let options = Options { limit: 20_000, ..Options::default() };
        let (report, _) = square_by_the_rules(&traced, &map, options);
        assert!(report.left_alone.is_empty() && report.partly_squared.is_empty(), "seed {seed}");
    }
    assert!(tried > 20_000, "only {tried} groups were within the tolerance");
}

#[test]
fn very_shaky_settlements_keep_the_rules_under_any_options() {
    for seed in 0..300 {
        let mut dice = Dice(seed);
        let mut tracer = Tracer::new(seed, dice.between(0.0, 1.2));
        tracer.settlement(4);
        let limit = [0, 1, 40, 500, 100_000][dice.below(5)];
        let options = Options { limit, tolerance: dice.between(1.0, 30.0), clearance: 0 };
        square_by_the_rules(&tracer.points, &tracer.features, options);
    }
}

#[test]
fn a_block_with_odd_corners_all_over_still_loses_most_of_its_wobble() {
    let mut tracer = Tracer::new(1, 0.3);
    tracer.block(20, 20, (80.0, 80.0));
    let (_, now) = square_by_the_rules(&tracer.points, &tracer.features, Options::default());
    let [before, after] = [&tracer.points, &now].map(|at| total_off_square(&tracer.features, at));
    assert!(after < before / 2.0);
}

/// Most of these rows can't be straightened, and making their houses smaller doesn't help. One that
/// can be gives up some of its longer, outer side.
#[test]
fn bent_rows_keep_their_area() {
    for seed in 0..400 {
        let mut dice = Dice(seed);
        let (houses, degrees) = (2 + dice.below(19), dice.between(0.5, 8.0));
        let mut tracer = Tracer::new(seed, dice.between(0.0, 0.1));
        tracer.bent_row(houses, degrees, (dice.between(2.5, 5.0), dice.between(2.5, 5.0)));
        let (traced, map) = (tracer.points, tracer.features);
        let options = Options { limit: [100, 500, 1000][dice.below(3)], ..Options::default() };
        let (_, now) = square_by_the_rules(&traced, &map, options);

        let total = |points| map.buildings.iter().map(|house| area(house, points)).sum::<f64>();
        let kept = total(&now) / total(&traced);
        let is_straightened = total_off_square(&map, &now) < total_off_square(&map, &traced) / 10.0;
        let allowed = if is_straightened { 0.07 } else { 0.05 };
        assert!((kept - 1.0).abs() < allowed, "seed {seed}: the row kept {kept} of its area");
    }
}

#[test]
fn curves_with_stalls_along_them_keep_the_rules() {
    let mut with_moves = 0;
    for seed in 0..1000 {
        let mut dice = Dice(seed);
        let (walls, is_round) = (8 + dice.below(80), dice.below(2) == 0);
        let degrees = if is_round { 360.0 } else { dice.between(25.0, 200.0) } / walls as f64;
        let mut tracer = Tracer::new(seed, dice.between(0.0, 0.1));
        tracer.bent_row(walls, degrees, (3.0, 2.5));
        let (traced, mut map) = (tracer.points, tracer.features);
        map.buildings.retain(|_| dice.below(3) == 0);
        map.buildings.push((0..walls + usize::from(!is_round)).collect());
        let (report, _) = square_by_the_rules(&traced, &map, Options::default());
        with_moves += usize::from(!report.moves.is_empty());
    }
    assert!(with_moves > 500, "only {with_moves} maps had a move");
}

#[test]
fn blocks_that_are_pinned_askew_keep_the_rules() {
    for seed in 0..1500 {
        let mut dice = Dice(seed);
        let (columns, rows) = (2 + dice.below(3), 1 + dice.below(3));
        let mut tracer = Tracer::new(seed, dice.between(0.05, 0.3));
        tracer.block(columns, rows, (3.0 * columns as f64, 3.0 * rows as f64));
        tracer.features.pinned = (0..3).map(|_| dice.below(tracer.points.len())).collect();
        let options = Options { limit: [500, 2000, 100_000][dice.below(3)], ..Options::default() };
        square_by_the_rules(&tracer.points, &tracer.features, options);
    }
}

/// Houses get in each other's way here, so groups are put back, wait and take more turns.
#[test]
fn crowded_houses_keep_the_rules() {
    let (mut squared, mut blocked) = (0, 0);
    for seed in 0..1500 {
        let mut tracer = Tracer::new(seed, 0.25);
        tracer.crowd(5, Dice(seed).between(4.1, 4.4));
        let (report, _) = square_by_the_rules(&tracer.points, &tracer.features, Options::default());
        blocked += report.left_alone.len();
        squared += 25 - report.left_alone.len() - report.partly_squared.len();
    }
    assert!(squared > 10_000 && blocked > 5_000, "{squared} squared and {blocked} blocked");
}

#[test]
fn the_moves_do_not_depend_on_the_origin() {
    let mut tracer = Tracer::new(1, 0.2);
    tracer.settlement(5);
    let far = |p: &Point| Point { x: p.x - 99_000_000_000, y: p.y + 80_000_000_000 };
    let elsewhere: Vec<_> = tracer.points.iter().map(far).collect();
    let (_, here) = square_by_the_rules(&tracer.points, &tracer.features, Options::default());
    let (_, there) = square_by_the_rules(&elsewhere, &tracer.features, Options::default());
    assert_eq!(here.iter().map(far).collect::<Vec<_>>(), there);
}
