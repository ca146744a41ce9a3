//! Tests that houses give way to keep their gaps.

use crate::checks::square_by_the_rules;
use crate::geometry::{gap, is_square, place_list};
use crate::maps::{give_widths, select_some};
use editor::sample::{Dice, Tracer};
use editor::Editor;
use stet_squaring::{square, Features, Options, Point};

/// Returns whether a building is where it would be with no neighbours, or else has a gap that's
/// within 20 mm of the least that's allowed.
fn gives_no_more_than_it_must(
    building: usize,
    [traced, now]: [&[Point]; 2],
    map: &Features,
    clearance: i64,
) -> bool {
    let own = &map.buildings[building];
    let mut alone = Editor::new(traced.to_vec(), Features::with_defaults(vec![own.clone()]));
    alone.square(&Options::default()).unwrap();
    let is_tight = |other: &Vec<usize>| {
        let [before, after] = [traced, now].map(|points| gap(own, other, points).unwrap());
        other != own && after <= before.min(clearance) + 20
    };
    place_list(own, now) == place_list(own, alone.points()) || map.buildings.iter().any(is_tight)
}

/// A house that stands free can always be squared smaller, however little room it has.
#[test]
fn crowded_houses_give_way_and_come_out_square() {
    let mut gave_way = 0;
    for seed in 0..600 {
        let mut dice = Dice(seed);
        let mut tracer = Tracer::new(seed, 0.1);
        tracer.crowd(5, dice.between(4.29, 4.8));
        let (traced, map) = (tracer.points, tracer.features);
        let options = Options { clearance: [50, 600][dice.below(2)], ..Options::default() };
        let (report, now) = square_by_the_rules(&traced, &map, options);
        assert!(report.left_alone.is_empty() && report.partly_squared.is_empty(), "seed {seed}");
        for (index, outline) in map.buildings.iter().enumerate() {
            let is_as_traced = place_list(outline, &now) == place_list(outline, &traced);
            assert!(is_as_traced || is_square(outline, &now), "seed {seed}");
            let is_least =
                gives_no_more_than_it_must(index, [&traced, &now], &map, options.clearance);
            assert!(is_least, "seed {seed}: {index} gave way too far");
        }
        let plain = square(&traced, &map, &Options::default()).unwrap();
        gave_way += usize::from(report.moves != plain.moves);
    }
    assert!(gave_way > 200, "only {gave_way} maps gave way");
}

/// A post that's a few millimetres from a corner could slip past it in one step of the descent.
/// The row would then be refused, which `check_giving_way` doesn't allow.
#[test]
fn rows_give_way_to_posts_right_by_their_corners() {
    for seed in 0..600 {
        let mut dice = Dice(seed);
        let mut tracer = Tracer::new(seed, dice.between(0.02, 0.3));
        tracer.bent_row(8, dice.between(0.5, 8.0), (3.0, 3.0));
        let (mut traced, mut map) = (tracer.points, tracer.features);
        for _ in 0..6 {
            let corner = traced[dice.below(18)];
            let mut miss = || dice.between(-20.0, 20.0) as i64;
            map.paths.push(vec![traced.len()]);
            traced.push(Point { x: corner.x + miss(), y: corner.y + miss() });
        }

        square_by_the_rules(&traced, &map, Options { clearance: 600, ..Options::default() });
    }
}

/// A wall that moves far enough can swallow a small thing whole, and have its gap again.
#[test]
fn rows_give_way_to_posts_and_tiny_sheds_by_their_walls_whatever_the_limit() {
    for seed in 0..1000 {
        let mut dice = Dice(seed);
        let mut tracer = Tracer::new(seed, 0.15);
        tracer.block(6, 1, (14.4, 5.0));
        for _ in 0..2 {
            let (x, y) = (dice.between(-7.0, 7.0), dice.between(2.5, 2.65));
            tracer.building(&[(x, y), (x + 0.1, y + 0.1), (x - 0.1, y + 0.1)]);
        }
        let (mut traced, mut map) = (tracer.points, tracer.features);
        for front in 0..6 {
            let (a, b, share) = (traced[front], traced[front + 1], dice.between(0.0, 1.0));
            let mut by = |a, b| a + ((b - a) as f64 * share + dice.between(-80.0, 80.0)) as i64;
            map.paths.push(vec![traced.len()]);
            traced.push(Point { x: by(a.x, b.x), y: by(a.y, b.y) });
        }
        select_some(&mut map, &mut dice);
        for limit in [200, 1000, 100_000] {
            let options = Options { limit, clearance: 600, ..Options::default() };
            square_by_the_rules(&traced, &map, options);
        }
    }
}

#[test]
fn shaky_settlements_keep_their_gaps_under_any_options() {
    for seed in 0..400 {
        let mut dice = Dice(seed);
        let mut tracer = Tracer::new(seed, dice.between(0.0, 0.6));
        let limit = [1, 40, 500, 500, 100_000][dice.below(5)];
        let clearance = [0, 3, 601, 1500, 20_000][dice.below(5)];
        // At the widest, every building has a gap to keep from every other.
        tracer.settlement(if clearance == 20_000 { 2 } else { 4 });
        give_widths(&mut tracer.features, &mut dice, 2000);
        let options = Options { limit, tolerance: dice.between(1.0, 30.0), clearance };
        square_by_the_rules(&tracer.points, &tracer.features, options);
    }
}
