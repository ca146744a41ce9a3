//! Tests what comes of squaring a map again and again.

use crate::checks::square_by_the_rules;
use crate::geometry::farthest_move;
use editor::sample::{Dice, Tracer};
use stet_squaring::{Features, Options, Point, Report};

/// Squares a map until nothing moves, and returns the last report and the points.
fn square_to_rest(
    traced: &[Point],
    map: &Features,
    options: Options,
    most_calls: usize,
) -> Option<(Report, Vec<Point>)> {
    let mut points = traced.to_vec();
    for _ in 0..most_calls {
        let (report, now) = square_by_the_rules(&points, map, options);
        if report.moves.is_empty() {
            return Some((report, now));
        }
        points = now;
    }
    None
}

/// Few of these can be squared. Their clicks miss by at most 142 mm, so a corner that goes much
/// farther than twice that has left its roof.
#[test]
fn rows_that_are_held_askew_come_to_rest_on_their_roofs() {
    for seed in 0..3000 {
        let mut dice = Dice(seed);
        let count = 4 + dice.below(4);
        let mut tracer = Tracer::new(seed, 0.1);
        tracer.block(count, 1, (3.0 * count as f64, 4.0));
        let (traced, mut map) = (tracer.points, tracer.features);
        if dice.below(2) == 0 {
            map.selection = Some((1..count - 1).collect());
        } else {
            map.pinned = vec![0, count, count + 1, 2 * count + 1, dice.below(traced.len())];
        }
        let (limit, clearance) = ([200, 500, 2000][dice.below(3)], [0, 600][dice.below(2)]);
        let options = Options { limit, clearance, ..Options::default() };

        let Some((_, now)) = square_to_rest(&traced, &map, options, 5) else {
            panic!("seed {seed} is still moving");
        };
        let farthest = farthest_move(&map.buildings.concat(), &traced, &now);
        assert!(farthest < 400.0, "seed {seed}: a corner has moved {farthest:.0} mm");
    }
}

/// Part of the way to square can be no better than the start, if it bends a square neighbour.
#[test]
fn houses_that_only_the_limit_holds_back_are_finished_by_later_calls() {
    for seed in 0..900 {
        let mut dice = Dice(seed);
        let (count, (size, limit)) = (2 + dice.below(7), [(3.0, 10), (30.0, 100)][dice.below(2)]);
        let mut tracer = Tracer::new(seed, if seed % 3 == 0 { size / 30.0 } else { 0.0 });
        if seed % 3 == 1 {
            tracer.bent_row(count, dice.between(0.5, 1.0), (size, size));
        } else {
            tracer.block(count, 1 + dice.below(2), (size * count as f64, 2.0 * size));
        }
        let (mut traced, mut map) = (tracer.points, tracer.features);
        map.pinned = vec![dice.below(traced.len()); dice.below(2)];

        // The east end is slid north, which makes one column crooked.
        let (first, slip) = (1 + dice.below(count), (size * dice.between(-50.0, 50.0)) as i64);
        for point in traced.chunks_mut(count + 1).flat_map(|line| &mut line[first..]) {
            point.y += slip;
        }

        let options = Options { limit, ..Options::default() };
        let (report, _) = square_to_rest(&traced, &map, options, 100).expect("it comes to rest");
        assert!(report.left_alone.is_empty(), "seed {seed}");
    }
}
