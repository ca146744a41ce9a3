//! Draws maps and adds to them, where the editor's `Tracer` isn't enough.

use editor::sample::{Dice, Tracer};
use stet_squaring::{Features, PathWidth, Point};

/// Traces an L, a house with a slight step, a staggered row or a bent one. A seed gives the same
/// shape, whatever the wobble.
pub fn free_group(seed: u64, wobble: f64) -> Tracer {
    let (mut dice, mut tracer) = (Dice(!seed), Tracer::new(seed, wobble));
    let (width, depth) = (dice.between(3.0, 8.0), dice.between(3.0, 6.0));
    match dice.below(20) {
        0 => tracer.bent_row(2 + dice.below(19), dice.between(0.5, 3.0), (width, depth)),
        1..=7 => {
            let count = 2 + dice.below(4);
            let house = |_| (dice.between(-0.7, 0.7), depth + dice.between(-0.7, 0.7));
            tracer.staggered_row(width, &Vec::from_iter((0..count).map(house)));
        }
        kind => {
            let step = if kind < 14 { dice.between(0.02, 0.6) } else { dice.between(0.6, 2.0) };
            let (x, y) = (width * dice.between(0.3, 0.7), depth - step);
            let corners = [(0.0, 0.0), (width, 0.0), (width, y), (x, y), (x, depth), (0.0, depth)];
            tracer.building(&corners);
        }
    }
    tracer
}

/// Returns a random map, and how wide it is. On a coarse grid, points coincide, walls overlap and
/// outlines collapse all the time.
pub fn scribble(dice: &mut Dice) -> (Vec<Point>, Features, usize) {
    let (cells, cell) = ([4, 8, 30][dice.below(3)], [1, 7, 1000][dice.below(3)]);
    let mut coordinate = || (dice.below(cells) * cell) as i64;
    let points: Vec<_> = (0..14).map(|_| Point { x: coordinate(), y: coordinate() }).collect();
    let mut lists = |most: usize, longest: usize| -> Vec<Vec<usize>> {
        let list = |dice: &mut Dice| (0..dice.below(longest + 1)).map(|_| dice.below(14)).collect();
        (0..=dice.below(most)).map(|_| list(dice)).collect()
    };
    let (buildings, paths, pinned) = (lists(3, 6), lists(1, 3), lists(1, 2).concat());
    (points, Features { paths, pinned, ..Features::with_defaults(buildings) }, cells * cell)
}

/// Gives each path no width, one or two.
pub fn give_widths(map: &mut Features, dice: &mut Dice, most: usize) {
    for path in 0..map.paths.len() {
        for _ in 0..dice.below(3) {
            map.widths.push(PathWidth { path, width: dice.below(most + 1) as i64 });
        }
    }
}

/// Selects some of the buildings, in any order and with repeats.
pub fn select_some(map: &mut Features, dice: &mut Dice) {
    let count = map.buildings.len();
    map.selection = Some((0..dice.below(2 * count + 1)).map(|_| dice.below(count)).collect());
}
