//! Tests that the rules hold on maps that nobody would trace.

use crate::checks::square_by_the_rules;
use crate::maps::{give_widths, scribble, select_some};
use editor::sample::Dice;
use stet_squaring::{Features, Options, Point};

/// What a scribble has besides its buildings, paths and pins.
enum Extra {
    Nothing,
    /// A clearance, and widths for its paths.
    Gaps,
    /// A selection, and half of the time a clearance.
    Selection,
}

/// Squares many scribbles, and returns how many had a move and how many narrow gaps were listed.
fn square_scribbles(extra: Extra) -> (usize, usize) {
    let (mut with_moves, mut narrow) = (0, 0);
    for seed in 0..60_000 {
        let mut dice = Dice(seed);
        let (points, mut map, size) = scribble(&mut dice);
        let widest = size.min(20_000);
        match extra {
            Extra::Nothing => {}
            Extra::Gaps => give_widths(&mut map, &mut dice, widest),
            Extra::Selection => select_some(&mut map, &mut dice),
        }
        let limit = dice.below(size) as i64;
        let clearance = match extra {
            Extra::Nothing => 0,
            Extra::Gaps => dice.below(widest),
            Extra::Selection => dice.below(2) * dice.below(widest),
        } as i64;
        let options = Options { limit, tolerance: dice.between(1.0, 30.0), clearance };

        let (report, _) = square_by_the_rules(&points, &map, options);
        with_moves += usize::from(!report.moves.is_empty());
        narrow += report.narrow_gaps.len();
    }
    (with_moves, narrow)
}

#[test]
fn scribbles_keep_the_rules() {
    let (with_moves, _) = square_scribbles(Extra::Nothing);
    assert!(with_moves > 2000, "only {with_moves} maps had a move");
}

#[test]
fn scribbles_keep_their_gaps() {
    let (with_moves, narrow) = square_scribbles(Extra::Gaps);
    assert!(with_moves > 2000 && narrow > 2000, "{with_moves} had a move, {narrow} narrow gaps");
}

#[test]
fn scribbles_with_a_selection_keep_the_rules() {
    let (with_moves, _) = square_scribbles(Extra::Selection);
    assert!(with_moves > 1000, "only {with_moves} maps had a move");
}

/// On a tiny grid, a long outline keeps coming back to its own corners and walls.
#[test]
fn tangled_outlines_are_listed_just_when_they_are_broken() {
    let grid: Vec<_> = (0..12).map(|i| Point { x: i % 4 * 1000, y: i / 4 * 1000 }).collect();
    let mut sound = 0;
    for seed in 0..100_000 {
        let mut dice = Dice(seed);
        let outline = (0..5 + dice.below(6)).map(|_| dice.below(grid.len())).collect();
        let map = Features::with_defaults(vec![outline]);
        let (report, _) = square_by_the_rules(&grid, &map, Options::default());
        sound += usize::from(report.left_alone.is_empty());
    }
    assert!(sound > 5000, "only {sound} outlines were sound");
}
