//! Squares maps of a real size. With `--nocapture`, each test prints how long that took.

use editor::sample::Tracer;
use std::time::Instant;
use stet_squaring::{square, Options};

/// Returns the share of the buildings that were left alone or only partly squared.
fn share_not_squared(what: &str, tracer: &Tracer) -> f64 {
    share_not_squared_with(0, what, tracer)
}

fn share_not_squared_with(clearance: i64, what: &str, tracer: &Tracer) -> f64 {
    let options = Options { clearance, ..Options::default() };
    let (start, count) = (Instant::now(), tracer.features.buildings.len());
    let report = square(&tracer.points, &tracer.features, &options).unwrap();
    let left: usize = report.left_alone.iter().map(|group| group.buildings.len()).sum();
    let partly = report.partly_squared.len();
    println!("{what}: {count} buildings in {:?}, {left} left, {partly} partly", start.elapsed());
    (left + partly) as f64 / count as f64
}

#[test]
fn a_settlement_of_a_hundred_thousand_buildings() {
    let mut tracer = Tracer::new(1, 0.15);
    tracer.settlement(170);
    assert!(tracer.features.buildings.len() > 100_000);
    assert!(share_not_squared("settlement", &tracer) < 0.05);
}

/// README.md has the numbers that this prints.
#[test]
fn a_tight_settlement_with_a_clearance_and_without() {
    let mut tracer = Tracer::new(1, 0.2);
    tracer.settlement(170);
    let (with, without) = std::thread::scope(|scope| {
        let without = scope.spawn(|| share_not_squared("tight", &tracer));
        (share_not_squared_with(600, "tight, at 600", &tracer), without.join().unwrap())
    });
    assert!(with < without && without < 0.05);
}

#[test]
fn five_houses_selected_among_a_hundred_thousand() {
    let mut tracer = Tracer::new(1, 0.1);
    tracer.crowd(317, 4.5);
    tracer.features.selection = Some((50_000..50_005).collect());
    let (options, start) = (Options { clearance: 600, ..Options::default() }, Instant::now());
    let report = square(&tracer.points, &tracer.features, &options).unwrap();
    println!("five selected: {:?}", start.elapsed());
    assert!(report.moves.iter().map(|change| change.point).eq(200_000..200_020));
    assert!(report.left_alone.is_empty() && report.partly_squared.is_empty());
}

#[test]
fn a_hundred_thousand_houses_that_nearly_all_give_way() {
    let mut tracer = Tracer::new(1, 0.1);
    tracer.crowd(317, 4.5);
    assert_eq!(share_not_squared_with(600, "crowd", &tracer), 0.0);
}

#[test]
fn a_hundred_thousand_buildings_with_snapped_corners() {
    let mut tracer = Tracer::new(1, 0.1);
    tracer.snapped_settlement(240);
    assert!(tracer.features.buildings.len() > 100_000);
    assert_eq!(share_not_squared("snapped", &tracer), 0.0);
}

#[test]
fn a_hundred_thousand_buildings_that_are_touched() {
    let mut tracer = Tracer::new(1, 0.1);
    tracer.touching_settlement(280);
    assert!(tracer.features.buildings.len() > 100_000);
    assert_eq!(share_not_squared("touching", &tracer), 0.0);
}

#[test]
fn ten_thousand_houses_in_one_group() {
    let mut tracer = Tracer::new(1, 0.1);
    tracer.block(100, 100, (400.0, 400.0));
    assert_eq!(share_not_squared("block", &tracer), 0.0);
}

#[test]
fn a_terrace_of_a_thousand_houses() {
    let mut tracer = Tracer::new(1, 0.1);
    tracer.block(1000, 1, (4000.0, 5.0));
    assert_eq!(share_not_squared("terrace", &tracer), 0.0);
}

/// That's the most that OpenStreetMap allows.
#[test]
fn an_outline_of_two_thousand_corners() {
    let tooth = |x: f64| [(x, 0.0), (x, 4.0), (x + 4.0, 4.0), (x + 4.0, 0.0)];
    let mut comb: Vec<_> = (0..499).flat_map(|i| tooth(8.0 * f64::from(i))).collect();
    comb.extend([(3992.0, 0.0), (3992.0, -9.0), (-4.0, -9.0), (-4.0, 0.0)]);
    let mut tracer = Tracer::new(1, 0.1);
    tracer.building(&comb);
    assert_eq!(share_not_squared("comb", &tracer), 0.0);
}
