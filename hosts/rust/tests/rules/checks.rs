//! Checks one call of the library against each rule.

use crate::geometry::{
    all_sides, angles, area, corners, farthest_move, gap, index_pairs, is_inside,
    is_near_right_angle, meeting, off_square, place_list, Meeting,
};
use crate::model::{
    errors, group_of, is_broken, is_in_curve, is_selected, moved_groups, nearly_along, pairs,
    points_in_touches, score, unselected_points, Pair,
};
use editor::Editor;
use stet_squaring::{square, Feature, Features, NarrowGap, Options, Point, Reason, Report};

/// Squares a map, checks every rule, and returns the report and the new points.
pub fn square_by_the_rules(
    traced: &[Point],
    map: &Features,
    options: Options,
) -> (Report, Vec<Point>) {
    let mut editor = Editor::new(traced.to_vec(), map.clone());
    let report = editor.square(&options).unwrap();
    let now = editor.points().to_vec();
    let rings: Vec<_> = map.buildings.iter().map(|outline| corners(outline, traced)).collect();
    let sides = all_sides(&rings, &map.paths);
    let call =
        Call { traced, map, options, report: &report, now: &now, rings: &rings, sides: &sides };

    // The rules that must always hold, by their numbers in NOTES.md.
    check_limit(call); // 1
    check_pins_and_paths(call); // 2
    check_shared_walls(call); // 3
    check_angles(call); // 4
    check_meetings(call); // 3 and 5
    check_nothing_is_swallowed(call); // 5
    check_left_alone(call); // 6
    check_areas(call); // 7
    check_touches(call); // 8
    check_gaps(call); // 9
    check_selection(call); // 10
    for group in moved_groups(map, traced, &now) {
        check_ends_up_better(call, &group); // 11
        check_is_worth_it(call, &group); // 12
    }

    // The other rules.
    check_curves(call);
    check_giving_way(call);
    check_partly_squared(call);

    editor.undo();
    assert_eq!(editor.points(), traced);
    (report, now)
}

/// What the library was asked, and what came of it.
#[derive(Clone, Copy)]
struct Call<'a> {
    traced: &'a [Point],
    map: &'a Features,
    options: Options,
    report: &'a Report,
    /// The points once the moves have been made.
    now: &'a [Point],
    /// Each building's `corners`.
    rings: &'a [Vec<usize>],
    /// The map's walls and its paths' sides, as `all_sides` lists them.
    sides: &'a [(usize, usize)],
}

fn check_limit(Call { traced, now, options, .. }: Call) {
    for (from, to) in traced.iter().zip(now) {
        assert!((from.x - to.x).pow(2) + (from.y - to.y).pow(2) <= options.limit.pow(2));
    }
}

fn check_pins_and_paths(Call { traced, now, map, .. }: Call) {
    for &point in map.pinned.iter().chain(map.paths.iter().flatten()) {
        assert_eq!(now[point], traced[point], "a pin or a path moved");
    }
}

/// Checks that a wall which lies along another side stays put, unless they have the same two ends.
fn check_shared_walls(Call { traced, now, rings, sides, .. }: Call) {
    let has_moved = |&(a, b): &(usize, usize)| (now[a], now[b]) != (traced[a], traced[b]);

    // The sides begin with each building's walls in turn, so the others are before and after them.
    let mut first = 0;
    for ring in rings {
        let others = [&sides[..first], &sides[first + ring.len()..]].concat();
        first += ring.len();
        for (a, b) in index_pairs(ring).filter(has_moved) {
            for &(c, d) in &others {
                let (wall, other) = ((traced[a], traced[b]), (traced[c], traced[d]));
                let is_joined = wall == other || wall == (other.1, other.0);
                assert!(is_joined || !nearly_along(wall, other), "{a}-{b} moved off {c}-{d}");
            }
        }
    }
}

/// Checks that no odd angle is forced, and that no nearly right angle becomes an odd one.
fn check_angles(Call { traced, now, rings, options, .. }: Call) {
    for ring in rings {
        let [before, after] = [traced, now].map(|at| angles(&place_list(ring, at)));
        for (before, after) in before.into_iter().zip(after) {
            if off_square(before) > options.tolerance + 1e-9 {
                let change = (after - before).abs();
                assert!(change <= options.tolerance / 2.0 + 1e-9, "{before} became {after}");
            }
            if is_near_right_angle(before, options.tolerance) {
                assert!(off_square(after) <= options.tolerance + 1e-9, "{before} became {after}");
            }
        }
    }
}

/// Checks that no two sides meet more than they did, and that two which overlapped still do.
fn check_meetings(Call { traced, now, sides, .. }: Call) {
    for (i, &(a, b)) in sides.iter().enumerate() {
        for &(c, d) in &sides[..i] {
            let before = meeting((traced[a], traced[b]), (traced[c], traced[d]));
            let after = meeting((now[a], now[b]), (now[c], now[d]));
            assert!(after <= before, "{a}-{b} and {c}-{d} went from {before:?} to {after:?}");
            assert!(before != Meeting::Along || after == before, "{a}-{b} parted from {c}-{d}");
        }
    }
}

/// A side that's clear of a building's walls has to stay clear, but it could be swallowed whole.
fn check_nothing_is_swallowed(Call { traced, now, rings, sides, .. }: Call) {
    for ring in rings {
        for &(a, b) in sides.iter().filter(|(a, _)| is_inside(now[*a], ring, now)) {
            let meets = |(c, d)| meeting((traced[a], traced[b]), (traced[c], traced[d]));
            let was_clear = index_pairs(ring).all(|wall| meets(wall) == Meeting::Apart);
            assert!(!was_clear || is_inside(traced[a], ring, traced), "{a}-{b} was swallowed");
        }
    }
}

/// Checks that the groups that are left alone are whole, unmoved and in order, and had cause to be.
fn check_left_alone(Call { traced, now, map, options, report, rings, .. }: Call) {
    for group in &report.left_alone {
        assert!(group.buildings.iter().all(|&i| is_selected(i, map)), "{group:?} isn't selected");
        assert_eq!(group.buildings, group_of(group.buildings[0], map, traced));
        let own: Vec<_> = group.buildings.iter().flat_map(|&i| map.buildings[i].clone()).collect();
        let places = place_list(&own, traced);
        assert_eq!(place_list(&own, now), places, "a group that was left alone moved");

        let members = || group.buildings.iter();
        let broken = members().find(|&&i| is_broken(&rings[i], traced));
        let mut angles = members().flat_map(|&i| angles(&place_list(&rings[i], traced)));
        let wobbles = |angle| (0.1..=options.tolerance + 1e-9).contains(&off_square(angle));
        assert!(broken.is_some() || angles.any(wobbles), "{group:?} has nothing to square");
        match group.reason {
            Reason::BrokenOutline(building) => assert_eq!(broken, Some(&building)),
            _ => assert_eq!(broken, None),
        }
    }

    assert_in_order(&Vec::from_iter(report.left_alone.iter().map(|group| group.buildings[0])));
}

fn check_areas(Call { traced, now, rings, .. }: Call) {
    for ring in rings {
        let (before, after) = (area(ring, traced), area(ring, now));
        assert!((after - before).abs() <= before / 4.0, "an area of {before} became {after}");
    }
}

/// Checks that a touch holds its three points just as pins would.
fn check_touches(Call { traced, now, map, options, report, .. }: Call) {
    let touching = points_in_touches(traced, map);
    assert_eq!(place_list(&touching, now), place_list(&touching, traced), "a touch moved");
    if !touching.is_empty() {
        let with_pins = Features { pinned: [touching, map.pinned.clone()].concat(), ..map.clone() };
        assert_eq!(&square(traced, &with_pins, &options).unwrap(), report);
    }
}

/// Checks that no gap has narrowed too far, and that just the narrow ones are listed.
fn check_gaps(Call { traced, now, map, options, report, .. }: Call) {
    let mut narrow = Vec::new();
    for Pair { building, other, outline, wanted } in pairs(map, options.clearance) {
        let gaps = [traced, now].map(|points| gap(&map.buildings[building], outline, points));
        let [Some(before), Some(gap)] = gaps else { continue };
        assert!(gap >= wanted.min(before), "{building} and {other:?} went from {before} to {gap}");
        let has_selected = is_selected(building, map)
            || matches!(other, Feature::Building(index) if is_selected(index, map));
        if has_selected && 2 < gap && gap < wanted {
            narrow.push(NarrowGap { building, other, gap });
        }
    }
    narrow.sort();
    narrow.dedup_by_key(|entry| (entry.building, entry.other.clone()));
    assert_eq!(report.narrow_gaps, narrow);
}

fn check_selection(Call { traced, now, map, .. }: Call) {
    for point in unselected_points(map) {
        assert_eq!(now[point], traced[point], "a building that isn't selected moved");
    }
}

fn check_ends_up_better(Call { traced, now, options, rings, .. }: Call, group: &[usize]) {
    let own: Vec<_> = group.iter().map(|&i| &rings[i][..]).collect();
    let [before, after] = [traced, now].map(|at| score(&own, traced, at, options.tolerance));
    assert!(after < before, "{group:?} went from {before:?} to {after:?}");
}

fn check_is_worth_it(Call { traced, now, options, rings, .. }: Call, group: &[usize]) {
    let own: Vec<_> = group.iter().map(|&i| &rings[i][..]).collect();
    let wobbles = |ring, at| !errors(ring, traced, at, options.tolerance).is_empty();
    let squares_a_house = own.iter().any(|ring| wobbles(ring, traced) && !wobbles(ring, now));
    let wobble = |at| score(&own, traced, at, options.tolerance).1.sqrt();
    let (farthest, gain) =
        (farthest_move(&own.concat(), traced, now), wobble(traced) - wobble(now));

    // Only later calls can show that a move which the limit cut short was going to square one.
    let is_cut_short = farthest >= options.limit as f64 - 2.0;
    let is_worth_it = squares_a_house || is_cut_short || gain + 1e-9 >= farthest.max(20.0) / 200.0;
    assert!(is_worth_it, "{group:?} moved {farthest:.0} mm for {gain:.2} degrees");
}

/// Checks that a curve keeps its angles, except next to a corner that was meant to be square.
fn check_curves(Call { traced, now, rings, options, .. }: Call) {
    for ring in rings {
        let [before, after] = [traced, now].map(|at| angles(&place_list(ring, at)));
        let n = before.len();
        let is_meant = |i: usize| (before[i % n] % 180.0 - 90.0).abs() <= options.tolerance + 1e-9;
        for i in (0..n).filter(|&i| is_in_curve(&before, i, options.tolerance)) {
            let may_give = is_meant(i + 1) || is_meant(i + n - 1);
            assert!((after[i] - before[i]).abs() < 0.1 || may_give, "{before:?} became {after:?}");
        }
    }
}

/// Checks that no group is refused for crossing something that it should have given way to.
fn check_giving_way(Call { traced, map, options, report, .. }: Call) {
    for group in &report.left_alone {
        let Reason::WouldCross(obstacle) = &group.reason else { continue };
        let meets = |outline: &[usize]| {
            group.buildings.iter().any(|&i| gap(&map.buildings[i], outline, traced) == Some(0))
        };
        let has_a_gap_to_keep = match obstacle {
            Feature::Building(other) => options.clearance > 0 && !meets(&map.buildings[*other]),
            Feature::Path(_) => {
                let mut sides = pairs(map, options.clearance);
                sides.retain(|pair| pair.other == *obstacle);
                !sides.is_empty() && !sides.iter().any(|side| meets(side.outline))
            }
        };
        assert!(!has_a_gap_to_keep, "{group:?} didn't give way");
    }
}

/// Checks that a partly squared building is selected and wobbles, and that none goes unlisted.
fn check_partly_squared(Call { traced, now, map, options, report, rings, .. }: Call) {
    assert_in_order(&report.partly_squared);
    for (index, ring) in rings.iter().enumerate() {
        let is_left = report.left_alone.iter().any(|group| group.buildings.contains(&index));
        if report.partly_squared.contains(&index) {
            let angles = angles(&place_list(ring, now));
            assert!(!is_left && angles.into_iter().any(|angle| off_square(angle) > 0.1));
            assert!(is_selected(index, map), "building {index} is listed, but isn't selected");
        } else if !is_left && is_selected(index, map) {
            let is_fine =
                !is_broken(ring, traced) && errors(ring, traced, now, options.tolerance).is_empty();
            assert!(is_fine, "building {index} wasn't squared, and isn't listed");
        }
    }
}

fn assert_in_order(list: &[usize]) {
    assert!(list.windows(2).all(|pair| pair[0] < pair[1]), "{list:?} isn't in order");
}
