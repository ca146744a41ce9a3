//! Says slowly what README.md and NOTES.md mean by a curve, a wobble, a touch, a group and so on.

use crate::geometry::{
    angles, distance, index_pairs, meeting, off_square, place_list, windings_beside, Meeting, Side,
};
use std::collections::BTreeSet;
use stet_squaring::{Feature, Features, Point};

/// Returns whether a corner is part of a curve, as NOTES.md describes one.
pub fn is_in_curve(angles: &[f64], corner: usize, tolerance: f64) -> bool {
    let n = angles.len();
    let turn = |i: usize| 180.0 - angles[i % n];
    if (0..n).all(|i| turn(i).abs() < 60.0) {
        return true;
    }

    let is_gentle = |i: &usize| turn(*i).abs() < 40.0;
    let Some(first) = (0..=corner + n).rev().take_while(is_gentle).last() else { return false };
    let mut headings = vec![0.0];
    for i in (first..).take_while(is_gentle) {
        headings.push(headings[headings.len() - 1] + turn(i));
    }
    let differ = |a: &f64| headings.iter().any(|b| a - b > 2.0 * tolerance + 1e-9);
    headings.len() > 3 && headings.iter().any(differ)
}

/// Returns how far off each corner now is that was meant to be square or straight, if that's more
/// than rounding explains.
pub fn errors(ring: &[usize], traced: &[Point], now: &[Point], tolerance: f64) -> Vec<f64> {
    let (before, after) = (angles(&place_list(ring, traced)), angles(&place_list(ring, now)));
    let length = |(a, b): (usize, usize)| distance(traced[a], (traced[b], traced[b]));
    let slack: Vec<_> = index_pairs(ring).map(|wall| (1.5 / length(wall)).to_degrees()).collect();
    let wobbles = |&i: &usize| {
        let is_meant = off_square(before[i]) <= tolerance && !is_in_curve(&before, i, tolerance);
        let allowed = 0.1 + slack[i] + slack[(i + ring.len() - 1) % ring.len()];
        is_meant && off_square(after[i]) > allowed + 1e-9
    };
    (0..ring.len()).filter(wobbles).map(|i| off_square(after[i])).collect()
}

/// Returns how many of a group's buildings wobble, and the sum of the squares of their wobbly
/// corners' errors. A pair that's less is better.
pub fn score(group: &[&[usize]], traced: &[Point], now: &[Point], tolerance: f64) -> (usize, f64) {
    let errors: Vec<_> = group.iter().map(|ring| errors(ring, traced, now, tolerance)).collect();
    let wobbly = errors.iter().filter(|house| !house.is_empty()).count();
    (wobbly, errors.iter().flatten().map(|error| error * error).sum())
}

/// A sound outline goes around each place once or not at all, and always the same way.
pub fn is_broken(ring: &[usize], traced: &[Point]) -> bool {
    let corners = place_list(ring, traced);
    let walls: Vec<_> = index_pairs(ring).map(|(a, b)| (traced[a], traced[b])).collect();
    let windings: Vec<_> = walls.iter().flat_map(|&wall| windings_beside(wall, &corners)).collect();
    BTreeSet::from_iter(&corners).len() < 3
        || walls.iter().any(|&a| walls.iter().any(|&b| meeting(a, b) == Meeting::Through))
        || ![1, -1].iter().any(|&once| windings.iter().all(|&n| n == 0 || n == once))
}

/// Two of their four ends, more than 10 mm apart, are each at most 2 mm from the other side.
pub fn nearly_along(a: Side, b: Side) -> bool {
    let ends = [(a.0, b), (a.1, b), (b.0, a), (b.1, a)].into_iter();
    let near: Vec<_> = ends.filter(|&(end, other)| distance(end, other) <= 2.0 + 1e-9).collect();
    near.iter().any(|(p, _)| near.iter().any(|(q, _)| distance(*p, (*q, *q)) > 10.0 + 1e-9))
}

/// Returns each point that touches another feature's wall or side, and the ends of what it touches.
pub fn points_in_touches(traced: &[Point], map: &Features) -> Vec<usize> {
    let buildings = map.buildings.iter().map(|outline| (outline, outline.len()));
    let paths = map.paths.iter().map(|path| (path, path.len().saturating_sub(1)));
    let features: Vec<_> = buildings.chain(paths).collect();
    let mut found = Vec::new();
    for (i, &(own, side_count)) in features.iter().enumerate() {
        for (a, b) in index_pairs(own).take(side_count).filter(|&(a, b)| traced[a] != traced[b]) {
            let others = features[..i].iter().chain(&features[i + 1..]);
            for &point in others.flat_map(|other| other.0) {
                let (place, side) = (traced[point], (traced[a], traced[b]));
                if distance(place, side) <= 2.0 + 1e-9 && place != side.0 && place != side.1 {
                    found.extend([point, a, b]);
                }
            }
        }
    }
    found
}

pub fn is_selected(building: usize, map: &Features) -> bool {
    map.selection.as_ref().map_or(true, |selection| selection.contains(&building))
}

/// Returns the corners of the buildings that aren't selected.
pub fn unselected_points(map: &Features) -> Vec<usize> {
    let others = (0..map.buildings.len()).filter(|&building| !is_selected(building, map));
    others.flat_map(|building| map.buildings[building].clone()).collect()
}

/// Returns a building and the selected ones that can be reached from it, through corners at one
/// place and no unselected building. They're in order.
pub fn group_of(building: usize, map: &Features, traced: &[Point]) -> Vec<usize> {
    let (mut group, mut next) = (vec![building], 0);
    while let Some(&member) = group.get(next) {
        let places = place_list(&map.buildings[member], traced);
        for (index, outline) in map.buildings.iter().enumerate() {
            let is_attached = outline.iter().any(|&i| places.contains(&traced[i]));
            if is_attached && is_selected(index, map) && !group.contains(&index) {
                group.push(index);
            }
        }
        next += 1;
    }
    group.sort();
    group
}

pub fn moved_groups(map: &Features, traced: &[Point], now: &[Point]) -> Vec<Vec<usize>> {
    let mut groups: Vec<Vec<usize>> = Vec::new();
    for (building, outline) in map.buildings.iter().enumerate() {
        let has_moved = place_list(outline, now) != place_list(outline, traced);
        if has_moved && !groups.iter().any(|group| group.contains(&building)) {
            groups.push(group_of(building, map, traced));
        }
    }
    groups
}

/// A building, and a later building or one side of a path, with the gap that's wanted between them.
/// `outline` is the other's.
pub struct Pair<'a> {
    pub building: usize,
    pub other: Feature,
    pub outline: &'a [usize],
    pub wanted: i64,
}

/// Returns every pair that wants a gap, in the order of the report.
pub fn pairs(map: &Features, clearance: i64) -> Vec<Pair<'_>> {
    let mut pairs = Vec::new();
    for building in 0..map.buildings.len() {
        for (index, outline) in map.buildings.iter().enumerate().skip(building + 1) {
            let other = Feature::Building(index);
            pairs.push(Pair { building, other, outline, wanted: clearance });
        }
        for (index, path) in map.paths.iter().enumerate() {
            let widths = map.widths.iter().filter(|given| given.path == index);
            let wanted = (widths.map(|given| given.width).max().unwrap_or(clearance) + 1) / 2;
            for outline in path.windows(if path.len() == 1 { 1 } else { 2 }) {
                pairs.push(Pair { building, other: Feature::Path(index), outline, wanted });
            }
        }
    }
    pairs.retain(|pair| pair.wanted > 0);
    pairs
}
