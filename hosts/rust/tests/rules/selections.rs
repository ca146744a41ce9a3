//! Tests squaring only some of a map's buildings.

use crate::checks::square_by_the_rules;
use crate::geometry::place_list;
use crate::maps::select_some;
use crate::model::{group_of, is_selected, unselected_points};
use editor::sample::{Dice, Tracer};
use stet_squaring::{square, Features, Options};

#[test]
fn settlements_keep_the_rules_with_all_of_their_buildings_selected_or_some() {
    for seed in 0..600 {
        let mut dice = Dice(seed);
        let mut tracer = Tracer::new(seed, dice.between(0.0, 0.4));
        let kinds = [Tracer::settlement, Tracer::snapped_settlement, Tracer::touching_settlement];
        kinds[dice.below(3)](&mut tracer, 4);
        let (traced, mut map) = (tracer.points, tracer.features);
        let options = Options { clearance: [0, 600, 1500][dice.below(3)], ..Options::default() };

        let with_none = square(&traced, &map, &options).unwrap();
        map.selection = Some((0..map.buildings.len()).rev().collect());
        assert_eq!(square(&traced, &map, &options).unwrap(), with_none, "seed {seed}");

        select_some(&mut map, &mut dice);
        square_by_the_rules(&traced, &map, options);
    }
}

/// The rules would also hold if a selected house were never squared.
#[test]
fn selected_houses_in_a_crowd_move_as_if_the_others_were_pinned() {
    for seed in 0..400 {
        let mut dice = Dice(seed);
        let mut tracer = Tracer::new(seed, 0.2);
        tracer.crowd(5, dice.between(4.1, 4.8));
        let (traced, mut map) = (tracer.points, tracer.features);
        select_some(&mut map, &mut dice);
        let options = Options { clearance: [0, 600][dice.below(2)], ..Options::default() };
        let (report, _) = square_by_the_rules(&traced, &map, options);
        let with_pins = Features { pinned: unselected_points(&map), selection: None, ..map };
        assert_eq!(report.moves, square(&traced, &with_pins, &options).unwrap().moves, "{seed}");
    }
}

#[test]
fn each_selected_stretch_of_a_row_fares_as_if_it_were_selected_alone() {
    for seed in 0..1000 {
        let mut dice = Dice(seed);
        let mut tracer = Tracer::new(seed, 0.15);
        tracer.block(9, 1, (27.0, 4.0));
        let (traced, mut map) = (tracer.points, tracer.features);
        map.buildings[dice.below(9)].swap(1, 2); // That makes a bow tie.
        select_some(&mut map, &mut dice);
        let (report, now) = square_by_the_rules(&traced, &map, Options::default());

        for building in (0..9).filter(|&building| is_selected(building, &map)) {
            let alone =
                Features { selection: Some(group_of(building, &map, &traced)), ..map.clone() };
            let (own_report, own_now) = square_by_the_rules(&traced, &alone, Options::default());
            let outline = &map.buildings[building];
            assert_eq!(place_list(outline, &now), place_list(outline, &own_now), "seed {seed}");
            assert!(own_report.left_alone.iter().all(|group| report.left_alone.contains(group)));
        }
    }
}
