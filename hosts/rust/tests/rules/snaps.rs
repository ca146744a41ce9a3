//! Tests that what the mapper snapped together stays together.

use crate::checks::square_by_the_rules;
use crate::geometry::{distance, is_square, place_list};
use editor::sample::{Snap, Tracer};
use stet_squaring::{Options, Point};

/// Squares a map, checks that each snapped point is still on its side, and returns the new points.
/// This goes by what the mapper did, and not by the library's rules for shared walls and touches.
fn square_with_snaps(seed: u64, tracer: &Tracer) -> Vec<Point> {
    let (report, now) = square_by_the_rules(&tracer.points, &tracer.features, Options::default());
    for &Snap { point, side: (a, b) } in &tracer.snaps {
        let gap = distance(now[point], (now[a], now[b]));
        assert!(gap < 1.0, "seed {seed}: {point} is {gap} mm from {a}-{b}");
    }
    assert!(report.left_alone.is_empty() && report.partly_squared.is_empty(), "seed {seed}");
    now
}

#[test]
fn snapped_corners_stay_on_their_walls_whichever_way_the_map_is_turned() {
    for seed in 0..150 {
        let mut tracer = Tracer::new(seed, 0.1);
        tracer.snapped_settlement(5);
        let now = square_with_snaps(seed, &tracer);
        for outline in &tracer.features.buildings {
            assert!(is_square(outline, &now), "seed {seed}");
        }
    }
}

#[test]
fn single_snapped_points_stay_on_their_walls_and_paths_whichever_way_the_map_is_turned() {
    for seed in 0..150 {
        let mut tracer = Tracer::new(seed, 0.1);
        tracer.touching_settlement(5);
        let now = square_with_snaps(seed, &tracer);
        for outline in &tracer.features.buildings {
            // One that's traced square but for rounding isn't moved, and `check_lists` judges that.
            let is_as_traced = place_list(outline, &now) == place_list(outline, &tracer.points);
            assert!(is_as_traced || is_square(outline, &now), "seed {seed}");
        }
    }
}
