//! Made-up maps with a shaky hand, for the demo and the tests.

use std::f64::consts::TAU;
use stet_squaring::{Features, Point};

/// A linear congruential generator, so that a seed always gives the same map.
pub struct Dice(pub u64);

impl Dice {
    pub fn between(&mut self, low: f64, high: f64) -> f64 {
        self.0 = self.0.wrapping_mul(6364136223846793005).wrapping_add(1442695040888963407);
        low + (high - low) * (self.0 >> 11) as f64 / (1u64 << 53) as f64
    }

    pub fn below(&mut self, count: usize) -> usize {
        self.between(0.0, count as f64) as usize
    }
}

/// A point that the mapper put on the side between two others, as nearly as the grid allows.
pub struct Snap {
    pub point: usize,
    pub side: (usize, usize),
}

/// Traces shapes that are given in metres, around a movable origin.
pub struct Tracer {
    pub points: Vec<Point>,
    pub features: Features,
    pub snaps: Vec<Snap>,
    dice: Dice,
    /// How far a click may miss along each axis, in metres.
    wobble: f64,
    origin: (f64, f64),
    tilt: f64,
}

/// Kibera, in UTM metres.
const KIBERA: (f64, f64) = (253_800.0, 9_854_700.0);

/// The width of a plot, with its share of the footpaths, in metres.
const PLOT: f64 = 14.0;

impl Tracer {
    pub fn new(seed: u64, wobble: f64) -> Self {
        let features = Features::with_defaults(Vec::new());
        let (points, snaps) = (Vec::new(), Vec::new());
        Self { points, features, snaps, dice: Dice(seed), wobble, origin: KIBERA, tilt: 0.3 }
    }

    fn click(&mut self, (x, y): (f64, f64)) -> usize {
        let (sin, cos) = self.tilt.sin_cos();
        let mut miss = || self.dice.between(-self.wobble, self.wobble);
        let east = self.origin.0 + x * cos - y * sin + miss();
        let north = self.origin.1 + x * sin + y * cos + miss();
        self.points.push(Point { x: (east * 1000.0) as i64, y: (north * 1000.0) as i64 });
        self.points.len() - 1
    }

    fn clicks(&mut self, places: &[(f64, f64)]) -> Vec<usize> {
        places.iter().map(|&place| self.click(place)).collect()
    }

    /// Adds the point that's nearest to a share of the way along a side, or past one of its ends.
    fn click_in_line(&mut self, (from, to): (usize, usize), share: f64) -> usize {
        let (from, to) = (self.points[from], self.points[to]);
        let mix = |from: i64, to: i64| from + ((to - from) as f64 * share).round() as i64;
        self.points.push(Point { x: mix(from.x, to.x), y: mix(from.y, to.y) });
        self.points.len() - 1
    }

    /// Traces buildings that have their corners among the same places.
    fn buildings(&mut self, places: &[(f64, f64)], outlines: &[&[usize]]) {
        let clicks = self.clicks(places);
        for outline in outlines {
            self.features.buildings.push(outline.iter().map(|&i| clicks[i]).collect());
        }
    }

    pub fn building(&mut self, outline: &[(f64, f64)]) {
        let outline = self.clicks(outline);
        self.features.buildings.push(outline);
    }

    /// Traces rows of attached houses, with the given width and depth in all.
    pub fn block(&mut self, columns: usize, rows: usize, (width, depth): (f64, f64)) {
        let first = self.points.len();
        for row in 0..=rows {
            for column in 0..=columns {
                let (x, y) = (column as f64 / columns as f64, row as f64 / rows as f64);
                self.click(((x - 0.5) * width, (y - 0.5) * depth));
            }
        }
        for row in 0..rows {
            for column in 0..columns {
                let south = first + row * (columns + 1) + column;
                let north = south + columns + 1;
                self.features.buildings.push(vec![south, south + 1, north + 1, north]);
            }
        }
    }

    /// Traces a square of houses that stand free, each 4 m wide and `step` from the last.
    pub fn crowd(&mut self, across: usize, step: f64) {
        for i in 0..across * across {
            let (x, y) = ((i % across) as f64 * step, (i / across) as f64 * step);
            self.building(&[(x, y), (x + 4.0, y), (x + 4.0, y + 4.0), (x, y + 4.0)]);
        }
    }

    /// Traces a row of attached houses that turns by some degrees at each shared wall. The front
    /// corners come first, in order.
    pub fn bent_row(&mut self, houses: usize, degrees: f64, (width, depth): (f64, f64)) {
        let (first, step) = (self.points.len(), degrees.to_radians());
        let radius = width / step;
        for distance in [radius, radius + depth] {
            for corner in 0..=houses {
                let (sin, cos) = ((corner as f64 - houses as f64 / 2.0) * step).sin_cos();
                self.click((distance * sin, distance * cos - radius));
            }
        }
        for front in first..first + houses {
            let back = front + houses + 1;
            self.features.buildings.push(vec![front, front + 1, back + 1, back]);
        }
    }

    /// Traces a row of attached houses, given how far north each one's front and back are.
    pub fn staggered_row(&mut self, width: f64, houses: &[(f64, f64)]) {
        let mut places = Vec::new();
        for (i, &(front, back)) in houses.iter().enumerate() {
            places.extend([(i, front), (i, back), (i + 1, front), (i + 1, back)]);
        }
        places.sort_by(|a, b| a.1.total_cmp(&b.1));
        let clicks: Vec<_> =
            places.iter().map(|&(i, y)| self.click((i as f64 * width, y))).collect();

        // A house's side has the corners of its neighbour that are on it.
        for (i, &(front, back)) in houses.iter().enumerate() {
            let side = |at: usize| {
                let is_on = move |&(i, y): &(usize, f64)| i == at && (front..=back).contains(&y);
                places.iter().zip(&clicks).filter(move |pair| is_on(pair.0)).map(|pair| *pair.1)
            };
            self.features.buildings.push(side(i + 1).chain(side(i).rev()).collect());
        }
    }

    #[rustfmt::skip]
    fn plot(&mut self) {
        match self.dice.below(8) {
            // Three staggered houses.
            0 | 1 => self.buildings(
                &[(-6.5, -6.5), (0.0, -6.5), (0.0, -3.0), (0.0, 1.0), (-3.0, 1.0), (-6.5, 1.0),
                  (6.5, -3.0), (6.5, 6.5), (0.0, 6.5), (-3.0, 6.5)],
                &[&[0, 1, 2, 3, 4, 5], &[2, 6, 7, 8, 3], &[4, 3, 8, 9]],
            ),
            // A shop with a cut corner, and a slanted lean-to.
            2 => self.buildings(
                &[(-6.5, -6.5), (1.0, -6.5), (1.0, 6.5), (-3.5, 6.5), (-6.5, 3.5), (6.5, -6.5),
                  (6.5, 3.0)],
                &[&[0, 1, 2, 3, 4], &[1, 5, 6, 2]],
            ),
            // A round hut, in the corner of an L.
            3 => {
                self.building(&[(-6.5, -6.5), (6.5, -6.5), (6.5, -2.0), (-2.0, -2.0), (-2.0, 6.5),
                                (-6.5, 6.5)]);
                let angles = (0..14).map(|i| f64::from(i) * TAU / 14.0);
                let hut: Vec<_> = angles.map(|a| (2.4 + 3.8 * a.cos(), 2.4 + 3.8 * a.sin())).collect();
                self.building(&hut);
            }
            _ => {
                let (columns, rows) = (2 + self.dice.below(2), 1 + self.dice.below(3));
                self.block(columns, rows, (13.0, 13.0));
            }
        }
    }

    /// Traces a square of tightly packed plots, with a footpath beside each row and a few pins.
    pub fn settlement(&mut self, plots_across: usize) {
        for row in 0..plots_across {
            for column in 0..plots_across {
                self.origin = (KIBERA.0 + PLOT * column as f64, KIBERA.1 + PLOT * row as f64);
                self.tilt = self.dice.between(-0.05, 0.05);
                self.plot();
                if self.dice.below(4) == 0 {
                    self.features.pinned.push(self.points.len() - 1);
                }
            }

            (self.origin.0, self.tilt) = (KIBERA.0 - PLOT / 2.0, 0.0);
            let places: Vec<_> =
                (0..=plots_across).map(|i| (PLOT * i as f64, PLOT / 2.0)).collect();
            let path = self.clicks(&places);
            self.features.paths.push(path);
        }
    }

    /// Traces a house, and a neighbour or a path that's snapped to its east wall.
    fn snapped_plot(&mut self) {
        let house = self.clicks(&[(-4.0, 0.0), (0.0, 0.0), (0.0, 6.0), (-4.0, 6.0)]);
        let wall = (house[1], house[2]);
        self.features.buildings.push(house);

        // Each end is past the wall's, at it or short of it.
        let mut inset = || [-0.2, 0.0, 0.2][self.dice.below(3)];
        let (south_inset, north_inset) = (inset(), inset());
        let (start, end) = (south_inset, 1.0 - north_inset);
        let side = (self.click_in_line(wall, start), self.click_in_line(wall, end));
        for (inset, own, other) in [(south_inset, wall.0, side.0), (north_inset, wall.1, side.1)] {
            let (point, side) = if inset > 0.0 { (other, wall) } else { (own, side) };
            self.snaps.push(Snap { point, side });
        }

        if self.dice.below(4) == 0 {
            self.features.paths.push(vec![side.0, side.1]);
        } else {
            let far = self.clicks(&[(4.0, 6.0 * start), (4.0, 6.0 * end)]);
            self.features.buildings.push(vec![side.0, far[0], far[1], side.1]);
        }
    }

    /// Traces a house or a path, and something that's snapped to its east side at a single point.
    fn touching_plot(&mut self) {
        let west = self.clicks(&[(-4.0, 0.0), (0.0, 0.0), (0.0, 6.0), (-4.0, 6.0)]);
        let (side, share) = ((west[1], west[2]), self.dice.between(0.05, 0.95));
        let point = self.click_in_line(side, share);
        self.snaps.push(Snap { point, side });

        let y = 6.0 * share;
        let far = self.clicks(&[(3.0, y - 3.0), (6.0, y), (3.0, y + 3.0)]);
        let east = vec![point, far[0], far[1], far[2]];
        let (buildings, paths) = match self.dice.below(6) {
            0 => (vec![west, east], vec![]),
            1 => (vec![east, west], vec![]),
            2 => (vec![east], vec![west]),
            3 => (vec![west], vec![vec![far[1], point]]),
            4 => (vec![west], vec![vec![far[0], point, far[2]]]),
            _ => (vec![west], vec![vec![point]]),
        };
        self.features.buildings.extend(buildings);
        self.features.paths.extend(paths);
    }

    /// Traces plots where a wall or a path lies along another wall.
    pub fn snapped_settlement(&mut self, plots_across: usize) {
        self.turned_plots(plots_across, Self::snapped_plot);
    }

    /// Traces plots where a single point touches a wall or a path.
    pub fn touching_settlement(&mut self, plots_across: usize) {
        self.turned_plots(plots_across, Self::touching_plot);
    }

    /// Traces a square of plots, well apart and each turned its own way.
    fn turned_plots(&mut self, plots_across: usize, plot: fn(&mut Self)) {
        for row in 0..plots_across {
            for column in 0..plots_across {
                self.origin = (KIBERA.0 + 20.0 * column as f64, KIBERA.1 + 20.0 * row as f64);
                self.tilt = self.dice.between(0.0, TAU);
                plot(self);
            }
        }
    }
}
