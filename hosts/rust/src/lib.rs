//! A small map editor. It keeps the map and the undo history, and the library does the squaring.

pub mod sample;

use stet_squaring::{square, stet, Features, Move, Options, Point, Report, SquareFailure};

pub struct Editor {
    points: Vec<Point>,
    features: Features,
    history: Vec<Vec<Move>>,
}

impl Editor {
    pub fn new(points: Vec<Point>, features: Features) -> Self {
        Self { points, features, history: Vec::new() }
    }

    pub fn points(&self) -> &[Point] {
        &self.points
    }

    pub fn features(&self) -> &Features {
        &self.features
    }

    /// Chooses the buildings to square. With `None`, that's all of them.
    pub fn select(&mut self, selection: Option<Vec<usize>>) {
        self.features.selection = selection;
    }

    /// Squares the selected buildings, as one step in the undo history.
    pub fn square(&mut self, options: &Options) -> Result<Report, stet::Error<SquareFailure>> {
        let report = square(&self.points, &self.features, options)?;
        for change in &report.moves {
            self.points[change.point] = change.to;
        }
        if !report.moves.is_empty() {
            self.history.push(report.moves.clone());
        }
        Ok(report)
    }

    /// Returns false if there was nothing to undo.
    pub fn undo(&mut self) -> bool {
        let Some(moves) = self.history.pop() else { return false };
        for change in moves {
            self.points[change.point] = change.from;
        }
        true
    }
}

/// Runs the README's example as a test.
#[cfg(doctest)]
#[doc = include_str!("../../../README.md")]
struct Readme;
