// Outlines for the tests to share.

import math { tau }
import ./geometry { Point }

pub fn points_at(places: [(Int, Int)]) -> List<Point> { places.map(((x, y)) => Point { x, y }) }

pub fn nearest_point(x: F64, y: F64) -> Point {
  Point { x: x.round().to_int() else panic("x"), y: y.round().to_int() else panic("y") }
}

pub fn round_hut(corners: Size, radius: F64) -> List<Point> {
  List.filled_by(corners, i => {
    angle = tau * F64(i) / F64(corners)
    nearest_point(radius * angle.cos(), radius * angle.sin())
  })
}

// Returns the outline that visits all of the points in order.
pub fn all_of(points: [Point]) -> List<Size> { List.filled_by(points.size, i => i) }
