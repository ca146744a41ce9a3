// Outlines for the tests to share.

import math { tau }
import ./geometry { Point }

pub fn points_at(places: [(Int, Int)]) -> List<Point> { places.map(((x, y)) => Point { x, y }) }

pub fn nearest_point(x: F64, y: F64) -> Point {
  Point { x: x.round().to_int() else panic("x"), y: y.round().to_int() else panic("y") }
}

// A house whose north wall dips to point 3.
pub const dipped_house: List<Point> = points_at([(0, 0), (100, 0), (100, 100), (50, 90), (0, 100)])

pub fn round_hut(corners: Size, radius: F64) -> List<Point> {
  List.filled_by(corners, i => {
    angle = tau * F64(i) / F64(corners)
    nearest_point(radius * angle.cos(), radius * angle.sin())
  })
}

// Returns the corners of a row of houses that follows a bend, turning by `degrees` at each shared
// wall. The front corners have even indexes, and each is followed by the one behind it.
pub fn bent_row(houses: Size, degrees: F64, width: F64, depth: F64) -> List<Point> {
  radius = width / degrees.to_radians()
  List.filled_by(2 * houses + 2, i => {
    angle = (F64(i / 2) - F64(houses) / 2.0) * degrees.to_radians()
    distance = radius + depth * F64(i % 2)
    nearest_point(distance * angle.sin(), distance * angle.cos() - radius)
  })
}

pub fn houses_in_a_row(houses: Size) -> List<List<Size>> {
  List.filled_by(houses, i => [2 * i, 2 * i + 2, 2 * i + 3, 2 * i + 1])
}

// Returns the outline that visits all of the points in order.
pub fn all_of(points: [Point]) -> List<Size> { List.filled_by(points.size, i => i) }
