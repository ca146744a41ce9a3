// Measures the shortest distance between outlines, rounded down to a whole millimetre. It's all in
// integers, so turning the map can't tip a gap over or under what's wanted.

import ./contact { advance, area, contact, distance_squared, overlap }
import ./geometry { Point, Side, sides_of }

// The width of an alley or a footpath, in millimetres.
pub type Width = Int where 0 <= it <= 20_000

// Returns the gap between two outlines, or `most` if that's less. A side of a path is an outline
// with two corners.
pub fn gap_between(a: [Point], b: [Point], most: Width) -> Width {
  var gap = most
  others = sides_of(b)
  for side in sides_of(a) {
    for other in others { gap = gap_between_sides(side, other, gap) }
  }

  gap
}

fn gap_between_sides(a: Side, b: Side, most: Width) -> Width {
  if overlap(a.from.x, a.to.x, b.from.x, b.to.x) <= -most { return most }
  if overlap(a.from.y, a.to.y, b.from.y, b.to.y) <= -most { return most }
  if contact(a, b) != :apart { return 0 }

  // Sides that don't meet are closest at an end of one of them.
  gap_to(a, b.from, gap_to(a, b.to, gap_to(b, a.from, gap_to(b, a.to, most))))
}

fn gap_to(side: Side, point: Point, most: Width) -> Width {
  length_squared = distance_squared(side.from, side.to)
  ahead = advance(side, point)
  if ahead <= 0 { return root_of(distance_squared(side.from, point), 1, most) }
  if ahead >= length_squared { return root_of(distance_squared(side.to, point), 1, most) }

  // The area is the side's length times the distance. If its square doesn't fit, the point is far.
  across = area(side, point)
  square = across.checked_mul(across) else return most
  root_of(square, length_squared, most)
}

// Returns the square root of a fraction, rounded down, or `most` if that's less.
fn root_of(numerator: i128, denominator: i128, most: Width) -> Width {
  if numerator >= most * most * denominator { most } else { Int(numerator / denominator).isqrt() }
}
