// Measures the shortest distance between outlines, rounded down to a whole millimetre. It's all in
// integers, so turning the map can't tip a gap over or under what's wanted.

part proofs/gaps

import ./contact {
  advance, area, boxes_are_within, contact, distance_squared, expand_gap, gap_squared, meet_at,
  meeting_place, mix, nearest_place, overlap, parabola, sides_that_are_not_apart_meet,
  sides_that_meet_are_not_apart, slant, lines_meet,
}
import ./geometry { Point, Side, max_coordinate, side_at, sides_of }

// The width of an alley or a footpath, in millimetres.
pub type Width = Int where 0 <= it <= 20_000

// Says that two outlines come less than `gap` from each other.
pub spec fn are_closer(a: [Point], b: [Point], gap: Int) -> Bool {
  any i in 0..a.size {
    any j in 0..b.size { sides_are_closer(side_at(a, i), side_at(b, j), gap) }
  }
}

pub spec fn sides_are_closer(a: Side, b: Side, gap: Int) -> Bool {
  opaque

  contact(a, b) != :apart
    or is_closer(a, b.from, gap)
    or is_closer(a, b.to, gap)
    or is_closer(b, a.from, gap)
    or is_closer(b, a.to, gap)
}

spec fn is_closer(side: Side, point: Point, gap: Int) -> Bool {
  opaque

  (length, ahead) = (distance_squared(side.from, side.to), advance(side, point))
  if ahead <= 0 { return distance_squared(side.from, point) < gap * gap }
  if ahead >= length { return distance_squared(side.to, point) < gap * gap }
  area(side, point) * area(side, point) < gap * gap * length
}

pub proof fn closer_is_mutual(a: [Point], b: [Point], gap: Int) {
  claim are_closer(a, b, gap) == are_closer(b, a, gap)

  prove every i in 0..a.size {
    every j in 0..b.size {
      sides_are_closer(side_at(a, i), side_at(b, j), gap)
        == sides_are_closer(side_at(b, j), side_at(a, i), gap)
    }
  }
}

// Returns the gap between two outlines, or `most` if that's less. A side of a path is an outline
// with two corners.
pub fn gap_between(a: [Point], b: [Point], most: Width) -> Width {
  claim result <= most
  claim every gap in 1..=most { are_closer(a, b, gap) == (result < gap) }

  var least = most
  others = sides_of(b)
  for i, side in sides_of(a) {
    invariant least <= most and every gap in 1..=most {
      (least < gap) == any done in 0..i {
        any j in 0..b.size { sides_are_closer(side_at(a, done), side_at(b, j), gap) }
      }
    }

    spec before = least
    for j, other in others {
      invariant least <= before and every gap in 1..=before {
        (least < gap) == any done in 0..j { sides_are_closer(side, side_at(b, done), gap) }
      }

      least = gap_between_sides(side, other, least)
    }
  }

  least
}

fn gap_between_sides(a: Side, b: Side, most: Width) -> Width {
  claim result <= most
  claim every gap in 1..=most { sides_are_closer(a, b, gap) == (result < gap) }

  prove every gap in 1..=most {
    if sides_are_closer(a, b, gap) { boxes_are_within(a, b, gap - 1) }
  } by {
    close_sides_have_close_boxes(a, b, gap)
  }

  if overlap(a.from.x, a.to.x, b.from.x, b.to.x) <= -most { return most }
  if overlap(a.from.y, a.to.y, b.from.y, b.to.y) <= -most { return most }
  if contact(a, b) != :apart { return 0 }

  // Sides that don't meet are closest at an end of one of them.
  gap_to(a, b.from, gap_to(a, b.to, gap_to(b, a.from, gap_to(b, a.to, most))))
}

fn gap_to(side: Side, point: Point, most: Width) -> Width {
  claim result <= most
  claim every gap in 1..=most { is_closer(side, point, gap) == (result < gap) }

  length_squared = distance_squared(side.from, side.to)
  ahead = advance(side, point)
  if ahead <= 0 { return root_of(distance_squared(side.from, point), 1, most) }
  if ahead >= length_squared { return root_of(distance_squared(side.to, point), 1, most) }

  // The area is the side's length times the distance. If its square doesn't fit, the point is far.
  across = area(side, point)
  prove every gap in 1..=most {
    if is_closer(side, point, gap) { across.checked_mul(across) is not none }
  } by {
    close_square_fits(across, gap, length_squared)
  }

  square = across.checked_mul(across) else return most
  root_of(square, length_squared, most)
}

// Returns the square root of a fraction, rounded down, or `most` if that's less.
fn root_of(numerator: i128, denominator: i128, most: Width) -> Width {
  proved require numerator >= 0 and denominator > 0

  claim result <= most
  claim every gap in 1..=most { (numerator < gap * gap * denominator) == (result < gap) }

  if numerator >= most * most * denominator { most } else { Int(numerator / denominator).isqrt() }
}

// Says that the place `s / whole` of the way along `a` is less than `gap` from the place
// `t / whole` of the way along `b`.
pub spec fn are_closer_at(a: Side, b: Side, gap: Int, s: Int, t: Int, whole: Int) -> Bool {
  x = mix(a.from.x, a.to.x, s, whole) - mix(b.from.x, b.to.x, t, whole)
  y = mix(a.from.y, a.to.y, s, whole) - mix(b.from.y, b.to.y, t, whole)
  whole > 0 and 0 <= s <= whole and 0 <= t <= whole and x * x + y * y < gap * gap * whole * whole
}

// **Gaps.** Sides are found to be closer than a gap if any two places on them are, at any angle.
pub proof fn no_close_sides_are_missed(a: Side, b: Side, gap: Int, s: Int, t: Int, whole: Int) {
  require gap > 0, are_closer_at(a, b, gap, s, t, whole)

  claim sides_are_closer(a, b, gap)

  if contact(a, b) == :apart {
    lines_meet_outside(a, b)
    slide_to_an_end(a, b, gap, Places { s, t, whole }, where_lines_meet(a, b), 0, 0)
  }
}

// And sides that are found to be closer have two such places.
pub proof fn no_far_sides_are_close(a: Side, b: Side, gap: Int) {
  spec place = close_place(a, b, gap)

  require gap > 0, sides_are_closer(a, b, gap)

  claim are_closer_at(a, b, gap, place.0, place.1, place.2)

  if contact(a, b) != :apart { sides_that_are_not_apart_meet(a, b) }
  close_end_has_a_place(a, b, b.from, gap)
  close_end_has_a_place(a, b, b.to, gap)
  close_end_has_a_place(b, a, a.from, gap)
  close_end_has_a_place(b, a, a.to, gap)
  closer_is_mutual_at(b, a, gap, place.1, place.0, place.2)
}

// Returns the `s`, the `t` and the `whole` of those places.
spec fn close_place(a: Side, b: Side, gap: Int) -> (Int, Int, Int) {
  if contact(a, b) != :apart { return meeting_place(a, b) }
  if is_closer(a, b.from, gap) {
    (part, whole) = nearest_place(a, b.from)
    return (part, 0, whole)
  }

  if is_closer(a, b.to, gap) {
    (part, whole) = nearest_place(a, b.to)
    return (part, whole, whole)
  }

  if is_closer(b, a.from, gap) {
    (part, whole) = nearest_place(b, a.from)
    return (0, part, whole)
  }

  (part, whole) = nearest_place(b, a.to)
  (whole, part, whole)
}
