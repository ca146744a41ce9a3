// The algebra behind the claims about how sides meet.

part of contact

proof fn parallel_sides_are_both_upright(a_x: Int, a_y: Int, b_x: Int, b_y: Int) {
  claim if a_x * b_y - a_y * b_x == 0 and (a_x != 0 or a_y != 0) and (b_x != 0 or b_y != 0) {
    (a_x == 0) == (b_x == 0)
  }
}

proof fn touching_sides_have_no_stretch(a: Side, b: Side) {
  require area(a, b.from) == 0, area(a, b.to) == 0, a.from.x != a.to.x
  require overlap(a.from.x, a.to.x, b.from.x, b.to.x) == 0

  claim overlap(a.from.y, a.to.y, b.from.y, b.to.y) <= 0

  (dx, dy) = (a.to.x - a.from.x, a.to.y - a.from.y)
  ends = [a.from, a.to, b.from, b.to]

  prove every one in ends {
    every other in ends {
      if one.x <= other.x {
        if (dx > 0) == (dy > 0) { one.y <= other.y } else { one.y >= other.y }
      }
    }
  } by {
    same_slope(dx, dy, other.x - one.x, other.y - one.y)
  }
}

proof fn same_slope(dx: Int, dy: Int, x: Int, y: Int) {
  require dx != 0, x >= 0, dx * y == dy * x

  claim if (dx > 0) == (dy > 0) { y >= 0 } else { y <= 0 }
}

proof fn mixes_differ(from: Int, to: Int, one: Int, other: Int, whole: Int) {
  claim (mix(from, to, one, whole) == mix(from, to, other, whole)) == (from == to or one == other)
}

proof fn spans_that_meet_twice_overlap(
  a_from: Coordinate,
  a_to: Coordinate,
  b_from: Coordinate,
  b_to: Coordinate,
  s: (Int, Int),
  t: (Int, Int),
  whole: Int,
) {
  require 0 <= s.0 <= whole, 0 <= s.1 <= whole, 0 <= t.0 <= whole, 0 <= t.1 <= whole, s.0 != s.1
  require mix(a_from, a_to, s.0, whole) == mix(b_from, b_to, t.0, whole)
  require mix(a_from, a_to, s.1, whole) == mix(b_from, b_to, t.1, whole)

  claim if a_from != a_to { overlap(a_from, a_to, b_from, b_to) > 0 and t.0 != t.1 }

  mixes_differ(a_from, a_to, s.0, s.1, whole)
  mix_is_between(a_from, a_to, s.0, whole)
  mix_is_between(a_from, a_to, s.1, whole)
  mix_is_between(b_from, b_to, t.0, whole)
  mix_is_between(b_from, b_to, t.1, whole)
}

spec fn is_in_span(side: Side, point: Point) -> Bool {
  spans_meet(side.from.x, side.to.x, point.x, point.x)
    and (side.from.x != side.to.x or spans_meet(side.from.y, side.to.y, point.y, point.y))
}

proof fn point_in_span_is_on_side(side: Side, point: Point) {
  require area(side, point) == 0

  claim if is_in_span(side, point) { is_on(side, point) }
}

pub proof fn lines_meet(a: Side, b: Side) {
  spec s = area(b, a.from)
  spec t = -area(a, b.from)

  claim slant(a, b) == area(a, b.to) - area(a, b.from)
    and slant(a, b) == area(b, a.from) - area(b, a.to)
  claim mix(a.from.x, a.to.x, s, slant(a, b)) == mix(b.from.x, b.to.x, t, slant(a, b))
  claim mix(a.from.y, a.to.y, s, slant(a, b)) == mix(b.from.y, b.to.y, t, slant(a, b))
}

// The point where two sides meet is on a's line, so its area is zero.
proof fn meeting_has_no_area(a: Side, b: Side, s: Int, t: Int, whole: Int) {
  require meet_at(a, b, s, t, whole)

  claim mix(area(a, b.from), area(a, b.to), t, whole) == 0
}

proof fn zero_is_strictly_between(from: Int, to: Int, part: Int, whole: Int) {
  require 0 < part < whole, from != to, mix(from, to, part, whole) == 0

  claim min(from, to) < 0 < max(from, to)
}

proof fn mix_is_between(from: Int, to: Int, part: Int, whole: Int) {
  require 0 <= part <= whole

  claim whole * min(from, to) <= mix(from, to, part, whole) <= whole * max(from, to)
}

proof fn spans_share_a_mix(
  a_from: Int,
  a_to: Int,
  b_from: Int,
  b_to: Int,
  s: Int,
  t: Int,
  whole: Int,
) {
  require whole > 0, 0 <= s <= whole, 0 <= t <= whole
  require mix(a_from, a_to, s, whole) == mix(b_from, b_to, t, whole)

  claim min(a_from, a_to) <= max(b_from, b_to) and min(b_from, b_to) <= max(a_from, a_to)
}

proof fn ends_are_not_on_one_hand(a: Side, b: Side, s: Int, t: Int, whole: Int) {
  require meet_at(a, b, s, t, whole)

  claim min(area(a, b.from), area(a, b.to)) <= 0 <= max(area(a, b.from), area(a, b.to))

  mix_is_between(area(a, b.from), area(a, b.to), t, whole)
}

proof fn near_point_is_by_the_box(side: Side, point: Point) {
  claim if is_near(side, point) {
    overlap(side.from.x, side.to.x, point.x, point.x) >= -2
      and overlap(side.from.y, side.to.y, point.y, point.y) >= -2
  }

  if is_near(side, point) {
    (part, whole) = nearest_place(side, point)
    no_far_point_is_near(side, point)
    near_place_is_in_span(
      side.from.x,
      side.to.x,
      point.x,
      mix(side.from.y, side.to.y, part, whole) - whole * point.y,
      part,
      whole,
    )
    near_place_is_in_span(
      side.from.y,
      side.to.y,
      point.y,
      mix(side.from.x, side.to.x, part, whole) - whole * point.x,
      part,
      whole,
    )
  }
}

proof fn near_place_is_in_span(from: Int, to: Int, at: Int, other: Int, part: Int, whole: Int) {
  spec gap = mix(from, to, part, whole) - whole * at

  require whole > 0, 0 <= part <= whole, gap * gap + other * other <= 4 * whole * whole

  claim min(from, to) - 2 <= at <= max(from, to) + 2

  prove -2 * whole <= gap <= 2 * whole
}

// The gap's square is a parabola in `part`. Here and below, `length` and `start` are the squares of
// the side's length and of the gap at its start.
pub spec fn parabola(length: Int, ahead: Int, start: Int, part: Int, whole: Int) -> Int {
  part * part * length - 2 * part * whole * ahead + whole * whole * start
}

pub proof fn expand_gap(side: Side, point: Point, part: Int, whole: Int) {
  spec length = distance_squared(side.from, side.to)
  spec ahead = advance(side, point)
  spec start = distance_squared(side.from, point)

  claim gap_squared(side, point, part, whole) == parabola(length, ahead, start, part, whole)
  claim distance_squared(side.to, point) == length - 2 * ahead + start
  claim area(side, point) * area(side, point) == length * start - ahead * ahead
}

// It's least at the side's start, at its end or straight across from the point.
proof fn parabola_is_least(length: Int, ahead: Int, start: Int, part: Int, whole: Int) {
  require length >= 0, whole > 0, 0 <= part <= whole
  require parabola(length, ahead, start, part, whole) <= 4 * whole * whole

  claim if ahead <= 0 { start <= 4 }
  claim if ahead >= length { length - 2 * ahead + start <= 4 }
  claim length * start - ahead * ahead <= 4 * length

  (off, across) = (part * length - whole * ahead, length * start - ahead * ahead)
  prove parabola(length, ahead, start, part, whole) * length == off * off + across * (whole * whole)
  prove off * off >= 0
}

proof fn parabola_straight_across(length: Int, ahead: Int, start: Int) {
  require length > 0, length * start - ahead * ahead <= 4 * length

  claim parabola(length, ahead, start, ahead, length) <= 4 * length * length
}

proof fn small_square_fits(n: i128, most: Int) {
  require n * n <= most <= 32 * max_coordinate * max_coordinate

  claim n.checked_mul(n) is some(square) and square <= most
}

// A wall that runs north has what's west of it on its left, and what's east of it on its right.
proof fn hand_of_a_point_beside(wall: Side, a: Point, b: Point) {
  spec x = a.x + b.x
  spec y = a.y + b.y
  spec left = area(wall, a) + area(wall, b)

  claim if 2 * wall.from.y <= y < 2 * wall.to.y {
    (if x < 2 * min(wall.from.x, wall.to.x) { left > 0 })
      and (if x > 2 * max(wall.from.x, wall.to.x) { left < 0 })
  }

  claim if 2 * wall.to.y <= y < 2 * wall.from.y {
    (if x < 2 * min(wall.from.x, wall.to.x) { left < 0 })
      and (if x > 2 * max(wall.from.x, wall.to.x) { left > 0 })
  }
}
