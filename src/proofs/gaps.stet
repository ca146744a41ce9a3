// The algebra behind the claims about gaps.

part of gaps

spec fn is_closer_at(side: Side, point: Point, gap: Int, part: Int, whole: Int) -> Bool {
  whole > 0
    and 0 <= part <= whole
    and gap_squared(side, point, part, whole) < gap * gap * whole * whole
}

proof fn close_point_has_a_place(side: Side, point: Point, gap: Int) {
  spec place = nearest_place(side, point)

  claim if is_closer(side, point, gap) { is_closer_at(side, point, gap, place.0, place.1) }

  (length, ahead) = (distance_squared(side.from, side.to), advance(side, point))
  if 0 < ahead < length {
    expand_gap(side, point, ahead, length)
    parabola_across_is_below(length, ahead, distance_squared(side.from, point), gap * gap)
  }
}

proof fn parabola_across_is_below(length: Int, ahead: Int, start: Int, most: Int) {
  require length > 0

  claim if length * start - ahead * ahead < most * length {
    parabola(length, ahead, start, ahead, length) < most * length * length
  }
}

proof fn close_place_is_found(side: Side, point: Point, gap: Int, part: Int, whole: Int) {
  require is_closer_at(side, point, gap, part, whole)

  claim is_closer(side, point, gap)

  (length, start) = (distance_squared(side.from, side.to), distance_squared(side.from, point))
  parabola_is_below(length, advance(side, point), start, gap * gap, part, whole)
}

// A parabola is least at the side's start, at its end or straight across from the point.
proof fn parabola_is_below(length: Int, ahead: Int, start: Int, most: Int, part: Int, whole: Int) {
  require length >= 0, whole > 0, 0 <= part <= whole
  require parabola(length, ahead, start, part, whole) < most * whole * whole

  claim if ahead <= 0 { start < most }
  claim if ahead >= length { length - 2 * ahead + start < most }
  claim if length > 0 { length * start - ahead * ahead < most * length }

  (off, across) = (part * length - whole * ahead, length * start - ahead * ahead)
  prove parabola(length, ahead, start, part, whole) * length == off * off + across * (whole * whole)
  prove off * off >= 0
}

pub proof fn close_sides_have_close_boxes(a: Side, b: Side, gap: Int) {
  require gap > 0

  claim if sides_are_closer(a, b, gap) { boxes_are_within(a, b, gap - 1) }

  if sides_are_closer(a, b, gap) {
    no_far_sides_are_close(a, b, gap)
    (s, t, whole) = close_place(a, b, gap)
    (x, y) = offset_at(a, b, Places { s, t, whole })
    short_offset_has_short_parts(x, y, gap, whole)
    close_places_have_close_spans(a.from.x, a.to.x, b.from.x, b.to.x, gap, s, t, whole)
    close_places_have_close_spans(a.from.y, a.to.y, b.from.y, b.to.y, gap, s, t, whole)
  }
}

proof fn short_offset_has_short_parts(x: Int, y: Int, gap: Int, whole: Int) {
  require gap > 0, whole > 0, x * x + y * y < gap * gap * whole * whole

  claim -(gap * whole) < x < gap * whole and -(gap * whole) < y < gap * whole
}

proof fn close_places_have_close_spans(
  a_from: Int,
  a_to: Int,
  b_from: Int,
  b_to: Int,
  gap: Int,
  s: Int,
  t: Int,
  whole: Int,
) {
  require gap > 0, whole > 0, 0 <= s <= whole, 0 <= t <= whole
  require -(gap * whole) < mix(a_from, a_to, s, whole) - mix(b_from, b_to, t, whole) < gap * whole

  claim min(a_from, a_to) < max(b_from, b_to) + gap and min(b_from, b_to) < max(a_from, a_to) + gap
}

proof fn close_square_fits(n: i128, gap: Width, length: i128) {
  require 0 <= length <= 8 * max_coordinate * max_coordinate

  claim if n * n < gap * gap * length { n.checked_mul(n) is not none }
}

proof fn close_end_has_a_place(a: Side, b: Side, end: Point, gap: Int) {
  spec part = nearest_place(a, end).0
  spec whole = nearest_place(a, end).1

  claim if is_closer(a, end, gap) and end == b.from { are_closer_at(a, b, gap, part, 0, whole) }
  claim if is_closer(a, end, gap) and end == b.to { are_closer_at(a, b, gap, part, whole, whole) }

  close_point_has_a_place(a, end, gap)
}

proof fn ends_are_places(a: Side, b: Side, gap: Int, part: Int, whole: Int) {
  claim is_closer_at(a, b.from, gap, part, whole) == are_closer_at(a, b, gap, part, 0, whole)
  claim is_closer_at(a, b.to, gap, part, whole) == are_closer_at(a, b, gap, part, whole, whole)
}

proof fn closer_is_mutual_at(a: Side, b: Side, gap: Int, s: Int, t: Int, whole: Int) {
  claim are_closer_at(a, b, gap, s, t, whole) == are_closer_at(b, a, gap, t, s, whole)
}

// A place on each of two sides' lines, `s / whole` and `t / whole` of the way along them.
spec data Places { s: Int, t: Int, whole: Int }

// Returns the vector between the places, scaled up by `whole`.
spec fn offset_at(a: Side, b: Side, at: Places) -> (Int, Int) {
  (
    mix(a.from.x, a.to.x, at.s, at.whole) - mix(b.from.x, b.to.x, at.t, at.whole),
    mix(a.from.y, a.to.y, at.s, at.whole) - mix(b.from.y, b.to.y, at.t, at.whole),
  )
}

// Returns how far the places are inside one of the four ends, which is negative if they're past it.
spec fn Places.inside(self, end: Int) -> Int {
  if end == 0 { @s } else if end == 1 { @whole - @s } else if end == 2 { @t } else { @whole - @t }
}

spec fn Places.is_past_an_end(self, first: Int) -> Bool {
  (first <= 0 and @inside(0) < 0)
    or (first <= 1 and @inside(1) < 0)
    or (first <= 2 and @inside(2) < 0)
    or (first <= 3 and @inside(3) < 0)
}

spec fn Places.is_at_an_end(self) -> Bool { @s == 0 or @s == @whole or @t == 0 or @t == @whole }

// Parallel lines meet infinitely far along, where `whole` is 0.
spec fn where_lines_meet(a: Side, b: Side) -> Places {
  if slant(a, b) != 0 {
    (s, t, whole) = meeting_place(a, b)
    return Places { s, t, whole }
  }

  if a.from == a.to { return Places { s: 1, t: 0, whole: 0 } }
  if a.from.x != a.to.x {
    return Places { s: b.to.x - b.from.x, t: a.to.x - a.from.x, whole: 0 }
  }

  Places { s: b.to.y - b.from.y, t: a.to.y - a.from.y, whole: 0 }
}

proof fn lines_meet_outside(a: Side, b: Side) {
  spec meeting = where_lines_meet(a, b)

  require contact(a, b) == :apart

  claim offset_at(a, b, meeting) == (0, 0) and meeting.whole >= 0 and meeting.is_past_an_end(0)

  lines_meet(a, b)
  prove offset_at(a, b, meeting) == (0, 0) and meeting.whole >= 0
  if meet_at(a, b, meeting.s, meeting.t, meeting.whole) {
    sides_that_meet_are_not_apart(a, b, meeting.s, meeting.t, meeting.whole)
  }
}

// Says that the places `far` are no farther apart than `near`, since their offset is `scale` times
// as long and their `whole` is at least that many times as large.
spec fn is_no_farther(a: Side, b: Side, near: Places, far: Places, scale: Int) -> Bool {
  opaque

  (x, y) = offset_at(a, b, near)
  scale >= 0 and far.whole >= scale * near.whole and offset_at(a, b, far) == (scale * x, scale * y)
}

spec fn blend(one: Places, part: Int, other: Places, other_part: Int) -> Places {
  Places {
    s: part * one.s + other_part * other.s,
    t: part * one.t + other_part * other.t,
    whole: part * one.whole + other_part * other.whole,
  }
}

// Two places only get closer as they slide toward where the lines meet, and one of them reaches the
// end of its side on the way. This brings `far` back inside each of the four ends in turn.
proof fn slide_to_an_end(
  a: Side,
  b: Side,
  gap: Int,
  near: Places,
  far: Places,
  scale: Int,
  end: Int,
) {
  decreases 4 - end

  require 0 <= end <= 4, gap > 0, are_closer_at(a, b, gap, near.s, near.t, near.whole)
  require is_no_farther(a, b, near, far, scale)
  require every done in 0..end { far.inside(done) >= 0 }
  require far.is_past_an_end(end) or (scale > 0 and far.is_at_an_end())

  claim sides_are_closer(a, b, gap)

  if end == 4 {
    prove far.inside(0) >= 0 and far.inside(1) >= 0 and far.inside(2) >= 0 and far.inside(3) >= 0
    no_farther_is_close(a, b, gap, near, far, scale)
    close_places_at_an_end_are_found(a, b, gap, far)
  } else if far.inside(end) >= 0 {
    slide_to_an_end(a, b, gap, near, far, scale, end + 1)
  } else {
    (part, far_part) = (-far.inside(end), near.inside(end))
    blend_is_no_farther(a, b, near, far, scale, part, far_part)
    blend_is_inside(near, far, end)
    slide_to_an_end(
      a,
      b,
      gap,
      near,
      blend(near, part, far, far_part),
      part + far_part * scale,
      end + 1,
    )
  }
}

proof fn blend_is_inside(near: Places, far: Places, end: Int) {
  spec blended = blend(near, -far.inside(end), far, near.inside(end))

  require 0 <= end < 4, far.inside(end) < 0, 0 <= near.s <= near.whole, 0 <= near.t <= near.whole

  claim blended.inside(end) == 0 and blended.is_at_an_end()
  claim every other in 0..4 {
    if far.inside(other) >= 0 { blended.inside(other) >= 0 }
  }
}

proof fn blend_is_no_farther(
  a: Side,
  b: Side,
  near: Places,
  far: Places,
  scale: Int,
  part: Int,
  far_part: Int,
) {
  spec blended = blend(near, part, far, far_part)

  require is_no_farther(a, b, near, far, scale), part > 0, far_part >= 0

  claim is_no_farther(a, b, near, blended, part + far_part * scale) and part + far_part * scale > 0

  (x, y) = offset_at(a, b, near)
  (far_x, far_y) = offset_at(a, b, far)
  prove offset_at(a, b, blended) == (part * x + far_part * far_x, part * y + far_part * far_y)
}

proof fn no_farther_is_close(a: Side, b: Side, gap: Int, near: Places, far: Places, scale: Int) {
  require gap > 0, are_closer_at(a, b, gap, near.s, near.t, near.whole)
  require is_no_farther(a, b, near, far, scale), scale > 0
  require 0 <= far.s <= far.whole, 0 <= far.t <= far.whole

  claim are_closer_at(a, b, gap, far.s, far.t, far.whole)

  (x, y) = offset_at(a, b, near)
  (far_x, far_y) = offset_at(a, b, far)
  scaled_offset_is_short(x, y, far_x, far_y, gap, near.whole, scale, far.whole)
}

proof fn scaled_offset_is_short(
  x: Int,
  y: Int,
  far_x: Int,
  far_y: Int,
  gap: Int,
  whole: Int,
  scale: Int,
  far_whole: Int,
) {
  require gap > 0, whole > 0, scale > 0, far_whole >= scale * whole
  require far_x == scale * x, far_y == scale * y, x * x + y * y < gap * gap * whole * whole

  claim far_whole > 0 and far_x * far_x + far_y * far_y < gap * gap * far_whole * far_whole

  prove scale * scale * (x * x + y * y) < scale * scale * (gap * gap * whole * whole)
  prove (scale * whole) * (scale * whole) <= far_whole * far_whole
}

proof fn close_places_at_an_end_are_found(a: Side, b: Side, gap: Int, at: Places) {
  require are_closer_at(a, b, gap, at.s, at.t, at.whole), at.is_at_an_end()

  claim sides_are_closer(a, b, gap)

  ends_are_places(a, b, gap, at.s, at.whole)
  ends_are_places(b, a, gap, at.t, at.whole)

  // Whichever of the four ends it is, that end is close to the other side.
  if at.t == 0 {
    close_place_is_found(a, b.from, gap, at.s, at.whole)
  } else if at.t == at.whole {
    close_place_is_found(a, b.to, gap, at.s, at.whole)
  } else if at.s == 0 {
    close_place_is_found(b, a.from, gap, at.t, at.whole)
  } else {
    close_place_is_found(b, a.to, gap, at.t, at.whole)
  }
}
