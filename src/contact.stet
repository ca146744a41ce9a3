// Says exactly how sides and outlines meet. It's all in integers, so a millimetre's gap is a gap.

part proofs/contact

import ./geometry { Coordinate, Point, Side, is_within, max_coordinate, side_at, sides_of }

// How two sides meet, from the least to the most. Sides that run `along` each other have a stretch
// in common, and sides that `cross` pass through each other away from their ends.
pub type Contact = apart | touch | along | cross

pub fn Contact.is_worse_than(self, other: Contact) -> Bool { Int(self) > Int(other) }

pub fn contact(a: Side, b: Side) -> Contact {
  claim result == :apart or boxes_are_within(a, b, 0)

  if not spans_meet(a.from.x, a.to.x, b.from.x, b.to.x) { return :apart }
  if not spans_meet(a.from.y, a.to.y, b.from.y, b.to.y) { return :apart }

  (b_from, b_to) = (hand(a, b.from), hand(a, b.to))
  (a_from, a_to) = (hand(b, a.from), hand(b, a.to))
  if b_from * b_to > 0 or a_from * a_to > 0 { return :apart }
  if b_from * b_to < 0 and a_from * a_to < 0 { return :cross }

  is_on_one_line = b_from == 0 and b_to == 0
  has_stretch = overlap(a.from.x, a.to.x, b.from.x, b.to.x) > 0
    or overlap(a.from.y, a.to.y, b.from.y, b.to.y) > 0
  if is_on_one_line and has_stretch { :along } else { :touch }
}

// Returns the length that two spans have in common, which is negative if there's a gap.
pub fn overlap(a_from: Int, a_to: Int, b_from: Int, b_to: Int) -> Int {
  min(max(a_from, a_to), max(b_from, b_to)) - max(min(a_from, a_to), min(b_from, b_to))
}

fn spans_meet(a_from: Int, a_to: Int, b_from: Int, b_to: Int) -> Bool {
  overlap(a_from, a_to, b_from, b_to) >= 0
}

// Returns 1 if a point is to the left of a side's line, -1 if it's to the right, or else 0.
fn hand(side: Side, point: Point) -> Int { sign(area(side, point)) }

// Returns twice the signed area of the triangle that a side makes with a point.
pub fn area(side: Side, point: Point) -> i128 {
  i128(side.to.x - side.from.x) * (point.y - side.from.y)
    - i128(side.to.y - side.from.y) * (point.x - side.from.x)
}

fn sign(n: i128) -> Int { Int(n > 0) - Int(n < 0) }

// A corner that's snapped to a slanted wall is rounded to the grid, so it's seldom exactly on it.
// It counts as on the wall from this many millimetres away.
pub const snap_distance = 2

// Ends that are no more than this many millimetres apart count as a single corner.
const corner_width = 10

// Returns whether two sides have a stretch in common, but for rounding. That takes two of their
// four ends, which aren't a single corner, and are each near the other side.
pub fn is_nearly_along(a: Side, b: Side) -> Bool {
  spec four = [(a.from, b), (a.to, b), (b.from, a), (b.to, a)]

  claim result == any one in four {
    any other in four {
      is_near(one.1, one.0) and is_near(other.1, other.0) and not is_within(one.0, other.0, 10)
    }
  }

  claim if result { boxes_are_within(a, b, 2) }

  // If the boxes are too far apart, none of the four ends is near.
  proof near_point_is_by_the_box(b, a.from)
  proof near_point_is_by_the_box(b, a.to)    // The second of the four.
  proof near_point_is_by_the_box(a, b.from)  // The third of the four.
  proof near_point_is_by_the_box(a, b.to)    // The last of the four.
  if overlap(a.from.x, a.to.x, b.from.x, b.to.x) < -snap_distance { return false }
  if overlap(a.from.y, a.to.y, b.from.y, b.to.y) < -snap_distance { return false }

  ends = [a.from, a.to, b.from, b.to]
  are_near = [is_near(b, a.from), is_near(b, a.to), is_near(a, b.from), is_near(a, b.to)]
  for i in 1..4 {
    for j in 0..i {
      if not (are_near[i] and are_near[j]) { continue }
      if distance_squared(ends[i], ends[j]) > corner_width * corner_width { return true }
    }
  }

  false
}

// Returns whether a point is on a side but for rounding, and isn't one of its ends. Unlike a
// Contact's `touch`, this allows for a point that's a hair across the side or short of it.
pub fn touches(point: Point, side: Side) -> Bool {
  claim result == (is_near(side, point) and point != side.from and point != side.to)
  claim if result { boxes_are_within(side, Side { from: point, to: point }, 2) }

  proof near_point_is_by_the_box(side, point)
  if overlap(side.from.x, side.to.x, point.x, point.x) < -snap_distance { return false }
  if overlap(side.from.y, side.to.y, point.y, point.y) < -snap_distance { return false }

  point != side.from and point != side.to and is_near(side, point)
}

// Says that the boxes around two sides are at most `gap` apart along each axis.
pub spec fn boxes_are_within(a: Side, b: Side, gap: Int) -> Bool {
  overlap(a.from.x, a.to.x, b.from.x, b.to.x) >= -gap
    and overlap(a.from.y, a.to.y, b.from.y, b.to.y) >= -gap
}

// Returns whether a point is within the snap distance of the nearest point between a side's ends.
pub fn is_near(side: Side, point: Point) -> Bool {
  most = snap_distance * snap_distance
  length_squared = distance_squared(side.from, side.to)
  ahead = advance(side, point)
  if ahead <= 0 { return distance_squared(side.from, point) <= most }
  if ahead >= length_squared { return distance_squared(side.to, point) <= most }

  // The area is the side's length times the distance. If its square doesn't fit, the point is far.
  across = area(side, point)
  across.checked_mul(across) is some(square) and square <= most * length_squared
}

// Returns a side's length times how far along its line a point is.
pub fn advance(side: Side, point: Point) -> i128 {
  i128(side.to.x - side.from.x) * (point.x - side.from.x)
    + i128(side.to.y - side.from.y) * (point.y - side.from.y)
}

pub fn distance_squared(a: Point, b: Point) -> i128 {
  i128(a.x - b.x) * (a.x - b.x) + i128(a.y - b.y) * (a.y - b.y)
}

// Returns whether any part of a side is inside an outline. A side can get in without crossing a
// wall, by way of corners or by being swallowed whole.
pub fn enters(side: Side, outline: [Point]) -> Bool {
  claim if result { not is_beside(side, outline) }

  walls = sides_of(outline)
  if walls.any(wall => contact(side, wall) == :cross) { return true }

  // Between two stops, the side is all inside, all outside or all on a wall.
  stops = stops_along(side, outline)
  for i in 1..stops.size {
    if is_middle_inside(stops[i - 1], stops[i], walls) { return true }
  }

  false
}

// Returns a side's ends and the corners that are on it, in order along it.
fn stops_along(side: Side, outline: [Point]) -> List<Point> {
  claim every stop in result { boxes_are_within(side, Side { from: stop, to: stop }, 0) }

  var stops: List<Point> = [side.from, side.to]
  for corner in outline {
    if contact(side, Side { from: corner, to: corner }) != :apart { stops.push(corner) }
  }

  stops.sort_by(stop => (stop.x, stop.y))
  stops
}

// Says that an outline is all to the west, east, south or north of a side.
pub spec fn is_beside(side: Side, outline: [Point]) -> Bool {
  (every corner in outline { corner.x < min(side.from.x, side.to.x) })
    or (every corner in outline { corner.x > max(side.from.x, side.to.x) })
    or (every corner in outline { corner.y < min(side.from.y, side.to.y) })
    or (every corner in outline { corner.y > max(side.from.y, side.to.y) })
}

// Returns whether the point halfway between two others is inside some walls, and not on one. It
// counts the walls to the east, with every coordinate doubled so that the point's are whole.
fn is_middle_inside(a: Point, b: Point, walls: [Side]) -> Bool {
  spec is_west = every wall in walls { 2 * max(wall.from.x, wall.to.x) < a.x + b.x }
  spec is_east = every wall in walls { 2 * min(wall.from.x, wall.to.x) > a.x + b.x }

  proved require every i in 1..walls.size { walls[i - 1].to == walls[i].from }
  proved require walls.size == 0 or walls[walls.size - 1].to == walls[0].from

  claim if result { not is_west and not is_east }
  claim if result {
    any wall in walls {
      2 * min(wall.from.y, wall.to.y) <= a.y + b.y <= 2 * max(wall.from.y, wall.to.y)
    }
  }

  (x, y) = (a.x + b.x, a.y + b.y)
  var is_inside = false
  for done, wall in walls {
    // If every wall is to the east, it counts each time that they pass from one side of y to the
    // other, and they end where they began.
    invariant if is_east {
      is_inside == (done > 0 and (2 * walls[0].from.y > y) != (2 * walls[done - 1].to.y > y))
    }

    proof hand_of_a_point_beside(wall, a, b)
    if not spans_meet(2 * wall.from.y, 2 * wall.to.y, y, y) { continue }

    left = sign(area(wall, a) + area(wall, b))
    if left == 0 and spans_meet(2 * wall.from.x, 2 * wall.to.x, x, x) { return false }

    (starts_above, ends_above) = (2 * wall.from.y > y, 2 * wall.to.y > y)
    if starts_above != ends_above and (left > 0) == ends_above { is_inside = not is_inside }
  }

  is_inside
}

// Returns whether an outline passes through itself. One that only touches itself, as around a
// courtyard, doesn't.
pub fn crosses_itself(outline: [Point]) -> Bool {
  walls = sides_of(outline)
  var meetings = 0
  for i, wall in walls {
    for earlier in walls[..i] {
      meeting = contact(wall, earlier)
      if meeting == :cross { return true }
      if meeting != :apart { meetings += 1 }
    }
  }

  // Usually each wall meets only the next one.
  meetings > walls.size and winds_wrongly(outline)
}

// Returns whether an outline goes around some place twice, or around two places in opposite
// directions, as it does if it passes through itself at a corner. Its walls don't cross, so each
// space that they enclose is just east of the middle of some stretch between two stops.
fn winds_wrongly(outline: [Point]) -> Bool {
  walls = sides_of(outline)
  var least = 0, most = 0
  for wall in walls {
    stops = stops_along(wall, outline)
    for i in 1..stops.size {
      winding = winding_east_of_middle(stops[i - 1], stops[i], walls)
      (least, most) = (min(least, winding), max(most, winding))
    }
  }

  most - least > 1
}

// Returns how many times some walls go counterclockwise around the place that's just east of
// halfway between two points.
fn winding_east_of_middle(a: Point, b: Point, walls: [Side]) -> Int {
  walls.sum(wall => {
    rise = Int(2 * wall.to.y > a.y + b.y) - Int(2 * wall.from.y > a.y + b.y)
    is_east = sign(area(wall, a) + area(wall, b)) == rise
    if is_east { rise } else { 0 }
  })
}

// Says that the point `s / whole` of the way along `a` is also `t / whole` of the way along `b`.
pub spec fn meet_at(a: Side, b: Side, s: Int, t: Int, whole: Int) -> Bool {
  whole > 0
    and 0 <= s <= whole
    and 0 <= t <= whole
    and mix(a.from.x, a.to.x, s, whole) == mix(b.from.x, b.to.x, t, whole)
    and mix(a.from.y, a.to.y, s, whole) == mix(b.from.y, b.to.y, t, whole)
}

pub spec fn mix(from: Int, to: Int, part: Int, whole: Int) -> Int {
  (whole - part) * from + part * to
}

// **Crossings.** Sides that have a point in common are never called apart.
pub proof fn sides_that_meet_are_not_apart(a: Side, b: Side, s: Int, t: Int, whole: Int) {
  require meet_at(a, b, s, t, whole)

  claim contact(a, b) != :apart

  spans_share_a_mix(a.from.x, a.to.x, b.from.x, b.to.x, s, t, whole)
  spans_share_a_mix(a.from.y, a.to.y, b.from.y, b.to.y, s, t, whole)
  ends_are_not_on_one_hand(a, b, s, t, whole)
  ends_are_not_on_one_hand(b, a, t, s, whole)
}

// And sides that aren't called apart have a point in common.
pub proof fn sides_that_are_not_apart_meet(a: Side, b: Side) {
  spec place = meeting_place(a, b)

  require contact(a, b) != :apart

  claim meet_at(a, b, place.0, place.1, place.2)

  lines_meet(a, b)
  if slant(a, b) == 0 {
    prove area(a, b.from) == 0
      and area(a, b.to) == 0
      and area(b, a.from) == 0
      and area(b, a.to) == 0
    point_in_span_is_on_side(a, b.from)
    point_in_span_is_on_side(a, b.to)
    point_in_span_is_on_side(b, a.from)
    point_in_span_is_on_side(b, a.to)  // Any of the four ends may be where they meet.
  }
}

// Says that two sides aren't parallel, and meet at a place that's no end of either.
pub spec fn pass_through_at(a: Side, b: Side, s: Int, t: Int, whole: Int) -> Bool {
  meet_at(a, b, s, t, whole) and 0 < s < whole and 0 < t < whole and slant(a, b) != 0
}

// This is zero if the sides are parallel.
pub spec fn slant(a: Side, b: Side) -> Int {
  (a.to.x - a.from.x) * (b.to.y - b.from.y) - (a.to.y - a.from.y) * (b.to.x - b.from.x)
}

// Sides that pass through each other are said to cross, and never only to touch.
pub proof fn sides_that_pass_through_cross(a: Side, b: Side, s: Int, t: Int, whole: Int) {
  require pass_through_at(a, b, s, t, whole)

  claim contact(a, b) == :cross

  sides_that_meet_are_not_apart(a, b, s, t, whole)
  lines_meet(a, b)  // This ties the four areas to the slant.
  meeting_has_no_area(b, a, t, s, whole)
  zero_is_strictly_between(area(a, b.from), area(a, b.to), t, whole)
  zero_is_strictly_between(area(b, a.from), area(b, a.to), s, whole)
}

// And no others are.
pub proof fn sides_that_cross_pass_through(a: Side, b: Side) {
  spec place = meeting_place(a, b)

  require contact(a, b) == :cross

  claim pass_through_at(a, b, place.0, place.1, place.2)

  sides_that_are_not_apart_meet(a, b)
}

// Sides that have two points in common are said to run along each other.
pub proof fn sides_that_meet_twice_are_along(
  a: Side,
  b: Side,
  s: (Int, Int),
  t: (Int, Int),
  whole: Int,
) {
  require meet_at(a, b, s.0, t.0, whole), meet_at(a, b, s.1, t.1, whole)
  require a.from != a.to, s.0 != s.1

  claim contact(a, b) == :along

  sides_that_meet_are_not_apart(a, b, s.0, t.0, whole)
  meeting_has_no_area(a, b, s.0, t.0, whole)
  meeting_has_no_area(a, b, s.1, t.1, whole)
  spans_that_meet_twice_overlap(a.from.x, a.to.x, b.from.x, b.to.x, s, t, whole)
  spans_that_meet_twice_overlap(a.from.y, a.to.y, b.from.y, b.to.y, s, t, whole)
  mixes_differ(area(a, b.from), area(a, b.to), t.0, t.1, whole)
}

// And sides that are said to do that have two different ends that are on both of them.
pub proof fn sides_that_are_along_meet_twice(a: Side, b: Side) {
  spec ends = [a.from, a.to, b.from, b.to]

  require contact(a, b) == :along

  claim any one in ends {
    any other in ends {
      one != other and is_on(a, one) and is_on(b, one) and is_on(a, other) and is_on(b, other)
    }
  }

  contact_is_mutual(a, b)
  prove every end in ends { area(a, end) == 0 and area(b, end) == 0 }
  prove every end in ends {
    if is_in_span(a, end) { is_on(a, end) }
  } by {
    point_in_span_is_on_side(a, end)
  }

  // The same goes for the other side.
  prove every end in ends {
    if is_in_span(b, end) { is_on(b, end) }
  }

  parallel_sides_are_both_upright(
    a.to.x - a.from.x,
    a.to.y - a.from.y,
    b.to.x - b.from.x,
    b.to.y - b.from.y,
  )
  prove a.from != a.to and b.from != b.to and slant(a, b) == 0
  prove (a.from.x == a.to.x) == (b.from.x == b.to.x)
  if a.from.x != a.to.x and overlap(a.from.x, a.to.x, b.from.x, b.to.x) == 0 {
    touching_sides_have_no_stretch(a, b)
  }

  prove any one in ends {
    any other in ends {
      one != other
        and is_in_span(a, one)
        and is_in_span(b, one)
        and is_in_span(a, other)
        and is_in_span(b, other)
    }
  }
}

pub spec fn is_on(side: Side, point: Point) -> Bool {
  meet_at(side, Side { from: point, to: point }, part_to(side, point), 0, span(side))
}

// Returns the `s`, the `t` and the `whole` of a place where two sides meet, if they do.
pub spec fn meeting_place(a: Side, b: Side) -> (Int, Int, Int) {
  if slant(a, b) > 0 { return (area(b, a.from), -area(a, b.from), slant(a, b)) }
  if slant(a, b) < 0 { return (-area(b, a.from), area(a, b.from), -slant(a, b)) }
  if is_in_span(a, b.from) { return (part_to(a, b.from), 0, span(a)) }
  if is_in_span(a, b.to) { return (part_to(a, b.to), span(a), span(a)) }
  if is_in_span(b, a.from) { return (0, part_to(b, a.from), span(b)) }
  (span(b), part_to(b, a.to), span(b))
}

// These three measure a side along x, or along y if it runs due north or south.
spec fn span(side: Side) -> Int { max(part_to(side, side.to), 1) }

spec fn part_to(side: Side, point: Point) -> Int {
  if side.from.x != side.to.x {
    (point.x - side.from.x).abs()
  } else {
    (point.y - side.from.y).abs()
  }
}

// Returns the square of the gap from a point to the place `part / whole` of the way along a side,
// with everything scaled up by `whole`.
pub spec fn gap_squared(side: Side, point: Point, part: Int, whole: Int) -> Int {
  x = mix(side.from.x, side.to.x, part, whole) - whole * point.x
  y = mix(side.from.y, side.to.y, part, whole) - whole * point.y
  x * x + y * y
}

// Says that a point is at most 2 mm from that place, which is between the side's ends.
pub spec fn is_near_at(side: Side, point: Point, part: Int, whole: Int) -> Bool {
  whole > 0 and 0 <= part <= whole and gap_squared(side, point, part, whole) <= 4 * whole * whole
}

// **Shared walls.** A point that's within 2 mm of any place on a side is found to be near it.
pub proof fn no_near_point_is_missed(side: Side, point: Point, part: Int, whole: Int) {
  require is_near_at(side, point, part, whole)

  claim is_near(side, point)

  length = distance_squared(side.from, side.to)

  // This is what ties the gap to the parabola.
  expand_gap(side, point, part, whole)
  parabola_is_least(length, advance(side, point), distance_squared(side.from, point), part, whole)
  small_square_fits(area(side, point), 4 * length)
}

// And a point that's found to be near is within 2 mm of some place on the side.
pub proof fn no_far_point_is_near(side: Side, point: Point) {
  require is_near(side, point)

  claim is_near_at(side, point, nearest_place(side, point).0, nearest_place(side, point).1)

  (length, ahead) = (distance_squared(side.from, side.to), advance(side, point))
  if 0 < ahead < length {
    expand_gap(side, point, ahead, length)
    parabola_straight_across(length, ahead, distance_squared(side.from, point))
  }
}

// Returns the `part` and the `whole` of that place.
pub spec fn nearest_place(side: Side, point: Point) -> (Int, Int) {
  (length, ahead) = (distance_squared(side.from, side.to), advance(side, point))
  if ahead <= 0 { (0, 1) } else if ahead >= length { (1, 1) } else { (ahead, length) }
}

pub proof fn contact_is_mutual(a: Side, b: Side) { claim contact(a, b) == contact(b, a) }
