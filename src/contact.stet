// Says exactly how sides and outlines meet. It's all in integers, so a millimetre's gap is a gap.

import ./geometry { Point, Side, sides_of }

// How two sides meet, from the least to the most. Sides that run `along` each other have a stretch
// in common, and sides that `cross` pass through each other away from their ends.
pub type Contact = apart | touch | along | cross

pub fn Contact.is_worse_than(self, other: Contact) -> Bool { Int(self) > Int(other) }

pub fn contact(a: Side, b: Side) -> Contact {
  if not spans_meet(a.from.x, a.to.x, b.from.x, b.to.x) { return :apart }
  if not spans_meet(a.from.y, a.to.y, b.from.y, b.to.y) { return :apart }

  (b_from, b_to) = (hand(a, b.from), hand(a, b.to))
  (a_from, a_to) = (hand(b, a.from), hand(b, a.to))
  if b_from * b_to > 0 or a_from * a_to > 0 { return :apart }
  if b_from * b_to < 0 and a_from * a_to < 0 { return :cross }

  is_on_one_line = b_from == 0 and b_to == 0
  has_stretch = overlap(a.from.x, a.to.x, b.from.x, b.to.x) > 0
    or overlap(a.from.y, a.to.y, b.from.y, b.to.y) > 0
  if is_on_one_line and has_stretch { :along } else { :touch }
}

// Returns the length that two spans have in common, which is negative if there's a gap.
fn overlap(a_from: Int, a_to: Int, b_from: Int, b_to: Int) -> Int {
  min(max(a_from, a_to), max(b_from, b_to)) - max(min(a_from, a_to), min(b_from, b_to))
}

fn spans_meet(a_from: Int, a_to: Int, b_from: Int, b_to: Int) -> Bool {
  overlap(a_from, a_to, b_from, b_to) >= 0
}

// Returns 1 if a point is to the left of a side's line, -1 if it's to the right, or else 0.
fn hand(side: Side, point: Point) -> Int { sign(area(side, point)) }

// Returns twice the signed area of the triangle that a side makes with a point.
fn area(side: Side, point: Point) -> i128 {
  i128(side.to.x - side.from.x) * (point.y - side.from.y)
    - i128(side.to.y - side.from.y) * (point.x - side.from.x)
}

fn sign(n: i128) -> Int { Int(n > 0) - Int(n < 0) }

// A corner that's snapped to a slanted wall is rounded to the grid, so it's seldom exactly on it.
// It counts as on the wall from this many millimetres away.
pub const snap_distance = 2

// Ends that are no more than this many millimetres apart count as a single corner.
const corner_width = 10

// Returns whether two sides have a stretch in common, but for rounding. That takes two of their
// four ends, which aren't a single corner, and are each near the other side.
pub fn is_nearly_along(a: Side, b: Side) -> Bool {
  if overlap(a.from.x, a.to.x, b.from.x, b.to.x) < -snap_distance { return false }
  if overlap(a.from.y, a.to.y, b.from.y, b.to.y) < -snap_distance { return false }

  ends =
    [a.from, a.to].filter(end => is_near(b, end)) + [b.from, b.to].filter(end => is_near(a, end))
  ends.any(end => ends.any(other => distance_squared(end, other) > corner_width * corner_width))
}

// Returns whether a point is within the snap distance of the nearest point between a side's ends.
fn is_near(side: Side, point: Point) -> Bool {
  most = snap_distance * snap_distance
  length_squared = distance_squared(side.from, side.to)
  ahead = i128(side.to.x - side.from.x) * (point.x - side.from.x)
    + i128(side.to.y - side.from.y) * (point.y - side.from.y)
  if ahead <= 0 { return distance_squared(side.from, point) <= most }
  if ahead >= length_squared { return distance_squared(side.to, point) <= most }

  // The area is the side's length times the distance. If its square doesn't fit, the point is far.
  across = area(side, point)
  across.checked_mul(across) is some(square) and square <= most * length_squared
}

fn distance_squared(a: Point, b: Point) -> i128 {
  i128(a.x - b.x) * (a.x - b.x) + i128(a.y - b.y) * (a.y - b.y)
}

// Returns whether any part of a side is inside an outline. A side can get in without crossing a
// wall, by way of corners or by being swallowed whole.
pub fn enters(side: Side, outline: [Point]) -> Bool {
  walls = sides_of(outline)
  var stops: List<Point> = [side.from, side.to]
  for wall in walls {
    if contact(side, wall) == :cross { return true }
    if contact(side, Side { from: wall.from, to: wall.from }) != :apart { stops.push(wall.from) }
  }

  // Between two stops, the side is all inside, all outside or all on a wall.
  stops.sort_by(stop => (stop.x, stop.y))
  for i in 1..stops.size {
    if is_middle_inside(stops[i - 1], stops[i], walls) { return true }
  }

  false
}

// Returns whether the point halfway between two others is inside some walls, and not on one. It
// counts the walls to the east, with every coordinate doubled so that the point's are whole.
fn is_middle_inside(a: Point, b: Point, walls: [Side]) -> Bool {
  (x, y) = (a.x + b.x, a.y + b.y)
  var is_inside = false
  for wall in walls {
    if not spans_meet(2 * wall.from.y, 2 * wall.to.y, y, y) { continue }

    left = sign(area(wall, a) + area(wall, b))
    if left == 0 and spans_meet(2 * wall.from.x, 2 * wall.to.x, x, x) { return false }

    (starts_above, ends_above) = (2 * wall.from.y > y, 2 * wall.to.y > y)
    if starts_above != ends_above and (left > 0) == ends_above { is_inside = not is_inside }
  }

  is_inside
}

// Returns whether two of an outline's walls pass through each other.
pub fn crosses_itself(outline: [Point]) -> Bool {
  walls = sides_of(outline)
  for i, wall in walls {
    if walls[..i].any(earlier => contact(wall, earlier) == :cross) { return true }
  }

  false
}

// Says that the point `s / whole` of the way along `a` is also `t / whole` of the way along `b`.
pub spec fn meet_at(a: Side, b: Side, s: Int, t: Int, whole: Int) -> Bool {
  whole > 0
    and 0 <= s <= whole
    and 0 <= t <= whole
    and mix(a.from.x, a.to.x, s, whole) == mix(b.from.x, b.to.x, t, whole)
    and mix(a.from.y, a.to.y, s, whole) == mix(b.from.y, b.to.y, t, whole)
}

pub spec fn mix(from: Int, to: Int, part: Int, whole: Int) -> Int {
  (whole - part) * from + part * to
}

// **Crossings.** Sides that have a point in common are never called apart.
pub proof fn sides_that_meet_are_not_apart(a: Side, b: Side, s: Int, t: Int, whole: Int) {
  require meet_at(a, b, s, t, whole)

  claim contact(a, b) != :apart

  spans_share_a_mix(a.from.x, a.to.x, b.from.x, b.to.x, s, t, whole)
  spans_share_a_mix(a.from.y, a.to.y, b.from.y, b.to.y, s, t, whole)
  ends_are_not_on_one_hand(a, b, s, t, whole)
  ends_are_not_on_one_hand(b, a, t, s, whole)
}

proof fn mix_is_between(from: Int, to: Int, part: Int, whole: Int) {
  require 0 <= part <= whole

  claim whole * min(from, to) <= mix(from, to, part, whole) <= whole * max(from, to)
}

proof fn spans_share_a_mix(
  a_from: Int,
  a_to: Int,
  b_from: Int,
  b_to: Int,
  s: Int,
  t: Int,
  whole: Int,
) {
  require whole > 0, 0 <= s <= whole, 0 <= t <= whole
  require mix(a_from, a_to, s, whole) == mix(b_from, b_to, t, whole)

  claim min(a_from, a_to) <= max(b_from, b_to) and min(b_from, b_to) <= max(a_from, a_to)
}

proof fn ends_are_not_on_one_hand(a: Side, b: Side, s: Int, t: Int, whole: Int) {
  require meet_at(a, b, s, t, whole)

  claim min(area(a, b.from), area(a, b.to)) <= 0 <= max(area(a, b.from), area(a, b.to))

  // The point where they meet is on a's line, so its area is zero.
  prove mix(area(a, b.from), area(a, b.to), t, whole) == 0

  mix_is_between(area(a, b.from), area(a, b.to), t, whole)
}
