// Keeps where each point was traced and where it is now. The solver only proposes shifts, and
// this module decides what becomes of them.

import ./geometry { Distance, Point, Vector, is_within, max_coordinate }

pub type Layout {
  pub readonly traced: List<Point>,
  pub readonly now: List<Point>,
  pub readonly is_held: List<Bool>,
  pub readonly limit: Distance,
}
  claim @now.size == @traced.size and @is_held.size == @traced.size
  // No point moves farther than the limit.
  claim every i in 0..@traced.size { is_within(@traced[i], @now[i], @limit) }
  // A held point never moves.
  claim every i in 0..@traced.size {
    if @is_held[i] { @now[i] == @traced[i] }
  }
  claim every method { @is_like(old self) }

// Says that two layouts differ only in where their points are now.
pub spec fn Layout.is_like(self, other: Layout) -> Bool {
  @traced == other.traced and @is_held == other.is_held and @limit == other.limit
}

// Says that these points are where they were traced.
pub spec fn Layout.keeps(self, points: [Size]) -> Bool {
  every point in points { @now.get(point) == @traced.get(point) }
}

pub spec fn Layout.holds(self, points: [Size]) -> Bool {
  every point in points { point < @is_held.size and @is_held[point] }
}

pub fn Layout.new(points: [Point], is_held: [Bool], limit: Distance) -> Layout {
  require is_held.size == points.size

  claim result.traced == points and result.now == points
  claim result.is_held == is_held and result.limit == limit

  Layout { traced: points, now: points, is_held, limit }
}

// Returns how far a point may move.
pub fn Layout.reach(self, point: Size) -> Distance {
  if @is_held[point] { 0 } else { @limit }
}

// Puts a point as near as it may go to `shift` away from where it was traced.
pub fn Layout.place(edit self, point: Size, shift: Vector) {
  claim every i in 0..@now.size { i == point or @now[i] == old @now[i] }

  if not @is_held[point] { @now[point] = shifted(@traced[point], shift, @limit) }
}

// Says that a point may be at a place.
pub spec fn Layout.allows(self, point: Size, place: Point) -> Bool {
  point < @traced.size
    and is_within(@traced[point], place, @limit)
    and (not @is_held[point] or place == @traced[point])
}

// Puts some points back at places where they have been.
pub fn Layout.put_back(edit self, points: [Size], places: [Point]) {
  proved require places.size == points.size
    and every i, point in points { @allows(point, places[i]) }

  claim every point in 0..@now.size {
    if points.has(point) {
      any i in 0..points.size { points[i] == point and @now[point] == places[i] }
    } else {
      @now[point] == old @now[point]
    }
  }

  for i, point in points { @now[point] = places[i] }
}

// Rounds a shift to whole millimetres, and keeps it within the limit and on the map.
fn shifted(from: Point, shift: Vector, limit: Distance) -> Point {
  claim is_within(from, result, limit)

  var x = along_axis(from.x, shift.x, limit), y = along_axis(from.y, shift.y, limit)

  // Rounding can carry a point that the solver left at the limit just past it.
  while i128(x) * x + i128(y) * y > i128(limit) * limit {
    if x.abs() > y.abs() { x -= x.sign() } else { y -= y.sign() }
  }

  Point { x: from.x + x, y: from.y + y }
}

fn along_axis(from: Int, shift: F64, limit: Distance) -> Int {
  whole = shift.round().to_int() else panic("the solver's shifts are finite")
  whole.clamp(max(-limit, -max_coordinate - from), min(limit, max_coordinate - from))
}
