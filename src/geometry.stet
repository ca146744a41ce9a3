// Points and sides on a flat map, in whole millimetres.

import vectors { Vec2 }

// 100,000 km, which is more than any projection of the Earth needs.
pub const max_coordinate = 100_000_000_000

// Millimetres east or north of the map's origin, up to 100,000 km either way.
pub type Coordinate = Int where -max_coordinate <= it <= max_coordinate

// A length in millimetres.
pub type Distance = Int where 0 <= it <= max_coordinate

// A place on a flat map, in millimetres.
pub data Point { x: Coordinate, y: Coordinate }

// A straight piece of an outline or a path.
pub data Side { from: Point, to: Point }

pub type Vector = Vec2<F64>

// The subtraction is exact, so no result depends on how far the map's origin is.
pub fn Side.vector(self) -> Vector { Vector { x: F64(@to.x - @from.x), y: F64(@to.y - @from.y) } }

// Returns the sides of a closed outline. Side i runs from corner i to the next one.
pub fn sides_of(outline: [Point]) -> List<Side> {
  claim result.size == outline.size
  claim every i, side in result { side == side_at(outline, i) }

  List.filled_by(outline.size, i => Side { from: outline[i], to: outline[(i + 1) % outline.size] })
}

pub spec fn side_at(outline: [Point], i: Int) -> Side {
  Side { from: outline[i], to: outline[if i + 1 == outline.size { 0 } else { i + 1 }] }
}

pub spec fn side_before(outline: [Point], i: Int) -> Side {
  side_at(outline, if i == 0 { outline.size - 1 } else { i - 1 })
}

pub spec fn is_within(a: Point, b: Point, limit: Int) -> Bool {
  (a.x - b.x) * (a.x - b.x) + (a.y - b.y) * (a.y - b.y) <= limit * limit
}

// Returns the area inside an outline, in square millimetres.
pub fn area_of(outline: [Point]) -> F64 {
  origin = outline.first() else return 0.0
  twice = sides_of(outline)
    .sum(side => (Side { from: origin, to: side.from }).vector().cross(side.vector()))
  twice.abs() / 2.0
}

// Says that an outline's area has changed by at most a quarter.
pub spec fn keeps_its_size(traced: [Point], now: [Point]) -> Bool {
  opaque

  now == traced or (area_of(now) - area_of(traced)).abs() <= area_of(traced) / 4.0
}
