// Squares one group of attached buildings, with no regard for its neighbours.

import ./angles { Tolerance, meant_square, off_square, turns_of }
import ./directions { families_of }
import ./geometry { Point, sides_of }
import ./layout { Layout }
import ./solver { Alignment, Puzzle, Wall, solve }
import ./survey { Ring }

// A corner that's within this many degrees is square, for all that a map can show.
const invisible_wobble = 0.1

// Rounding a wall's ends can leave one this many millimetres out of line with the other.
const rounding_error = 1.5

// The solver numbers the group's sites from 0, by their positions in `sites`.
pub type Group { pub readonly sites: List<Size>, houses: List<House>, tolerance: Tolerance }

// Wall i begins at corner i. `is_meant` says which corners should be square or straight.
data House { ring: Ring, walls: List<Wall>, is_meant: List<Bool> }

pub fn outline_at(ring: [Size], points: [Point]) -> List<Point> { ring.map(site => points[site]) }

// Each ring has at least three sites.
pub fn Group.new(rings: [Ring], traced: [Point], tolerance: Tolerance) -> Group {
  var numbers = Map<Size, Size>(), houses = List<House>()
  for ring in rings {
    corners = ring.map(site => numbers.get_or_insert(site, numbers.size))
    outline = outline_at(ring, traced)
    var walls = List<Wall>()
    for i, side in sides_of(outline) {
      walls.push(Wall { from: corners[i], to: corners[(i + 1) % ring.size], traced: side.vector() })
    }

    houses.push(House { ring, walls, is_meant: meant_square(turns_of(outline), tolerance) })
  }

  Group { sites: numbers.keys(), houses, tolerance }
}

// Returns whether a corner that was meant to be square or straight isn't, at these points.
pub fn Group.is_wobbly(self, points: [Point]) -> Bool {
  @houses.any(house => house.is_wobbly(points))
}

fn House.is_wobbly(self, points: [Point]) -> Bool {
  slack = @walls.map(wall => (rounding_error / wall.traced.length()).to_degrees())
  for i, turn in turns_of(outline_at(@ring, points)) {
    allowed = invisible_wobble + slack[i] + slack[(i + slack.size - 1) % slack.size]
    if @is_meant[i] and off_square(turn) > allowed { return true }
  }

  false
}

// Moves the group's sites to where its buildings are as square as they can be.
pub fn Group.nudge(self, edit layout: Layout) {
  claim layout.is_like(old layout)

  shifts = solve(@puzzle(@sites.map(site => F64(layout.reach(site)))))
  for number, site in @sites { layout.place(site, shifts[number]) }
}

fn Group.puzzle(self, take reach: List<F64>) -> Puzzle {
  var alignments = List<Alignment>(), odd_walls = List<Wall>()
  for house in @houses {
    var is_aligned = List.filled(house.walls.size, false)
    for family in families_of(house.walls.map(wall => wall.traced), house.is_meant, @tolerance) {
      walls = family.walls.map(i => house.walls[i])
      alignments.push(Alignment { direction: family.direction, walls })
      for i in family.walls { is_aligned[i] = true }
    }

    for i, wall in house.walls {
      if not is_aligned[i] { odd_walls.push(wall) }
    }
  }

  Puzzle { reach, alignments, odd_walls }
}
