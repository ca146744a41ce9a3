// Squares one group of attached buildings, knowing its neighbours only as fences.

import ./angles {
  Tolerance, curves_of, is_fair, keeps_odd_angles, meant_square, off_square, turn, turn_at,
  turns_of,
}
import ./directions { families_of }
import ./fences { Fence }
import ./geometry {
  Point, Side, Vector, area_of, keeps_its_size, max_coordinate, side_at, side_before, sides_of,
}
import ./layout { Layout }
import ./leeway { Leeway }
import ./solver { Alignment, Puzzle, Wall, solve }
import ./survey { Ring, outline_at, places }

// A corner that's within this many degrees is square, for all that a map can show.
pub const invisible_wobble = 0.1

// Rounding a wall's ends can leave one this many millimetres out of line with the other.
const rounding_error = 1.5

// When a house has been resized, its corners may next move only this share of the farthest that one
// of them did.
const reach_when_resized = 0.7

// A short wall that keeps this share of its length can still be squared as finely as it was traced.
const kept_length = 0.9

// The solver numbers the group's sites from 0. `sites` has the site for each number, and `numbers`
// goes the other way.
pub type Group {
  // The editor's numbers for the houses.
  pub readonly buildings: Set<Size>,
  pub readonly houses: List<House>,
  pub readonly sites: List<Size>,
  pub readonly numbers: Map<Size, Size>,
  pub readonly tolerance: Tolerance,
}

// Wall i begins at corner i. `is_meant` says which corners should be square or straight.
pub data House { ring: Ring, walls: List<Wall>, is_meant: List<Bool> }

// Returns the position of the wall that ends at a corner.
fn House.before(self, corner: Size) -> Size { (corner + @ring.size - 1) % @ring.size }

// A wall's ends, which are the same for both of the houses that share it.
type Ends = (Size, Size)

fn ends_of(wall: Wall) -> Ends { (min(wall.from, wall.to), max(wall.from, wall.to)) }

// Says that no odd angle of the group's is taken for a wobble.
pub spec fn Group.knows_odd_angles(self, traced: [Point]) -> Bool {
  every house in @houses { house.knows_odd_angles(traced, @tolerance) }
}

spec fn House.knows_odd_angles(self, traced: [Point], tolerance: Tolerance) -> Bool {
  @is_meant.size == @ring.size and every corner, is_meant in @is_meant {
    if is_meant {
      off_square(turn_at(places(@ring, traced), corner)) <= tolerance
    }
  }
}

// Says that the group has a house for each of these buildings, and no sites but theirs.
pub spec fn Group.is_made_of(self, buildings: [Size], rings: [Ring]) -> Bool {
  @houses.size == buildings.size
    and (every i, building in buildings {
      building < rings.size and @houses[i].ring == rings[building]
    })
    and every site in @sites {
      any building in buildings { building < rings.size and rings[building].has(site) }
    }
}

// `rings` is the whole map's. Each of these buildings has at least three sites.
pub fn Group.new(buildings: [Size], rings: [Ring], traced: [Point], tolerance: Tolerance) -> Group {
  claim result.is_made_of(buildings, rings) and result.tolerance == tolerance
  claim result.knows_odd_angles(traced)

  var numbers = Map<Size, Size>(), houses = List<House>()
  for done, building in buildings {
    invariant houses.size == done and every i, house in houses {
      buildings[i] < rings.size and house.ring == rings[buildings[i]]
    }

    invariant every house in houses { house.knows_odd_angles(traced, tolerance) }
    invariant every site, _ in numbers {
      any other in buildings { other < rings.size and rings[other].has(site) }
    }

    ring = rings[building]
    corners = ring.map(site => numbers.get_or_insert(site, numbers.size))
    outline = outline_at(ring, traced)
    var walls = List<Wall>()
    for i, side in sides_of(outline) {
      walls.push(Wall { from: corners[i], to: corners[(i + 1) % ring.size], traced: side.vector() })
    }

    houses.push(House { ring, walls, is_meant: meant_square(turns_of(outline), tolerance) })
  }

  Group { buildings: Set.of(buildings), houses, sites: numbers.keys(), numbers, tolerance }
}

// Returns whether every corner may move, and was meant to be square or straight.
pub fn Group.is_free(self, layout: Layout) -> Bool {
  @sites.all(site => not layout.is_held[site])
    and @houses.all(house => not house.is_meant.has(false))
}

// What's left to square. `rings` has the positions of those with a corner that was meant to be
// square or straight, and isn't. `degrees` is the root of the sum of those corners' squared errors.
pub data Wobble { rings: List<Size>, degrees: F64 }

// Fewer wobbly buildings count for more than fewer degrees.
pub fn Wobble.is_less_than(self, other: Wobble, by: F64 = 0.0) -> Bool {
  (@rings.size, @degrees + by) < (other.rings.size, other.degrees)
}

// Returns whether some building is square that wasn't before.
pub fn Wobble.squares_any_of(self, before: Wobble) -> Bool {
  not Set.of(@rings).has_all(Set.of(before.rings))
}

pub fn Group.wobble(self, points: [Point]) -> Wobble {
  claim result.rings.size <= @houses.size

  var rings = List<Size>(), total = 0.0
  for at, house in @houses {
    errors = house.errors(points)
    if not errors.is_empty() { rings.push(at) }
    total += errors.sum(error => error * error)
  }

  Wobble { rings, degrees: total.sqrt() }
}

// Returns how many degrees each corner that still wobbles is from what was meant.
fn House.errors(self, points: [Point]) -> List<F64> {
  slack = @walls.map(wall => (rounding_error / wall.traced.length()).to_degrees())
  var errors = List<F64>()
  for i, now in turns_of(outline_at(@ring, points)) {
    allowed = invisible_wobble + slack[i] + slack[@before(i)]
    if @is_meant[i] and off_square(now) > allowed { errors.push(off_square(now)) }
  }

  errors
}

// How to go about a nudge.
pub data Manner {
  // The positions of the rings that should wobble so that the others needn't.
  yielding: Set<Size> = Set(),
  // What their walls count for, where the others' count for 1.
  yielding_weight: F64 = 0.01,
  // A house that doesn't come out square keeps its walls near their traced lengths.
  is_taut: Bool = false,
  // Corners go as far as it takes, even for the last fraction of a degree.
  insists: Bool = false,
}

// Moves the group's sites to where its buildings are as square as they can be, with no corner
// changed unfairly. A wall that spoils a corner is released from its direction, and if it still
// does, its ends are held. A held wall can't move, so at worst this ends with nothing moved.
// A house that's been resized is given less and less reach, which at worst ends the same way.
pub fn Group.nudge(self, edit layout: Layout, leeway: Leeway, manner: Manner = Manner {}) {
  proved require @knows_odd_angles(layout.traced)

  claim layout.is_like(old layout)
  claim every site in 0..layout.now.size {
    layout.now[site] == old layout.now[site] or any own in @sites { own == site }
  }

  claim every house in @houses { house.is_fair(layout, @tolerance) }
  claim every house in @houses {
    keeps_odd_angles(places(house.ring, layout.traced), places(house.ring, layout.now), @tolerance)
  }

  claim every house in @houses {
    keeps_its_size(places(house.ring, layout.traced), places(house.ring, layout.now))
  }

  var reach = copy leeway.reach, released = Set<Ends>(), struts = Map<Ends, Fence>()
  for house in @houses { house.hold_curves(edit reach, layout.traced, @tolerance) }
  loop {
    var puzzle = @puzzle(reach, released, leeway, manner)
    puzzle.fences.extend(struts.values())
    shifts = solve(puzzle)
    for number, site in @sites { layout.place(site, shifts[number]) }
    if manner.is_taut and @add_struts(edit struts, shifts, layout) { continue }

    spoilers = @spoilers(layout)
    resized = @houses.filter(house => house.is_resized(layout))
    if spoilers.is_empty() and resized.is_empty() { return }

    for house in resized { house.shorten_reach(edit reach, shifts) }
    for (from, to) in spoilers {
      if released.has((from, to)) { (reach[from], reach[to]) = (0.0, 0.0) }
    }

    released.add_all(spoilers)
  }
}

// Returns how the group would wobble if there were no limit. It's tried on a map of its own, where
// each site goes by the solver's number for it.
pub fn Group.unlimited_wobble(self, layout: Layout, leeway: Leeway) -> Wobble {
  traced = outline_at(@sites, layout.traced)
  rings = @houses.map(house => house.walls.map(wall => wall.from))
  group = Group.new(List<Size>.filled_by(rings.size, i => i), rings, traced, @tolerance)
  var trial = Layout.new(traced, @sites.map(site => layout.is_held[site]), max_coordinate)
  group.nudge(edit trial, leeway.unlimited(self, layout), Manner { is_taut: true, insists: true })
  group.wobble(trial.now)
}

// Squaring can crush a step in a wall, until it's turned inside out or is too short for whole
// millimetres to line it up. This props such walls open in the houses that haven't come out right,
// and returns whether any of the struts is new.
fn Group.add_struts(self, edit struts: Map<Ends, Fence>, shifts: [Vector], layout: Layout) -> Bool {
  count = struts.size
  for house in @houses {
    is_right = house.errors(layout.now).is_empty()
      and house.spoiler(layout, @tolerance) is none
      and not house.is_resized(layout)
    if is_right { continue }

    for wall in house.walls {
      if is_crushed(wall, shifts) { struts[ends_of(wall)] = strut_for(wall) }
    }
  }

  struts.size > count
}

fn is_crushed(wall: Wall, shifts: [Vector]) -> Bool {
  traced = wall.traced.length()
  length = wall.shifted(shifts).dot(wall.traced) / traced
  length < kept_length * traced and length * invisible_wobble.to_radians() < rounding_error
}

// A strut keeps a wall's two ends apart. A fence keeps a corner from a side, so one end is the
// corner, and the other is a side with no length.
fn strut_for(wall: Wall) -> Fence {
  Fence {
    corner: wall.to,
    from: wall.from,
    to: wall.from,
    offset: wall.traced,
    span: Vector.zero(),
    gap: kept_length * wall.traced.length(),
  }
}

// A gentle curve turns by less than a corner may give, so neighbours could flatten it. Its corners
// are held, and so is the one at each end, unless that was meant to be square.
fn House.hold_curves(self, edit reach: [F64], traced: [Point], tolerance: Tolerance) {
  is_curved = curves_of(turns_of(outline_at(@ring, traced)), tolerance)
  for corner, wall in @walls {
    is_by_a_curve = is_curved[@before(corner)] or is_curved[(corner + 1) % @ring.size]
    if is_by_a_curve and not @is_meant[corner] { reach[wall.from] = 0.0 }
  }
}

// Where pins or a bend keep walls from being square, squashing one room and stretching another can
// gain a fraction of a degree. That isn't worth taking them off their roofs.
fn House.is_resized(self, layout: Layout) -> Bool {
  claim result or keeps_its_size(places(@ring, layout.traced), places(@ring, layout.now))

  before = area_of(outline_at(@ring, layout.traced))
  after = area_of(outline_at(@ring, layout.now))
  not ((after - before).abs() <= before / 4.0)
}

fn House.shorten_reach(self, edit reach: [F64], shifts: [Vector]) {
  var farthest = 0.0
  for wall in @walls { farthest = max(farthest, shifts[wall.from].length()) }
  for wall in @walls {
    reach[wall.from] = min(reach[wall.from], reach_when_resized * farthest)
  }
}

fn Group.spoilers(self, layout: Layout) -> Set<Ends> {
  claim if result.is_empty() {
    every house in @houses { house.is_fair(layout, @tolerance) }
  }

  Set.of(@houses.filter_map(house => house.spoiler(layout, @tolerance)))
}

// Says that each of a house's corners has changed fairly, or not at all.
spec fn House.is_fair(self, layout: Layout, tolerance: Tolerance) -> Bool {
  (traced, now) = (places(@ring, layout.traced), places(@ring, layout.now))
  @is_meant.size <= @ring.size and every corner, is_meant in @is_meant {
    (before, after) = (turn_at(traced, corner), turn_at(now, corner))
    identical(after, before) or is_fair(before, after, is_meant, tolerance)
  }
}

// Returns the wall that has turned the most, of those at corners that have changed unfairly.
// Releasing just that one often mends the others.
fn House.spoiler(self, layout: Layout, tolerance: Tolerance) -> Ends? {
  claim if result is none { @is_fair(layout, tolerance) }

  (traced, now) = (outline_at(@ring, layout.traced), outline_at(@ring, layout.now))
  (traced_turns, turns) = (turns_of(traced), turns_of(now))
  var suspects = List<Size>()
  for corner, is_meant in @is_meant {
    invariant @is_meant[..corner].size <= @ring.size
    invariant every done in 0..corner {
      is_fair(traced_turns[done], turns[done], @is_meant[done], tolerance)
        or ((any i in suspects { i == done })
          and (any i in suspects {
            i == if done == 0 { @ring.size - 1 } else { done - 1 }
          }))
    }

    if not is_fair(traced_turns[corner], turns[corner], is_meant, tolerance) {
      suspects.extend([@before(corner), corner])
    }
  }

  // Blaming a wall that's already held would keep `nudge` from ending.
  (traced_sides, sides) = (sides_of(traced), sides_of(now))
  suspects.retain(i => sides[i] != traced_sides[i])

  prove if suspects.is_empty() {
    every corner, is_meant in @is_meant {
      is_fair(traced_turns[corner], turns[corner], is_meant, tolerance)
        or (side_at(now, corner) == side_at(traced, corner)
          and side_before(now, corner) == side_before(traced, corner))
    }
  }

  prove if suspects.is_empty() { @is_fair(layout, tolerance) }
  ends_of(@walls[try suspects.max_by(i => swing(@walls[i], sides[i]))])
}

// Returns how many degrees a wall has turned. Shrinking to nothing counts as the most.
fn swing(wall: Wall, now: Side) -> F64 {
  if now.from == now.to { 180.0 } else { turn(wall.traced, now.vector()).abs() }
}

fn Group.puzzle(self, reach: [F64], released: Set<Ends>, leeway: Leeway, manner: Manner) -> Puzzle {
  var alignments = List<Alignment>(), odd_walls = List<Wall>()
  for at, house in @houses {
    weight = if manner.yielding.has(at) { manner.yielding_weight } else { 1.0 }
    is_bound = house.walls.map(wall => not released.has(ends_of(wall)))
    is_meant = List.filled_by(
      house.ring.size,
      corner => house.is_meant[corner] and is_bound[corner] and is_bound[house.before(corner)],
    )

    var is_aligned = List.filled(house.walls.size, false)
    for family in families_of(house.walls.map(wall => wall.traced), is_meant, @tolerance) {
      walls = family.walls.map(i => house.walls[i])
      alignments.push(Alignment { direction: family.direction, walls, weight })
      for i in family.walls { is_aligned[i] = true }
    }

    for i, wall in house.walls {
      if not is_aligned[i] { odd_walls.push(wall) }
    }
  }

  Puzzle {
    reach,
    alignments,
    odd_walls,
    fences: leeway.fences,
    start: leeway.shifts,
    is_taut: manner.is_taut,
    insists: manner.insists,
  }
}
