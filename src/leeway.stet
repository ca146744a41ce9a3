// Works out how a group may move without coming too close to its neighbours. This only guides the
// solver, in floating point. Whatever comes of it is still judged exactly.

import ./alleys { least_gap }
import ./fences { Fence, rounding_margin }
import ./geometry { Point, Side, Vector, max_coordinate }
import ./group { Group, House }
import ./layout { Layout }
import ./neighbours { Neighbours }
import ./survey { Ring, outline_at }

// Giving way can take a point farther than plain squaring did, so fences are put up for moves that
// are this many times as long.
const spare_sway = 1.5

// When a building is too close in spite of its fences, its corners may next move only this share as
// far as they did.
const reach_when_too_close = 0.5

// A corner is up against a fence if it has less than this many millimetres to spare.
const pressing = 20.0

// The lists are by the solver's numbers for a group's sites. `reach` has one more number at the
// end, with no reach, which stands for every other site.
pub type Leeway {
  // Where the sites were before this turn, which was clear of everything.
  start: List<Point>,
  pub readonly reach: List<F64>,
  pub readonly fences: List<Fence> = [],
  // For each fence, the position of the ring that it was put up for.
  owners: List<Size> = [],
  // The shifts that the solver begins from. They're those of `start` once there are fences.
  pub readonly shifts: List<Vector> = [],
  // The other buildings that there are fences against.
  pub readonly in_the_way: Set<Size> = Set(),
  // The fences are enough so long as no point moves farther than this from its start.
  sway: F64 = 0.0,
}

// Returns a leeway with no fences, for a group that's about to be nudged.
pub fn Leeway.new(group: Group, layout: Layout) -> Leeway {
  reach = group.sites.map(site => F64(layout.reach(site)))
  Leeway { start: outline_at(group.sites, layout.now), reach: reach + [0.0] }
}

// Returns this leeway with its fences and held sites, but no limit.
pub fn Leeway.unlimited(self, group: Group, layout: Layout) -> Leeway {
  reach = group.sites.map(site => if layout.is_held[site] { 0.0 } else { F64(max_coordinate) })
  Leeway { ..self, reach: reach + [0.0] }
}

// Returns whether a nudge has left every site where it was traced. The room that a fence leaves for
// rounding can push a corner back by a millimetre, and that doesn't count.
pub fn Leeway.has_moved_nothing(self, group: Group, layout: Layout) -> Bool {
  most = if @fences.is_empty() { 0.0 } else { 1.0 }
  group.sites.all(
    site => between(layout.traced[site], layout.now[site]).max_abs_component() <= most
  )
}

// Learns from a nudge that ran into something. `at_fault` has the houses that narrowed a gap or
// overran it. Returns false if another nudge would do no better.
pub fn Leeway.tighten(
  edit self,
  group: Group,
  at_fault: [House],
  neighbours: Neighbours,
  layout: Layout,
) -> Bool {
  var farthest = 0.0
  for number, site in group.sites {
    farthest = max(farthest, between(@start[number], layout.now[site]).length())
  }

  if farthest > @sway {
    @sway = spare_sway * farthest
    @put_up_fences(group, neighbours, layout)

    // A point that's rounded past the limit is drawn back, by more than a fence allows for.
    for edit reach in @reach {
      reach = min(reach, max(F64(layout.limit) - rounding_margin, 0.0))
    }

    return not @fences.is_empty()
  }

  // The descent was cut off, or rounding undid it. At worst this ends with nothing moved.
  var has_changed = false
  for house in at_fault {
    for wall in house.walls {
      (number, site) = (wall.from, group.sites[wall.from])
      moved = between(layout.traced[site], layout.now[site]).length()
      has_changed = has_changed or moved > 0.0
      @reach[number] = (reach_when_too_close * min(@reach[number], moved)).floor()
    }
  }

  has_changed
}

// The solver spreads the wobble of a tight spot along a whole row. Given the positions of the rings
// that still wobble, this returns those that are up against a fence, and so should take it all.
// There are none if there are no others to spare.
pub fn Leeway.culprits(self, group: Group, wobbly: [Size], layout: Layout) -> Set<Size> {
  shifts = shifts_to(outline_at(group.sites, layout.now), group, layout)
  var pressed = Set<Size>()
  for i, fence in @fences {
    if fence.spare(shifts) < pressing { _ = pressed.add(@owners[i]) }
  }

  culprits = pressed.intersection(Set.of(wobbly))
  if culprits.size < wobbly.size { culprits } else { Set() }
}

fn between(from: Point, to: Point) -> Vector { (Side { from, to }).vector() }

fn shifts_to(places: [Point], group: Group, layout: Layout) -> List<Vector> {
  List.filled_by(group.sites.size, i => between(layout.traced[group.sites[i]], places[i]))
    + [Vector.zero()]
}

// A corner as the solver knows it, and where it is with no shift.
data Post { number: Size, base: Point }

// Two outlines keep their gap if each one's corners keep it from the other's sides.
fn Leeway.put_up_fences(edit self, group: Group, neighbours: Neighbours, layout: Layout) {
  (@fences, @owners, @shifts) = ([], [], shifts_to(@start, group, layout))
  farther = (2.0 * @sway).ceil().to_int() else panic("a move is within the limit")
  for at, house in group.houses {
    own = posts_of(house.ring, group, layout)
    for near in neighbours.near(own.map(post => @start[post.number]), farther) {
      shape = neighbours.shapes[near]
      gap = F64(least_gap(house.ring, shape, layout.traced))
      if gap == 0.0 { continue }

      others = posts_of(shape.ring, group, layout)
      count = @fences.size
      @fence_off(own, others, gap)

      // Another building that's being squared does the rest for itself.
      if shape.feature is :building(other) and group.buildings.has(other) { continue }

      @fence_off(others, own, gap)
      if @fences.size > count and shape.feature is :building(other) { _ = @in_the_way.add(other) }
    }

    @owners.grow_to(@fences.size, at)
  }
}

fn posts_of(ring: Ring, group: Group, layout: Layout) -> List<Post> {
  ring.map(site => match group.numbers.get(site) {
    some(number) => Post { number, base: layout.traced[site] }
    none => Post { number: group.sites.size, base: layout.now[site] }
  })
}

// Adds a fence for each corner that could come within `gap` of one of an outline's sides.
fn Leeway.fence_off(edit self, corners: [Post], outline: [Post], gap: F64) {
  for i, from in outline {
    to = outline[(i + 1) % outline.size]
    side_moves = @reach[from.number] > 0.0 or @reach[to.number] > 0.0
    for corner in corners {
      fence = Fence {
        corner: corner.number,
        from: from.number,
        to: to.number,
        offset: between(from.base, corner.base),
        span: between(from.base, to.base),
        gap,
      }

      movers = Int(@reach[corner.number] > 0.0) + Int(side_moves)
      if movers > 0 and fence.spare(@shifts) <= F64(movers) * @sway { @fences.push(fence) }
    }
  }
}
