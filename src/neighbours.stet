// Finds what a moved building has run into. Everything is compared with how it was traced, so a
// crossing that the mapper drew doesn't count.

import ./box_tree { Bounds, BoxTree }
import ./contact { Contact, contact, enters }
import ./gaps { Width }
import ./geometry { Point, Side, side_at, sides_of }
import ./layout { Layout }
import ./survey { Feature, Ring, outline_at, places }

// A building, or one side of a path. That's a ring of two sites, with nothing inside it.
// `wanted` is the gap that it wants from a building.
pub data Shape { feature: Feature, ring: Ring, wanted: Width }

// The tree has the shapes as they were traced, each with the gap that it wants around it. None has
// moved more than `farthest` along an axis.
pub type Neighbours {
  pub readonly shapes: List<Shape>,
  pub readonly tree: BoxTree,
  pub readonly clearance: Width,
  pub readonly wants_gaps: Bool,
  pub readonly farthest: Size = 0,
}
  claim every shape in @shapes { shape.feature is :path(_) or shape.wanted == @clearance }
  claim @wants_gaps or every shape in @shapes { shape.wanted == 0 }

// Says that the tree has a box around each shape, as it is at these points.
pub spec fn Neighbours.are_traced_at(self, traced: [Point]) -> Bool {
  @tree.boxes.size == @shapes.size and every i, shape in @shapes {
    every site in shape.ring {
      site < traced.size and @tree.boxes[i].has_around(traced[site], shape.wanted)
    }
  }
}

pub spec fn has_buildings(shapes: [Shape], buildings: [Ring]) -> Bool {
  every index, ring in buildings {
    ring.is_empty() or any shape in shapes {
      shape.feature is :building(i) and i == index and shape.ring == ring
    }
  }
}

// Says that each side of a path, or its only point, is a shape that wants this gap.
pub spec fn has_path(shapes: [Shape], path: [Size], wanted: Int) -> Bool {
  (path.size != 1 or has_path_side(shapes, path, wanted))
    and every i in 1..path.size { has_path_side(shapes, path[i - 1..i + 1], wanted) }
}

pub spec fn has_path_side(shapes: [Shape], ends: [Size], wanted: Int) -> Bool {
  any shape in shapes {
    shape.feature is :path(_) and shape.ring == ends and shape.wanted == wanted
  }
}

// The buildings and the paths are lists of sites. `path_gaps` has the gap that each path wants.
pub fn Neighbours.new(
  buildings: [Ring],
  paths: [List<Size>],
  traced: [Point],
  clearance: Width,
  path_gaps: [Width],
) -> Neighbours {
  claim has_buildings(result.shapes, buildings)
  claim every i, path in paths {
    i < path_gaps.size and has_path(result.shapes, path, path_gaps[i])
  }

  claim result.are_traced_at(traced) and result.clearance == clearance

  var shapes = List<Shape>()
  for index, ring in buildings {
    if not ring.is_empty() {
      shapes.push(Shape { feature: :building(index), ring, wanted: clearance })
    }
  }

  for index, path in paths {
    wanted = path_gaps[index]
    if path.size == 1 {
      shapes.push(Shape { feature: :path(index), ring: path, wanted })
    }

    for i in 1..path.size {
      invariant every done in 1..i { has_path_side(shapes, path[done - 1..done + 1], wanted) }

      shapes.push(Shape { feature: :path(index), ring: path[i - 1..=i], wanted })
    }
  }

  boxes = shapes.map(shape => Bounds.around(outline_at(shape.ring, traced)).grown(shape.wanted))
  Neighbours {
    shapes,
    tree: BoxTree.new(boxes),
    clearance,
    wants_gaps: shapes.any(shape => shape.wanted > 0),
  }
}

// Says that no site has moved more than `farthest` along an axis, unless it's in one of these
// rings.
pub spec fn Neighbours.reach_all_but(self, rings: [Ring], layout: Layout) -> Bool {
  every site in 0..layout.now.size {
    has_moved_at_most(site, @farthest, layout) or any ring in rings {
      any own in ring { own == site }
    }
  }
}

spec fn has_moved_at_most(site: Int, most: Int, layout: Layout) -> Bool {
  (from, to) = (layout.traced[site], layout.now[site])
  -most <= to.x - from.x <= most and -most <= to.y - from.y <= most
}

// Says that the tree and the shapes are the same, and that the search looks at least as far.
pub spec fn Neighbours.are_like(self, other: Neighbours) -> Bool {
  @shapes == other.shapes
    and @tree.boxes == other.tree.boxes
    and @clearance == other.clearance
    and @farthest >= other.farthest
}

// Returns something that these buildings newly cross, meet or cover. Call it whenever buildings
// have moved, since it's also how the search learns to look farther.
pub fn Neighbours.find_crossing(edit self, moved: [Ring], layout: Layout) -> Feature? {
  proved require @are_traced_at(layout.traced) and @reach_all_but(moved, layout)

  claim @are_like(old self) and @reach_all_but([], layout)
  claim if result is none {
    every ring in moved {
      every shape in @shapes { is_clear(motion(ring, layout), motion(shape.ring, layout)) }
    }
  }

  // Nothing is blamed unless it's really in the way.
  claim if result is some(obstacle) {
    any ring in moved {
      any shape in @shapes {
        shape.feature == obstacle and not is_clear(motion(ring, layout), motion(shape.ring, layout))
      }
    }
  }

  @farthest = max(@farthest, farthest_move(moved, layout))
  prove @reach_all_but([], layout)
  for ring in moved {
    building = Change.new(ring, layout)
    bounds = Bounds.around(building.now)
    nearby = @tree.meeting(bounds.grown(@farthest))
    for tried, near in nearby {
      invariant every done in 0..tried {
        is_clear(motion(ring, layout), motion(@shapes[nearby[done]].ring, layout))
      }

      shape = @shapes[near]
      if building.runs_into(Change.new(shape.ring, layout)) { return shape.feature }
    }

    prove every position, shape in @shapes {
      if not @tree.boxes[position].meets(bounds.grown(@farthest)) {
        is_clear(motion(ring, layout), motion(shape.ring, layout))
      }
    } by {
      shapes_in_separate_boxes_are_clear(
        motion(ring, layout),
        motion(shape.ring, layout),
        bounds,
        @tree.boxes[position],
        @farthest,
      )
    }
  }

  none
}

// Returns the positions of the shapes that may now be nearer to an outline than they want, in
// order.
pub fn Neighbours.near(self, outline: [Point], farther: Int = 0) -> List<Size> {
  @tree.meeting(Bounds.around(outline).grown(@farthest + farther))
}

// Returns the most that any of these rings' sites has moved along an axis.
fn farthest_move(rings: [Ring], layout: Layout) -> Size {
  claim every ring in rings {
    every site in ring {
      site < layout.now.size and has_moved_at_most(site, result, layout)
    }
  }

  var farthest = 0
  for ring in rings {
    for site in ring {
      (from, to) = (layout.traced[site], layout.now[site])
      farthest = max(farthest, max((to.x - from.x).abs(), (to.y - from.y).abs()))
    }
  }

  farthest
}

// An outline as it was traced, and as it is now.
pub spec data Motion { traced: [Point], now: [Point] }

pub spec fn motion(ring: [Size], layout: Layout) -> Motion {
  Motion { traced: places(ring, layout.traced), now: places(ring, layout.now) }
}

// Says that no two sides meet more than they did, and that no side has newly got inside the other
// outline. The two may be one and the same.
pub spec fn is_clear(a: Motion, b: Motion) -> Bool {
  opaque

  a.now.size == a.traced.size
    and b.now.size == b.traced.size
    and meet_no_more(a, b)
    and (a.now == b.now or (stays_out(a, b) and stays_out(b, a)))
}

spec fn meet_no_more(a: Motion, b: Motion) -> Bool {
  every i in 0..a.now.size {
    every j in 0..b.now.size {
      rank(contact(side_at(a.now, i), side_at(b.now, j)))
        <= rank(contact(side_at(a.traced, i), side_at(b.traced, j)))
    }
  }
}

// The code goes by the order of Contact's cases. This is spelled out so that it can't change with
// it.
spec fn rank(meeting: Contact) -> Int {
  match meeting {
    :apart => 0
    :touch => 1
    :along => 2
    :cross => 3
  }
}

spec fn stays_out(a: Motion, b: Motion) -> Bool {
  // Only a proof can have a list that's too long for `enters`.
  if max(b.now.size, b.traced.size) > Size.max_items() { return true }

  every i in 0..a.now.size {
    if enters(side_at(a.now, i), b.now) { enters(side_at(a.traced, i), b.traced) }
  }
}

// A shape before and after.
pub data Change { traced: List<Point>, now: List<Point>, sides: List<SideChange> }
pub data SideChange { traced: Side, now: Side }

spec fn Change.motion(self) -> Motion { Motion { traced: @traced, now: @now } }

spec fn Change.has_its_sides(self) -> Bool {
  @traced.size == @sides.size and @now.size == @sides.size and every i, side in @sides {
    side.traced == side_at(@traced, i) and side.now == side_at(@now, i)
  }
}

pub fn Change.new(ring: Ring, layout: Layout) -> Change {
  claim result.motion() == motion(ring, layout) and result.has_its_sides()

  (traced, now) = (outline_at(ring, layout.traced), outline_at(ring, layout.now))
  (before, after) = (sides_of(traced), sides_of(now))
  sides = List.filled_by(ring.size, i => SideChange { traced: before[i], now: after[i] })
  Change { traced, now, sides }
}

// `other` may be the same shape.
pub fn Change.runs_into(self, other: Change) -> Bool {
  proved require @has_its_sides() and other.has_its_sides()

  claim result == not is_clear(@motion(), other.motion())

  @meets_more(other) or (@now != other.now and (@gets_inside(other) or other.gets_inside(self)))
}

fn Change.meets_more(self, other: Change) -> Bool {
  proved require @has_its_sides() and other.has_its_sides()

  claim result == not meet_no_more(@motion(), other.motion())

  for i, a in @sides {
    invariant every done in 0..i {
      every b in other.sides {
        rank(contact(@sides[done].now, b.now)) <= rank(contact(@sides[done].traced, b.traced))
      }
    }

    for b in other.sides {
      if contact(a.now, b.now).is_worse_than(contact(a.traced, b.traced)) { return true }
    }
  }

  false
}

fn Change.gets_inside(self, other: Change) -> Bool {
  proved require @has_its_sides()

  claim result == not stays_out(@motion(), other.motion())

  @sides.any(side => enters(side.now, other.now) and not enters(side.traced, other.traced))
}

proof fn shapes_in_separate_boxes_are_clear(
  a: Motion,
  b: Motion,
  around_a: Bounds,
  around_b: Bounds,
  gap: Int,
) {
  require a.now.size == a.traced.size and b.now.size == b.traced.size
  require every corner in a.now { around_a.has(corner) }
  require every corner in b.now {
    around_b.west - gap <= corner.x <= around_b.east + gap
      and around_b.south - gap <= corner.y <= around_b.north + gap
  }

  require around_a.west - gap > around_b.east
    or around_b.west > around_a.east + gap
    or around_a.south - gap > around_b.north
    or around_b.south > around_a.north + gap

  claim is_clear(a, b)
}

pub proof fn clear_is_mutual(a: Motion, b: Motion) {
  require is_clear(a, b)

  claim is_clear(b, a)
}
