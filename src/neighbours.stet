// Finds what a moved building has run into. Everything is compared with how it was traced, so a
// crossing that the mapper drew doesn't count.

import ./box_tree { Bounds, BoxTree }
import ./contact { boxes_are_within, contact, enters, is_nearly_along, snap_distance }
import ./geometry { Point, Side, side_at, sides_of }
import ./layout { Layout }
import ./survey { Feature, Ring, outline_at, places }

// A building, or one side of a path. That's a ring of two sites, with nothing inside it.
pub data Shape { feature: Feature, ring: Ring }

// The tree has the shapes as they were traced. None has moved more than `farthest` along an axis.
pub type Neighbours { pub readonly shapes: List<Shape>, tree: BoxTree, farthest: Int = 0 }

// Says that the tree has a box around each shape, as it is at these points.
pub spec fn Neighbours.are_traced_at(self, traced: [Point]) -> Bool {
  @tree.boxes.size == @shapes.size and every i, shape in @shapes {
    every site in shape.ring { site < traced.size and @tree.boxes[i].has(traced[site]) }
  }
}

pub spec fn has_buildings(shapes: [Shape], buildings: [Ring]) -> Bool {
  every index, ring in buildings {
    ring.is_empty() or any shape in shapes {
      shape.feature is :building(i) and i == index and shape.ring == ring
    }
  }
}

pub spec fn has_path(shapes: [Shape], path: [Size]) -> Bool {
  (path.size != 1 or has_path_side(shapes, path))
    and every i in 1..path.size { has_path_side(shapes, path[i - 1..i + 1]) }
}

pub spec fn has_path_side(shapes: [Shape], ends: [Size]) -> Bool {
  any shape in shapes { shape.feature is :path(_) and shape.ring == ends }
}

// The buildings and the paths are lists of sites.
pub fn Neighbours.new(buildings: [Ring], paths: [List<Size>], traced: [Point]) -> Neighbours {
  claim has_buildings(result.shapes, buildings)
  claim every path in paths { has_path(result.shapes, path) }
  claim result.are_traced_at(traced)

  var shapes = List<Shape>()
  for index, ring in buildings {
    invariant has_buildings(shapes, buildings[..index])

    if not ring.is_empty() { shapes.push(Shape { feature: :building(index), ring }) }
  }

  for index, path in paths {
    invariant has_buildings(shapes, buildings)
    invariant every done in 0..index { has_path(shapes, paths[done]) }

    if path.size == 1 { shapes.push(Shape { feature: :path(index), ring: path }) }
    for i in 1..path.size {
      invariant has_buildings(shapes, buildings)
      invariant every done in 0..index { has_path(shapes, paths[done]) }
      invariant path.size != 1 or has_path_side(shapes, path)
      invariant every done in 1..i { has_path_side(shapes, path[done - 1..done + 1]) }

      shapes.push(Shape { feature: :path(index), ring: path[i - 1..=i] })
    }
  }

  boxes = shapes.map(shape => Bounds.around(outline_at(shape.ring, traced)))
  Neighbours { shapes, tree: BoxTree.new(boxes) }
}

// Returns the ends of the walls that run along another wall or a path, without having the same two
// ends. Once such a wall has turned, there may be no point of the grid on it for the other to end
// at, so it can only stay shared by staying put.
pub fn Neighbours.ends_of_unjoined_walls(self, traced: [Point]) -> List<Size> {
  proved require @are_traced_at(traced)

  claim every shape in @shapes {
    shape.feature is :path(_) or every other in @shapes { has_ends(result, shape, other, traced) }
  }

  var ends = List<Size>()
  for at, shape in @shapes {
    invariant every done in 0..at {
      @shapes[done].feature is :path(_)
        or every other in @shapes { has_ends(ends, @shapes[done], other, traced) }
    }

    if shape.feature is :path(_) { continue }

    outline = outline_at(shape.ring, traced)
    walls = sides_of(outline)
    reach = Bounds.around(outline).grown(snap_distance)
    nearby = @tree.meeting(reach)
    spec before = ends
    for tried, near in nearby {
      invariant every site in before { ends.has(site) }
      invariant every done in 0..tried { has_ends(ends, shape, @shapes[nearby[done]], traced) }

      is_own = @shapes[near].feature == shape.feature
      others = sides_of(outline_at(@shapes[near].ring, traced))
      spec so_far = ends
      for i, wall in walls {
        invariant every site in so_far { ends.has(site) }
        invariant every done in 0..i { has_ends_of_wall(ends, shape, done, @shapes[near], traced) }

        if others.any(other => is_unjoined(wall, other, is_own)) {
          ends.extend([shape.ring[i], shape.ring[(i + 1) % walls.size]])
        }
      }
    }

    prove every position, other in @shapes {
      if not @tree.boxes[position].meets(reach) { has_ends(ends, shape, other, traced) }
    }
  }

  ends
}

// Says that `ends` has both ends of each of a building's walls that's shared with another shape.
pub spec fn has_ends(ends: [Size], building: Shape, other: Shape, traced: [Point]) -> Bool {
  every i in 0..building.ring.size { has_ends_of_wall(ends, building, i, other, traced) }
}

pub spec fn has_ends_of_wall(
  ends: [Size],
  building: Shape,
  i: Int,
  other: Shape,
  traced: [Point],
) -> Bool {
  wall = side_at(places(building.ring, traced), i)
  if lies_along(wall, places(other.ring, traced), other.feature == building.feature) {
    ends.has(building.ring[i])
      and ends.has(building.ring[if i + 1 == building.ring.size { 0 } else { i + 1 }])
  }
}

// Says that a wall lies along a side of an outline, and doesn't have the same two ends as that
// side. The 2 mm for rounding isn't allowed if it's the wall's own outline.
pub spec fn lies_along(wall: Side, outline: [Point], is_own: Bool) -> Bool {
  any i in 0..outline.size {
    side = side_at(outline, i)
    not (wall.from == side.from and wall.to == side.to)
      and not (wall.from == side.to and wall.to == side.from)
      and (contact(wall, side) == :along or (not is_own and is_nearly_along(wall, side)))
  }
}

// `is_own` says that the sides are walls of one building, which have to be exactly in line.
fn is_unjoined(a: Side, b: Side, is_own: Bool) -> Bool {
  if a == b or a == (Side { from: b.to, to: b.from }) { return false }

  contact(a, b) == :along or (not is_own and is_nearly_along(a, b))
}

// Returns something that these buildings newly cross, touch or cover. Call it whenever buildings
// have moved, since it's also how the search learns to look farther.
pub fn Neighbours.find_crossing(edit self, moved: [Ring], layout: Layout) -> Feature? {
  for ring in moved {
    for site in ring {
      (from, to) = (layout.traced[site], layout.now[site])
      @farthest = max(@farthest, max((to.x - from.x).abs(), (to.y - from.y).abs()))
    }
  }

  for ring in moved {
    building = Change.new(ring, layout)
    for near in @tree.meeting(Bounds.around(building.now).grown(@farthest)) {
      shape = @shapes[near]
      if building.runs_into(Change.new(shape.ring, layout)) { return shape.feature }
    }
  }

  none
}

// A shape before and after.
data Change { traced: List<Point>, now: List<Point>, sides: List<SideChange> }
data SideChange { traced: Side, now: Side }

fn Change.new(ring: Ring, layout: Layout) -> Change {
  (traced, now) = (outline_at(ring, layout.traced), outline_at(ring, layout.now))
  (before, after) = (sides_of(traced), sides_of(now))
  sides = List.filled_by(ring.size, i => SideChange { traced: before[i], now: after[i] })
  Change { traced, now, sides }
}

// `other` may be the same shape.
fn Change.runs_into(self, other: Change) -> Bool {
  for a in @sides {
    for b in other.sides {
      if contact(a.now, b.now).is_worse_than(contact(a.traced, b.traced)) { return true }
    }
  }

  @now != other.now and (@gets_inside(other) or other.gets_inside(self))
}

fn Change.gets_inside(self, other: Change) -> Bool {
  @sides.any(side => enters(side.now, other.now) and not enters(side.traced, other.traced))
}
