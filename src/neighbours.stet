// Finds what a moved building has run into. Everything is compared with how it was traced, so a
// crossing that the mapper drew doesn't count.

import ./box_tree { Bounds, BoxTree }
import ./contact { contact, enters, is_nearly_along, snap_distance }
import ./geometry { Point, Side, sides_of }
import ./layout { Layout }
import ./survey { Feature, Ring, outline_at }

// A building, or one side of a path. That's a ring of two sites, with nothing inside it.
data Shape { feature: Feature, ring: Ring }

// The tree has the shapes as they were traced. None has moved more than `farthest` along an axis.
pub type Neighbours { shapes: List<Shape>, tree: BoxTree, farthest: Int = 0 }

// The buildings and the paths are lists of sites.
pub fn Neighbours.new(buildings: [Ring], paths: [List<Size>], traced: [Point]) -> Neighbours {
  var shapes = List<Shape>()
  for index, ring in buildings {
    if not ring.is_empty() { shapes.push(Shape { feature: :building(index), ring }) }
  }

  for index, path in paths {
    if path.size == 1 { shapes.push(Shape { feature: :path(index), ring: path }) }
    for i in 1..path.size {
      shapes.push(Shape { feature: :path(index), ring: path[i - 1..=i] })
    }
  }

  boxes = shapes.map(shape => Bounds.around(outline_at(shape.ring, traced)))
  Neighbours { shapes, tree: BoxTree.new(boxes) }
}

// Returns the ends of the walls that run along another wall or a path, without having the same two
// ends. Once such a wall has turned, there may be no point of the grid on it for the other to end
// at, so it can only stay shared by staying put.
pub fn Neighbours.ends_of_unjoined_walls(self, traced: [Point]) -> List<Size> {
  var ends = List<Size>()
  for shape in @shapes {
    if shape.feature is :path(_) { continue }

    outline = outline_at(shape.ring, traced)
    walls = sides_of(outline)
    for near in @tree.meeting(Bounds.around(outline).grown(snap_distance)) {
      is_own = @shapes[near].feature == shape.feature
      others = sides_of(outline_at(@shapes[near].ring, traced))
      for i, wall in walls {
        if others.any(other => is_unjoined(wall, other, is_own)) {
          ends.extend([shape.ring[i], shape.ring[(i + 1) % walls.size]])
        }
      }
    }
  }

  ends
}

// `is_own` says that the sides are walls of one building, which have to be exactly in line.
fn is_unjoined(a: Side, b: Side, is_own: Bool) -> Bool {
  if a == b or a == (Side { from: b.to, to: b.from }) { return false }

  contact(a, b) == :along or (not is_own and is_nearly_along(a, b))
}

// Returns something that these buildings newly cross, touch or cover. Call it whenever buildings
// have moved, since it's also how the search learns to look farther.
pub fn Neighbours.find_crossing(edit self, moved: [Ring], layout: Layout) -> Feature? {
  for ring in moved {
    for site in ring {
      (from, to) = (layout.traced[site], layout.now[site])
      @farthest = max(@farthest, max((to.x - from.x).abs(), (to.y - from.y).abs()))
    }
  }

  for ring in moved {
    building = Change.new(ring, layout)
    for near in @tree.meeting(Bounds.around(building.now).grown(@farthest)) {
      shape = @shapes[near]
      if building.runs_into(Change.new(shape.ring, layout)) { return shape.feature }
    }
  }

  none
}

// A shape before and after.
data Change { traced: List<Point>, now: List<Point>, sides: List<SideChange> }
data SideChange { traced: Side, now: Side }

fn Change.new(ring: Ring, layout: Layout) -> Change {
  (traced, now) = (outline_at(ring, layout.traced), outline_at(ring, layout.now))
  (before, after) = (sides_of(traced), sides_of(now))
  sides = List.filled_by(ring.size, i => SideChange { traced: before[i], now: after[i] })
  Change { traced, now, sides }
}

// `other` may be the same shape.
fn Change.runs_into(self, other: Change) -> Bool {
  for a in @sides {
    for b in other.sides {
      if contact(a.now, b.now).is_worse_than(contact(a.traced, b.traced)) { return true }
    }
  }

  @now != other.now and (@gets_inside(other) or other.gets_inside(self))
}

fn Change.gets_inside(self, other: Change) -> Bool {
  @sides.any(side => enters(side.now, other.now) and not enters(side.traced, other.traced))
}
