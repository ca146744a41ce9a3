// Keeps every building and path on the map as a shape, and finds those that are near an outline,
// even after they've moved.

import ./box_tree { Bounds, BoxTree }
import ./gaps { Width }
import ./geometry { Point }
import ./layout { Layout }
import ./survey { Feature, Ring, outline_at, places }

// A building, or one side of a path. That's a ring of two sites, with nothing inside it.
// `wanted` is the gap that it wants from a building.
pub data Shape { feature: Feature, ring: Ring, wanted: Width }

// The tree has the shapes as they were traced, each with the gap that it wants around it. None has
// moved more than `farthest` along an axis.
pub type Neighbours {
  pub readonly shapes: List<Shape>,
  pub readonly tree: BoxTree,
  pub readonly clearance: Width,
  pub readonly wants_gaps: Bool,
  pub readonly farthest: Size = 0,
}
  claim every shape in @shapes { shape.feature is :path(_) or shape.wanted == @clearance }
  claim @wants_gaps or every shape in @shapes { shape.wanted == 0 }

// Says that the tree has a box around each shape, as it is at these points.
pub spec fn Neighbours.are_traced_at(self, traced: [Point]) -> Bool {
  @tree.boxes.size == @shapes.size and every i, shape in @shapes {
    every site in shape.ring {
      site < traced.size and @tree.boxes[i].has_around(traced[site], shape.wanted)
    }
  }
}

pub spec fn has_buildings(shapes: [Shape], buildings: [Ring]) -> Bool {
  every index, ring in buildings {
    ring.is_empty() or any shape in shapes {
      shape.feature is :building(i) and i == index and shape.ring == ring
    }
  }
}

// Says that each side of a path, or its only point, is a shape that wants this gap.
pub spec fn has_path(shapes: [Shape], path: [Size], wanted: Int) -> Bool {
  (path.size != 1 or has_path_side(shapes, path, wanted))
    and every i in 1..path.size { has_path_side(shapes, path[i - 1..i + 1], wanted) }
}

pub spec fn has_path_side(shapes: [Shape], ends: [Size], wanted: Int) -> Bool {
  any shape in shapes {
    shape.feature is :path(_) and shape.ring == ends and shape.wanted == wanted
  }
}

// The buildings and the paths are lists of sites. `path_gaps` has the gap that each path wants.
pub fn Neighbours.new(
  buildings: [Ring],
  paths: [List<Size>],
  traced: [Point],
  clearance: Width,
  path_gaps: [Width],
) -> Neighbours {
  claim has_buildings(result.shapes, buildings)
  claim every i, path in paths {
    i < path_gaps.size and has_path(result.shapes, path, path_gaps[i])
  }

  claim result.are_traced_at(traced) and result.clearance == clearance

  var shapes = List<Shape>()
  for index, ring in buildings {
    if not ring.is_empty() {
      shapes.push(Shape { feature: :building(index), ring, wanted: clearance })
    }
  }

  for index, path in paths {
    wanted = path_gaps[index]
    if path.size == 1 {
      shapes.push(Shape { feature: :path(index), ring: path, wanted })
    }

    for i in 1..path.size {
      invariant every done in 1..i { has_path_side(shapes, path[done - 1..done + 1], wanted) }

      shapes.push(Shape { feature: :path(index), ring: path[i - 1..=i], wanted })
    }
  }

  boxes = shapes.map(shape => Bounds.around(outline_at(shape.ring, traced)).grown(shape.wanted))
  Neighbours {
    shapes,
    tree: BoxTree.new(boxes),
    clearance,
    wants_gaps: shapes.any(shape => shape.wanted > 0),
  }
}

// Says that each shape can be found where it is now.
pub spec fn Neighbours.are_up_to_date(self, layout: Layout) -> Bool {
  @are_traced_at(layout.traced) and @reach_all_but([], layout)
}

// Says that no site but these has moved more than `farthest` along an axis.
pub spec fn Neighbours.reach_all_but(self, sites: [Size], layout: Layout) -> Bool {
  every site in 0..layout.now.size {
    has_moved_at_most(site, @farthest, layout) or any own in sites { own == site }
  }
}

spec fn has_moved_at_most(site: Int, most: Int, layout: Layout) -> Bool {
  (from, to) = (layout.traced[site], layout.now[site])
  -most <= to.x - from.x <= most and -most <= to.y - from.y <= most
}

// Says that the tree and the shapes are the same, and that the search looks at least as far.
pub spec fn Neighbours.are_like(self, other: Neighbours) -> Bool {
  @shapes == other.shapes
    and @tree.boxes == other.tree.boxes
    and @clearance == other.clearance
    and @farthest >= other.farthest
}

// Call this whenever sites have moved, so that their shapes can still be found.
pub fn Neighbours.note_moves(edit self, sites: [Size], layout: Layout) {
  proved require @are_traced_at(layout.traced) and @reach_all_but(sites, layout)

  claim @are_like(old self) and @are_up_to_date(layout)

  @farthest = max(@farthest, farthest_move(sites, layout))
}

// Returns the most that any of these sites has moved along an axis.
fn farthest_move(sites: [Size], layout: Layout) -> Size {
  claim every site in sites {
    site < layout.now.size and has_moved_at_most(site, result, layout)
  }

  var farthest = 0
  for site in sites {
    (from, to) = (layout.traced[site], layout.now[site])
    farthest = max(farthest, max((to.x - from.x).abs(), (to.y - from.y).abs()))
  }

  farthest
}

// Returns the positions of the shapes that may now be nearer to an outline than they want, in
// order.
pub fn Neighbours.near(self, outline: [Point], farther: Int = 0) -> List<Size> {
  @tree.meeting(Bounds.around(outline).grown(@farthest + farther))
}

// An outline as it was traced, and as it is now.
pub spec data Motion { traced: [Point], now: [Point] }

pub spec fn motion(ring: [Size], layout: Layout) -> Motion {
  Motion { traced: places(ring, layout.traced), now: places(ring, layout.now) }
}
