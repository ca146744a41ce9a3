// Judges whether a moved building has kept its gaps from the other buildings and the paths.

import ./box_tree { Bounds }
import ./crossings { Change }
import ./gaps {
  Width, are_closer, close_sides_have_close_boxes, closer_is_mutual, gap_between, sides_are_closer,
}
import ./geometry { Point, side_at }
import ./layout { Layout }
import ./neighbours { Motion, Neighbours, Shape, motion }
import ./survey { Ring, outline_at }

// Returns the gap that a building has to keep from a shape, which is what's wanted or what was
// traced, whichever is less.
pub fn least_gap(ring: Ring, shape: Shape, traced: [Point]) -> Width {
  gap_between(outline_at(ring, traced), outline_at(shape.ring, traced), shape.wanted)
}

// Returns whether a building has come too close to anything.
pub fn narrows_a_gap(ring: Ring, neighbours: Neighbours, layout: Layout) -> Bool {
  proved require neighbours.are_up_to_date(layout)

  claim result == not keeps_its_gaps(ring, neighbours.shapes, layout)

  if not neighbours.wants_gaps { return false }

  bounds = Bounds.around(outline_at(ring, layout.now))
  nearby = neighbours.tree.meeting(bounds.grown(neighbours.farthest))
  prove every position, shape in neighbours.shapes {
    if not neighbours.tree.boxes[position].meets(bounds.grown(neighbours.farthest)) {
      keeps_gap(motion(ring, layout), motion(shape.ring, layout), shape.wanted)
    }
  } by {
    shapes_in_separate_boxes_keep_their_gap(
      motion(ring, layout),
      motion(shape.ring, layout),
      bounds,
      neighbours.tree.boxes[position],
      neighbours.farthest,
      shape.wanted,
    )
  }

  nearby.any(near => is_too_close(ring, neighbours.shapes[near], layout))
}

fn is_too_close(ring: Ring, shape: Shape, layout: Layout) -> Bool {
  claim result == not keeps_gap(motion(ring, layout), motion(shape.ring, layout), shape.wanted)

  gap = gap_between(outline_at(ring, layout.now), outline_at(shape.ring, layout.now), shape.wanted)
  gap < shape.wanted and gap < least_gap(ring, shape, layout.traced)
}

// Returns whether a building has run into something that it has a gap to keep from. It needn't be
// too close, since it may have swallowed the thing whole.
pub fn overruns_a_gap(ring: Ring, neighbours: Neighbours, layout: Layout) -> Bool {
  if not neighbours.wants_gaps { return false }

  building = Change.new(ring, layout)
  neighbours.near(building.now).any(near => {
    shape = neighbours.shapes[near]
    least_gap(ring, shape, layout.traced) > 0 and building.runs_into(Change.new(shape.ring, layout))
  })
}

// Says that a gap is at least what's wanted or what was traced, whichever is less. That is, the
// outlines haven't come within any distance, up to what's wanted, that they weren't within before.
pub spec fn keeps_gap(a: Motion, b: Motion, wanted: Int) -> Bool {
  opaque

  every gap in 1..=wanted {
    if are_closer(a.now, b.now, gap) { are_closer(a.traced, b.traced, gap) }
  }
}

pub spec fn keeps_its_gaps(building: Ring, shapes: [Shape], layout: Layout) -> Bool {
  every shape in shapes {
    keeps_gap(motion(building, layout), motion(shape.ring, layout), shape.wanted)
  }
}

proof fn shapes_in_separate_boxes_keep_their_gap(
  a: Motion,
  b: Motion,
  around_a: Bounds,
  around_b: Bounds,
  moved: Int,
  wanted: Int,
) {
  require every corner in a.now { around_a.has(corner) }
  require every corner in b.now { around_b.has_around(corner, wanted - moved) }
  require around_a.west - moved > around_b.east
    or around_b.west > around_a.east + moved
    or around_a.south - moved > around_b.north
    or around_b.south > around_a.north + moved

  claim keeps_gap(a, b, wanted)

  prove every gap in 1..=wanted {
    every i in 0..a.now.size {
      every j in 0..b.now.size {
        not sides_are_closer(side_at(a.now, i), side_at(b.now, j), gap)
      }
    }
  } by {
    close_sides_have_close_boxes(side_at(a.now, i), side_at(b.now, j), gap)
  }
}

pub proof fn gap_is_mutual(a: Motion, b: Motion, wanted: Int) {
  require keeps_gap(a, b, wanted)

  claim keeps_gap(b, a, wanted)

  prove every gap in 1..=wanted {
    if are_closer(b.now, a.now, gap) { are_closer(b.traced, a.traced, gap) }
  } by {
    closer_is_mutual(a.now, b.now, gap)
    closer_is_mutual(a.traced, b.traced, gap)  // It's mutual as traced too.
  }
}
