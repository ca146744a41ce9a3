// Finds what a moved building has run into. Everything is compared with how it was traced, so a
// crossing that the mapper drew doesn't count.

import ./box_tree { Bounds }
import ./contact { Contact, contact, enters }
import ./geometry { Point, Side, side_at, sides_of }
import ./layout { Layout }
import ./neighbours { Motion, Neighbours, Shape, motion }
import ./survey { Feature, Ring, outline_at }

// Returns something that a building newly crosses, meets or covers.
pub fn find_crossing(ring: Ring, neighbours: Neighbours, layout: Layout) -> Feature? {
  proved require neighbours.are_up_to_date(layout)

  claim if result is none { is_clear_of_all(ring, neighbours.shapes, layout) }

  // Nothing is blamed unless it's really in the way.
  claim if result is some(obstacle) { is_blocked_by(obstacle, ring, neighbours.shapes, layout) }

  building = Change.new(ring, layout)
  bounds = Bounds.around(building.now)
  nearby = neighbours.tree.meeting(bounds.grown(neighbours.farthest))
  for tried, near in nearby {
    invariant every done in 0..tried {
      is_clear(motion(ring, layout), motion(neighbours.shapes[nearby[done]].ring, layout))
    }

    shape = neighbours.shapes[near]
    if building.runs_into(Change.new(shape.ring, layout)) { return shape.feature }
  }

  prove every position, shape in neighbours.shapes {
    if not neighbours.tree.boxes[position].meets(bounds.grown(neighbours.farthest)) {
      is_clear(motion(ring, layout), motion(shape.ring, layout))
    }
  } by {
    shapes_in_separate_boxes_are_clear(
      motion(ring, layout),
      motion(shape.ring, layout),
      bounds,
      neighbours.tree.boxes[position],
      neighbours.farthest,
    )
  }

  none
}

pub spec fn is_clear_of_all(ring: Ring, shapes: [Shape], layout: Layout) -> Bool {
  every shape in shapes { is_clear(motion(ring, layout), motion(shape.ring, layout)) }
}

pub spec fn is_blocked_by(obstacle: Feature, ring: Ring, shapes: [Shape], layout: Layout) -> Bool {
  any shape in shapes {
    shape.feature == obstacle and not is_clear(motion(ring, layout), motion(shape.ring, layout))
  }
}

// Says that no two sides meet more than they did, and that no side has newly got inside the other
// outline. The two may be one and the same.
pub spec fn is_clear(a: Motion, b: Motion) -> Bool {
  opaque

  a.now.size == a.traced.size
    and b.now.size == b.traced.size
    and meet_no_more(a, b)
    and (a.now == b.now or (stays_out(a, b) and stays_out(b, a)))
}

spec fn meet_no_more(a: Motion, b: Motion) -> Bool {
  every i in 0..a.now.size {
    every j in 0..b.now.size {
      rank(contact(side_at(a.now, i), side_at(b.now, j)))
        <= rank(contact(side_at(a.traced, i), side_at(b.traced, j)))
    }
  }
}

// The code goes by the order of Contact's cases. This is spelled out so that it can't change with
// it.
spec fn rank(meeting: Contact) -> Int {
  match meeting {
    :apart => 0
    :touch => 1
    :along => 2
    :cross => 3
  }
}

spec fn stays_out(a: Motion, b: Motion) -> Bool {
  // Only a proof can have a list that's too long for `enters`.
  if max(b.now.size, b.traced.size) > Size.max_items() { return true }

  every i in 0..a.now.size {
    if enters(side_at(a.now, i), b.now) { enters(side_at(a.traced, i), b.traced) }
  }
}

// A shape before and after.
pub data Change { traced: List<Point>, now: List<Point>, sides: List<SideChange> }
pub data SideChange { traced: Side, now: Side }

spec fn Change.motion(self) -> Motion { Motion { traced: @traced, now: @now } }

spec fn Change.has_its_sides(self) -> Bool {
  @traced.size == @sides.size and @now.size == @sides.size and every i, side in @sides {
    side.traced == side_at(@traced, i) and side.now == side_at(@now, i)
  }
}

pub fn Change.new(ring: Ring, layout: Layout) -> Change {
  claim result.motion() == motion(ring, layout) and result.has_its_sides()

  (traced, now) = (outline_at(ring, layout.traced), outline_at(ring, layout.now))
  (before, after) = (sides_of(traced), sides_of(now))
  sides = List.filled_by(ring.size, i => SideChange { traced: before[i], now: after[i] })
  Change { traced, now, sides }
}

// `other` may be the same shape.
pub fn Change.runs_into(self, other: Change) -> Bool {
  proved require @has_its_sides() and other.has_its_sides()

  claim result == not is_clear(@motion(), other.motion())

  @meets_more(other) or (@now != other.now and (@gets_inside(other) or other.gets_inside(self)))
}

fn Change.meets_more(self, other: Change) -> Bool {
  proved require @has_its_sides() and other.has_its_sides()

  claim result == not meet_no_more(@motion(), other.motion())

  for i, a in @sides {
    invariant every done in 0..i {
      every b in other.sides {
        rank(contact(@sides[done].now, b.now)) <= rank(contact(@sides[done].traced, b.traced))
      }
    }

    for b in other.sides {
      if contact(a.now, b.now).is_worse_than(contact(a.traced, b.traced)) { return true }
    }
  }

  false
}

fn Change.gets_inside(self, other: Change) -> Bool {
  proved require @has_its_sides()

  claim result == not stays_out(@motion(), other.motion())

  @sides.any(side => enters(side.now, other.now) and not enters(side.traced, other.traced))
}

proof fn shapes_in_separate_boxes_are_clear(
  a: Motion,
  b: Motion,
  around_a: Bounds,
  around_b: Bounds,
  gap: Int,
) {
  require a.now.size == a.traced.size and b.now.size == b.traced.size
  require every corner in a.now { around_a.has(corner) }
  require every corner in b.now {
    around_b.west - gap <= corner.x <= around_b.east + gap
      and around_b.south - gap <= corner.y <= around_b.north + gap
  }

  require around_a.west - gap > around_b.east
    or around_b.west > around_a.east + gap
    or around_a.south - gap > around_b.north
    or around_b.south > around_a.north + gap

  claim is_clear(a, b)
}

pub proof fn clear_is_mutual(a: Motion, b: Motion) {
  require is_clear(a, b)

  claim is_clear(b, a)
}
