// Lemmas that say what one group's turn does to the rest of the map.

part of settle

// Says that every building but these is where it was before.
spec fn others_stay(group: [Size], rings: [Ring], before: Layout, after: Layout) -> Bool {
  every building, ring in rings {
    (any member in group { member == building })
      or places(ring, after.now) == places(ring, before.now)
  }
}

// Other groups have none of the sites that moved, and unselected buildings are held.
proof fn turn_moves_only_its_own(
  groups: [List<Size>],
  rings: [Ring],
  turn: Int,
  is_selected: [Bool],
  before: Layout,
  after: Layout,
) {
  require is_grouping(groups, rings, is_selected), 0 <= turn < groups.size
  require holds_unselected(rings, is_selected, before)
  require after.is_like(before), moves_only(groups[turn], rings, before.now, after.now)

  claim others_stay(groups[turn], rings, before, after)
  claim every i, buildings in groups {
    if i != turn and are_unmoved(buildings, rings, before) { are_unmoved(buildings, rings, after) }
  }
}

proof fn turn_keeps_the_rules(
  group: [Size],
  rings: [Ring],
  shapes: [Shape],
  before: Layout,
  after: Layout,
  tolerance: Tolerance,
) {
  require has_buildings(shapes, rings), every building in group { building < rings.size }
  require after.is_like(before), others_stay(group, rings, before, after)
  require are_all_clear(rings, shapes, before),
    every ring in rings { is_unforced(ring, before, tolerance) }
  require after.now == before.now or are_clear(group, rings, shapes, after)
  require after.now == before.now
    or every building in group { is_unforced(rings[building], after, tolerance) }

  claim are_all_clear(rings, shapes, after)
  claim every ring in rings { is_unforced(ring, after, tolerance) }

  all_stay_clear(group, rings, shapes, before, after)
}

// Two shapes are clear if either one has just been checked, or if neither has moved.
proof fn all_stay_clear(
  group: [Size],
  rings: [Ring],
  shapes: [Shape],
  before: Layout,
  after: Layout,
) {
  require after.is_like(before), has_buildings(shapes, rings), are_all_clear(rings, shapes, before)
  require after.now == before.now or are_clear(group, rings, shapes, after)
  require others_stay(group, rings, before, after)

  claim are_all_clear(rings, shapes, after)

  if after.now != before.now {
    prove every member in group {
      every ring in rings { is_clear(motion(ring, after), motion(rings[member], after)) }
    } by {
      clear_is_mutual(motion(rings[member], after), motion(ring, after))
    }
  }
}

// The same goes for two shapes' gap.
proof fn turn_keeps_the_gaps(
  group: [Size],
  rings: [Ring],
  shapes: [Shape],
  clearance: Int,
  before: Layout,
  after: Layout,
) {
  require has_buildings(shapes, rings), every building in group { building < rings.size }
  require every shape in shapes { shape.feature is :path(_) or shape.wanted == clearance }
  require after.is_like(before), others_stay(group, rings, before, after)
  require keep_all_gaps(rings, shapes, clearance, before)
  require after.now == before.now
    or every building in group { keeps_its_gaps(rings[building], shapes, after) }

  claim keep_all_gaps(rings, shapes, clearance, after)

  if after.now != before.now {
    prove every member in group {
      every ring in rings {
        keeps_gap(motion(ring, after), motion(rings[member], after), clearance)
      }
    } by {
      gap_is_mutual(motion(rings[member], after), motion(ring, after), clearance)
    }

    prove every shape in shapes {
      if after.holds(shape.ring) {
        places(shape.ring, after.now) == places(shape.ring, before.now)
      }
    }
  }
}
