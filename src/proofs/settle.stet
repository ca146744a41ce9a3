// Lemmas that say what one group's turn does to the rest of the map.

part of settle

// Says that every building but the group's is where it was before.
spec fn others_stay(group: Group, rings: [Ring], before: Layout, after: Layout) -> Bool {
  every ring in rings {
    (any house in group.houses { house.ring == ring })
      or places(ring, after.now) == places(ring, before.now)
  }
}

// Other groups have none of the sites that moved, and unselected buildings are held.
proof fn turn_moves_only_its_own(
  groups: [List<Size>],
  rings: [Ring],
  turn: Int,
  group: Group,
  is_selected: [Bool],
  before: Layout,
  after: Layout,
) {
  require is_grouping(groups, rings, is_selected), 0 <= turn < groups.size
  require holds_unselected(rings, is_selected, before)
  require group.is_made_of(groups[turn], rings), moves_only(group, before, after)

  claim others_stay(group, rings, before, after)
  claim every i, buildings in groups {
    if i != turn and are_unmoved(buildings, rings, before) { are_unmoved(buildings, rings, after) }
  }
}

// Two shapes are clear, and have kept their gap, if either one has just been checked or if neither
// has moved.
proof fn turn_keeps_the_rules(
  group: Group,
  rings: [Ring],
  shapes: [Shape],
  clearance: Int,
  before: Layout,
  after: Layout,
) {
  require has_buildings(shapes, rings)
  require every shape in shapes { shape.feature is :path(_) or shape.wanted == clearance }
  require are_all_clear(rings, shapes, before), keep_all_gaps(rings, shapes, clearance, before)
  require every ring in rings { is_unforced(ring, before, group.tolerance) }
  require after.is_like(before), others_stay(group, rings, before, after)
  require after.now == before.now or keeps_the_rules(group, shapes, after)

  claim are_all_clear(rings, shapes, after)
  claim keep_all_gaps(rings, shapes, clearance, after)
  claim every ring in rings { is_unforced(ring, after, group.tolerance) }

  if after.now != before.now {
    prove every house in group.houses {
      every ring in rings {
        is_clear(motion(ring, after), motion(house.ring, after))
          and keeps_gap(motion(ring, after), motion(house.ring, after), clearance)
      }
    } by {
      clear_is_mutual(motion(house.ring, after), motion(ring, after))
      gap_is_mutual(motion(house.ring, after), motion(ring, after), clearance)
    }

    prove every shape in shapes {
      if after.holds(shape.ring) {
        places(shape.ring, after.now) == places(shape.ring, before.now)
      }
    }
  }
}
