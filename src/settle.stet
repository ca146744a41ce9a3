// Squares each group of selected buildings in turn, and says which groups it had to leave alone.

part proofs/settle

import ./alleys { gap_is_mutual, keeps_gap }
import ./angles { Tolerance }
import ./contact { crosses_itself }
import ./crossings { clear_is_mutual, is_clear }
import ./group { Group, invisible_wobble }
import ./layout { Layout }
import ./neighbours { Neighbours, Shape, has_buildings, motion }
import ./survey { Ring, are_attached, groups_of, is_grouping, outline_at, places }
import ./turn { Outcome, Reason, is_unforced, keeps_the_rules, moves_only, take_turn }

// A group that kept its exact coordinates. Its buildings are selected, and are attached directly or
// through each other.
pub data LeftAlone { buildings: List<Size>, reason: Reason }

pub data Leftovers { left_alone: List<LeftAlone>, partly_squared: List<Size> }

// How a group has fared so far, and whether it has a turn coming.
data Standing { outcome: Outcome = :already_square, is_in_line: Bool = true }

// Says that these buildings are where they were traced.
pub spec fn are_unmoved(buildings: [Size], rings: [Ring], layout: Layout) -> Bool {
  every building in buildings { building < rings.size and layout.keeps(rings[building]) }
}

// Says that every building is clear of every building, and of every shape that can't move.
pub spec fn are_all_clear(rings: [Ring], shapes: [Shape], layout: Layout) -> Bool {
  every ring in rings {
    (every other in rings { is_clear(motion(ring, layout), motion(other, layout)) })
      and (every shape in shapes {
        if layout.holds(shape.ring) { is_clear(motion(ring, layout), motion(shape.ring, layout)) }
      })
  }
}

// Says the same of their gaps.
pub spec fn keep_all_gaps(rings: [Ring], shapes: [Shape], clearance: Int, layout: Layout) -> Bool {
  every ring in rings {
    (every other in rings {
      keeps_gap(motion(ring, layout), motion(other, layout), clearance)
    })
      and (every shape in shapes {
        if layout.holds(shape.ring) {
          keeps_gap(motion(ring, layout), motion(shape.ring, layout), shape.wanted)
        }
      })
  }
}

pub spec fn holds_unselected(rings: [Ring], is_selected: [Bool], layout: Layout) -> Bool {
  is_selected.size == rings.size
    and every building, ring in rings { is_selected[building] or layout.holds(ring) }
}

// A building that isn't selected is only an obstacle, so its own wobbles and faults don't count.
pub fn settle(
  edit layout: Layout,
  rings: [Ring],
  is_selected: [Bool],
  edit neighbours: Neighbours,
  tolerance: Tolerance,
) -> Leftovers {
  spec shapes = (old neighbours).shapes
  spec clearance = (old neighbours).clearance

  proved require layout.now == layout.traced
  proved require neighbours.are_traced_at(layout.traced) and has_buildings(neighbours.shapes, rings)
  proved require holds_unselected(rings, is_selected, layout)

  claim layout.is_like(old layout)
  claim every ring in rings { is_unforced(ring, layout, tolerance) }
  claim are_all_clear(rings, shapes, layout)
  claim keep_all_gaps(rings, shapes, clearance, layout)
  claim every group in result.left_alone { are_unmoved(group.buildings, rings, layout) }
  claim every group in result.left_alone {
    every building in group.buildings {
      every other, ring in rings {
        if is_selected[other] and are_attached(rings[building], ring) {
          any member in group.buildings { member == other }
        }
      }
    }
  }

  claim every building in result.partly_squared { building < rings.size and is_selected[building] }
  claim every group in result.left_alone {
    group.buildings.size > 0 and every building in group.buildings { is_selected[building] }
  }

  groups = groups_of(rings, is_selected)
  var standings = List.filled(groups.size, Standing {})

  // A building that's in the way may yet be squared out of it. The groups that it blocked, or that
  // gave way to it, then get another turn.
  var turns = List.filled_by(groups.size, i => i), next = 0
  var waiting_for = List.filled(rings.size, List<Int>())
  while turns.get(next) is some(turn) {
    // The rules hold for the whole map between any two turns.
    invariant are_all_clear(rings, shapes, layout)
    invariant keep_all_gaps(rings, shapes, clearance, layout)               // Alleys and footpaths.
    invariant every ring in rings { is_unforced(ring, layout, tolerance) }  // Angles and sizes.
    invariant every i, buildings in groups {
      standings[i].outcome is :nudged(_) or are_unmoved(buildings, rings, layout)
    }

    invariant every i, standing in standings {
      if standing.outcome is :left_alone(_) { groups[i].size > 0 }
    }

    next += 1
    if groups[turn].first_where(member => is_broken(rings[member], layout)) is some(broken) {
      _ = standings[turn].record(:left_alone(:broken_outline(broken)))
      continue
    }

    spec before = layout
    group = Group.new(groups[turn], rings, layout.traced, tolerance)
    (outcome, in_the_way) = take_turn(group, edit layout, edit neighbours)
    proof turn_moves_only_its_own(groups, rings, turn, group, is_selected, before, layout)
    proof turn_keeps_the_rules(group, rings, shapes, clearance, before, layout)
    for building in in_the_way { waiting_for[building].push(turn) }
    if not standings[turn].record(outcome) { continue }

    for building in groups[turn] {
      for other in replace(edit waiting_for[building], []) {
        if not replace(edit standings[other].is_in_line, true) { turns.push(other) }
      }
    }
  }

  var left_alone = List<LeftAlone>(), partly_squared = List<Size>()
  for i, buildings in groups {
    match standings[i].outcome {
      :already_square => {}
      :nudged(wobble) => partly_squared.extend(wobble.rings.map(at => buildings[at]))
      :left_alone(reason) => left_alone.push(LeftAlone { buildings, reason })
    }
  }

  Leftovers { left_alone, partly_squared: partly_squared.sorted() }
}

fn is_broken(ring: Ring, layout: Layout) -> Bool {
  outline = outline_at(ring, layout.traced)
  Set.of(outline).size < 3 or crosses_itself(outline)
}

// Ends a group's turn, and returns whether those that wait for it should have another. After its
// first nudge that takes getting squarer, or neighbours could trade millimetres without end.
fn Standing.record(edit self, outcome: Outcome) -> Bool {
  @is_in_line = false
  :nudged(last) = @outcome else {
    @outcome = outcome
    return outcome is :nudged(_)
  }

  // If it couldn't do better, it's still where its last nudge left it.
  :nudged(wobble) = outcome else return false
  is_squarer = wobble.is_less_than(last, by: invisible_wobble)
  @outcome = outcome
  is_squarer
}
