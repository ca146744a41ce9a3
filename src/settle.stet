// Squares each group of selected buildings in turn, and says which groups it had to leave alone.

part proofs/settle

import ./alleys { gap_is_mutual, keeps_gap, keeps_its_gaps, narrows_a_gap, overruns_a_gap }
import ./angles { Tolerance, keeps_odd_angles }
import ./contact { crosses_itself }
import ./crossings { clear_is_mutual, find_crossing, is_blocked_by, is_clear, is_clear_of_all }
import ./geometry { Point, keeps_its_size }
import ./group { Group, Manner, Wobble, invisible_wobble }
import ./layout { Layout }
import ./leeway { Leeway }
import ./neighbours { Neighbours, Shape, has_buildings, motion }
import ./search { Search, attempts }
import ./survey { Feature, Ring, are_attached, groups_of, is_grouping, outline_at, places }

// Why a group kept its exact coordinates.
pub type Reason =
  // Squaring it would make it cross, meet or cover this, which may be one of its own buildings.
  | would_cross(Feature)
  // This building crosses itself, or has fewer than three corners.
  | broken_outline(Size)
  // It wobbles, but has no move worth making, given its pins, unselected buildings, shared walls,
  // touches, curves, odd angles, gaps and the limit.
  | no_room

// A group that kept its exact coordinates. Its buildings are selected, and are attached directly or
// through each other.
pub data LeftAlone { buildings: List<Size>, reason: Reason }

pub data Leftovers { left_alone: List<LeftAlone>, partly_squared: List<Size> }

type Outcome = already_square | nudged(Wobble) | left_alone(Reason)

// How a group has fared so far, and whether it has a turn coming.
data Standing { outcome: Outcome = :already_square, is_in_line: Bool = true }

// Says that these buildings are where they were traced.
pub spec fn are_unmoved(buildings: [Size], rings: [Ring], layout: Layout) -> Bool {
  every building in buildings { building < rings.size and layout.keeps(rings[building]) }
}

// Says that a building has kept its odd angles and its size.
pub spec fn is_unforced(ring: Ring, layout: Layout, tolerance: Tolerance) -> Bool {
  (traced, now) = (places(ring, layout.traced), places(ring, layout.now))
  keeps_odd_angles(traced, now, tolerance) and keeps_its_size(traced, now)
}

// Says that every building is clear of every building, and of every shape that can't move.
pub spec fn are_all_clear(rings: [Ring], shapes: [Shape], layout: Layout) -> Bool {
  every ring in rings {
    (every other in rings { is_clear(motion(ring, layout), motion(other, layout)) })
      and (every shape in shapes {
        if layout.holds(shape.ring) { is_clear(motion(ring, layout), motion(shape.ring, layout)) }
      })
  }
}

// Says the same of their gaps.
pub spec fn keep_all_gaps(rings: [Ring], shapes: [Shape], clearance: Int, layout: Layout) -> Bool {
  every ring in rings {
    (every other in rings {
      keeps_gap(motion(ring, layout), motion(other, layout), clearance)
    })
      and (every shape in shapes {
        if layout.holds(shape.ring) {
          keeps_gap(motion(ring, layout), motion(shape.ring, layout), shape.wanted)
        }
      })
  }
}

pub spec fn holds_unselected(rings: [Ring], is_selected: [Bool], layout: Layout) -> Bool {
  is_selected.size == rings.size
    and every building, ring in rings { is_selected[building] or layout.holds(ring) }
}

// A building that isn't selected is only an obstacle, so its own wobbles and faults don't count.
pub fn settle(
  edit layout: Layout,
  rings: [Ring],
  is_selected: [Bool],
  edit neighbours: Neighbours,
  tolerance: Tolerance,
) -> Leftovers {
  spec shapes = (old neighbours).shapes
  spec clearance = (old neighbours).clearance

  proved require layout.now == layout.traced
  proved require neighbours.are_traced_at(layout.traced) and has_buildings(neighbours.shapes, rings)
  proved require holds_unselected(rings, is_selected, layout)

  claim layout.is_like(old layout)
  claim every ring in rings { is_unforced(ring, layout, tolerance) }
  claim are_all_clear(rings, shapes, layout)
  claim keep_all_gaps(rings, shapes, clearance, layout)
  claim every group in result.left_alone { are_unmoved(group.buildings, rings, layout) }
  claim every group in result.left_alone {
    every building in group.buildings {
      every other, ring in rings {
        if is_selected[other] and are_attached(rings[building], ring) {
          any member in group.buildings { member == other }
        }
      }
    }
  }

  claim every building in result.partly_squared { building < rings.size and is_selected[building] }
  claim every group in result.left_alone {
    group.buildings.size > 0 and every building in group.buildings { is_selected[building] }
  }

  groups = groups_of(rings, is_selected)
  var standings = List.filled(groups.size, Standing {})

  // A building that's in the way may yet be squared out of it. The groups that it blocked, or that
  // gave way to it, then get another turn.
  var turns = List.filled_by(groups.size, i => i), next = 0
  var waiting_for = List.filled(rings.size, List<Int>())
  while turns.get(next) is some(turn) {
    // The rules hold for the whole map between any two turns.
    invariant are_all_clear(rings, shapes, layout)
    invariant keep_all_gaps(rings, shapes, clearance, layout)               // Alleys and footpaths.
    invariant every ring in rings { is_unforced(ring, layout, tolerance) }  // Angles and sizes.
    invariant every i, buildings in groups {
      standings[i].outcome is :nudged(_) or are_unmoved(buildings, rings, layout)
    }

    invariant every i, standing in standings {
      if standing.outcome is :left_alone(_) { groups[i].size > 0 }
    }

    next += 1
    if groups[turn].first_where(member => is_broken(rings[member], layout)) is some(broken) {
      _ = standings[turn].record(:left_alone(:broken_outline(broken)))
      continue
    }

    spec before = layout
    group = Group.new(groups[turn], rings, layout.traced, tolerance)
    (outcome, in_the_way) = take_turn(group, edit layout, edit neighbours)
    proof turn_moves_only_its_own(groups, rings, turn, group, is_selected, before, layout)
    proof turn_keeps_the_rules(group, rings, shapes, clearance, before, layout)
    for building in in_the_way { waiting_for[building].push(turn) }
    if not standings[turn].record(outcome) { continue }

    for building in groups[turn] {
      for other in replace(edit waiting_for[building], []) {
        if not replace(edit standings[other].is_in_line, true) { turns.push(other) }
      }
    }
  }

  var left_alone = List<LeftAlone>(), partly_squared = List<Size>()
  for i, buildings in groups {
    match standings[i].outcome {
      :already_square => {}
      :nudged(wobble) => partly_squared.extend(wobble.rings.map(at => buildings[at]))
      :left_alone(reason) => left_alone.push(LeftAlone { buildings, reason })
    }
  }

  Leftovers { left_alone, partly_squared: partly_squared.sorted() }
}

fn is_broken(ring: Ring, layout: Layout) -> Bool {
  outline = outline_at(ring, layout.traced)
  Set.of(outline).size < 3 or crosses_itself(outline)
}

// Ends a group's turn, and returns whether those that wait for it should have another. After its
// first nudge that takes getting squarer, or neighbours could trade millimetres without end.
fn Standing.record(edit self, outcome: Outcome) -> Bool {
  @is_in_line = false
  :nudged(last) = @outcome else {
    @outcome = outcome
    return outcome is :nudged(_)
  }

  // If it couldn't do better, it's still where its last nudge left it.
  :nudged(wobble) = outcome else return false
  is_squarer = wobble.is_less_than(last, by: invisible_wobble)
  @outcome = outcome
  is_squarer
}

// Moves a group to the best answer that's clear of everything, or else leaves it where it is.
// Returns what came of that, and the other buildings that were in its way.
fn take_turn(
  group: Group,
  edit layout: Layout,
  edit neighbours: Neighbours,
) -> (Outcome, List<Size>) {
  proved require group.knows_odd_angles(layout.traced) and neighbours.are_up_to_date(layout)

  claim moves_only(group, old layout, layout)
  claim neighbours.are_like(old neighbours) and neighbours.are_up_to_date(layout)
  claim if result.0 is :nudged(_) {
    keeps_the_rules(group, neighbours.shapes, layout)
  } else {
    layout.now == old layout.now
  }

  // A group that moves ends up squarer than it was traced.
  claim if result.0 is :nudged(_) {
    group.wobble(layout.now).is_less_than(group.wobble(layout.traced))
  }

  claim if group.houses.is_empty() { result.0 is :already_square }

  if group.wobble(layout.traced).rings.is_empty() { return (:already_square, []) }

  start = outline_at(group.sites, layout.now)
  var leeway = Leeway.new(group, layout)
  var search = Search.new(group, layout), refusal: Reason? = :no_room
  for attempt in attempts {
    invariant moves_only(group, old layout, layout) and neighbours.are_like(old neighbours)
    invariant neighbours.are_up_to_date(layout) and neighbours.are_up_to_date(old layout)
    invariant if refusal is none { keeps_the_rules(group, neighbours.shapes, layout) }

    manner = search.manner_of(attempt, group, leeway, layout) else continue
    spec before = layout
    best = outline_at(group.sites, layout.now)
    reason = nudge_clear(group, manner, edit leeway, edit layout, edit neighbours)
    if reason is none and search.offer(attempt, manner, group, layout) {
      refusal = none
    } else {
      layout.put_back(group.sites, best)
      prove layout.now == before.now
      if refusal is not none { refusal = reason else :no_room }
    }
  }

  var in_the_way = leeway.in_the_way.keys()
  if refusal is none and search.has_succeeded(group, layout) {
    return (:nudged(group.wobble(layout.now)), in_the_way)
  }

  layout.put_back(group.sites, start)
  prove layout.now == old layout.now

  if refusal is some(:would_cross(:building(building))) { in_the_way.push(building) }
  (:left_alone(refusal else :no_room), in_the_way)
}

// Nudges a group, and has it give way until it's clear of everything. If that can't be done, this
// returns why, and the group has to be put back.
fn nudge_clear(
  group: Group,
  manner: Manner,
  edit leeway: Leeway,
  edit layout: Layout,
  edit neighbours: Neighbours,
) -> Reason? {
  proved require group.knows_odd_angles(layout.traced) and neighbours.are_up_to_date(layout)

  claim moves_only(group, old layout, layout)
  claim neighbours.are_like(old neighbours) and neighbours.are_up_to_date(old layout)
  claim if result is none {
    neighbours.are_up_to_date(layout) and keeps_the_rules(group, neighbours.shapes, layout)
  }

  loop {
    invariant moves_only(group, old layout, layout)
    invariant neighbours.are_like(old neighbours) and neighbours.are_up_to_date(old layout)

    group.nudge(edit layout, leeway, manner)
    if leeway.has_moved_nothing(group, layout) { return :no_room }

    neighbours.note_moves(group.sites, layout)
    obstacle = first_crossing(group, neighbours, layout)
    var at_fault = group.houses.filter(house => narrows_a_gap(house.ring, neighbours, layout))
    if at_fault.is_empty() {
      if obstacle is none { return none }
      at_fault = group.houses.filter(house => overruns_a_gap(house.ring, neighbours, layout))
    }

    if not leeway.tighten(group, at_fault, neighbours, layout) {
      return if obstacle is some(feature) { :would_cross(feature) } else { :no_room }
    }
  }
}

fn first_crossing(group: Group, neighbours: Neighbours, layout: Layout) -> Feature? {
  proved require neighbours.are_up_to_date(layout)

  claim if result is none {
    every house in group.houses { is_clear_of_all(house.ring, neighbours.shapes, layout) }
  }

  claim if result is some(obstacle) {
    any house in group.houses {
      is_blocked_by(obstacle, house.ring, neighbours.shapes, layout)
    }
  }

  for house in group.houses {
    if find_crossing(house.ring, neighbours, layout) is some(obstacle) { return obstacle }
  }

  none
}

// Says that nothing has changed but where the group's sites are.
spec fn moves_only(group: Group, before: Layout, after: Layout) -> Bool {
  after.is_like(before) and every site in 0..before.now.size {
    after.now[site] == before.now[site] or any own in group.sites { own == site }
  }
}

spec fn keeps_the_rules(group: Group, shapes: [Shape], layout: Layout) -> Bool {
  every house in group.houses {
    is_unforced(house.ring, layout, group.tolerance)
      and is_clear_of_all(house.ring, shapes, layout)
      and keeps_its_gaps(house.ring, shapes, layout)
  }
}
