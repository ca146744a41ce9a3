// Squares each group of selected buildings in turn, and says which groups it had to leave alone.

part proofs/settle

import ./alleys { gap_is_mutual, keeps_gap, keeps_its_gaps, narrows_a_gap, overruns_a_gap }
import ./angles { Tolerance, keeps_odd_angles }
import ./contact { crosses_itself }
import ./crossings { clear_is_mutual, find_crossing, is_clear }
import ./geometry { Point, keeps_its_size }
import ./group { Group, Manner, Wobble, invisible_wobble }
import ./layout { Layout }
import ./leeway { Leeway }
import ./neighbours { Neighbours, Shape, has_buildings, motion }
import ./search { Search, attempts }
import ./survey { Feature, Ring, are_attached, groups_of, is_grouping, outline_at, places }

// Why a group kept its exact coordinates.
pub type Reason =
  // Squaring it would make it cross, meet or cover this, which may be one of its own buildings.
  | would_cross(Feature)
  // This building crosses itself, or has fewer than three corners.
  | broken_outline(Size)
  // It wobbles, but has no move worth making, given its pins, unselected buildings, shared walls,
  // touches, curves, odd angles, gaps and the limit.
  | no_room

// A group that kept its exact coordinates. Its buildings are selected, and are attached directly or
// through each other.
pub data LeftAlone { buildings: List<Size>, reason: Reason }

pub data Leftovers { left_alone: List<LeftAlone>, partly_squared: List<Size> }

type Outcome = already_square | nudged(Wobble) | left_alone(Reason)

// How a group has fared so far, and whether it has a turn coming.
data Standing { outcome: Outcome = :already_square, is_in_line: Bool = true }

// Says that these buildings are where they were traced.
pub spec fn are_unmoved(buildings: [Size], rings: [Ring], layout: Layout) -> Bool {
  every building in buildings { building < rings.size and layout.keeps(rings[building]) }
}

// Says that a building has kept its odd angles and its size.
pub spec fn is_unforced(ring: Ring, layout: Layout, tolerance: Tolerance) -> Bool {
  (traced, now) = (places(ring, layout.traced), places(ring, layout.now))
  keeps_odd_angles(traced, now, tolerance) and keeps_its_size(traced, now)
}

// Says that every building is clear of every building, and of every shape that can't move.
pub spec fn are_all_clear(rings: [Ring], shapes: [Shape], layout: Layout) -> Bool {
  every ring in rings {
    (every other in rings { is_clear(motion(ring, layout), motion(other, layout)) })
      and (every shape in shapes {
        if layout.holds(shape.ring) { is_clear(motion(ring, layout), motion(shape.ring, layout)) }
      })
  }
}

// Says the same of their gaps.
pub spec fn keep_all_gaps(rings: [Ring], shapes: [Shape], clearance: Int, layout: Layout) -> Bool {
  every ring in rings {
    (every other in rings {
      keeps_gap(motion(ring, layout), motion(other, layout), clearance)
    })
      and (every shape in shapes {
        if layout.holds(shape.ring) {
          keeps_gap(motion(ring, layout), motion(shape.ring, layout), shape.wanted)
        }
      })
  }
}

pub spec fn holds_unselected(rings: [Ring], is_selected: [Bool], layout: Layout) -> Bool {
  is_selected.size == rings.size
    and every building, ring in rings { is_selected[building] or layout.holds(ring) }
}

// A building that isn't selected is only an obstacle, so its own wobbles and faults don't count.
pub fn settle(
  edit layout: Layout,
  rings: [Ring],
  is_selected: [Bool],
  edit neighbours: Neighbours,
  tolerance: Tolerance,
) -> Leftovers {
  spec shapes = (old neighbours).shapes
  spec clearance = (old neighbours).clearance

  proved require layout.now == layout.traced
  proved require neighbours.are_traced_at(layout.traced) and has_buildings(neighbours.shapes, rings)
  proved require holds_unselected(rings, is_selected, layout)

  claim layout.is_like(old layout)
  claim every ring in rings { is_unforced(ring, layout, tolerance) }
  claim are_all_clear(rings, shapes, layout)
  claim keep_all_gaps(rings, shapes, clearance, layout)
  claim every group in result.left_alone { are_unmoved(group.buildings, rings, layout) }
  claim every group in result.left_alone {
    every building in group.buildings {
      every other, ring in rings {
        if is_selected[other] and are_attached(rings[building], ring) {
          any member in group.buildings { member == other }
        }
      }
    }
  }

  claim every building in result.partly_squared { building < rings.size and is_selected[building] }
  claim every group in result.left_alone {
    group.buildings.size > 0 and every building in group.buildings { is_selected[building] }
  }

  groups = groups_of(rings, is_selected)
  var standings = List.filled(groups.size, Standing {})

  // A building that's in the way may yet be squared out of it. The groups that it blocked, or that
  // gave way to it, then get another turn.
  var turns = List.filled_by(groups.size, i => i), next = 0
  var waiting_for = List.filled(rings.size, List<Int>())
  while turns.get(next) is some(turn) {
    // The rules hold for the whole map between any two turns.
    invariant are_all_clear(rings, shapes, layout)
    invariant keep_all_gaps(rings, shapes, clearance, layout)               // Alleys and footpaths.
    invariant every ring in rings { is_unforced(ring, layout, tolerance) }  // Angles and sizes.
    invariant every i, buildings in groups {
      standings[i].outcome is :nudged(_) or are_unmoved(buildings, rings, layout)
    }

    invariant every i, standing in standings {
      if standing.outcome is :left_alone(_) { groups[i].size > 0 }
    }

    next += 1
    spec before = layout
    (outcome, in_the_way) =
      square_group(edit layout, groups[turn], rings, edit neighbours, tolerance)
    proof turn_moves_only_its_own(groups, rings, turn, is_selected, before, layout)
    proof turn_keeps_the_rules(groups[turn], rings, shapes, before, layout, tolerance)
    proof turn_keeps_the_gaps(groups[turn], rings, shapes, clearance, before, layout)
    for building in in_the_way { waiting_for[building].push(turn) }
    if not standings[turn].record(outcome) { continue }

    for building in groups[turn] {
      for other in replace(edit waiting_for[building], []) {
        if not replace(edit standings[other].is_in_line, true) { turns.push(other) }
      }
    }
  }

  var left_alone = List<LeftAlone>(), partly_squared = List<Size>()
  for i, buildings in groups {
    match standings[i].outcome {
      :already_square => {}
      :nudged(wobble) => partly_squared.extend(wobble.rings.map(at => buildings[at]))
      :left_alone(reason) => left_alone.push(LeftAlone { buildings, reason })
    }
  }

  Leftovers { left_alone, partly_squared: partly_squared.sorted() }
}

// Ends a group's turn, and returns whether those that wait for it should have another. After its
// first nudge that takes getting squarer, or neighbours could trade millimetres without end.
fn Standing.record(edit self, outcome: Outcome) -> Bool {
  @is_in_line = false
  :nudged(last) = @outcome else {
    @outcome = outcome
    return outcome is :nudged(_)
  }

  // If it couldn't do better, it's still where its last nudge left it.
  :nudged(wobble) = outcome else return false
  is_squarer = wobble.is_less_than(last, by: invisible_wobble)
  @outcome = outcome
  is_squarer
}

// Returns what came of a group's turn, and the other buildings that were in its way.
fn square_group(
  edit layout: Layout,
  buildings: [Size],
  rings: [Ring],
  edit neighbours: Neighbours,
  tolerance: Tolerance,
) -> (Outcome, List<Size>) {
  proved require neighbours.are_up_to_date(layout)

  claim layout.is_like(old layout)
  claim neighbours.are_like(old neighbours) and neighbours.are_up_to_date(layout)
  claim if result.0 is not :nudged(_) { layout.now == old layout.now }
  claim if result.0 is :nudged(_) { are_clear(buildings, rings, neighbours.shapes, layout) }
  claim if result.0 is :nudged(_) {
    every building in buildings { is_unforced(rings[building], layout, tolerance) }
  }

  claim if result.0 is :nudged(_) {
    every building in buildings { keeps_its_gaps(rings[building], neighbours.shapes, layout) }
  }

  claim moves_only(buildings, rings, old layout.now, layout.now)
  claim if buildings.is_empty() { result.0 is :already_square }

  for building in buildings {
    outline = outline_at(rings[building], layout.traced)
    if Set.of(outline).size < 3 or crosses_itself(outline) {
      return (:left_alone(:broken_outline(building)), [])
    }
  }

  own_rings = buildings.map(building => rings[building])
  group = Group.new(own_rings, layout.traced, tolerance)
  if group.wobble(layout.traced).rings.is_empty() { return (:already_square, []) }

  var leeway = Leeway.new(buildings, group.sites, layout)
  outcome = improve(group, own_rings, edit leeway, edit layout, edit neighbours)
  var in_the_way = leeway.in_the_way.keys()
  if outcome is :left_alone(:would_cross(:building(building))) { in_the_way.push(building) }
  (outcome, in_the_way)
}

// Moves a group to the best answer that's clear of everything, or else leaves it where it is.
fn improve(
  group: Group,
  rings: [Ring],
  edit leeway: Leeway,
  edit layout: Layout,
  edit neighbours: Neighbours,
) -> Outcome {
  proved require is_made_of(group, rings, layout.traced)
  proved require neighbours.are_up_to_date(layout)

  claim layout.is_like(old layout) and moves_only_sites(group.sites, old layout.now, layout.now)
  claim neighbours.are_like(old neighbours) and neighbours.are_up_to_date(layout)
  claim if result is :nudged(_) {
    keep_the_rules(rings, neighbours.shapes, layout, group.tolerance)
  } else {
    layout.now == old layout.now
  }

  // A group that moves ends up squarer than it was traced.
  claim if result is :nudged(_) {
    group.wobble(layout.now).is_less_than(group.wobble(layout.traced))
  }

  start = outline_at(group.sites, layout.now)
  var search = Search.new(group, layout), refusal: Reason? = :no_room
  for attempt in attempts {
    invariant layout.is_like(old layout)
      and moves_only_sites(group.sites, old layout.now, layout.now)
    invariant neighbours.are_like(old neighbours)
    invariant neighbours.are_up_to_date(layout) and neighbours.are_up_to_date(old layout)
    invariant if refusal is none {
      keep_the_rules(rings, neighbours.shapes, layout, group.tolerance)
    }

    manner = search.manner_of(attempt, group, leeway, layout) else continue
    spec before = layout
    best = outline_at(group.sites, layout.now)
    reason = nudge_clear(group, rings, manner, edit leeway, edit layout, edit neighbours)
    if reason is none and search.offer(attempt, manner, group, layout) {
      refusal = none
    } else {
      layout.put_back(group.sites, best)
      prove layout.now == before.now
      if refusal is not none { refusal = reason else :no_room }
    }
  }

  if refusal is none and search.has_succeeded(group, layout) {
    return :nudged(group.wobble(layout.now))
  }

  layout.put_back(group.sites, start)
  prove layout.now == old layout.now

  :left_alone(refusal else :no_room)
}

// Nudges a group, and has it give way until it's clear of everything. If that can't be done, this
// returns why, and the group has to be put back.
fn nudge_clear(
  group: Group,
  rings: [Ring],
  manner: Manner,
  edit leeway: Leeway,
  edit layout: Layout,
  edit neighbours: Neighbours,
) -> Reason? {
  proved require is_made_of(group, rings, layout.traced)
  proved require neighbours.are_up_to_date(layout)

  claim layout.is_like(old layout) and moves_only_sites(group.sites, old layout.now, layout.now)
  claim neighbours.are_like(old neighbours) and neighbours.are_up_to_date(old layout)
  claim if result is none {
    neighbours.are_up_to_date(layout)
      and keep_the_rules(rings, neighbours.shapes, layout, group.tolerance)
  }

  loop {
    invariant layout.is_like(old layout)
      and moves_only_sites(group.sites, old layout.now, layout.now)
    invariant neighbours.are_like(old neighbours) and neighbours.are_up_to_date(old layout)

    group.nudge(edit layout, leeway, manner)
    if leeway.has_moved_nothing(layout) { return :no_room }

    neighbours.note_moves(group.sites, layout)
    obstacle = first_crossing(rings, neighbours, layout)
    too_close = rings.filter(ring => narrows_a_gap(ring, neighbours, layout))
    if obstacle is none and too_close.is_empty() { return none }

    at_fault = if too_close.is_empty() {
      rings.filter(ring => overruns_a_gap(ring, neighbours, layout))
    } else {
      too_close
    }

    if not leeway.tighten(rings, at_fault, neighbours, layout) {
      return if obstacle is some(feature) { :would_cross(feature) } else { :no_room }
    }
  }
}

fn first_crossing(rings: [Ring], neighbours: Neighbours, layout: Layout) -> Feature? {
  proved require neighbours.are_up_to_date(layout)

  claim if result is none {
    every ring in rings {
      every shape in neighbours.shapes {
        is_clear(motion(ring, layout), motion(shape.ring, layout))
      }
    }
  }

  for ring in rings {
    if find_crossing(ring, neighbours, layout) is some(obstacle) { return obstacle }
  }

  none
}

spec fn is_made_of(group: Group, rings: [Ring], traced: [Point]) -> Bool {
  group.rings() == rings and group.knows_odd_angles(traced) and every site in group.sites {
    any ring in rings { ring.has(site) }
  }
}

spec fn keep_the_rules(
  rings: [Ring],
  shapes: [Shape],
  layout: Layout,
  tolerance: Tolerance,
) -> Bool {
  every ring in rings {
    is_unforced(ring, layout, tolerance)
      and keeps_its_gaps(ring, shapes, layout)
      and every shape in shapes { is_clear(motion(ring, layout), motion(shape.ring, layout)) }
  }
}

spec fn moves_only_sites(sites: [Size], before: [Point], after: [Point]) -> Bool {
  after.size == before.size and every site in 0..before.size {
    after[site] == before[site] or any own in sites { own == site }
  }
}

// Says that only these buildings' sites have moved.
spec fn moves_only(buildings: [Size], rings: [Ring], before: [Point], after: [Point]) -> Bool {
  after.size == before.size and every site in 0..before.size {
    after[site] == before[site] or any building in buildings {
      building < rings.size and any own in rings[building] { own == site }
    }
  }
}

spec fn are_clear(buildings: [Size], rings: [Ring], shapes: [Shape], layout: Layout) -> Bool {
  every building in buildings {
    building < rings.size and every shape in shapes {
      is_clear(motion(rings[building], layout), motion(shape.ring, layout))
    }
  }
}
