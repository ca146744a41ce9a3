// Squares each group in turn, and says which ones it had to leave alone.

part proofs/settle

import ./angles { Tolerance, keeps_odd_angles }
import ./contact { crosses_itself }
import ./geometry { Point, keeps_its_size }
import ./group { Group }
import ./layout { Layout }
import ./leeway { Leeway }
import ./neighbours { Neighbours, Shape, clear_is_mutual, has_buildings, is_clear, motion }
import ./survey { Feature, Ring, are_attached, groups_of, is_grouping, outline_at, places }

// Why a group kept its exact coordinates.
pub type Reason =
  // Squaring it would make it cross, meet or cover this, which may be one of its own buildings.
  | would_cross(Feature)
  // This building crosses itself, or has fewer than three corners.
  | broken_outline(Size)
  // No wall could be squared, given its pins, shared walls, touches, curves, odd angles, gaps and
  // the limit.
  | no_room

// A group of attached buildings that kept its exact coordinates.
pub data LeftAlone { buildings: List<Size>, reason: Reason }

pub data Leftovers { left_alone: List<LeftAlone>, partly_squared: List<Size> }

// `nudged` has the buildings that are still wobbly.
type Outcome = already_square | nudged(List<Size>) | left_alone(Reason)

// Says that these buildings are where they were traced.
pub spec fn are_unmoved(buildings: [Size], rings: [Ring], layout: Layout) -> Bool {
  every building in buildings { building < rings.size and layout.keeps(rings[building]) }
}

// Says that a building has kept its odd angles and its size.
pub spec fn is_unforced(ring: Ring, layout: Layout, tolerance: Tolerance) -> Bool {
  (traced, now) = (places(ring, layout.traced), places(ring, layout.now))
  keeps_odd_angles(traced, now, tolerance) and keeps_its_size(traced, now)
}

// Says that every building is clear of every building, and of every shape that can't move.
pub spec fn are_all_clear(rings: [Ring], shapes: [Shape], layout: Layout) -> Bool {
  every ring in rings {
    (every other in rings { is_clear(motion(ring, layout), motion(other, layout)) })
      and (every shape in shapes {
        if layout.holds(shape.ring) { is_clear(motion(ring, layout), motion(shape.ring, layout)) }
      })
  }
}

pub fn settle(
  edit layout: Layout,
  rings: [Ring],
  edit neighbours: Neighbours,
  tolerance: Tolerance,
) -> Leftovers {
  spec shapes = (old neighbours).shapes

  proved require layout.now == layout.traced
  proved require neighbours.are_traced_at(layout.traced) and has_buildings(neighbours.shapes, rings)

  claim layout.is_like(old layout)
  claim every ring in rings { is_unforced(ring, layout, tolerance) }
  claim are_all_clear(rings, shapes, layout)
  claim every group in result.left_alone { are_unmoved(group.buildings, rings, layout) }
  claim every group in result.left_alone {
    every building in group.buildings {
      every other, ring in rings {
        if are_attached(rings[building], ring) {
          any member in group.buildings { member == other }
        }
      }
    }
  }

  groups = groups_of(rings)
  var reasons = List<Reason?>.filled(groups.size, none), partly_squared = List<Size>()

  // A building that's in the way may yet be squared out of it. The groups that it blocked then get
  // another turn.
  var turns = List.filled_by(groups.size, i => i), next = 0
  var blocked_by = List.filled(rings.size, List<Int>())
  spec var is_squared = groups.map(_ => false)
  while turns.get(next) is some(turn) {
    invariant 0 <= next <= turns.size
      and is_squared.size == groups.size
      and reasons.size == groups.size

    // A group that's been squared gets no more turns, so it's never put back.
    invariant are_in_one_place(turns[next..], blocked_by, is_squared)

    // The rules hold for the whole map between any two turns.
    invariant are_all_clear(rings, shapes, layout)
    invariant every ring in rings { is_unforced(ring, layout, tolerance) }  // Angles and sizes.
    invariant every i, buildings in groups {
      if is_squared[i] { reasons[i] is none } else { are_unmoved(buildings, rings, layout) }
    }

    next += 1
    spec before = layout
    outcome = square_group(edit layout, groups[turn], rings, edit neighbours, tolerance)
    proof turn_keeps_the_rules(groups, rings, turn, shapes, before, layout, tolerance)
    match outcome {
      :already_square => {}
      :nudged(wobbly) => {
        spec is_squared = is_squared.with_item_at(turn, true)
        reasons[turn] = none
        partly_squared.extend(wobbly)
        for building in groups[turn] { turns.append(replace(edit blocked_by[building], [])) }
      }
      :left_alone(reason) => {
        reasons[turn] = reason
        if reason is :would_cross(:building(building)) { blocked_by[building].push(turn) }
      }
    }
  }

  var left_alone = List<LeftAlone>()
  for i, buildings in groups {
    if reasons[i] is some(reason) { left_alone.push(LeftAlone { buildings, reason }) }
  }

  Leftovers { left_alone, partly_squared: partly_squared.sorted() }
}

// Says that a group may be in line for a turn, waiting for one building or squared, but never two
// of those.
spec fn are_in_one_place(in_line: [Int], blocked_by: [List<Int>], is_squared: [Bool]) -> Bool {
  every group in 0..is_squared.size {
    waits = blocked_by.sum(waiting => waiting.count_of(group))
    in_line.count_of(group) + waits + Int(is_squared[group]) <= 1
  }
}

fn square_group(
  edit layout: Layout,
  buildings: [Size],
  rings: [Ring],
  edit neighbours: Neighbours,
  tolerance: Tolerance,
) -> Outcome {
  // Other groups have been cleared against this one where it is now, so that has to be where it
  // would be put back.
  proved require are_unmoved(buildings, rings, layout)
  proved require neighbours.are_traced_at(layout.traced) and neighbours.reach_all_but([], layout)

  claim layout.is_like(old layout)
  claim neighbours.are_like(old neighbours) and neighbours.reach_all_but([], layout)
  claim if result is not :nudged(_) { layout.now == old layout.now }
  claim if result is :nudged(_) { are_clear(buildings, rings, neighbours.shapes, layout) }
  claim if result is :nudged(_) {
    every building in buildings { is_unforced(rings[building], layout, tolerance) }
  }

  claim moves_only(buildings, rings, old layout.now, layout.now)

  for building in buildings {
    outline = outline_at(rings[building], layout.traced)
    if Set.of(outline).size < 3 or crosses_itself(outline) {
      return :left_alone(:broken_outline(building))
    }
  }

  own_rings = buildings.map(building => rings[building])
  group = Group.new(own_rings, layout.traced, tolerance)
  if group.wobbly_rings(layout.traced).is_empty() { return :already_square }

  prove every site in group.sites { layout.now.get(site) == layout.traced.get(site) }
  if nudge_clear(group, own_rings, edit layout, edit neighbours) is some(reason) {
    for done, site in group.sites {
      invariant every other in 0..layout.now.size {
        layout.now[other] == old layout.now[other]
          or any i in done..group.sites.size { group.sites[i] == other }
      }

      layout.put_back(site)
    }

    return :left_alone(reason)
  }

  :nudged(group.wobbly_rings(layout.now).map(i => buildings[i]))
}

// Nudges a group, and has it give way until it's clear of everything. If that can't be done, this
// returns why, and the group has to be put back.
fn nudge_clear(
  group: Group,
  rings: [Ring],
  edit layout: Layout,
  edit neighbours: Neighbours,
) -> Reason? {
  var leeway = Leeway.new(group.sites, layout)
  loop {
    group.nudge(edit layout, leeway)
    if leeway.has_no_room(layout) { return :no_room }

    obstacle = neighbours.find_crossing(rings, layout)
    too_close = neighbours.too_close(rings, layout)
    if obstacle is none and too_close.is_empty() { return none }

    if not leeway.tighten(rings, too_close, neighbours, layout) {
      return if obstacle is some(feature) { :would_cross(feature) } else { :no_room }
    }
  }
}

// Says that only these buildings' sites have moved.
spec fn moves_only(buildings: [Size], rings: [Ring], before: [Point], after: [Point]) -> Bool {
  after.size == before.size and every site in 0..before.size {
    after[site] == before[site] or any building in buildings {
      building < rings.size and any own in rings[building] { own == site }
    }
  }
}

spec fn are_clear(buildings: [Size], rings: [Ring], shapes: [Shape], layout: Layout) -> Bool {
  every building in buildings {
    building < rings.size and every shape in shapes {
      is_clear(motion(rings[building], layout), motion(shape.ring, layout))
    }
  }
}
