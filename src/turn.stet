// Gives one group its turn. The search proposes ways to nudge it, and this module sees to it that
// only an answer which keeps the rules is left on the map.

import ./alleys { keeps_its_gaps, narrows_a_gap, overruns_a_gap }
import ./angles { Tolerance, keeps_odd_angles }
import ./crossings { find_crossing, is_blocked_by, is_clear_of_all }
import ./geometry { keeps_its_size }
import ./group { Group, Manner, Wobble }
import ./layout { Layout }
import ./leeway { Leeway }
import ./neighbours { Neighbours, Shape }
import ./search { Search, attempts }
import ./survey { Feature, Ring, outline_at, places }

// Why a group kept its exact coordinates.
pub type Reason =
  // Squaring it would make it cross, meet or cover this, which may be one of its own buildings.
  | would_cross(Feature)
  // This building crosses itself, or has fewer than three corners.
  | broken_outline(Size)
  // It wobbles, but has no move worth making, given its pins, unselected buildings, shared walls,
  // touches, curves, odd angles, gaps and the limit.
  | no_room

pub type Outcome = already_square | nudged(Wobble) | left_alone(Reason)

// Moves a group to the best answer that's clear of everything, or else leaves it where it is.
// Returns what came of that, and the other buildings that were in its way.
pub fn take_turn(
  group: Group,
  edit layout: Layout,
  edit neighbours: Neighbours,
) -> (Outcome, List<Size>) {
  proved require group.knows_odd_angles(layout.traced) and neighbours.are_up_to_date(layout)

  claim moves_only(group, old layout, layout)
  claim neighbours.are_like(old neighbours) and neighbours.are_up_to_date(layout)
  claim if result.0 is :nudged(_) {
    keeps_the_rules(group, neighbours.shapes, layout)
  } else {
    layout.now == old layout.now
  }

  // A group that moves ends up squarer than it was traced.
  claim if result.0 is :nudged(_) {
    group.wobble(layout.now).is_less_than(group.wobble(layout.traced))
  }

  claim if group.houses.is_empty() { result.0 is :already_square }

  if group.wobble(layout.traced).rings.is_empty() { return (:already_square, []) }

  start = outline_at(group.sites, layout.now)
  var leeway = Leeway.new(group, layout)
  var search = Search.new(group, layout), refusal: Reason? = :no_room
  for attempt in attempts {
    invariant moves_only(group, old layout, layout) and neighbours.are_like(old neighbours)
    invariant neighbours.are_up_to_date(layout) and neighbours.are_up_to_date(old layout)
    invariant if refusal is none { keeps_the_rules(group, neighbours.shapes, layout) }

    manner = search.manner_of(attempt, group, leeway, layout) else continue
    spec before = layout
    best = outline_at(group.sites, layout.now)
    reason = nudge_clear(group, manner, edit leeway, edit layout, edit neighbours)
    if reason is none and search.offer(attempt, manner, group, layout) {
      refusal = none
    } else {
      layout.put_back(group.sites, best)
      prove layout.now == before.now
      if refusal is not none { refusal = reason else :no_room }
    }
  }

  var in_the_way = leeway.in_the_way.keys()
  if refusal is none and search.has_succeeded(group, layout) {
    return (:nudged(group.wobble(layout.now)), in_the_way)
  }

  layout.put_back(group.sites, start)
  prove layout.now == old layout.now

  if refusal is some(:would_cross(:building(building))) { in_the_way.push(building) }
  (:left_alone(refusal else :no_room), in_the_way)
}

// Nudges a group, and has it give way until it's clear of everything. If that can't be done, this
// returns why, and the group has to be put back.
fn nudge_clear(
  group: Group,
  manner: Manner,
  edit leeway: Leeway,
  edit layout: Layout,
  edit neighbours: Neighbours,
) -> Reason? {
  proved require group.knows_odd_angles(layout.traced) and neighbours.are_up_to_date(layout)

  claim moves_only(group, old layout, layout)
  claim neighbours.are_like(old neighbours) and neighbours.are_up_to_date(old layout)
  claim if result is none {
    neighbours.are_up_to_date(layout) and keeps_the_rules(group, neighbours.shapes, layout)
  }

  loop {
    invariant moves_only(group, old layout, layout)
    invariant neighbours.are_like(old neighbours) and neighbours.are_up_to_date(old layout)

    group.nudge(edit layout, leeway, manner)
    if leeway.has_moved_nothing(group, layout) { return :no_room }

    neighbours.note_moves(group.sites, layout)
    obstacle = first_crossing(group, neighbours, layout)
    var at_fault = group.houses.filter(house => narrows_a_gap(house.ring, neighbours, layout))
    if at_fault.is_empty() {
      if obstacle is none { return none }
      at_fault = group.houses.filter(house => overruns_a_gap(house.ring, neighbours, layout))
    }

    if not leeway.tighten(group, at_fault, neighbours, layout) {
      return if obstacle is some(feature) { :would_cross(feature) } else { :no_room }
    }
  }
}

fn first_crossing(group: Group, neighbours: Neighbours, layout: Layout) -> Feature? {
  proved require neighbours.are_up_to_date(layout)

  claim if result is none {
    every house in group.houses { is_clear_of_all(house.ring, neighbours.shapes, layout) }
  }

  claim if result is some(obstacle) {
    any house in group.houses {
      is_blocked_by(obstacle, house.ring, neighbours.shapes, layout)
    }
  }

  for house in group.houses {
    if find_crossing(house.ring, neighbours, layout) is some(obstacle) { return obstacle }
  }

  none
}

// Says that nothing has changed but where the group's sites are.
pub spec fn moves_only(group: Group, before: Layout, after: Layout) -> Bool {
  after.is_like(before) and every site in 0..before.now.size {
    after.now[site] == before.now[site] or any own in group.sites { own == site }
  }
}

pub spec fn keeps_the_rules(group: Group, shapes: [Shape], layout: Layout) -> Bool {
  every house in group.houses {
    is_unforced(house.ring, layout, group.tolerance)
      and is_clear_of_all(house.ring, shapes, layout)
      and keeps_its_gaps(house.ring, shapes, layout)
  }
}

// Says that a building has kept its odd angles and its size.
pub spec fn is_unforced(ring: Ring, layout: Layout, tolerance: Tolerance) -> Bool {
  (traced, now) = (places(ring, layout.traced), places(ring, layout.now))
  keeps_odd_angles(traced, now, tolerance) and keeps_its_size(traced, now)
}
