// Gives one group its turn. The search proposes ways to nudge it, and this module sees to it that
// only an answer which keeps the rules is left on the map.

import ./alleys { keeps_its_gaps, narrows_a_gap, overruns_a_gap }
import ./angles { Tolerance, keeps_odd_angles }
import ./crossings { find_crossing, is_blocked_by, is_clear_of_all }
import ./geometry { keeps_its_size }
import ./group { Group, House, Manner, Wobble }
import ./layout { Layout }
import ./leeway { Leeway }
import ./neighbours { Neighbours, Shape }
import ./search { Attempt, Search }
import ./survey { Feature, Ring, outline_at, places }

// Why a group kept its exact coordinates.
pub type Reason =
  // Squaring it would make it cross, meet or cover this, which may be one of its own buildings.
  | would_cross(Feature)
  // This building crosses itself, or has fewer than three corners.
  | broken_outline(Size)
  // It wobbles, but has no move worth making, given its pins, unselected buildings, shared walls,
  // touches, curves, odd angles, gaps and the limit.
  | no_room

pub type Outcome = already_square | nudged(Wobble) | left_alone(Reason)

// What a turn has found out so far.
type Turn {
  leeway: Leeway,
  search: Search,
  has_kept_an_answer: Bool = false,
  // Why the latest attempt had no answer to offer, or none if it had one.
  last_refusal: Reason? = none,
}

// Moves a group to the best answer that's clear of everything, or else leaves it where it is.
// Returns what came of that, and the other buildings that were in its way.
pub fn take_turn(
  group: Group,
  edit layout: Layout,
  edit neighbours: Neighbours,
) -> (Outcome, List<Size>) {
  proved require group.knows_odd_angles(layout.traced) and neighbours.are_up_to_date(layout)

  claim moves_only(group, old layout, layout)
  claim neighbours.are_like(old neighbours) and neighbours.are_up_to_date(layout)
  claim if result.0 is :nudged(_) {
    keeps_the_rules(group, neighbours.shapes, layout)
  } else {
    layout.now == old layout.now
  }

  // A group that moves ends up squarer than it was traced.
  claim if result.0 is :nudged(_) {
    group.wobble(layout.now).is_less_than(group.wobble(layout.traced))
  }

  claim if group.houses.is_empty() { result.0 is :already_square }

  traced_wobble = group.wobble(layout.traced)
  if traced_wobble.rings.is_empty() { return (:already_square, []) }

  start = outline_at(group.sites, layout.now)
  var turn = Turn {
    leeway: Leeway.new(group, layout),
    search: Search.new(traced_wobble, group, layout),
  }

  turn.make(Search.plain(), group, edit layout, edit neighbours)
  turn.make(turn.search.confined(group, turn.leeway, layout), group, edit layout, edit neighbours)
  turn.make(turn.search.taut(), group, edit layout, edit neighbours)
  turn.make(turn.search.taut_and_yielding(), group, edit layout, edit neighbours)
  turn.make(turn.search.insistent(group, layout), group, edit layout, edit neighbours)
  if turn.search.has_fallen_short() {
    turn.search.try_with_no_limit(group, turn.leeway, layout)
    for weight in turn.search.careful_weights() {
      invariant moves_only(group, old layout, layout)
      invariant if turn.has_kept_an_answer { keeps_the_rules(group, neighbours.shapes, layout) }

      turn.make(turn.search.careful(weight), group, edit layout, edit neighbours)
    }
  }

  // Nothing is proved of the search's own records, so the wobble is measured again on the map.
  wobble = group.wobble(layout.now)
  var in_the_way = turn.leeway.in_the_way.keys()
  if turn.has_kept_an_answer
      and turn.search.has_succeeded()
      and wobble.is_less_than(traced_wobble) {
    return (:nudged(wobble), in_the_way)
  }

  layout.put_back(group.sites, start)
  prove layout.now == old layout.now

  reason = turn.reason_to_leave_alone()
  if reason is :would_cross(:building(building)) { in_the_way.push(building) }
  (:left_alone(reason), in_the_way)
}

// A crossing is only blamed if it stopped the last attempt, and no earlier answer was kept.
fn Turn.reason_to_leave_alone(self) -> Reason {
  if not @has_kept_an_answer and @last_refusal is some(reason) { reason } else { :no_room }
}

// Makes an attempt, if there is one, and puts the group back unless its answer is kept.
fn Turn.make(
  edit self,
  attempt: Attempt?,
  group: Group,
  edit layout: Layout,
  edit neighbours: Neighbours,
) {
  proved require group.knows_odd_angles(layout.traced) and neighbours.are_up_to_date(layout)

  claim moves_only(group, old layout, layout)
  claim neighbours.are_like(old neighbours) and neighbours.are_up_to_date(layout)
  claim if layout.now != old layout.now or @has_kept_an_answer != old @has_kept_an_answer {
    keeps_the_rules(group, neighbours.shapes, layout)
  }

  planned = attempt else return
  best = outline_at(group.sites, layout.now)
  @last_refusal = nudge_clear(group, planned.manner, edit @leeway, edit layout, edit neighbours)
  if @last_refusal is none and @search.offer(planned, group, layout) {
    @has_kept_an_answer = true
  } else {
    layout.put_back(group.sites, best)
    prove layout.now == old layout.now
  }
}

// Nudges a group, and has it give way until it's clear of everything. If that can't be done, this
// returns why, and the group has to be put back.
fn nudge_clear(
  group: Group,
  manner: Manner,
  edit leeway: Leeway,
  edit layout: Layout,
  edit neighbours: Neighbours,
) -> Reason? {
  proved require group.knows_odd_angles(layout.traced) and neighbours.are_up_to_date(layout)

  claim moves_only(group, old layout, layout)
  claim neighbours.are_like(old neighbours) and neighbours.are_up_to_date(old layout)
  claim if result is none {
    neighbours.are_up_to_date(layout) and keeps_the_rules(group, neighbours.shapes, layout)
  }

  loop {
    group.nudge(edit layout, leeway, manner)
    if leeway.has_moved_nothing(group, layout) { return :no_room }

    neighbours.note_moves(group.sites, layout)
    obstacle = first_crossing(group, neighbours, layout)
    too_close = houses_too_close(group, neighbours, layout)
    if obstacle is none and too_close.is_empty() { return none }

    at_fault = if too_close.is_empty() {
      group.houses.filter(house => overruns_a_gap(house.ring, neighbours, layout))
    } else {
      too_close
    }

    if not leeway.tighten(group, at_fault, neighbours, layout) {
      return if obstacle is some(feature) { :would_cross(feature) } else { :no_room }
    }
  }
}

fn first_crossing(group: Group, neighbours: Neighbours, layout: Layout) -> Feature? {
  proved require neighbours.are_up_to_date(layout)

  claim if result is none {
    every house in group.houses { is_clear_of_all(house.ring, neighbours.shapes, layout) }
  }

  claim if result is some(obstacle) {
    any house in group.houses {
      is_blocked_by(obstacle, house.ring, neighbours.shapes, layout)
    }
  }

  for house in group.houses {
    if find_crossing(house.ring, neighbours, layout) is some(obstacle) { return obstacle }
  }

  none
}

fn houses_too_close(group: Group, neighbours: Neighbours, layout: Layout) -> List<House> {
  proved require neighbours.are_up_to_date(layout)

  claim if result.is_empty() {
    every house in group.houses { keeps_its_gaps(house.ring, neighbours.shapes, layout) }
  }

  var found = List<House>()
  for house in group.houses {
    if narrows_a_gap(house.ring, neighbours, layout) { found.push(house) }
  }

  found
}

// Says that nothing has changed but where the group's sites are.
pub spec fn moves_only(group: Group, before: Layout, after: Layout) -> Bool {
  after.is_like(before) and every site in 0..before.now.size {
    after.now[site] == before.now[site] or any own in group.sites { own == site }
  }
}

pub spec fn keeps_the_rules(group: Group, shapes: [Shape], layout: Layout) -> Bool {
  every house in group.houses {
    is_unforced(house.ring, layout, group.tolerance)
      and is_clear_of_all(house.ring, shapes, layout)
      and keeps_its_gaps(house.ring, shapes, layout)
  }
}

// Says that a building has kept its odd angles and its size.
pub spec fn is_unforced(ring: Ring, layout: Layout, tolerance: Tolerance) -> Bool {
  (traced, now) = (places(ring, layout.traced), places(ring, layout.now))
  keeps_odd_angles(traced, now, tolerance) and keeps_its_size(traced, now)
}
