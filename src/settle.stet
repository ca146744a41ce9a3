// Squares each group in turn, and says which ones it had to leave alone.

import ./angles { Tolerance }
import ./contact { crosses_itself }
import ./group { Group }
import ./layout { Layout }
import ./neighbours { Neighbours }
import ./survey { Feature, Ring, groups_of, outline_at }

// Why a group kept its exact coordinates.
pub type Reason =
  // Squaring it would make it cross, touch or cover this, which may be one of its own buildings.
  | would_cross(Feature)
  // This building crosses itself, or has fewer than three corners.
  | broken_outline(Size)
  // Its pins, its odd angles and the limit let nothing get squarer.
  | no_room

// A group of attached buildings that kept its exact coordinates.
pub data LeftAlone { buildings: List<Size>, reason: Reason }

pub data Leftovers { left_alone: List<LeftAlone>, partly_squared: List<Size> }

// `nudged` has the buildings that are still wobbly.
type Outcome = already_square | nudged(List<Size>) | left_alone(Reason)

pub fn settle(
  edit layout: Layout,
  rings: [Ring],
  take neighbours: Neighbours,
  tolerance: Tolerance,
) -> Leftovers {
  claim layout.is_like(old layout)

  groups = groups_of(rings)
  var reasons = List<Reason?>.filled(groups.size, none), partly_squared = List<Size>()

  // A building that's in the way may yet be squared out of it. The groups that it blocked then get
  // another turn.
  var turns = List.filled_by(groups.size, i => i), next = 0
  var blocked_by = List.filled(rings.size, List<Int>())
  while turns.get(next) is some(turn) {
    next += 1
    match square_group(edit layout, groups[turn], rings, edit neighbours, tolerance) {
      :already_square => {}
      :nudged(wobbly) => {
        reasons[turn] = none
        partly_squared.extend(wobbly)
        for building in groups[turn] { turns.extend(blocked_by[building]) }
      }
      :left_alone(reason) => {
        reasons[turn] = reason
        if reason is :would_cross(:building(building)) { blocked_by[building].push(turn) }
      }
    }
  }

  var left_alone = List<LeftAlone>()
  for i, buildings in groups {
    if reasons[i] is some(reason) { left_alone.push(LeftAlone { buildings, reason }) }
  }

  Leftovers { left_alone, partly_squared: partly_squared.sorted() }
}

fn square_group(
  edit layout: Layout,
  buildings: [Size],
  rings: [Ring],
  edit neighbours: Neighbours,
  tolerance: Tolerance,
) -> Outcome {
  claim layout.is_like(old layout)

  for building in buildings {
    outline = outline_at(rings[building], layout.traced)
    if outline.size < 3 or crosses_itself(outline) { return :left_alone(:broken_outline(building)) }
  }

  own_rings = buildings.map(building => rings[building])
  group = Group.new(own_rings, layout.traced, tolerance)
  if group.wobbly_rings(layout.traced).is_empty() { return :already_square }

  group.nudge(edit layout)
  if group.sites.all(site => layout.now[site] == layout.traced[site]) {
    return :left_alone(:no_room)
  }

  if neighbours.find_crossing(own_rings, layout) is some(obstacle) {
    for site in group.sites { layout.put_back(site) }
    return :left_alone(:would_cross(obstacle))
  }

  :nudged(group.wobbly_rings(layout.now).map(i => buildings[i]))
}
