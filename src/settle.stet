// Squares each group in turn, and says which ones it had to leave alone.

import ./angles { Tolerance }
import ./contact { crosses_itself }
import ./group { Group }
import ./layout { Layout }
import ./neighbours { Neighbours }
import ./survey { Feature, Ring, groups_of, outline_at }

// Why a group kept its exact coordinates.
pub type Reason =
  // Squaring it would make it cross, touch or cover this, which may be one of its own buildings.
  | would_cross(Feature)
  // This building crosses itself, or has fewer than three corners.
  | broken_outline(Size)
  // Its pins, its odd angles and the limit let nothing get squarer.
  | no_room

// A group of attached buildings that kept its exact coordinates.
pub data LeftAlone { buildings: List<Size>, reason: Reason }

type Outcome = already_square | nudged | left_alone(Reason)

pub fn settle(
  edit layout: Layout,
  rings: [Ring],
  take neighbours: Neighbours,
  tolerance: Tolerance,
) -> List<LeftAlone> {
  claim layout.is_like(old layout)

  groups = groups_of(rings)
  var reasons = List<Reason?>.filled(groups.size, none)

  // A building that's in the way may yet be squared out of it. The groups that it blocked then get
  // another turn.
  var turns = List.filled_by(groups.size, i => i), next = 0
  var blocked_by = List.filled(rings.size, List<Int>())
  while turns.get(next) is some(turn) {
    next += 1
    match square_group(edit layout, groups[turn], rings, edit neighbours, tolerance) {
      :already_square => {}
      :nudged => {
        reasons[turn] = none
        for building in groups[turn] { turns.extend(blocked_by[building]) }
      }
      :left_alone(reason) => {
        reasons[turn] = reason
        if reason is :would_cross(:building(building)) { blocked_by[building].push(turn) }
      }
    }
  }

  var left_alone = List<LeftAlone>()
  for i, buildings in groups {
    if reasons[i] is some(reason) { left_alone.push(LeftAlone { buildings, reason }) }
  }

  left_alone
}

fn square_group(
  edit layout: Layout,
  buildings: [Size],
  rings: [Ring],
  edit neighbours: Neighbours,
  tolerance: Tolerance,
) -> Outcome {
  claim layout.is_like(old layout)

  for building in buildings {
    outline = outline_at(rings[building], layout.traced)
    if outline.size < 3 or crosses_itself(outline) { return :left_alone(:broken_outline(building)) }
  }

  own_rings = buildings.map(building => rings[building])
  group = Group.new(own_rings, layout.traced, tolerance)
  if not group.is_wobbly(layout.traced) { return :already_square }

  group.nudge(edit layout)
  if group.sites.all(site => layout.now[site] == layout.traced[site]) {
    return :left_alone(:no_room)
  }

  obstacle = neighbours.find_crossing(own_rings, layout) else return :nudged
  for site in group.sites { layout.put_back(site) }
  :left_alone(:would_cross(obstacle))
}
