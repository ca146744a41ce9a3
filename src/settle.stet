// Squares each group in turn, and says which ones it had to leave alone.

import ./angles { Tolerance }
import ./group { Group }
import ./layout { Layout }
import ./survey { Ring, groups_of }

// Why a group kept its exact coordinates.
pub type Reason =
  // This building has fewer than three corners.
  | broken_outline(Size)
  // Its pins and the limit let nothing get squarer.
  | no_room

// A group of attached buildings that kept its exact coordinates.
pub data LeftAlone { buildings: List<Size>, reason: Reason }

pub fn settle(edit layout: Layout, rings: [Ring], tolerance: Tolerance) -> List<LeftAlone> {
  claim layout.is_like(old layout)

  var left_alone = List<LeftAlone>()
  for buildings in groups_of(rings) {
    if square_group(edit layout, buildings, rings, tolerance) is some(reason) {
      left_alone.push(LeftAlone { buildings, reason })
    }
  }

  left_alone
}

// Returns why the group was left alone, or none if it was nudged or didn't need to be.
fn square_group(
  edit layout: Layout,
  buildings: [Size],
  rings: [Ring],
  tolerance: Tolerance,
) -> Reason? {
  claim layout.is_like(old layout)

  if buildings.first_where(building => rings[building].size < 3) is some(building) {
    return :broken_outline(building)
  }

  group = Group.new(buildings.map(building => rings[building]), layout.traced, tolerance)
  if not group.is_wobbly(layout.traced) { return none }

  group.nudge(edit layout)
  if group.sites.all(site => layout.now[site] == layout.traced[site]) { :no_room } else { none }
}
