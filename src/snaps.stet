// Finds the sites that have to stay put because the mapper snapped them together. Once a wall has
// turned, there may be no point of the grid on it for a corner or another wall to end at.

import ./box_tree { Bounds }
import ./contact { contact, is_nearly_along, snap_distance, touches }
import ./geometry { Point, Side, side_at, sides_of }
import ./neighbours { Neighbours, Shape }
import ./survey { Ring, outline_at, places }

// Returns the ends of each *unjoined* wall, which lies along another wall or a path without having
// the same two ends. It also returns each site that touches a side of another feature, and the ends
// of that side.
pub fn snapped_sites(neighbours: Neighbours, traced: [Point]) -> List<Size> {
  proved require neighbours.are_traced_at(traced)

  claim has_all_snaps(result, neighbours.shapes, traced)

  shapes = neighbours.shapes
  var sites = List<Size>()
  for at, shape in shapes {
    invariant every done in 0..at {
      shapes[done].feature is :path(_)
        or every other in shapes { has_snaps(sites, shapes[done], other, traced) }
    }

    if shape.feature is :path(_) { continue }

    reach = Bounds.around(outline_at(shape.ring, traced)).grown(snap_distance)
    nearby = neighbours.tree.meeting(reach)
    for tried, near in nearby {
      invariant every done in 0..tried { has_snaps(sites, shape, shapes[nearby[done]], traced) }

      add_snaps(edit sites, shape, shapes[near], traced)
    }

    prove every position, other in shapes {
      if not neighbours.tree.boxes[position].meets(reach) { has_snaps(sites, shape, other, traced) }
    }
  }

  sites
}

// `other` may be the building itself.
fn add_snaps(edit sites: List<Size>, building: Shape, other: Shape, traced: [Point]) {
  claim every site in old sites { sites.has(site) }
  claim has_snaps(sites, building, other, traced)

  add_unjoined_ends(edit sites, building, other, traced)
  if other.feature != building.feature {
    add_touches(edit sites, building.ring, other.ring, traced)
  }

  // Another building's corners are tried in its own turn.
  if other.feature is :path(_) { add_touches(edit sites, other.ring, building.ring, traced) }
}

fn add_unjoined_ends(edit sites: List<Size>, building: Shape, other: Shape, traced: [Point]) {
  claim every site in old sites { sites.has(site) }
  claim has_ends(sites, building, other, traced)

  is_own = other.feature == building.feature
  sides = sides_of(outline_at(other.ring, traced))
  for i, from in building.ring {
    invariant every done in 0..i { has_ends_of_wall(sites, building, done, other, traced) }

    to = building.ring[(i + 1) % building.ring.size]
    wall = Side { from: traced[from], to: traced[to] }
    if sides.any(side => is_unjoined(wall, side, is_own)) { sites.extend([from, to]) }
  }
}

// `is_own` says that the sides are walls of one building, which have to be exactly in line.
fn is_unjoined(a: Side, b: Side, is_own: Bool) -> Bool {
  if a == b or a == (Side { from: b.to, to: b.from }) { return false }

  contact(a, b) == :along or (not is_own and is_nearly_along(a, b))
}

// Adds each of `corners` that touches a side of `ring`, and the ends of that side.
fn add_touches(edit sites: List<Size>, corners: Ring, ring: Ring, traced: [Point]) {
  claim every site in old sites { sites.has(site) }
  claim has_touches_on(sites, corners, ring, traced)

  for i, from in ring {
    to = ring[(i + 1) % ring.size]
    side = Side { from: traced[from], to: traced[to] }
    for corner in corners {
      if touches(traced[corner], side) { sites.extend([corner, from, to]) }
    }
  }
}

pub spec fn has_all_snaps(sites: [Size], shapes: [Shape], traced: [Point]) -> Bool {
  every shape in shapes {
    shape.feature is :path(_) or every other in shapes { has_snaps(sites, shape, other, traced) }
  }
}

spec fn has_snaps(sites: [Size], building: Shape, other: Shape, traced: [Point]) -> Bool {
  has_ends(sites, building, other, traced) and has_touches(sites, building, other, traced)
}

// Says that `ends` has both ends of each of a building's walls that's shared with another shape.
pub spec fn has_ends(ends: [Size], building: Shape, other: Shape, traced: [Point]) -> Bool {
  every i in 0..building.ring.size { has_ends_of_wall(ends, building, i, other, traced) }
}

spec fn has_ends_of_wall(
  ends: [Size],
  building: Shape,
  i: Int,
  other: Shape,
  traced: [Point],
) -> Bool {
  wall = side_at(places(building.ring, traced), i)
  if lies_along(wall, places(other.ring, traced), other.feature == building.feature) {
    ends.has(building.ring[i])
      and ends.has(building.ring[if i + 1 == building.ring.size { 0 } else { i + 1 }])
  }
}

// Says that a wall lies along a side of an outline, and doesn't have the same two ends as that
// side. The 2 mm for rounding isn't allowed if it's the wall's own outline.
pub spec fn lies_along(wall: Side, outline: [Point], is_own: Bool) -> Bool {
  any i in 0..outline.size {
    side = side_at(outline, i)
    not (wall.from == side.from and wall.to == side.to)
      and not (wall.from == side.to and wall.to == side.from)
      and (contact(wall, side) == :along or (not is_own and is_nearly_along(wall, side)))
  }
}

// Says that `sites` has the touches of a building's corners on another shape, and if that's a path,
// those of its points on the building.
spec fn has_touches(sites: [Size], building: Shape, other: Shape, traced: [Point]) -> Bool {
  (other.feature == building.feature or has_touches_on(sites, building.ring, other.ring, traced))
    and (other.feature is :building(_) or has_touches_on(sites, other.ring, building.ring, traced))
}

pub spec fn has_touches_on(sites: [Size], corners: [Size], ring: [Size], traced: [Point]) -> Bool {
  every i in 0..ring.size {
    every j in 0..corners.size {
      if touches(places(corners, traced)[j], side_at(places(ring, traced), i)) {
        sites.has(corners[j])
          and sites.has(ring[i])
          and sites.has(ring[if i + 1 == ring.size { 0 } else { i + 1 }])
      }
    }
  }
}
