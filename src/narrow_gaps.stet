// Lists the narrow gaps for the mapper to check, once every group has had its turns.

import ./contact { snap_distance }
import ./gaps { Width, gap_between }
import ./layout { Layout }
import ./neighbours { Neighbours }
import ./survey { Feature, outline_at }

// A gap that's over 2 mm but under what's wanted, as it is after the moves. `other` is a path, or a
// building with a higher index.
pub data NarrowGap { building: Size, other: Feature, gap: Width }

// Returns the narrow gaps that have a selected building, in order of their buildings and then of
// the shapes.
pub fn narrow_gaps_of(
  neighbours: Neighbours,
  layout: Layout,
  is_selected: [Bool],
) -> List<NarrowGap> {
  claim every narrow in result {
    is_selected.get(narrow.building) == true
      or (narrow.other is :building(other) and is_selected.get(other) == true)
  }

  var found = List<NarrowGap>()
  if not neighbours.wants_gaps { return found }

  for at, shape in neighbours.shapes {
    :building(building) = shape.feature else continue
    outline = outline_at(shape.ring, layout.now)
    for near in neighbours.near(outline) {
      if near <= at { continue }

      other = neighbours.shapes[near]
      is_other_selected = other.feature is :building(neighbour) and is_selected[neighbour]
      if not is_selected[building] and not is_other_selected { continue }

      gap = gap_between(outline, outline_at(other.ring, layout.now), other.wanted)
      if gap <= snap_distance or gap == other.wanted { continue }

      // A path's sides are next to each other among the shapes.
      if found.last() is some(last) and last.building == building and last.other == other.feature {
        found[found.size - 1].gap = min(last.gap, gap)
      } else {
        found.push(NarrowGap { building, other: other.feature, gap })
      }
    }
  }

  found
}
