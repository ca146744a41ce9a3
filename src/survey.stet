// Checks what the editor passed, and works out which buildings are attached.

import graph { UnionFind }
import ./gaps { Width }
import ./geometry { Point }

// What's on the map. A point is given by its index in the point array.
pub data Features {
  // Each building's outline, in either direction. The first point may be repeated at the end.
  buildings: List<List<Size>>,
  // Each path's points, in order. They never move.
  paths: List<List<Size>> = [],
  // Other points that must not move.
  pinned: List<Size> = [],
  // How wide some of the paths' lanes are. If a path has several widths, the largest counts.
  widths: List<PathWidth> = [],
  // The buildings to square, by their indexes in `buildings`. The others stay as they were traced.
  // With no selection, every building is squared.
  selection: List<Size>? = none,
}

// The width of the lane that a path runs down the middle of. `path` is its index in `paths`.
pub data PathWidth { path: Size, width: Width }

// A building or a path, by its index.
pub type Feature = building(Size) | path(Size)

// An index that's past the end of the point array, and the feature that has it. If there's no
// feature, it's one of the pinned points.
pub data UnknownPoint { point: Size, feature: Feature? }

UnknownPoint is Shown {
  fn text(self) -> Text {
    owner = match @feature {
      some(:building(index)) => "building {index}"
      some(:path(index)) => "path {index}"
      none => "the pinned list"
    }

    "{owner} has point {@point}, which isn't in the point array"
  }
}

// A path that was given a width, but is past the end of the list of paths.
pub data UnknownPath { path: Size }

UnknownPath is Shown {
  fn text(self) -> Text { "path {@path} has a width, but isn't in the list of paths" }
}

// A building that was selected, but is past the end of the list of buildings.
pub data UnknownBuilding { building: Size }

UnknownBuilding is Shown {
  fn text(self) -> Text {
    "building {@building} is selected, but isn't in the list of buildings"
  }
}

pub spec fn Features.fit(self, point_count: Int) -> Bool {
  (every outline in @buildings {
    every point in outline { point < point_count }
  })
    and (every path in @paths {
      every point in path { point < point_count }
    })
    and (every point in @pinned { point < point_count })
}

pub fn Features.check(self, point_count: Size) fails UnknownPoint {
  claim succeeds == @fit(point_count)

  for index, outline in @buildings { check_points(outline, point_count, Feature.building(index)) }
  for index, path in @paths { check_points(path, point_count, Feature.path(index)) }
  check_points(@pinned, point_count, none)
}

fn check_points(points: [Size], point_count: Size, feature: Feature?) fails UnknownPoint {
  claim succeeds == every point in points { point < point_count }

  for point in points {
    if point >= point_count { fail UnknownPoint { point, feature } }
  }
}

pub spec fn Features.has_its_paths(self) -> Bool {
  every given in @widths { given.path < @paths.size }
}

// Says that a path asks for at least this gap, which is half of a width, rounded up.
pub spec fn Features.asks_for(self, gap: Int, path: Int, clearance: Int) -> Bool {
  if any given in @widths { given.path == path } {
    any given in @widths { given.path == path and 2 * gap <= given.width + 1 }
  } else {
    2 * gap <= clearance + 1
  }
}

// Returns the gap that each path wants, which is half of its width or else of the clearance.
pub fn Features.gaps_for_paths(self, clearance: Width) -> List<Width> fails UnknownPath {
  claim succeeds == @has_its_paths()
  claim if succeeds {
    result.size == @paths.size and every path, wanted in result {
      every gap: Width { @asks_for(gap, path, clearance) == (gap <= wanted) }
    }
  }

  var widest = List<Width?>.filled(@paths.size, none)
  for done, PathWidth { path, width } in @widths {
    invariant widest.size == @paths.size and every i in 0..done {
      @widths[i].path < @paths.size
        and widest[@widths[i].path] is some(most)
        and @widths[i].width <= most
    }

    invariant every index, found in widest {
      if found is some(most) {
        any i in 0..done { @widths[i].path == index and @widths[i].width == most }
      }
    }

    if path >= @paths.size { fail UnknownPath { path } }
    widest[path] = max(width, widest[path] else 0)
  }

  widest.map(width => (width else clearance).ceil_div(2))
}

pub spec fn Features.selects(self, building: Int) -> Bool {
  selection = @selection else return true
  any selected in selection { selected == building }
}

// Returns the first number in the selection that isn't a building's.
pub spec fn Features.first_unknown_building(self) -> Size? {
  (try @selection).first_where(building => building >= @buildings.size)
}

// Returns whether each building is to be squared.
pub fn Features.selected_buildings(self) -> List<Bool> fails UnknownBuilding {
  claim if @first_unknown_building() is some(first) {
    fails UnknownBuilding { building } and building == first
  } else {
    succeeds
  }

  claim if succeeds {
    result.size == @buildings.size
      and every building, is_selected in result { is_selected == @selects(building) }
  }

  selection = @selection else return List.filled(@buildings.size, true)
  var is_selected = List.filled(@buildings.size, false)
  for building in selection {
    if building >= @buildings.size { fail UnknownBuilding { building } }
    is_selected[building] = true
  }

  is_selected
}

// Returns each point's *site*, which is the first point at the same place. The other modules work
// on sites, so a wall is shared even if each of its houses has its own points for it.
pub fn sites_of(points: [Point]) -> List<Size> {
  claim are_sites(result, points)

  var first_at = Map<Point, Size>(), sites = List<Size>()
  for i, point in points {
    invariant sites.size == i
    invariant every place, site in first_at { site < i and points[site] == place }
    invariant every j in 0..i { first_at.get(points[j]) == sites[j] }

    if not first_at.has(point) { first_at[point] = i }
    sites.push(first_at.get(point) else panic("it was just added"))
  }

  sites
}

// Says that each point's site is at its place, and that no place has two sites.
pub spec fn are_sites(site_of: [Size], points: [Point]) -> Bool {
  site_of.size == points.size
    and (every i in 0..points.size { site_of[i] < points.size and points[site_of[i]] == points[i] })
    and (every i in 0..points.size {
      every j in 0..points.size {
        if points[i] == points[j] { site_of[i] == site_of[j] }
      }
    })
}

// The sites around a building, with none repeated in a row.
pub type Ring = List<Size>

pub fn ring_of(outline: [Size], site_of: [Size]) -> Ring {
  claim result == without_repeats(outline.map(point => site_of[point]))
  claim every point in outline { result.has(site_of[point]) }
  claim every site in result {
    any point in outline { site_of[point] == site }
  }

  var ring = outline.map(point => site_of[point])
  ring.dedup()
  if ring.size > 1 and ring[0] == ring[ring.size - 1] { ring.truncate(ring.size - 1) }
  ring
}

// Returns a loop's items with none repeated in a row, even from the last to the first.
pub spec fn without_repeats<T: Exact>(items: [T]) -> [T] {
  kept = items.deduped()
  if kept.size > 1 and kept[0] == kept[kept.size - 1] { kept[..kept.size - 1] } else { kept }
}

pub fn outline_at(ring: [Size], points: [Point]) -> List<Point> {
  claim result == places(ring, points)

  ring.map(site => points[site])
}

// This is `outline_at` for claims. It has a value even if a site is out of range.
pub spec fn places(ring: [Size], points: [Point]) -> [Point] {
  ring.map(site => points.get(site) else Point { x: 0, y: 0 })
}

pub spec fn are_attached(a: Ring, b: Ring) -> Bool {
  any site in a { b.has(site) }
}

// Says that the groups have only selected buildings. Each of those is in just one, along with every
// other that's attached to it.
pub spec fn is_grouping(groups: [List<Size>], rings: [Ring], is_selected: [Bool]) -> Bool {
  is_selected.size == rings.size
    and (every group in groups {
      every building in group { building < rings.size and is_selected[building] }
    })
    and (every building in 0..rings.size {
      not is_selected[building] or any group in groups {
        any member in group { member == building }
      }
    })
    and (every i, group in groups {
      every j, other in groups {
        every a in group {
          every b in other {
            if a == b or are_attached(rings[a], rings[b]) { i == j }
          }
        }
      }
    })
}

// Returns the selected buildings, in groups of those that are joined by their own sites. The
// groups, and the buildings in each, are in the editor's order.
pub fn groups_of(rings: [Ring], is_selected: [Bool]) -> List<List<Size>> {
  require is_selected.size == rings.size

  claim is_grouping(result, rings, is_selected)

  labels = labels_of(rings, is_selected)
  var groups = Map<Size, List<Size>>()
  for building, label in labels {
    invariant every key, group in groups {
      every member in group {
        member < building and is_selected[member] and labels[member] == key
      }
    }

    invariant every done in 0..building {
      not is_selected[done]
        or (groups.get(labels[done]) is some(group) and any member in group { member == done })
    }

    if is_selected[building] { groups.get_or_insert(label, []).push(building) }
  }

  groups.values()
}

// Returns the first building in each selected building's group.
fn labels_of(rings: [Ring], is_selected: [Bool]) -> List<Size> {
  require is_selected.size == rings.size

  claim result.size == rings.size
  claim every a, ring in rings {
    every b, other in rings {
      if is_selected[a] and is_selected[b] and are_attached(ring, other) { result[a] == result[b] }
    }
  }

  var attached = UnionFind.new(), first_building_at = Map<Size, Size>()
  for building, ring in rings {
    if not is_selected[building] { continue }

    for i, site in ring {
      invariant every done in 0..building {
        not is_selected[done] or is_linked(done, rings[done], first_building_at, attached)
      }

      invariant is_linked(building, ring[..i], first_building_at, attached)

      _ = attached.union(building, first_building_at.get_or_insert(site, building))
    }
  }

  attached.labels(rings.size)
}

// Says that a building is in one set with the first building at each of these sites.
spec fn is_linked(
  building: Int,
  sites: [Size],
  first_building_at: Map<Size, Size>,
  attached: UnionFind,
) -> Bool {
  every site in sites {
    first_building_at.get(site) is some(first)
      and attached.smallest_in_set(first) == attached.smallest_in_set(building)
  }
}
