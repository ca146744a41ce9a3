import ./shapes { points_at }

test "an index past the point array is refused, with its owner" {
  features = Features { buildings: [[0, 1, 2], [1, 2, 3]], paths: [[4, 0]], pinned: [5] }
  expect features.check(3) fails UnknownPoint { point: 3, feature: some(:building(1)) }
  expect features.check(4) fails UnknownPoint { point: 4, feature: some(:path(0)) }
  expect features.check(5) fails UnknownPoint { point: 5, feature: none }
  expect features.check(6) succeeds
}

test "a path wants half of its largest width, or else of the clearance, rounded up" {
  given = [(0, 200), (2, 0), (0, 801), (0, 300)]
  widths = given.map(((path, width)) => PathWidth { path, width })
  features = Features { buildings: [], paths: [[], [], []], widths }
  expect features.gaps_for_paths(601) == [401, 301, 0]
}

test "points at one place have one site" {
  expect sites_of(points_at([(1, 2), (2, 1), (1, 2), (2, 1), (0, 0)])) == [0, 1, 0, 1, 4]
}

test "a ring drops a closing point and a doubled one" {
  site_of: List<Size> = [0, 1, 2, 1]
  expect ring_of([0, 1, 2, 0], site_of) == [0, 1, 2]
  expect ring_of([0, 1, 3, 2], site_of) == [0, 1, 2]
  expect ring_of([1, 3], site_of) == [1]
  expect ring_of([], site_of).is_empty()
}

test "buildings are grouped through their neighbours, even by one corner" {
  rings: List<Ring> = [[0, 1, 2], [3, 4, 5], [6, 7, 8], [], [1, 2, 9, 6]]
  expect groups_of(rings, [true; 5]) == [[0, 2, 4], [1], [3]]
  expect groups_of(rings, [true, true, true, true, false]) == [[0], [1], [2], [3]]
}

// Returns a building and all that can be reached from it through shared sites, in order.
fn reached_from(start: Size, rings: [Ring]) -> List<Size> {
  var reached: List<Size> = [start]
  for _ in rings {
    sites = reached.flat_map(building => rings[building])
    for building, ring in rings {
      if ring.any(site => sites.has(site)) { reached.push_unique(building) }
    }
  }

  reached.sorted()
}

type FewSites = Size where it < 24

test "a group has just the buildings that a plain search reaches" (outlines: List<[FewSites; 2]>) {
  rings: List<Ring> = outlines.first_items(12).map(sites => [sites[0], sites[1]])
  var expected = List<List<Size>>()
  for building in 0..rings.size { expected.push_unique(reached_from(building, rings)) }
  expect groups_of(rings, rings.map(_ => true)) == expected
}
