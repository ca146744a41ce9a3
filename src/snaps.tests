import ./shapes { points_at }

// Returns the sites that are held, in order.
fn held(places: [(Int, Int)], buildings: [Ring], paths: [List<Size>] = []) -> List<Size> {
  points = points_at(places)
  neighbours = Neighbours.new(buildings, paths, points, 0, paths.map(_ => 0))
  Set.of(snapped_sites(neighbours, points)).keys().sorted()
}

// Returns just those that are held for lying along something, since such walls also touch.
fn wall_ends(places: [(Int, Int)], buildings: [Ring], paths: [List<Size>] = []) -> List<Size> {
  points = points_at(places)
  shapes = Neighbours.new(buildings, paths, points, 0, paths.map(_ => 0)).shapes
  var ends = List<Size>()
  for building in shapes[..buildings.size] {
    for other in shapes { add_unjoined_ends(edit ends, building, other, points) }
  }

  expect ends.all(end => held(places, buildings, paths).has(end))
  Set.of(ends).keys().sorted()
}

test "a wall is held by a path on any side of it, from 2 mm away but not from 3" {
  (gap, quarters) = (each(2, 3), each(0..4))
  var places: List<(Int, Int)> = [(0, 0), (100, 0), (50, 80), (-40, -gap), (140, -gap)]
  for _ in 0..quarters { places = places.map(((x, y)) => (-y, x)) }
  expect wall_ends(places, [[0, 1, 2]], paths: [[3, 4]]) == if gap == 2 { [0, 1] } else { [] }
}

test "walls with the same two ends aren't held" {
  places = [(0, 0), (100, 7), (50, 80), (50, -80)]
  expect wall_ends(places, [[0, 1, 2], each([0, 1, 3], [1, 0, 3])]).is_empty()
}

test "walls that are exactly in line are held, however little they overlap" {
  places = [(0, 0), (100, 0), (50, 80), (99, 0), (200, 0), (150, -80)]
  expect wall_ends(places, [[0, 1, 2], [3, 4, 5]]) == [0, 1, 3, 4]
}

test "a building's own walls hold each other only if they're exactly in line" {
  // A slit runs into the north wall, down from point 3 and back up to point 5.
  gap = each(0, 1)
  places = [(0, 0), (100, 0), (100, 100), (50, 100), (50, 40), (50 - gap, 90), (0, 90)]
  expect wall_ends(places, [[0, 1, 2, 3, 4, 5, 6]]) == if gap == 0 { [3, 4, 5] } else { [] }
}

test "a point touches a side from 2 mm away but not from 3, on either hand and facing any way" {
  (gap, quarters) = (each(-3..=3), each(0..4))
  var places: List<(Int, Int)> = [(0, 0), (100, 0), (50, 80), (40, -gap), (0, -70), (90, -70)]
  for _ in 0..quarters { places = places.map(((x, y)) => (-y, x)) }
  expected: List<Size> = if gap.abs() <= 2 { [0, 1, 3] } else { [] }
  expect held(places, [[0, 1, 2], [3, 4, 5]]) == expected
  expect held(places, [[0, 1, 2]], paths: [each([4, 3], [4, 3, 5], [3])]) == expected
  expect held(places, [[3, 4, 5]], paths: [[2, 0, 1]]) == expected
}

test "a corner that's shared isn't a touch, but one that's a millimetre off is" {
  places = [(0, 0), (100, 0), (50, 80), (101, 0), (200, -10), (150, -80)]
  expect held(places, [[0, 1, 2], [1, 4, 5]]).is_empty()
  expect held(places, [[0, 1, 2], [3, 4, 5]]) == [0, 1, 2, 3, 4, 5]
}

test "a corner doesn't touch its own building's wall, unless that's a neighbour's too" {
  places = [(0, 0), (100, 0), (100, 100), (50, 1), (0, 100), (50, -80)]
  ring: Ring = [0, 1, 2, 3, 4]
  expect held(places, [ring]).is_empty()
  expect held(places, [ring, [0, 1, 5]]) == [0, 1, 3]
}

test "a path has no side from its last point back to its first" {
  places = [(0, 0), (100, 0), (50, 80), (40, 0), (0, -70), (90, -70)]
  expect held(places, [[3, 4, 5]], paths: [[0, 2, 1]]).is_empty()
}
