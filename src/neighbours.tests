import ./geometry { Vector }
import ./shapes { points_at }

// A house whose north wall dips to point 3.
const house: List<Point> = points_at([(0, 0), (100, 0), (100, 100), (50, 90), (0, 100)])
const ring: Ring = [0, 1, 2, 3, 4]

fn with_no_gaps(buildings: [Ring], paths: [List<Size>], points: [Point]) -> Neighbours {
  Neighbours.new(buildings, paths, points, 0, paths.map(_ => 0))
}

// Moves the dip north, and returns what the house runs into. The other points are from 5 on.
fn hit(
  north: F64,
  others: [(Int, Int)],
  buildings: [Ring] = [],
  paths: [List<Size>] = [],
) -> Feature? {
  points = house + points_at(others)
  var layout = Layout.new(points, List.filled(points.size, false), 500)
  layout.place(3, Vector { x: 0.0, y: north })
  var neighbours = with_no_gaps([ring] + buildings, paths, points)
  neighbours.find_crossing([ring], layout)
}

test "a wall may come within a millimetre of a path, but not touch or cross it" {
  path = [(-900, 900), (-20, 120), (120, 120)]
  expect hit(29.0, path, paths: [[5, 6, 7]]) is none
  expect hit(each(30.0, 31.0), path, paths: [[], [5, 6, 7]]) == some(:path(1))
}

test "a wall may not cross a building, or swallow one" {
  shed = [(48, 110), (52, 110), (50, 114)]
  expect hit(15.0, shed, buildings: [[5, 6, 7]]) is none
  expect hit(each(23.0, 80.0), shed, buildings: [[5, 6, 7]]) == some(:building(1))
}

test "a wall may not swallow a short path" {
  expect hit(80.0, [(48, 110), (52, 110)], paths: [each([5, 6], [5])]) == some(:path(0))
}

test "a wall may not pass over a path or a wall that joins two of its corners" {
  expect hit(9.0, [], paths: [[2, 4]]) is none
  expect hit(11.0, [], paths: [[2, 4]]) == some(:path(0))
  expect hit(11.0, [(50, 300)], buildings: [[2, 5, 4]]) == some(:building(1))
}

test "a building may not cross itself" {
  expect hit(-89.0, []) is none
  expect hit(-91.0, []) == some(:building(0))
}

test "a crossing that was traced doesn't count" {
  expect hit(20.0, [(30, -50), (30, 200)], paths: [[5, 6]]) is none
}

test "a neighbour is found where it has moved to" {
  points = house + points_at([(0, 400), (50, 300), (100, 400)])
  shed: Ring = [5, 6, 7]
  var layout = Layout.new(points, List.filled(points.size, false), 500)
  var neighbours = with_no_gaps([ring, shed], [], points)
  layout.place(6, Vector { x: 0.0, y: -195.0 })
  expect neighbours.find_crossing([shed], layout) is none
  layout.place(3, Vector { x: 0.0, y: 20.0 })
  expect neighbours.find_crossing([ring], layout) == some(:building(1))
}

// Returns the sites that are held for lying along something, in order.
fn held(places: [(Int, Int)], buildings: [Ring], paths: [List<Size>] = []) -> List<Size> {
  points = points_at(places)
  Set.of(with_no_gaps(buildings, paths, points).ends_of_unjoined_walls(points)).keys().sorted()
}

test "a wall is held by a path on any side of it, from 2 mm away but not from 3" {
  (gap, quarters) = (each(2, 3), each(0..4))
  var places: List<(Int, Int)> = [(0, 0), (100, 0), (50, 80), (-40, -gap), (140, -gap)]
  for _ in 0..quarters { places = places.map(((x, y)) => (-y, x)) }
  expect held(places, [[0, 1, 2]], paths: [[3, 4]]) == if gap == 2 { [0, 1] } else { [] }
}

test "walls with the same two ends aren't held" {
  places = [(0, 0), (100, 7), (50, 80), (50, -80)]
  expect held(places, [[0, 1, 2], each([0, 1, 3], [1, 0, 3])]).is_empty()
}

test "walls that are exactly in line are held, however little they overlap" {
  places = [(0, 0), (100, 0), (50, 80), (99, 0), (200, 0), (150, -80)]
  expect held(places, [[0, 1, 2], [3, 4, 5]]) == [0, 1, 3, 4]
}

test "a building's own walls hold each other only if they're exactly in line" {
  // A slit runs into the north wall, down from point 3 and back up to point 5.
  gap = each(0, 1)
  places = [(0, 0), (100, 0), (100, 100), (50, 100), (50, 40), (50 - gap, 90), (0, 90)]
  expect held(places, [[0, 1, 2, 3, 4, 5, 6]]) == if gap == 0 { [3, 4, 5] } else { [] }
}

// Returns the sites that are held for a touch, in order.
fn touching(places: [(Int, Int)], buildings: [Ring], paths: [List<Size>] = []) -> List<Size> {
  points = points_at(places)
  Set.of(with_no_gaps(buildings, paths, points).sites_of_touches(points)).keys().sorted()
}

test "a point touches a side from 2 mm away but not from 3, on either hand and facing any way" {
  (gap, quarters) = (each(-3..=3), each(0..4))
  var places: List<(Int, Int)> = [(0, 0), (100, 0), (50, 80), (40, -gap), (0, -70), (90, -70)]
  for _ in 0..quarters { places = places.map(((x, y)) => (-y, x)) }
  expected: List<Size> = if gap.abs() <= 2 { [0, 1, 3] } else { [] }
  expect touching(places, [[0, 1, 2], [3, 4, 5]]) == expected
  expect touching(places, [[0, 1, 2]], paths: [each([4, 3], [4, 3, 5], [3])]) == expected
  expect touching(places, [[3, 4, 5]], paths: [[2, 0, 1]]) == expected
}

test "a corner that's shared isn't a touch, but one that's a millimetre off is" {
  places = [(0, 0), (100, 0), (50, 80), (101, 0), (200, -10), (150, -80)]
  expect touching(places, [[0, 1, 2], [1, 4, 5]]).is_empty()
  expect touching(places, [[0, 1, 2], [3, 4, 5]]) == [0, 1, 2, 3, 4, 5]
}

test "a corner doesn't touch its own building's wall, unless that's a neighbour's too" {
  places = [(0, 0), (100, 0), (100, 100), (50, 1), (0, 100), (50, -80)]
  expect touching(places, [ring]).is_empty()
  expect touching(places, [ring, [0, 1, 5]]) == [0, 1, 3]
}

test "a path has no side from its last point back to its first" {
  places = [(0, 0), (100, 0), (50, 80), (40, 0), (0, -70), (90, -70)]
  expect touching(places, [[3, 4, 5]], paths: [[0, 2, 1]]).is_empty()
}

// Moves the dip north toward a post, and returns whether the house has come too close to it.
fn is_too_close(north: F64, wanted: Width) -> Bool {
  points = house + points_at([(50, 300)])
  var layout = Layout.new(points, List.filled(points.size, false), 500)
  layout.place(3, Vector { x: 0.0, y: north })
  not Neighbours.new([ring], [[5]], points, 0, [wanted]).too_close([ring], layout).is_empty()
}

// As traced, the walls beside the dip are 205.9 mm from the post.
test is_too_close {
  110.0, 100 => false
  111.0, 100 => true
  3.0, 900   => false
  4.0, 900   => true
  209.0, 0   => false
}
