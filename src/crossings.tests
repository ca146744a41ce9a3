import ./geometry { Vector }
import ./shapes { all_of, dipped_house, points_at }

const ring: Ring = all_of(dipped_house)

fn with_no_gaps(buildings: [Ring], paths: [List<Size>], points: [Point]) -> Neighbours {
  Neighbours.new(buildings, paths, points, 0, paths.map(_ => 0))
}

// Moves the dip north, and returns what the house runs into. The other points are from 5 on.
fn hit(
  north: F64,
  others: [(Int, Int)],
  buildings: [Ring] = [],
  paths: [List<Size>] = [],
) -> Feature? {
  points = dipped_house + points_at(others)
  var layout = Layout.new(points, List.filled(points.size, false), 500)
  layout.place(3, Vector { x: 0.0, y: north })
  var neighbours = with_no_gaps([ring] + buildings, paths, points)
  neighbours.note_moves(ring, layout)
  find_crossing(ring, neighbours, layout)
}

test "a wall may come within a millimetre of a path, but not touch or cross it" {
  path = [(-900, 900), (-20, 120), (120, 120)]
  expect hit(29.0, path, paths: [[5, 6, 7]]) is none
  expect hit(each(30.0, 31.0), path, paths: [[], [5, 6, 7]]) == some(:path(1))
}

test "a wall may not cross a building, or swallow one" {
  shed = [(48, 110), (52, 110), (50, 114)]
  expect hit(15.0, shed, buildings: [[5, 6, 7]]) is none
  expect hit(each(23.0, 80.0), shed, buildings: [[5, 6, 7]]) == some(:building(1))
}

test "a wall may not swallow a short path" {
  expect hit(80.0, [(48, 110), (52, 110)], paths: [each([5, 6], [5])]) == some(:path(0))
}

test "a wall may not pass over a path or a wall that joins two of its corners" {
  expect hit(9.0, [], paths: [[2, 4]]) is none
  expect hit(11.0, [], paths: [[2, 4]]) == some(:path(0))
  expect hit(11.0, [(50, 300)], buildings: [[2, 5, 4]]) == some(:building(1))
}

test "a building may not cross itself" {
  expect hit(-89.0, []) is none
  expect hit(-91.0, []) == some(:building(0))
}

test "a crossing that was traced doesn't count" {
  expect hit(20.0, [(30, -50), (30, 200)], paths: [[5, 6]]) is none
}

test "a neighbour is found where it has moved to" {
  points = dipped_house + points_at([(0, 400), (50, 300), (100, 400)])
  shed: Ring = [5, 6, 7]
  var layout = Layout.new(points, List.filled(points.size, false), 500)
  var neighbours = with_no_gaps([ring, shed], [], points)
  layout.place(6, Vector { x: 0.0, y: -195.0 })
  neighbours.note_moves(shed, layout)
  expect find_crossing(shed, neighbours, layout) is none
  layout.place(3, Vector { x: 0.0, y: 20.0 })
  neighbours.note_moves(ring, layout)
  expect find_crossing(ring, neighbours, layout) == some(:building(1))
}
