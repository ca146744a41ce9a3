import ./angles { meant_square, turns_of }
import ./geometry { sides_of }
import ./shapes { points_at }

fn families_at(places: [(Int, Int)]) -> List<Family> {
  outline = points_at(places)
  walls = sides_of(outline).map(side => side.vector())
  families_of(walls, meant_square(turns_of(outline), 10.0), 10.0)
}

fn Family.is_at(self, degrees: F64) -> Bool {
  off_axis(@direction, unit_at(degrees.to_radians())) < 0.5
}

test "a tilted house has one direction" {
  families = families_at([(0, 0), (8000, 6050), (5040, 10_000), (-3000, 3960)])
  expect families.size == 1 and families[0].walls == [0, 1, 2, 3] and families[0].is_at(37.0)
}

test "long walls count for more than short ones" {
  expect families_at([(0, 0), (40_000, 0), (40_100, 1000), (100, 1000)])[0].is_at(0.0)
}

test "walls on either side of 45 degrees agree" {
  expect families_at([(0, 0), (5050, 4950), (-50, 9950), (-5000, 4900)])[0].is_at(45.0)
}

test "cut corners are left out, and the walls between them share a direction" {
  families = families_at([(0, 0), (5000, 90), (6000, 1000), (6000, 6000), (1000, 6000), (0, 5000)])
  expect families.map(family => family.walls.sorted()) == [[0, 2, 3, 5]]
}

test "a slanted wing has a direction of its own" {
  families =
    families_at([(0, 0), (10_000, 0), (14_000, 3000), (11_600, 6200), (8667, 4000), (0, 4000)])

  expect families.map(family => family.walls) == [[4, 5, 0], [1, 2, 3]]
  expect families[0].is_at(0.0) and families[1].is_at(36.9)
}

test "a building with no square corner has no direction" {
  expect families_at([(0, 0), (6000, 0), (7500, 4000), (1500, 4000)]).is_empty()
}

test "a wall that has drifted away from its run is left out only at an odd corner" {
  walls = [(0.0, 20.0), (90.0, 20.0), (189.0, 1.0), (288.0, 1.0)].map(
    ((degrees, length)) => unit_at(degrees.to_radians()) * length
  )
  expect families_of(walls, [false, true, true, true], 10.0)[0].walls == [0, 1, 2]
  expect families_of(walls, [true; 4], 10.0)[0].walls == [0, 1, 2, 3]
}
