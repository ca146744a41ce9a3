import ./geometry { max_coordinate }
import ./shapes { points_at }

fn gap(a: [(Int, Int)], b: [(Int, Int)], most: Width = 20_000) -> Width {
  found = gap_between(points_at(a), points_at(b), most)
  expect gap_between(points_at(b), points_at(a), most) == found
  found
}

const house: List<(Int, Int)> = [(0, 0), (6000, 0), (6400, 4000), (0, 4000)]

test "a gap is rounded down, and is never more than was asked about" {
  shed = [(6700, -2500), (9700, -2500), (9700, 500), (6700, 500)]
  expect gap(house, shed) == 646 and gap(house, shed, most: 647) == 646
  expect gap(house, shed, most: 600) == 600 and gap(house, shed, most: 0) == 0
}

test "a gap may be to a wall, to a corner or from inside" {
  expect gap(house, [(3000, -70)]) == 70
  expect gap(house, [(-30, -40), (-900, -900)]) == 50
  expect gap(house, [(-900, 4025), (9000, 4025)]) == 25
  expect gap(house, [(300, 300), (900, 300), (600, 900)]) == 300
}

test "there's no gap between things that meet or cross" {
  expect gap(house, [(3000, each(0, 2000, 9000)), (3000, -900)]) == 0
  expect gap(house, house) == 0
}

test "a gap is exact on the longest side" {
  far = max_coordinate
  slope = [(-far, -far / 4 * 3), (far, far / 4 * 3)]
  expect gap(slope, [(-11_997, 15_996)]) == 19_995 and gap(slope, [(-11_996, 15_996)]) == 19_994
  expect gap(slope, [(-far, far / 2)]) == 20_000
}

// On this grid, the nearest places on two sides are a whole number of 120ths along them.
const parts = 120

fn samples(of: Side) -> List<(Int, Int)> {
  List.filled_by(
    parts + 1,
    i => ((parts - i) * of.from.x + i * of.to.x, (parts - i) * of.from.y + i * of.to.y),
  )
}

type Cell = Int where 0 <= it <= 2

test "sides on a small grid are as far apart as their nearest places" (cells: [Cell; 8]) {
  ends = List.filled_by(4, i => Point { x: 100 * cells[2 * i], y: 100 * cells[2 * i + 1] })
  (a, b) = (Side { from: ends[0], to: ends[1] }, Side { from: ends[2], to: ends[3] })
  var least = Int.max_value()
  others = samples(b)
  for (x, y) in samples(a) {
    for (u, v) in others { least = min(least, (x - u) * (x - u) + (y - v) * (y - v)) }
  }

  expect gap_between(ends[..2], ends[2..], 20_000) == least.isqrt() / parts
}
