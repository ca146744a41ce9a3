import ./angles { off_square, turn }
import ./fences { rounding_margin }

const east = Vector { x: 1.0, y: 0.0 }

// Two houses side by side, which share the wall from point 1 to point 2.
const traced: [Vector; 6] = [
  Vector { x: 40.0, y: -90.0 },
  Vector { x: 5000.0, y: 70.0 },
  Vector { x: 5130.0, y: 4000.0 },
  Vector { x: -60.0, y: 4110.0 },
  Vector { x: 9000.0, y: -120.0 },
  Vector { x: 8900.0, y: 3950.0 },
]

const west_house = [0, 1, 2, 3]
const east_house = [1, 4, 5, 2]

fn wall(from: Size, to: Size) -> Wall { Wall { from, to, traced: traced[to] - traced[from] } }

fn house(corners: [Int]) -> Alignment {
  walls = List.filled_by(4, i => wall(corners[i], corners[(i + 1) % 4]))
  Alignment { direction: east, walls }
}

fn solve_houses(reach: [F64]) -> List<Vector> {
  solve(Puzzle { reach, alignments: [house(west_house), house(east_house)], odd_walls: [] })
}

fn worst_corner(shifts: [Vector]) -> F64 {
  var worst = 0.0
  for corners in [west_house, east_house] {
    walls = house(corners).walls.map(wall => wall.shifted(shifts))
    for i in 0..4 {
      worst = max(worst, off_square(turn(walls[i], walls[(i + 1) % 4])))
    }
  }

  worst
}

test "attached houses are squared together, without drifting" {
  shifts = solve_houses([500.0; 6])
  expect worst_corner(shifts) < 0.01
  expect shifts.all(shift => shift.length() < 150.0)
  expect shifts.sum(shift => shift.x).abs() < 10.0 and shifts.sum(shift => shift.y).abs() < 10.0
}

test "houses turn to suit a wall that can't move" {
  shifts = solve_houses([0.0, 0.0, 900.0, 900.0, 900.0, 900.0])
  expect shifts[0] == Vector.zero() and shifts[1] == Vector.zero()
  expect worst_corner(shifts) < 0.03
}

test "with too little reach, the houses get squarer but not square" {
  shifts = solve_houses([30.0; 6])
  expect shifts.all(shift => shift.length() < 30.001)
  expect 0.5 < worst_corner(shifts) < worst_corner([Vector.zero(); 6]) - 1.0
}

test "between walls that are held askew, a taut wall is turned and doesn't slide" {
  alignments: List<Alignment> = [house(west_house), house(east_house)]
  slack = Puzzle { reach: [0.0, 500.0, 500.0, 0.0, 0.0, 0.0], alignments, odd_walls: [] }
  (slid, turned) = (solve(slack), solve(Puzzle { ..slack, is_taut: true }))
  expect (slid[1].x + slid[2].x).abs() / 2.0 > 250.0
  expect (turned[1].x + turned[2].x).abs() / 2.0 < 100.0
  expect worst_corner(turned).is_near(worst_corner(slid), 0.2)
}

test "an odd wall keeps its heading" {
  slant = wall(2, 0)
  corner = Alignment { direction: east, walls: [wall(0, 1), wall(1, 2)] }
  shifts = solve(Puzzle { reach: [500.0; 6], alignments: [corner], odd_walls: [slant] })
  expect off_square(turn(wall(0, 1).shifted(shifts), wall(1, 2).shifted(shifts))) < 0.01
  expect turn(slant.traced, slant.shifted(shifts)).abs() < 0.01
}

// The number of a point that can't move, which stands for whatever is beside the houses.
const ground = 6

// Keeps the east wall, from point 4 to point 5, this far from a post.
fn post_at(x: F64, y: F64, gap: F64) -> Fence {
  offset = Vector { x, y } - traced[4]
  Fence { corner: ground, from: 4, to: 5, offset, span: wall(4, 5).traced, gap }
}

fn solve_behind(fence: Fence, reach: [F64]) -> List<Vector> {
  alignments: List<Alignment> = [house(west_house), house(east_house)]
  solve(Puzzle { reach: reach + [0.0], alignments, odd_walls: [], fences: [fence] })
}

// Returns how far a fence's corner is to the right of its side.
fn Fence.room(self, shifts: [Vector]) -> F64 {
  span = @span + shifts[@to] - shifts[@from]
  (@offset + shifts[@corner] - shifts[@from]).cross(span) / span.length()
}

test "a fence that isn't reached changes nothing" {
  expect solve_behind(post_at(9500.0, 3500.0, 300.0), [500.0; 6])[..6] == solve_houses([500.0; 6])
}

test "a wall is squared as near to a post as it may be, and doesn't pass it" {
  (x, gap) = each((9220.0, 300.0), (8916.0, 3.0))
  fence = post_at(x, 3500.0, gap)
  expect fence.room(solve_houses([500.0; 6]) + [Vector.zero()]) < gap - 20.0

  shifts = solve_behind(fence, [500.0; 6])
  expect worst_corner(shifts) < 0.01 and fence.room(shifts).is_near(gap + rounding_margin, 0.01)
}

test "a fence between two points that move parts them both" {
  // This keeps the west wall's north end from the shared wall.
  offset = traced[3] - traced[2]
  fence = Fence { corner: 3, from: 2, to: 1, offset, span: wall(2, 1).traced, gap: 5180.0 }
  (free, shifts) = (solve_houses([500.0; 6]), solve_behind(fence, [500.0; 6]))
  expect worst_corner(shifts) < 0.01
  expect fence.room(shifts).is_near(5180.0 + 2.0 * rounding_margin, 0.01)
  expect shifts[3].x < free[3].x - 30.0 and shifts[2].x > free[2].x + 30.0
}

test "where houses can't be both square and behind a fence, the fence wins" {
  fence = post_at(9220.0, 3500.0, 300.0)
  shifts = solve_behind(fence, [0.0, 0.0, 500.0, 500.0, 0.0, 500.0])
  expect worst_corner(shifts) > 0.1 and fence.room(shifts) >= 300.0
}
