import ./angles { off_square }
import ./shapes { all_of, points_at, round_hut }

fn nudged(points: [Point], rings: [Ring], manner: Manner = Manner {}) -> List<Point> {
  var layout = Layout.new(points, List.filled(points.size, false), 500)
  group = Group.new(List<Size>.filled_by(rings.size, i => i), rings, points, 10.0)
  group.nudge(edit layout, Leeway.new(group, layout), manner)
  layout.now
}

fn is_square(outline: [Point]) -> Bool { turns_of(outline).all(turn => off_square(turn) < 0.05) }

test "an L with a kink in one wall gets square corners and a straight wall" {
  points = points_at([
    (0, 0),
    (4000, 130),
    (8050, -40),
    (7900, 3000),
    (3100, 3120),
    (2950, 7000),
    (-90, 6900),
  ])

  expect is_square(nudged(points, [all_of(points)]))
}

test "staggered houses are squared along the part of a wall that they share" {
  points = points_at([
    (0, 0),
    (5000, 80),
    (5090, 2000),
    (4970, 5000),
    (60, 5100),
    (9000, 1900),
    (9100, 7000),
    (5040, 7090),
  ])

  rings: List<Ring> = [[0, 1, 2, 3, 4], [2, 3, 7, 6, 5]]
  now = nudged(points, rings)
  expect rings.all(ring => is_square(outline_at(ring, now)))
}

test "a cut corner keeps its slant while the others are squared" {
  points = points_at([(0, 0), (6000, -50), (6100, 3000), (5000, 4000), (-80, 4100)])
  turns = turns_of(nudged(points, [all_of(points)]))
  expect [0, 1, 4].all(corner => off_square(turns[corner]) < 0.05)
  expect [2, 3].all(corner => turns[corner].is_near(turns_of(points)[corner], 2.0))
}

test "odd shapes don't move at all" {
  for points in [
    round_hut(40, 3000.0),
    points_at([(0, 0), (6000, 0), (7500, 4000), (1500, 4000)]),
    points_at([(0, 0), (6000, 100), (2800, 5000)]),
  ] {
    expect nudged(points, [all_of(points)]) == points
  }
}

test "three nearly square corners don't force the fourth" {
  // The corners are about 83, 84, 85 and 108 degrees.
  points = points_at([(0, 0), (4000, 0), (3685, 3000), (289, 2350)])
  traced = turns_of(points)
  expect meant_square(traced, 10.0) == [true, true, true, false]

  now = turns_of(nudged(points, [all_of(points)]))
  expect now[3].is_near(traced[3], 5.0)

  // Squaring any two of the three would spoil another corner.
  expect [0, 1, 2].count(corner => off_square(now[corner]) < 0.05) == 1
  expect [0, 1, 2].all(corner => off_square(now[corner]) <= 10.0)
}

test "squaring a house doesn't force the odd corners of the one next to it" {
  // The shared wall leans 9 degrees, and the east house's corners on it are 12 from square.
  points = points_at([(0, 0), (9000, 0), (9317, 2000), (0, 2000), (15_000, 315), (15_000, 2298)])
  east: Ring = [1, 4, 5, 2]
  now = nudged(points, [[0, 1, 2, 3], east])
  for corner in [0, 3] {
    expect turns_of(outline_at(east, now))[corner]
      .is_near(turns_of(outline_at(east, points))[corner], 5.0)
  }
}

test "a taut nudge squares a step that a plain one would turn inside out" {
  points = points_at([(0, 0), (8000, 0), (8000, 4500), (4000, 4000), (4000, 4060), (0, 3500)])
  rings: List<Ring> = [all_of(points)]
  group = Group.new([0], rings, points, 10.0)
  expect group.wobble(nudged(points, rings)).rings == [0]

  now = nudged(points, rings, Manner { is_taut: true })
  expect group.wobble(now).rings.is_empty() and 54 <= now[4].y - now[3].y <= 57
}
