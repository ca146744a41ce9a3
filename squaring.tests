// Tests `square` as an editor calls it. There's a section for each rule, with its number in
// NOTES.md. A list of points is named for what was traced, like `leaning_by_a_path`, and a Features
// for how many buildings it has, like `one_and_a_path`.

import ./src/angles { off_square, turns_of }
import ./src/gaps { gap_between }
import ./src/group { Group }
import ./src/shapes { all_of, bent_row, houses_in_a_row, points_at }
import ./src/survey { Feature, PathWidth, outline_at }
import ./src/turn { Reason }

// ---- Maps that several sections share -----------------------------------------------------------

// Two wobbly houses side by side, which share the wall from point 1 to point 2.
const terrace: List<Point> =
  points_at([(40, -90), (5000, 70), (5130, 4000), (-60, 4110), (9000, -120), (8900, 3950)])

// A wobbly house whose front wall runs east along y = 0, from point 0 to point 1.
const cottage: List<Point> = points_at([(0, 0), (6000, 0), (6100, 4000), (-100, 4400)])

// A house whose east wall leans out, so that squaring it brings point 1 some 170 mm east.
const leaning: List<Point> = points_at([(0, 0), (6000, 0), (6400, 4000), (0, 4000)])

// Where the leaning house ends up if nothing is in its way.
const leaning_squared: List<Point> = points_at([(-29, 43), (6170, -48), (6229, 3957), (30, 4048)])

const leaning_by_a_path: List<Point> = leaning + points_at([(6500, -3000), (6500, 500)])

// Returns the leaning house, and a square shed whose west wall is at `x`.
fn leaning_by_a_shed(x: Int) -> List<Point> {
  leaning + points_at([(x, -2500), (x + 3000, -2500), (x + 3000, 500), (x, 500)])
}

// Two leaning houses and a bow tie, all well apart.
const street: List<Point> = leaning
  + points_at([(20_000, 0), (26_000, 0), (26_400, 4000), (20_000, 4000)])
  + points_at([(40_000, 0), (44_000, 4000), (44_000, 0), (40_000, 4000)])

// The last point is a post that's 68 mm from the second room.
const rooms_by_a_post: List<Point> = points_at([
  (-140, -70),
  (-2260, 180),
  (-4680, 470),
  (-6900, 930),
  (-9250, 1080),
  (-760, -5710),
]) + points_at([(-3070, -5440), (-5350, -5260), (-7660, -4770), (-10_030, -4490), (-3770, 430)])

// Returns the points and outlines of four houses that each bulge into a dent in the one to the
// west. A house's dent is at its corner 2, and its bulge at its corner 5.
fn dented_row() -> (List<Point>, List<List<Size>>) {
  places = [(200, 0), (5000, 0), (4750, 6000), (5000, 12_000), (200, 12_000), (-200, 6000)]
  var points = List<Point>(), buildings = List<List<Size>>()
  for house in 0..4 {
    buildings.push(List.filled_by(places.size, corner => points.size + corner))
    points.extend(points_at(places.map(((x, y)) => (x + 5000 * house, y))))
  }

  (points, buildings)
}

const one_alone = Features { buildings: [[0, 1, 2, 3]] }
const one_and_a_path = Features { ..one_alone, paths: [[4, 5]] }
const two_joined = Features { buildings: [[0, 1, 2, 3], [1, 4, 5, 2]] }
const two_apart = Features { buildings: [[0, 1, 2, 3], [4, 5, 6, 7]] }
const three_apart = Features { buildings: [[0, 1, 2, 3], [4, 5, 6, 7], [8, 9, 10, 11]] }
const three_joined = Features { buildings: [[0, 1, 2, 3], [1, 4, 5, 2], [4, 6, 7, 5]] }

// Four rooms in a row, whose front corners come first.
const four_joined = Features { buildings: [[0, 1, 6, 5], [1, 2, 7, 6], [2, 3, 8, 7], [3, 4, 9, 8]] }
const four_and_a_post = Features { ..four_joined, paths: [[10]], selection: [0, 1, 2] }

fn one_and_a_wide_path(widths: [Width], path: Size = 0) -> Features {
  Features { ..one_and_a_path, widths: widths.map(width => PathWidth { path, width }) }
}

fn Features.selecting(self, selection: List<Size>) -> Features { Features { ..self, selection } }

const roomy = Options { clearance: 600 }

// ---- Helpers that several sections share --------------------------------------------------------

const nothing_to_do = Report { moves: [], left_alone: [], partly_squared: [], narrow_gaps: [] }

// Returns the report of a call that moves nothing, and lists just one group.
fn refusal_of(buildings: List<Size>, reason: Reason) -> Report {
  Report { ..nothing_to_do, left_alone: [LeftAlone { buildings, reason }] }
}

// Returns the report of a call that takes the points to these places, and lists nothing.
fn moving(points: [Point], places: [Point]) -> Report {
  moves = List.filled_by(points.size, i => Move { point: i, from: points[i], to: places[i] })
  Report { ..nothing_to_do, moves: moves.filter(move => move.to != move.from) }
}

const bow_tie_left_alone = LeftAlone { buildings: [2], reason: :broken_outline(2) }

fn Report.applied_to(self, points: [Point]) -> List<Point> {
  var now = copy points
  for move in @moves { now[move.point] = move.to }
  now
}

fn Report.moved(self) -> List<Size> { @moves.map(move => move.point) }

// Returns the points after this many calls, with each one's moves applied before the next.
fn after_calls(calls: Size, points: [Point], features: Features, options: Options) -> List<Point> {
  var now = copy points
  for _ in 0..calls { now = square(now, features, options).applied_to(now) }
  now
}

fn is_square(outline: [Size], points: [Point], degrees: F64 = 0.1) -> Bool {
  turns_of(outline_at(outline, points)).all(turn => off_square(turn) < degrees)
}

// A house with four corners has half the area that its diagonals span.
fn floor_area(house: [Size], points: [Point]) -> F64 {
  [a, b, c, d] = outline_at(house, points) else panic("it has four corners")
  (Side { from: a, to: c }).vector().cross((Side { from: b, to: d }).vector()).abs() / 2.0
}

// Returns the gap between the leaning house and the next building, or else the first path.
fn gap_beside(points: [Point], features: Features) -> Width {
  other = features.buildings.get(1) else features.paths[0]
  gap_between(points[..4], outline_at(other, points), 20_000)
}

// Expects just the points in `moved` to move, each selected building to end up within `degrees` of
// square, and a second call to find nothing more to do. Nothing may be listed but the narrow gaps
// between the pairs in `narrow`.
fn expect_squared(
  points: [Point],
  features: Features,
  moved: [Size],
  options: Options = Options {},
  narrow: [(Size, Feature)] = [],
  degrees: F64 = 0.1,
) {
  report = square(points, features, options)
  now = report.applied_to(points)
  expect report.moved() == moved
  for building, outline in features.buildings {
    is_selected = features.selection?.has(building) else true
    expect not is_selected or is_square(outline, now, degrees)
  }

  expect report.left_alone.is_empty() and report.partly_squared.is_empty()
  expect report.narrow_gaps.map(gap => (gap.building, gap.other)) == narrow
  expect square(now, features, options) == Report { ..report, moves: [] }
}

// Expects a map to be squared, and the gap beside the leaning house to be from `least` to 20 mm
// more. It's to be listed just if it's `narrow`.
fn expect_gives_way(
  points: [Point],
  features: Features,
  least: Width,
  narrow: Feature? = none,
  options: Options = roomy,
  moved: [Size] = [0, 1, 2, 3],
) {
  pairs: List<(Size, Feature)> = if narrow is some(other) { [(0, other)] } else { [] }
  expect_squared(points, features, moved, options, narrow: pairs)

  report = square(points, features, options)
  gap = gap_beside(report.applied_to(points), features)
  expect least <= gap <= least + 20 and report.narrow_gaps.all(listed => listed.gap == gap)
}

// ---- Arguments ----------------------------------------------------------------------------------

test "an empty map needs nothing" {
  expect square([], Features { buildings: [] }) == nothing_to_do
}

test "an index past the point array is refused" {
  points = terrace[..5]
  expect square(points, two_joined) fails UnknownPoint { point: 5, feature: some(:building(1)) }
}

test "a width for a path that doesn't exist is refused, after any unknown point" {
  features = one_and_a_wide_path([800], path: 1)
  expect square(leaning_by_a_path, features, roomy) fails UnknownPath { path: 1 }
  expect square(leaning, features, roomy) fails UnknownPoint { point: 4, .. }
}

test "the first unknown building is refused, after any unknown point or path" {
  var features = three_apart.selecting([0, 7, 3])
  expect square(street, features) fails UnknownBuilding { building: 7 }
  expect square(street, three_apart.selecting([3])) fails UnknownBuilding { building: 3 }

  features.widths.push(PathWidth { path: 0, width: 800 })
  expect square(street, features) fails UnknownPath { path: 0 }

  features.buildings[2] = [8, 9, 10, 12]
  expect square(street, features) fails UnknownPoint { point: 12, .. }
}

test "any points and options get an answer" (points: [Point; 7], options: Options) {
  features = Features { buildings: [[0, 1, 2, 3], [1, 4, 2]], paths: [[5, 6]] }
  expect square(points, features, options) succeeds
}

test "a building as large as the map is no trouble" {
  far = 100_000_000_000
  points = points_at([(-far, -far), (far, 9000 - far), (far, far), (-far, far - 3_000_000_000)])
  expect square(points, Features { buildings: [all_of(points)] }, Options { limit: far }) succeeds
}

test "an outline may run either way, and end with its first point" {
  expect square(leaning, Features { buildings: [[0, 3, 2, 1, 0]] })
    == moving(leaning, leaning_squared)
}

// ---- How square a group gets --------------------------------------------------------------------

test "attached houses are squared, and then there's nothing more to do" {
  expect_squared(terrace, two_joined, moved: all_of(terrace))
}

test "a corner wobbles only if it's off by more than 0.1° and what rounding causes" {
  // That comes to 0.136° here. Two corners are 0.129° off, and then 0.143°.
  var points = points_at([(0, 0), (6000, 0), (6009, 4000), (0, 4000)])
  expect square(points, one_alone) == nothing_to_do

  points[2].x = 6010
  squared = points_at([(-1, 1), (6004, -1), (6006, 3999), (1, 4001)])
  expect square(points, one_alone) == moving(points, squared)
}

test "a lone L is squared, though its errors add up to more than the tolerance" {
  points = each(
    points_at([(250, 0), (5350, -150), (5250, 3200), (2650, 2750), (2350, 3700), (250, 3350)]),
    points_at([(-250, -100), (7700, -150), (7450, 1900), (5300, 1450), (4950, 5450), (150, 5400)]),
  )

  expect_squared(points, Features { buildings: [all_of(points)] }, moved: all_of(points))
}

test "a staggered row is squared, though one of its steps is short" {
  points = points_at([(-17, -462), (1, 4043), (4232, -700), (4200, -61), (4005, 3866)])
    + points_at([(3997, 4018), (7714, -244), (7703, -16), (7509, 3976), (7454, 5112)])
    + points_at([(11_327, -297), (11_555, 5086)])
  buildings: List<List<Size>> = [[2, 3, 4, 1, 0], [7, 8, 5, 4, 3], [10, 11, 9, 8, 7, 6]]

  // On a step this short, a millimetre of rounding is 0.4°.
  expect_squared(points, Features { buildings }, moved: all_of(points), degrees: 0.5)
}

test "a bent row is squared in one call if the limit is ample" {
  (points, buildings) = (bent_row(16, 2.0, 3000.0, 4000.0), houses_in_a_row(16))
  expect_squared(points, Features { buildings }, all_of(points), Options { limit: 10_000 })
}

// ---- The limit (rule 1) -------------------------------------------------------------------------

test "houses that the limit keeps from being square are nudged, and listed" {
  report = square(terrace, two_joined, Options { limit: 30 })
  expect report.moved() == all_of(terrace) and report.left_alone.is_empty()
  expect report.partly_squared == [0, 1]
}

test "a house that the limit held back is finished by the next call" {
  options = Options { limit: 100 }
  expect square(leaning, one_alone, options).partly_squared == [0]
  expect_squared(after_calls(1, leaning, one_alone, options), one_alone, all_of(leaning), options)
}

test "a crooked house between square ones is finished by later calls, and doesn't bend them" {
  points = points_at(List.filled_by(8, i => (i / 2 * 3000, i % 2 * 4000 + i / 4 * 200)))
  (features, options) = (Features { buildings: houses_in_a_row(3) }, Options { limit: 20 })
  expect square(points, features, options).partly_squared == [1]
  expect square(after_calls(10, points, features, options), features, options) == nothing_to_do
}

// ---- Pins and paths (rule 2) --------------------------------------------------------------------

test "houses are squared around a pin and a door on a path" {
  points = terrace + points_at([(5000, -3000)])
  expect_squared(points, Features { ..two_joined, paths: [[6, 1]], pinned: [3] }, moved: [
    0, 2, 4, 5,
  ])
}

test "a house that's pinned askew is listed, and its neighbour is still squared" {
  report = square(terrace, Features { ..two_joined, pinned: [1, 4, 5, 2] })
  expect report.partly_squared == [1] and is_square([0, 1, 2, 3], report.applied_to(terrace))
}

test "a point that's in no outline stays, even on a corner" {
  expect square(terrace + [terrace[0]], two_joined).moved() == all_of(terrace)
}

test "a pin that's in no outline holds a corner that it's on" {
  points = leaning + [leaning[1]]
  squared = points_at([(-37, 120), (6000, 0), (6079, 3944), (41, 4064)])
  expect square(points, Features { ..one_alone, pinned: [4] }) == moving(leaning, squared)
}

test "a pin that's in no outline doesn't hold a wall that it's on" {
  points = leaning + points_at([(6020, 200)])
  expect square(points, Features { ..one_alone, pinned: [4] }) == moving(leaning, leaning_squared)
}

// ---- Shared walls (rule 3) ----------------------------------------------------------------------

// Returns two houses whose facing walls are parallel, and this many millimetres apart.
fn houses_apart(gap: Int) -> List<Point> {
  points_at([(40, -90), (5000, 0), (5000, 6000), (-60, 6110)])
    + points_at([(5000 + gap, 1000), (9000 + gap, 880), (8900 + gap, 3950), (5000 + gap, 4000)])
}

test "a wall that each house has its own points for stays shared" {
  points = terrace + [terrace[1], terrace[2]]
  features = Features { buildings: [[0, 1, 2, 3, 0], [6, 4, 5, 7, 6]] }
  now = square(points, features).applied_to(points)
  expect now[..6] == square(terrace, two_joined).applied_to(terrace)
  expect now[6] == now[1] and now[7] == now[2]
}

test "a wall that's shared without its corners stays put, and both houses are squared to it" {
  points = points_at([(40, -90), (5000, 0), (5000, 6000), (-60, 6110)])
    + points_at([(5000, 1000), (9000, 880), (8900, 3950), (5000, 4000)])
  expect_squared(points, two_apart, moved: [0, 3, 5, 6])
}

test "a wall that a path runs along stays put" {
  points = points_at([(0, 0), (5000, 0), (5130, 4000), (-60, 4110), (-900, 0), (7000, 0)])
  expect_squared(points, one_and_a_path, moved: [2, 3])
}

test "a corner that's snapped to a slanted wall stays on it, on either hand" {
  points = points_at([(0, 0), (5000, 0), (5301, 6000), (-100, 6100)])
    + points_at([(9000, -300), (9100, 4000), (each(5201, 5200), 4000)])
  expect_squared(points, Features { buildings: [[0, 1, 2, 3], [1, 4, 5, 6]] }, moved: [0, 3, 4, 5])
}

test "a shared wall doesn't part when the map is turned" {
  points = points_at([(88, -43), (3830, 3214), (-27, 7810), (-3973, 4642)])
    + points_at([(3187, 3980), (6329, 6459), (4279, 8747), (1259, 6278)])
  expect_squared(points, two_apart, moved: [0, 3, 5, 6])
}

test "houses that share a wall don't block each other when the map is turned" {
  points = points_at([(68, -71), (4698, 1710), (2646, 7348), (-2146, 5721)])
    + points_at([(4356, 2650), (8156, 3905), (7012, 6756), (3330, 5469)])
  expect_squared(points, two_apart, moved: [0, 3, 5, 6])
}

test "a wall that a slanted path runs along stays put" {
  points = points_at([(0, 0), (6000, 301), (5950, 4400), (-300, 4000), (-2000, -101), (9000, 451)])
  expect_squared(points, one_and_a_path, moved: [2, 3])
}

test "walls that are 2 mm apart are shared" {
  expect_squared(houses_apart(2), two_apart, moved: [0, 3, 5, 6])
}

test "walls that are 3 mm apart aren't shared" {
  expect square(houses_apart(3), two_apart) == Report {
    ..nothing_to_do,
    left_alone: [
      LeftAlone { buildings: [0], reason: :would_cross(:building(1)) },
      LeftAlone { buildings: [1], reason: :would_cross(:building(0)) },
    ],
  }
}

test "a shared wall doesn't make two houses one group" {
  report = square(houses_apart(2), Features { ..two_apart, pinned: [0, 3] })
  expect report.moved() == [5, 6]
  expect report.left_alone == [LeftAlone { buildings: [0], reason: :no_room }]
}

// ---- Odd angles and curves (rule 4) -------------------------------------------------------------

test "a slanted house is squared only if it's within the tolerance" {
  // Every corner is 11.997° off.
  points = points_at([(0, 0), (6000, 0), (6850, 4000), (850, 4000)])
  expect square(points, one_alone, Options { tolerance: 11.9 }) == nothing_to_do

  squared = points_at([(304, 178), (6278, -218), (6546, 3822), (572, 4218)])
  expect square(points, one_alone, Options { tolerance: 12.0 }) == moving(points, squared)
}

test "a front is a curve only if its headings differ by more than twice the tolerance" {
  // They differ by 22.6°.
  front = points_at([(0, 0), (2000, 0), (3000, 100), (4000, 300), (5000, 400), (6000, 400)])
    + points_at([(7000, 300), (8000, 100), (9000, 0), (11_000, 0)])
  points = front + points_at([(11_000, 5000), (0, 5000)])
  features = Features { buildings: [all_of(points)] }
  expect square(points, features) == nothing_to_do

  report = square(points, features, Options { tolerance: 12.0 })
  expect report.moved() == all_of(front) and report.moves.all(move => move.to.y == 165)
  expect report == Report { ..nothing_to_do, moves: report.moves }
}

test "a hall's curved front isn't flattened by the stalls along it" {
  points = bent_row(7, 4.0, 3000.0, 2500.0) + points_at([(10_396, -8000), (-10_396, -8000)])
  hall: List<Size> = [0, 2, 4, 6, 8, 10, 12, 14, 16, 17]
  stalls = houses_in_a_row(7)[..each(2, 7)]
  now = square(points, Features { buildings: stalls + [hall] }).applied_to(points)
  expect turns_of(outline_at(hall, now))[1..7].all(turn => turn.is_near(-4.0, 0.1))
}

// ---- Crossings (rule 5) -------------------------------------------------------------------------

test "a group that would cross a footpath stays, and one beside it is squared" {
  hut = points_at([(9500, 0), (12_000, 60), (12_050, 3000), (9450, 2950)])
  points = terrace + hut + points_at([(9080, -1000), (8900, 5000)])
  buildings = two_joined.buildings + [[6, 7, 8, 9]]
  expect square(points, Features { buildings }).moved() == all_of(terrace + hut)

  report = square(points, Features { buildings, paths: [[10, 11]] })
  expect report.moved() == [6, 7, 8, 9]
  expect report.left_alone == [LeftAlone { buildings: [0, 1], reason: :would_cross(:path(0)) }]
}

test "a group that would cross a building stays" {
  points = terrace + points_at([(8920, 3900), (12_000, 3000), (11_000, 6000)])
  expect square(points, Features { buildings: two_joined.buildings + [[6, 7, 8]] })
    == refusal_of([0, 1], :would_cross(:building(2)))
}

test "a house is squared once the neighbour in its way has been" {
  // The east house bulges into a dent in the west one, which can't be straightened until it's gone.
  points = points_at([(0, 0), (5000, 0), (4750, 6000), (5000, 12_000), (0, 12_000)])
    + points_at([(5200, 0), (9000, 0), (9000, 12_000), (5200, 12_000), (4800, 6000)])
  buildings: List<List<Size>> = [[0, 1, 2, 3, 4], [5, 6, 7, 8, 9]]
  expect_squared(points, Features { buildings }, moved: [1, 2, 3, 5, 8, 9])

  expect square(points, Features { buildings, pinned: buildings[1] }).left_alone == [
    LeftAlone { buildings: [0], reason: :would_cross(:building(1)) },
    LeftAlone { buildings: [1], reason: :no_room },
  ]
}

test "a row of houses that each wait for the next is squared from its far end" {
  (points, buildings) = dented_row()
  expect_squared(points, Features { buildings }, moved: all_of(points))

  report = square(points, Features { buildings, pinned: buildings[3] })
  expect report.moves.is_empty()
  expect report.left_alone.map(group => group.reason) == [
    :would_cross(:building(1)),
    :would_cross(:building(2)),
    :would_cross(:building(3)),
    :no_room,
  ]
}

test "a path that was traced right through a house doesn't stop it" {
  points = leaning + points_at([(3000, -2000), (3000, 6000)])
  expect square(points, one_and_a_path, roomy) == moving(leaning, leaning_squared)
}

// ---- Groups that are left alone (rule 6) --------------------------------------------------------

// A row of three: a leaning house, a square one and a bow tie.
const broken_row: List<Point> = points_at([(0, 0), (4000, 0), (4000, 4000), (300, 4000)])
  + points_at([(8000, 0), (8000, 4000), (12_000, 4000), (12_000, 0)])

// Expects the first house of a row of three to be squared, and the last to be left alone by itself.
fn expect_ends_apart(points: [Point], features: Features, last: LeftAlone) {
  report = square(points, features.selecting([0, 2]))
  expect report.moved() == [0, 3]
  expect report.moves.map(move => move.to) == points_at([(151, 0), (151, 4000)])
  expect report == Report { ..nothing_to_do, moves: report.moves, left_alone: [last] }
}

test "a group that can't move is listed" {
  stuck = refusal_of([0, 1], :no_room)
  expect square(terrace, Features { ..two_joined, pinned: all_of(terrace) }) == stuck
  expect square(terrace, two_joined, Options { limit: 0 }) == stuck
}

test "a group with a collapsed outline is listed" {
  report = square(terrace, Features { buildings: [[0, 1, 2, 3], [], [1, 4, 1]] })
  expect report.moves.is_empty()
  expect report.left_alone == [
    LeftAlone { buildings: [0, 2], reason: :broken_outline(2) },
    LeftAlone { buildings: [1], reason: :broken_outline(1) },
  ]
}

test "a group with a bow tie is listed" {
  expect square(terrace, Features { buildings: [[0, 1, 2, 3], [1, 5, 4, 2]] })
    == refusal_of([0, 1], :broken_outline(1))
}

test "an outline that crosses itself at a corner is listed, and so is one with two corners" {
  points = points_at([(0, 0), (4000, 100), (4100, 4000), (8000, 4100), (8100, 8000), (4000, 8100)])
    + points_at([(-100, 4000)])
  figure_of_eight: List<Size> = [0, 1, 2, 5, 4, 3, 2, 6]
  expect square(points, Features { buildings: [each(figure_of_eight, [0, 1, 0, 1])] })
    == refusal_of([0], :broken_outline(0))
}

test "a doubled click is one corner, but one that's a millimetre off can break the outline" {
  features = Features { buildings: [[0, 1, 2, 4, 3]] }
  points = leaning + [leaning[2]]
  expect square(points, features) == moving(points, leaning_squared + [leaning_squared[2]])

  twisted = leaning + points_at([(6401, 3999)])
  expect square(twisted, features) == refusal_of([0], :broken_outline(0))
}

test "a selected bow tie doesn't stop a house that's joined to it only by an unselected one" {
  expect_ends_apart(broken_row, three_joined, bow_tie_left_alone)
}

test "a blocked house doesn't stop one that's joined to it only by an unselected one" {
  points =
    broken_row[..6] + points_at([(12_000, 0), (12_400, 4000), (12_100, -3000), (12_100, 500)])
  blocked = LeftAlone { buildings: [2], reason: :would_cross(:path(0)) }
  expect_ends_apart(points, Features { ..three_joined, paths: [[8, 9]] }, blocked)
}

test "a bow tie's group has just the selected houses that are attached to it" {
  expect square(broken_row, three_joined.selecting([1, 2]))
    == refusal_of([1, 2], :broken_outline(2))
  expect square(broken_row, three_joined) == refusal_of([0, 1, 2], :broken_outline(2))
}

// ---- Sizes (rule 7) -----------------------------------------------------------------------------

// Expects some points to move, and no house's area to change by more than this share.
fn expect_sizes_kept(points: [Point], features: Features, limit: Distance, share: F64) {
  report = square(points, features, Options { limit })
  expect not report.moves.is_empty()
  for house in features.buildings {
    kept = floor_area(house, report.applied_to(points)) / floor_area(house, points)
    expect kept.is_near(1.0, share)
  }
}

test "a row of houses that follows a bend isn't squashed" {
  features = Features { buildings: houses_in_a_row(12) }
  expect_sizes_kept(bent_row(12, 4.0, 3000.0, 3000.0), features, each(500, 1000), share: 0.1)
}

test "houses on a path that bends aren't pulled in toward it" {
  points = points_at([(0, 0), (0, 3000), (3000, 0), (3000, 3000), (6000, 300), (6000, 3300)])
  features = Features { buildings: houses_in_a_row(2), paths: [[0, 2, 4]] }
  expect_sizes_kept(points, features, each(500, 2000), share: 0.05)
}

test "a room isn't squashed to suit pins that are askew" {
  points = points_at([(0, 0), (2858, 967), (5586, 1935), (-920, 2885), (1908, 3742), (4854, 4794)])
    + points_at([(-1886, 5762), (1033, 6748), (3990, 7636)])
  buildings: List<List<Size>> = [[0, 1, 4, 3], [1, 2, 5, 4], [3, 4, 7, 6], [4, 5, 8, 7]]
  expect_sizes_kept(points, Features { buildings, pinned: [0, 2, 8] }, each(500, 2000), share: 0.25)
}

// ---- Touches (rule 8) ---------------------------------------------------------------------------

test "a path that's snapped to a wall still ends there, on either hand" {
  points = cottage + points_at([(5000, each(1, 0, -1)), (5000, -3000)])
  expect_squared(points, one_and_a_path, moved: [2, 3])
}

test "a path touches a wall from 2 mm away, but not from 3" {
  expect_squared(cottage + points_at([(1000, -2), (1000, -3000)]), one_and_a_path, moved: [2, 3])
  expect_squared(cottage + points_at([(1000, -3), (1000, -3000)]), one_and_a_path, moved: [
    0, 1, 2, 3,
  ])
}

test "a path stays on its wall when the map is turned" {
  points = points_at([(0, 0), (4800, 3600), (2480, 6860), (-2720, 3460), (3999, 3000), (5800, 600)])
  expect_squared(points, one_and_a_path, moved: [2, 3])
}

test "a corner that's snapped just inside a wall doesn't sink in" {
  points = cottage + points_at([(5000, 1), (7000, -2100), (5100, -4000), (3000, -2000)])
  expect_squared(points, two_apart, moved: [2, 3, 5, 6, 7])
}

test "a corner that's snapped just outside a wall doesn't part from it" {
  points = points_at([(0, 0), (6000, 0), (6150, 4000), (-100, 4200)])
    + points_at([(3000, -1), (5000, -2100), (3100, -4000), (1000, -2000)])
  expect_squared(points, two_apart, moved: [2, 3, 5, 6, 7])
}

test "a corner that's snapped to a path stays on it" {
  expect_squared(cottage + points_at([(4000, -1999), (8000, 2001)]), one_and_a_path, moved: [
    0, 2, 3,
  ])
}

test "a house with paths at its front and its back has no room" {
  points = cottage + points_at([(1000, 1), (1000, -3000), (3000, 4200), (3000, 7000)])
  expect square(points, Features { ..one_and_a_path, paths: [[4, 5], [6, 7]] })
    == refusal_of([0], :no_room)
}

test "a touch doesn't make two houses one group" {
  points = cottage + points_at([(5000, 1), (7000, -2100), (5100, -4000), (3000, -2000)])
  report = square(points, Features { ..two_apart, pinned: [2, 3] })
  expect report.moved() == [5, 6, 7]
  expect report.left_alone == [LeftAlone { buildings: [0], reason: :no_room }]
}

// ---- Alleys and footpaths (rule 9) --------------------------------------------------------------

test "a house is squared just far enough from a shed, whichever way the map is turned" {
  turned = points_at([(0, 0), (4800, 3600), (2720, 7040), (-2400, 3200)])
    + points_at([(6860, 2020), (9260, 3820), (7460, 6220), (5060, 4420)])
  points = each(leaning_by_a_shed(6700), turned)
  expect gap_beside(points, two_apart) == 646
  expect_gives_way(points, two_apart, least: 600)
}

test "with no clearance, an alley is narrowed and nothing is listed" {
  report = square(leaning_by_a_shed(6700), two_apart)
  now = report.applied_to(leaning_by_a_shed(6700))
  expect now[..4] == leaning_squared
  expect gap_beside(now, two_apart) == 521
  expect report == Report { ..nothing_to_do, moves: report.moves }
}

test "a narrow alley gets no narrower, even where the house would have crossed it" {
  (x, traced) = each((6350, 298), (6100, 49))
  expect gap_beside(leaning_by_a_shed(x), two_apart) == traced
  expect_gives_way(leaning_by_a_shed(x), two_apart, least: traced, narrow: Feature.building(1))
}

test "a house that leaves a path half of the clearance moves as it would with none" {
  report = square(leaning_by_a_path, one_and_a_path, roomy)
  expect report == square(leaning_by_a_path, one_and_a_path)
  expect gap_beside(report.applied_to(leaning_by_a_path), one_and_a_path) == 321
}

test "a path keeps half of its largest width, with or without a clearance" {
  options = Options { clearance: each(600, 0) }
  expect_gives_way(leaning_by_a_path, one_and_a_wide_path([801, 200]), least: 401, options: options)
}

test "a path with a width of 0 has no gap to keep, but one with no width has" {
  points = leaning + points_at([(6100, -3000), (6100, 500)])
  expect square(points, one_and_a_wide_path([0]), roomy) == refusal_of([0], :would_cross(:path(0)))

  squared = points_at([(-41, 64), (6038, -65), (6123, 3940), (44, 4069)])
  narrow = NarrowGap { building: 0, other: :path(0), gap: 49 }
  expect square(points, one_and_a_path, roomy)
    == Report { ..moving(leaning, squared), narrow_gaps: [narrow] }
}

test "a path that's narrower than its width gets no narrower" {
  expect gap_beside(leaning_by_a_path, one_and_a_path) == 447
  expect_gives_way(
    leaning_by_a_path,
    one_and_a_wide_path([1200]),
    least: 447,
    narrow: Feature.path(0),
  )
}

test "a house gives way to a path's only point, and doesn't swallow it" {
  points = leaning + points_at([(6100, 500)])
  features = Features { ..one_and_a_path, paths: [[4]] }
  expect_gives_way(points, features, least: 49, narrow: Feature.path(0))
}

test "a row gives way to a post, whatever the limit" {
  report =
    square(rooms_by_a_post, four_and_a_post, Options { ..roomy, limit: each(200, 500, 1000, 2000) })
  now = report.applied_to(rooms_by_a_post)
  expect report.left_alone.is_empty() and report.partly_squared == [1, 2]
  expect is_square(four_joined.buildings[0], now)
  expect gap_between(outline_at(four_joined.buildings[1], now), now[10..], 300) >= 68
}

test "two houses that would block each other are both squared" {
  points = leaning + points_at([(6100, 0), (12_000, 0), (12_000, 4000), (6500, 4000)])
  expect gap_beside(points, two_apart) == 99 and square(points, two_apart).moves.is_empty()
  expect_gives_way(points, two_apart, least: 99, narrow: Feature.building(1), moved: all_of(points))
}

test "a house gives way without parting from a path that touches it" {
  points = leaning_by_a_shed(6700) + points_at([(0, 2000), (-3000, 2000)])
  expect_gives_way(points, Features { ..two_apart, paths: [[8, 9]] }, least: 600, moved: [1, 2])
}

test "a house that can't be both square and clear is listed, and the next one is still squared" {
  points =
    leaning_by_a_shed(6700) + points_at([(3000, 4000), (3000, 7000), (-4000, 100), (-4100, 3900)])
  features = Features { buildings: two_apart.buildings + [[10, 0, 3, 11]], paths: [[8, 9]] }
  report = square(points, features, roomy)
  now = report.applied_to(points)
  expect 600 <= gap_beside(now, features) <= 620 and is_square([10, 0, 3, 11], now)
  expect report.partly_squared == [0] and report.left_alone.is_empty()
}

test "giving way keeps to the limit" {
  report = square(leaning_by_a_shed(6700), two_apart, Options { ..roomy, limit: 100 })
  expect report.moves.all(
    move => (Side { from: move.from, to: move.to }).vector().length() <= 100.0
  )
  expect report.partly_squared == [0]
  expect gap_beside(report.applied_to(leaning_by_a_shed(6700)), two_apart) >= 600
}

test "a house whose only free corner is against a narrow gap has no room" {
  // The path goes around point 1, and is 100 mm from it to the south and to the east.
  points = leaning + points_at([(5000, -100), (6100, -100), (6100, 0)])
  features = Features { ..one_and_a_path, paths: [[4, 5, 6]], pinned: [0, 2, 3] }
  report = square(points, features, roomy)
  expect report.moves.is_empty()
  expect report.left_alone == [LeftAlone { buildings: [0], reason: :no_room }]
}

test "a square house isn't pushed back from a narrow gap when the next one gives way" {
  points =
    leaning_by_a_shed(6700) + points_at([(-4000, 0), (-4000, 4000), (-4100, 0), (-4100, 4000)])
  buildings = two_apart.buildings + [[8, 0, 3, 9]]
  features = Features { buildings, paths: [[10, 11]], pinned: [0, 3] }
  expect square(points, features, roomy).moved() == [1, 2]
}

test "a house that gives way to a path and so crosses a neighbour is left alone" {
  points = leaning_by_a_path + points_at([(-40, -900), (-40, 900), (-3000, 0)])
  features = Features { ..one_and_a_wide_path([1200]), buildings: [[0, 1, 2, 3], [6, 7, 8]] }
  expect square(points, Features { ..features, widths: [] }).left_alone.is_empty()

  report = square(points, features)
  expect report.moves.is_empty()
  expect report.left_alone == [LeftAlone { buildings: [0], reason: :would_cross(:building(1)) }]
}

test "a house doesn't give way to a neighbour that's then squared out of its way" {
  // The neighbour's west wall leans toward the house, and squaring it makes room.
  points = leaning + points_at([(7300, -3500), (10_000, -3500), (10_000, 500), (6700, 500)])
  expect square(points, Features { ..two_apart, pinned: [4, 5, 6, 7] }, roomy).moves[1].to.x < 6150
  expect square(points, two_apart, roomy) == square(points, two_apart)
}

test "a row of houses that each need the next one's room is squared from its far end" {
  // The pins leave a house no other way out.
  (points, buildings) = dented_row()
  pinned = buildings.flat_map(house => [0, 1, 3, 4].map(corner => house[corner]))
  moved = buildings.flat_map(house => [2, 5].map(corner => house[corner]))
  alleys: List<(Size, Feature)> = [(0, :building(1)), (1, :building(2)), (2, :building(3))]
  expect_squared(points, Features { buildings, pinned }, moved, roomy, narrow: alleys)
}

test "one tight spot doesn't cost a row its squaring" {
  // The front of the row is dented at point 6, around a post, and pins keep it from backing away.
  var points =
    points_at(List.filled_by(14, i => (i / 2 * 4000 + i % 3 * 40, i % 2 * 4000 + i % 5 * 20)))
  points[6].y = 250
  points.push(Point { x: points[6].x, y: 150 })
  pinned: List<Size> = each([0, 12], [4, 8])
  features = Features { buildings: houses_in_a_row(6), paths: [[14]], pinned }
  report = square(points, features, roomy)
  expect report.partly_squared == [2, 3] and report.left_alone.is_empty()
  expect report.narrow_gaps.map(narrow => narrow.building) == [2, 3]
  expect report.narrow_gaps.all(narrow => narrow.gap >= 99)
}

test "two buildings in one group keep their gap, and share the giving way" {
  // A triangular yard joins the house to the shed.
  points = leaning_by_a_shed(6350) + points_at([(12_000, 6000)])
  features = Features { buildings: two_apart.buildings + [[2, 6, 8]] }
  expect gap_beside(square(points, features).applied_to(points), features) < 290

  report = square(points, features, roomy)
  now = report.applied_to(points)
  gap = gap_beside(now, features)
  expect 298 <= gap <= 318 and now[7].x > points[7].x
  expect two_apart.buildings.all(house => is_square(house, now))
  narrow = NarrowGap { building: 0, other: :building(1), gap }
  expect report == Report { ..nothing_to_do, moves: report.moves, narrow_gaps: [narrow] }
}

// ---- The list of narrow gaps --------------------------------------------------------------------

test "a narrow gap is listed though nothing there can move" {
  expect square(leaning_by_a_shed(6100), Features { ..two_apart, pinned: [0, 1, 2, 3] }, roomy)
    == Report {
      ..nothing_to_do,
      left_alone: [LeftAlone { buildings: [0], reason: :no_room }],
      narrow_gaps: [NarrowGap { building: 0, other: :building(1), gap: 49 }],
    }
}

test "a gap is narrow from 3 mm to just under what's wanted, and isn't widened" {
  gap = each(0, 2, 3, 599, 600)
  shed = leaning_by_a_shed(0)[4..]
  points = shed + leaning_by_a_shed(3000 + gap)[4..]
  narrow = NarrowGap { building: 0, other: :building(1), gap }
  narrow_gaps: List<NarrowGap> = if gap is 3 | 599 { [narrow] } else { [] }
  expect square(points, two_apart, roomy) == Report { ..nothing_to_do, narrow_gaps }
}

test "narrow gaps are in order, and a path is listed once with its least" {
  sheds = [3100, 0, -3200].flat_map(x => copy leaning_by_a_shed(x)[4..])

  // The second path ends on the middle shed, and then doubles back toward it twice.
  paths = points_at([(4000, 520), (1000, 500), (1000, 900), (1500, 570), (2000, 900), (2500, 590)])
  features = Features {
    buildings: [[4, 5, 6, 7], [8, 9, 10, 11], [0, 1, 2, 3]],
    paths: [[12], [13, 14, 15, 16, 17]],
  }

  expect square(sheds + paths, features, roomy).narrow_gaps == [
    NarrowGap { building: 0, other: :building(1), gap: 200 },
    NarrowGap { building: 0, other: :building(2), gap: 100 },
    NarrowGap { building: 0, other: :path(1), gap: 70 },
    NarrowGap { building: 2, other: :path(0), gap: 20 },
  ]
}

test "a narrow gap is listed if either of its buildings is selected" {
  sheds =
    [0, 3400, 6900].flat_map(x => points_at([(x, 0), (x + 3000, 0), (x + 3000, 3000), (x, 3000)]))
  points = sheds + points_at([(-1000, -200), (11_000, -200)])
  features = Features { ..three_apart, paths: [[12, 13]] }
  expect square(points, features.selecting([]), roomy) == nothing_to_do
  expect square(points, features.selecting([2]), roomy) == Report {
    ..nothing_to_do,
    narrow_gaps: [
      NarrowGap { building: 1, other: :building(2), gap: 500 },
      NarrowGap { building: 2, other: :path(0), gap: 200 },
    ],
  }

  expect square(points, features.selecting([0]), roomy) == Report {
    ..nothing_to_do,
    narrow_gaps: [
      NarrowGap { building: 0, other: :building(1), gap: 400 },
      NarrowGap { building: 0, other: :path(0), gap: 200 },
    ],
  }
}

// ---- The selection (rule 10) --------------------------------------------------------------------

// Where the street's second house ends up.
const second_squared: List<Point> =
  points_at([(19_971, 43), (26_170, -48), (26_229, 3957), (20_030, 4048)])

test "just the selected house is squared, however often it's selected" {
  expect square(street, three_apart.selecting(each([1], [1, 1])))
    == moving(street[..8], leaning + second_squared)
}

test "selecting every building is the same as having no selection" {
  both_squared = moving(street[..8], leaning_squared + second_squared)
  expect square(street, each(three_apart, three_apart.selecting([2, 0, 1])))
    == Report { ..both_squared, left_alone: [bow_tie_left_alone] }
}

test "an empty selection selects nothing" {
  expect square(street, three_apart.selecting([])) == nothing_to_do
}

test "a selected bow tie is listed" {
  expect square(street, three_apart.selecting([2]))
    == Report { ..nothing_to_do, left_alone: [bow_tie_left_alone] }
}

test "a selected house that's partly squared keeps its number" {
  ends = points_at([(19_954, 88), (26_095, -29), (26_303, 3976), (20_043, 4090)])
  expect square(street, three_apart.selecting([1]), Options { limit: 100 })
    == Report { ..moving(street[..8], leaning + ends), partly_squared: [1] }
}

test "a pinned house is listed only if it's selected" {
  features = Features { ..three_apart, pinned: [4, 5, 6, 7] }
  expect square(street, features.selecting([1])) == refusal_of([1], :no_room)
  expect square(street, features.selecting([0])) == moving(leaning, leaning_squared)
}

test "a house is squared to the wall of an unselected one, even if each has its own points for it" {
  points = terrace + [terrace[1], terrace[2]]
  east: List<Size> = each([1, 4, 5, 2], [6, 4, 5, 7])
  expect_squared(points, Features { buildings: [[0, 1, 2, 3], east], selection: [1] }, moved: [
    4, 5,
  ])
}

test "only the selected house of a pair is listed as partly squared" {
  house: Size = each(0, 1)
  expect square(terrace, two_joined.selecting([house]), Options { limit: 30 }).partly_squared
    == [house]
}

test "a square house isn't listed for the wobble of an unselected one that it adjoins" {
  now = square(terrace, two_joined.selecting([1])).applied_to(terrace)
  expect not is_square([0, 1, 2, 3], now)
  expect square(now, two_joined.selecting([1])) == nothing_to_do
}

test "a house whose corners are all unselected houses' has no room, and is listed alone" {
  row = Features { buildings: houses_in_a_row(3), selection: [1] }
  expect square(bent_row(3, 4.0, 3000.0, 3000.0), row) == refusal_of([1], :no_room)
}

test "a bow tie is listed only if it's selected" {
  features = Features { buildings: [[0, 1, 2, 3], [1, 5, 4, 2]] }
  expect square(terrace, features.selecting([0])) == square(terrace, two_joined.selecting([0]))
  expect square(terrace, features.selecting([1])) == refusal_of([1], :broken_outline(1))
}

test "a house doesn't cross an unselected one, and gives way to it if there's a gap to keep" {
  features = two_apart.selecting([0])
  expect square(leaning_by_a_shed(6100), features) == refusal_of([0], :would_cross(:building(1)))

  expect_gives_way(leaning_by_a_shed(6100), features, least: 49, narrow: Feature.building(1))
}

test "a house gives way to an unselected one that its group adjoins" {
  // A triangular yard joins the house to the shed, whose outline may begin at their shared corner.
  points = leaning_by_a_shed(6350) + points_at([(12_000, 6000)])
  shed: List<Size> = each([4, 5, 6, 7], [6, 7, 4, 5])
  features = Features { buildings: [[0, 1, 2, 3], shed, [2, 6, 8]], selection: [0, 2] }
  report = square(points, features, roomy)
  now = report.applied_to(points)
  expect 298 <= gap_beside(now, features) <= 318 and is_square([0, 1, 2, 3], now)
  expect now[4..8] == points[4..8]
}

test "a wall stays on the corner of an unselected house that's snapped to it" {
  points = cottage + points_at([(5000, 1), (7000, -2100), (5100, -4000), (3000, -2000)])
  expect square(points, two_apart.selecting([0])).moved() == [2, 3]
  expect square(points, two_apart.selecting([1])).moved() == [5, 6, 7]
}

// ---- A group that moves ends up better (rule 11) ------------------------------------------------

// Expects some buildings to end up better, or else to stay put for having no room.
fn expect_no_worse(points: [Point], features: Features, buildings: [Size]) {
  report = square(points, features)
  if report.moves.is_empty() {
    expect report.left_alone.map(group => group.reason) == [:no_room]
  } else {
    group = Group.new(buildings, features.buildings, points, 10.0)
    expect group.wobble(report.applied_to(points)).is_less_than(group.wobble(points))
  }
}

test "two houses that can't be squared aren't left worse than they were traced" {
  points = points_at([(-240, 240), (2790, -130), (5250, -90), (7670, -30)])
    + points_at([(-90, 3270), (2390, 3560), (5380, 3600), (7830, 3650)])
  buildings: List<List<Size>> = [[0, 1, 5, 4], [1, 2, 6, 5], [2, 3, 7, 6]]
  expect_no_worse(points, Features { buildings, selection: [0, 1] }, buildings: [0, 1])
}

test "a house with one free corner isn't left worse than it was traced" {
  points = points_at([(0, 0), (2739, 1581), (876, 5978), (38, 6476), (-2852, 4786)])
  expect_no_worse(
    points,
    Features { buildings: [all_of(points)], pinned: [0, 1, 2, 4] },
    buildings: [0],
  )
}

test "a square house isn't bent for a neighbour that can't be squared" {
  points = points_at([(0, 0), (3070, 0), (6210, -290), (0, 4390), (3070, 4390), (5900, 4670)])
  features = Features { buildings: [[0, 1, 4, 3], [1, 2, 5, 4]], pinned: [0, 2, 4, 5] }
  expect_no_worse(points, features, buildings: [0, 1])

  report = square(points, features)
  expect is_square([0, 1, 4, 3], report.applied_to(points))
  expect report.moves.is_empty() or report.partly_squared == [1]
}

// ---- Which moves are worth making (rule 12) -----------------------------------------------------

test "a gain that's worth a short move isn't worth one that's ten times as long" {
  // The move takes 3.8° off the wobble for 249 mm.
  points = points_at([(0, 0), (6000, 0), (6200, 4000), (300, 4000)])
  features = Features { ..one_alone, pinned: [0, 1, 2] }
  nudged = points[..3] + points_at([(83, 4122)])
  expect square(points, features) == Report { ..moving(points, nudged), partly_squared: [0] }

  larger = points.map(point => Point { x: 10 * point.x, y: 10 * point.y })
  expect square(larger, features, Options { limit: 5000 }) == refusal_of([0], :no_room)
}

test "squaring two rooms again and again doesn't slide the wall between them" {
  points = points_at([(100, 100), (2950, 50), (6050, -100), (9050, -50), (11_950, -50)])
    + points_at([(-100, 4000), (3000, 4100), (6050, 3900), (9000, 3950), (12_050, 4050)])
  middle = four_joined.selecting([1, 2])
  pinned = Features { ..four_joined, pinned: [0, 1, 3, 4, 5, 6, 8, 9] }
  (features, options) = each(
    (middle, Options {}),
    (middle, roomy),
    (middle, Options { limit: 2000 }),
    (pinned, Options {}),
  )

  listed: List<Size> = features.selection else [0, 1, 2, 3]
  expect square(points, features, options).partly_squared == listed
  for calls in 1..=20 {
    now = after_calls(calls, points, features, options)
    expect all_of(points)
      .all(i => (Side { from: points[i], to: now[i] }).vector().length() <= 250.0)
    for room in four_joined.buildings[1..3] {
      expect turns_of(outline_at(room, now)).all(turn => off_square(turn) <= 2.0)
    }

    expect square(now, features, options) == refusal_of(listed, :no_room)
  }
}

test "a wall doesn't slide while the next house is squared" {
  options = Options { ..roomy, limit: each(200, 500, 1000, 2000) }
  now = after_calls(1, rooms_by_a_post, four_and_a_post, options)
  for room in four_joined.buildings {
    expect (floor_area(room, now) / floor_area(room, rooms_by_a_post)).is_near(1.0, 0.1)
  }
}
