import ./shapes { points_at, round_hut }

fn meant(outline: [Point]) -> List<Bool> { meant_square(turns_of(outline), 10.0) }

test "a turn is measured from the nearest right angle or straight line" {
  expect [0.0, -7.0, 45.0, 93.0, -86.0, 180.0].map(off_square) == [0.0, 7.0, 45.0, 3.0, 4.0, 90.0]
}

test "an outline turns left at its corners if it runs counterclockwise" {
  outline = points_at([(0, 0), (4000, 0), (4000, 3000), (0, 3000)])
  expect turns_of(outline) == [90.0, 90.0, 90.0, 90.0]
  expect turns_of(outline.reversed()) == [-90.0, -90.0, -90.0, -90.0]
}

test "wobbly corners and kinks were meant to be square, and a cut corner wasn't" {
  outline = points_at([(0, 0), (3000, 90), (6000, -50), (6100, 3000), (5000, 4000), (-80, 4100)])
  expect meant(outline) == [true, true, true, false, false, true]
}

test "the tolerance itself counts as a wobble" {
  expect meant_square([100.0, 100.01, 80.0, 79.99], 10.0) == [true, false, true, false]
}

test "no corner of a round hut was meant to be straight" {
  expect not meant(round_hut(each(8, 16, 40, 100), 3000.0)).has(true)
}

test "a round hut that was traced unevenly has no straight corner either" {
  turns = [29.0, 31.0, 43.0, 8.0, 41.0, 33.0, 25.0, 44.0, 36.0, 38.0, 32.0]
  expect not meant_square(turns, 10.0).has(true)
}

test "a bowed front stays a curve between its square corners" {
  turns = [90.0, 90.0, 76.0, 7.0, 7.0, -1.0, 8.0, 7.0, 76.0]
  expect meant_square(turns, 10.0) == [true, true, false, false, false, false, false, false, false]
}

test "a wall that zigzags a little isn't a curve" {
  expect not meant_square([90.0, 6.0, -9.0, 8.0, -5.0, 90.0, 90.0, 90.0], 10.0).has(false)
}

test is_fair {
  70.0, 75.0, false, 10.0    => true
  70.0, 75.1, false, 10.0    => false
  70.0, 64.9, false, 10.0    => false
  -81.0, -90.0, true, 10.0   => true
  -81.0, -99.1, true, 10.0   => false
  92.0, 96.0, true, 10.0     => true
  97.0, 101.0, true, 10.0    => false
  90.0, -90.0, true, 10.0    => false
  9.0, 0.0, false, 10.0      => false
  179.0, -179.0, false, 10.0 => false
}

test "a run continues past the end of the ring" {
  expect runs_between([false, true, false, true]) == [[1, 2], [3, 0]]
  expect runs_between([false, false]) == [[0, 1]]
  expect runs_between([]).is_empty()
}
