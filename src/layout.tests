const origin = Point { x: 0, y: 0 }

test "a shift is rounded to the nearest millimetre" {
  expect shifted(origin, Vector { x: 2.6, y: -7.4 }, 100) == Point { x: 3, y: -7 }
}

test "a shift may reach the limit, but rounding doesn't take it farther" {
  expect shifted(origin, Vector { x: 60.0, y: -80.0 }, 100) == Point { x: 60, y: -80 }
  expect shifted(origin, Vector { x: -70.71, y: 70.71 }, 100) == Point { x: -71, y: 70 }
}

test "a point stays on the map" {
  edge = Point { x: max_coordinate - 1, y: -max_coordinate }
  expect shifted(edge, Vector { x: 9.0, y: -9.0 }, 100) == Point { ..edge, x: max_coordinate }
}

test "only a point that isn't held moves, and it can be put back" {
  var layout = Layout.new([origin, origin], [true, false], 100)
  for point in 0..2 { layout.place(point, Vector { x: 5.0, y: 0.0 }) }
  expect layout.now == [origin, Point { x: 5, y: 0 }]
  layout.put_back([1], [origin])
  expect layout.now == layout.traced
}
