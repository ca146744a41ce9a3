import ./shapes { points_at }

test "an outline's area doesn't depend on its direction, or on where it is" {
  far = each(0, 99_000_000_000)
  corners = [(0, 0), (8000, 0), (8000, 3000), (3001, 3000), (3000, 7001), (0, 7001)]
  outline = points_at(corners.map(((x, y)) => (x + far, y - far)))
  expect area_of(outline) == 36_005_000.5 and area_of(outline.reversed()) == 36_005_000.5
}

test "an outline with fewer than three corners has no area" {
  expect area_of(points_at([(5, 7), (900, 40)])[..each(0..=2)]) == 0.0
}
