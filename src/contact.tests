import ./geometry { max_coordinate }
import ./shapes { points_at }

fn side(from_x: Int, from_y: Int, to_x: Int, to_y: Int) -> Side {
  Side { from: Point { x: from_x, y: from_y }, to: Point { x: to_x, y: to_y } }
}

test contact {
  side(0, 0, 4, 4), side(0, 4, 4, 0) => :cross
  side(0, 0, 4, 4), side(0, 4, 2, 2) => :touch
  side(0, 0, 4, 4), side(4, 4, 6, 6) => :touch
  side(0, 0, 4, 4), side(6, 6, 3, 3) => :along
  side(0, 0, 4, 4), side(5, 5, 6, 6) => :apart
  side(0, 0, 4, 4), side(0, 4, 1, 2) => :apart
}

test "the smallest gap is seen on the longest side" {
  far = max_coordinate
  expect contact(side(-far, -far, far, far - 1), side(far - 1, far - 1, 0, far)) == :apart
  expect contact(side(-far, -far, far, far - 1), side(far - 1, far - 2, 0, far)) == :cross
}

// On a grid of 3 by 3, sides meet only at sixtieths of their lengths.
fn samples(of: Side) -> Set<(Int, Int)> {
  Set.of(
    List.filled_by(
      61,
      i => ((60 - i) * of.from.x + i * of.to.x, (60 - i) * of.from.y + i * of.to.y),
    )
  )
}

test "every pair of sides on a small grid meets as its points say" {
  sides = List.filled_by(81, n => side(n % 3, n / 3 % 3, n / 9 % 3, n / 27))
  points = sides.map(samples)
  for i, a in sides {
    for j, b in sides {
      common = points[i].intersection(points[j])
      is_at_an_end = [a.from, a.to, b.from, b.to].any(end => common.has((60 * end.x, 60 * end.y)))
      expected: Contact = match common.size {
        0 => :apart
        1 => if is_at_an_end { :touch } else { :cross }
        else => :along
      }

      expect contact(a, b) == expected
    }
  }
}

test is_near {
  side(0, 0, 90, 0), Point { x: 40, y: 2 }  => true
  side(0, 0, 90, 0), Point { x: 40, y: -2 } => true
  side(0, 0, 90, 0), Point { x: 40, y: -3 } => false
  side(0, 0, 90, 0), Point { x: 92, y: 0 }  => true
  side(0, 0, 90, 0), Point { x: 92, y: 1 }  => false
  side(0, 0, 90, 0), Point { x: -3, y: 0 }  => false
  side(0, 0, 40, 30), Point { x: 2, y: 4 }  => true
  side(0, 0, 40, 30), Point { x: 3, y: 5 }  => false
  side(7, 7, 7, 7), Point { x: 7, y: 9 }    => true
  side(7, 7, 7, 7), Point { x: 7, y: 10 }   => false
}

test "nearness is exact on the longest side" {
  far = max_coordinate
  diagonal = side(-far, -far, far, far)
  expect is_near(diagonal, Point { x: -1, y: 1 })
  expect not is_near(diagonal, each(Point { x: -1, y: 2 }, Point { x: -far, y: far }))
}

test "sides are nearly along if two ends over 10 mm apart are within 2 mm of the other" {
  wall = side(0, 0, 900, 0)
  (other, expected) = each(
    (side(100, 2, 500, -2), true),
    (side(100, 2, 500, 3), false),
    (side(-50, 2, 950, 2), true),
    (side(-50, -3, 950, -3), false),
    // One end of each.
    (side(889, 0, 2000, 9), true),
    (side(890, 0, 2000, 9), false),
    (side(890, 1, 2000, 9), true),
    // A corner that's shared, one that touches, and sides that only cross.
    (side(900, 0, 2000, 0), false),
    (side(400, 1, 400, 700), false),
    (side(0, -3, 900, 3), false),
    // A path of one point.
    (side(400, 0, 400, 0), false),
  )

  turned = each(other, Side { from: other.to, to: other.from })
  expect is_nearly_along(wall, turned) == expected and is_nearly_along(turned, wall) == expected
}

// A box with a notch in its north wall, whose tip is at (4, 2).
const notched: List<Point> = points_at([(0, 0), (8, 0), (8, 4), (6, 4), (4, 2), (2, 4), (0, 4)])

test "a side enters an outline through a wall, through corners or by being inside it" {
  outline = each(notched, notched.reversed())
  expect enters(side(-1, 1, 1, 1), outline)
  expect enters(side(1, 1, 2, 1), outline)
  expect enters(side(1, 2, 1, 2), outline)
  expect enters(side(0, 0, 8, 4), outline)
  expect enters(side(4, 1, 4, 99), outline)
  expect enters(side(-90, -90, 2, 2), outline)
  expect enters(side(1, 0, 0, 1), outline)
}

test "a side that only touches an outline or runs along it doesn't enter" {
  outline = each(notched, notched.reversed())
  expect not enters(side(-3, 4, 11, 4), outline)
  expect not enters(side(4, 2, 4, 99), outline)
  expect not enters(side(-1, 1, 1, -1), outline)
  expect not enters(side(-9, 2, -1, 2), outline)
  expect not sides_of(outline).any(wall => enters(wall, outline))
}

// Returns whether a point is inside an outline and not on it, by counting the walls that a ray
// crosses. The ray is too steep to pass through another point of a small grid.
fn is_inside(point: Point, outline: [Point]) -> Bool {
  walls = sides_of(outline)
  ray = side(point.x, point.y, point.x - 1, point.y + 1000)
  walls.all(wall => contact(wall, Side { from: point, to: point }) == :apart)
    and walls.count(wall => contact(wall, ray) == :cross) % 2 == 1
}

// One of the 16 points of a grid of 4 by 4.
type GridPoint = Int where 0 <= it < 16

fn twelve_times(n: GridPoint) -> Point { Point { x: n % 4 * 12, y: n / 4 * 12 } }

// A side can only pass a corner at a half or a third of its length, so its twelfths are enough.
test "a side enters an outline just if it crosses a wall or has a point inside" (
  corners: [GridPoint; 6],
) {
  outline = corners[..each(1..=6)].map(twelve_times)
  for n in 0..256 {
    (from, to) = (twelve_times(n % 16), twelve_times(n / 16))
    twelfths = List.filled_by(13, i => Point {
      x: from.x + (to.x - from.x) / 12 * i,
      y: from.y + (to.y - from.y) / 12 * i,
    })

    expected = sides_of(outline).any(wall => contact(Side { from, to }, wall) == :cross)
      or twelfths.any(point => is_inside(point, outline))
    expect enters(Side { from, to }, outline) == expected
  }
}

test "a bow tie crosses itself" {
  expect crosses_itself(points_at([(0, 0), (4, 4), (4, 0), (0, 4)]))
  expect not crosses_itself(notched)
}

test "an outline can cross itself at a corner, on a wall or along one" {
  for corners in [
    points_at([(0, 0), (2, 2), (4, 4), (4, 0), (2, 2), (0, 4)]),
    points_at([(0, 0), (4, 4), (4, 0), (2, 2), (0, 4)]),
    points_at([(0, 0), (2, 2), (4, 2), (6, 4), (6, 0), (4, 2), (2, 2), (0, 4)]),
    points_at([(0, 0), (4, 0), (0, 4), (0, 0), (4, 0), (0, 4)]),
  ] {
    expect crosses_itself(corners) and crosses_itself(corners.reversed())
  }
}

test "an outline that only touches itself, or goes in around a courtyard, doesn't cross itself" {
  for corners in [
    points_at([(0, 0), (2, 2), (4, 0), (4, 4), (2, 2), (0, 4)]),
    points_at([(0, 0), (4, 0), (4, 4), (2, 0), (0, 4)]),
    points_at([(0, 0), (9, 0), (0, 9), (0, 0), (2, 2), (2, 5), (5, 2), (2, 2)]),
  ] {
    expect not crosses_itself(corners) and not crosses_itself(corners.reversed())
  }
}
