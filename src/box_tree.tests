import random
import ./shapes { points_at }

test "bounds are the least that hold the points" {
  expect Bounds.around(points_at([(3, -1), (-2, 5), (0, 9)]))
    == Bounds { west: -2, south: -1, east: 3, north: 9 }
}

test "bounds meet if they touch" {
  unit = Bounds { west: 0, south: 0, east: 1, north: 1 }
  other = Bounds.at(Point { x: each(-1, 2), y: each(-1, 0, 2) })
  expect not unit.meets(other) and unit.grown(1).meets(other)
}

test "the tree finds what a search of every box finds" (seed: u64, count: u8) {
  var rng = random.new(seed), boxes = List<Bounds>()
  for _ in 0..=Int(count) {
    (west, south) = (rng.below(50), rng.below(50))
    boxes.push(Bounds { west, south, east: west + rng.below(12), north: south + rng.below(12) })
  }

  wanted = boxes.pop() else panic("there's at least one")
  expect BoxTree.new(boxes).meeting(wanted)
    == List.filled_by(boxes.size, i => Size(i)).filter(i => boxes[i].meets(wanted))
}
