// Finds the shapes that are near another one, without looking at them all.

import ./geometry { Point }

pub data Bounds { west: Int, south: Int, east: Int, north: Int }

pub fn Bounds.around(points: [Point]) -> Bounds {
  require not points.is_empty()

  var bounds = Bounds.at(points[0])
  for point in points { bounds = bounds.joined(Bounds.at(point)) }
  bounds
}

fn Bounds.at(point: Point) -> Bounds {
  Bounds { west: point.x, south: point.y, east: point.x, north: point.y }
}

fn Bounds.joined(self, other: Bounds) -> Bounds {
  Bounds {
    west: min(@west, other.west),
    south: min(@south, other.south),
    east: max(@east, other.east),
    north: max(@north, other.north),
  }
}

pub fn Bounds.grown(self, by: Int) -> Bounds {
  Bounds { west: @west - by, south: @south - by, east: @east + by, north: @north + by }
}

// Bounds that only touch meet too.
pub fn Bounds.meets(self, other: Bounds) -> Bool {
  @west <= other.east and other.west <= @east and @south <= other.north and other.south <= @north
}

// A balanced binary tree. A node's children come before it in the list, so the root is last.
pub type BoxTree { nodes: List<Node> }

data Node { bounds: Bounds, content: Content }
type Content = leaf(Size) | fork(Size, Size)

pub fn BoxTree.new(boxes: [Bounds]) -> BoxTree {
  var tree = BoxTree { nodes: [] }
  var leaves = List.filled_by(boxes.size, i => Node { bounds: boxes[i], content: :leaf(i) })
  if not leaves.is_empty() { _ = tree.add(edit leaves) }
  tree
}

// Adds a subtree that has these leaves, and returns its root.
fn BoxTree.add(edit self, edit leaves: [Node]) -> Size {
  if leaves.size == 1 {
    @nodes.push(leaves[0])
    return @nodes.size - 1
  }

  var bounds = leaves[0].bounds
  for leaf in leaves { bounds = bounds.joined(leaf.bounds) }
  is_wide = bounds.east - bounds.west > bounds.north - bounds.south
  leaves.sort_by(leaf => if is_wide { leaf.bounds.west } else { leaf.bounds.south })

  half = leaves.size / 2
  first = @add(edit leaves[..half])
  second = @add(edit leaves[half..])
  @nodes.push(Node { bounds, content: :fork(first, second) })
  @nodes.size - 1
}

// Returns the positions of the boxes that meet `bounds`, in order.
pub fn BoxTree.meeting(self, bounds: Bounds) -> List<Size> {
  var found = List<Size>(), to_visit = List<Size>()
  if not @nodes.is_empty() { to_visit.push(@nodes.size - 1) }
  while to_visit.pop() is some(at) {
    if not @nodes[at].bounds.meets(bounds) { continue }

    match @nodes[at].content {
      :leaf(position) => found.push(position)
      :fork(first, second) => to_visit.extend([first, second])
    }
  }

  found.sort()
  found
}
