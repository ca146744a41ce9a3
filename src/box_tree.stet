// Finds the shapes that are near another one, without looking at them all.

import ./geometry { Point }

pub data Bounds { west: Int, south: Int, east: Int, north: Int }

pub fn Bounds.around(points: [Point]) -> Bounds {
  require not points.is_empty()

  claim every point in points { result.has(point) }

  var bounds = Bounds.at(points[0])
  for point in points { bounds = bounds.joined(Bounds.at(point)) }
  bounds
}

fn Bounds.at(point: Point) -> Bounds {
  Bounds { west: point.x, south: point.y, east: point.x, north: point.y }
}

fn Bounds.joined(self, other: Bounds) -> Bounds {
  Bounds {
    west: min(@west, other.west),
    south: min(@south, other.south),
    east: max(@east, other.east),
    north: max(@north, other.north),
  }
}

pub fn Bounds.grown(self, by: Int) -> Bounds {
  Bounds { west: @west - by, south: @south - by, east: @east + by, north: @north + by }
}

// Bounds that only touch meet too.
pub fn Bounds.meets(self, other: Bounds) -> Bool {
  @west <= other.east and other.west <= @east and @south <= other.north and other.south <= @north
}

pub spec fn Bounds.has(self, point: Point) -> Bool {
  @west <= point.x <= @east and @south <= point.y <= @north
}

// Says that the bounds have a point, with this much room on every side of it.
pub spec fn Bounds.has_around(self, point: Point, room: Int) -> Bool {
  @west + room <= point.x <= @east - room and @south + room <= point.y <= @north - room
}

spec fn Bounds.covers(self, other: Bounds) -> Bool {
  @west <= other.west and other.east <= @east and @south <= other.south and other.north <= @north
}

// A balanced binary tree. A node's children come before it in the list, so the root is last.
pub type BoxTree { nodes: List<Node>, pub readonly boxes: ProofOnly<List<Bounds>> }
  claim every at in 0..@nodes.size { is_sound(@nodes, at, @boxes) }
  // Every box is under the root.
  claim every position in 0..@boxes.size {
    @nodes.size > 0 and @nodes[@nodes.size - 1].under.has(position)
  }

// `under` has the positions of the boxes in the node's subtree.
data Node { bounds: Bounds, content: Content, under: ProofOnly<List<Int>> }
type Content = leaf(Size) | fork(Size, Size)

data Leaf { position: Size, bounds: Bounds }

// Says that a node's bounds cover each box that's under it, and that its content leads to them.
spec fn is_sound(nodes: [Node], at: Int, boxes: [Bounds]) -> Bool {
  node = nodes[at]
  (every position in node.under {
    0 <= position < boxes.size and node.bounds.covers(boxes[position])
  })
    and match node.content {
      :leaf(position) =>
        node.under == [position] and position < boxes.size and node.bounds == boxes[position]
      :fork(first, second) =>
        first < at and second < at and node.under == nodes[first].under + nodes[second].under
    }
}

spec fn are_of(leaves: [Leaf], boxes: [Bounds]) -> Bool {
  every leaf in leaves {
    leaf.position < boxes.size and leaf.bounds == boxes[leaf.position]
  }
}

pub fn BoxTree.new(boxes: [Bounds]) -> BoxTree {
  claim result.boxes == boxes

  var nodes = List<Node>()
  var leaves = List.filled_by(boxes.size, position => Leaf { position, bounds: boxes[position] })
  if not leaves.is_empty() { _ = add_subtree(edit nodes, edit leaves, proof_only(boxes)) }
  BoxTree { nodes, boxes: proof_only(boxes) }
}

// Adds a subtree that has these leaves, and returns its root.
fn add_subtree(
  edit nodes: List<Node>,
  edit leaves: [Leaf],
  boxes: ProofOnly<List<Bounds>>,
) -> Size {
  proved require are_of(leaves, boxes)
  proved require every at in 0..nodes.size { is_sound(nodes, at, boxes) }

  claim every at in 0..nodes.size { is_sound(nodes, at, boxes) }
  claim old nodes.size <= result and result == nodes.size - 1
  claim every at in 0..old nodes.size { identical(nodes[at], (old nodes)[at]) }
  claim every leaf in old leaves { nodes[result].under.has(leaf.position) }
  claim every position in nodes[result].under {
    any leaf in old leaves { leaf.position == position }
  }

  if leaves.size == 1 {
    Leaf { position, bounds } = leaves[0]
    nodes.push(Node { bounds, content: :leaf(position), under: proof_only([position]) })
    return nodes.size - 1
  }

  var bounds = leaves[0].bounds
  for leaf in leaves { bounds = bounds.joined(leaf.bounds) }
  is_wide = bounds.east - bounds.west > bounds.north - bounds.south
  leaves.sort_by(leaf => if is_wide { leaf.bounds.west } else { leaf.bounds.south })

  half = leaves.size / 2
  first = add_subtree(edit nodes, edit leaves[..half], boxes)
  second = add_subtree(edit nodes, edit leaves[half..], boxes)
  spec under = nodes[first].under + nodes[second].under
  nodes.push(Node { bounds, content: :fork(first, second), under: proof_only(under) })
  nodes.size - 1
}

// Returns the positions of the boxes that meet `bounds`, in order.
pub fn BoxTree.meeting(self, bounds: Bounds) -> List<Size> {
  // None is missed.
  claim every position, box in @boxes {
    if box.meets(bounds) {
      any item in result { item == position }
    }
  }

  claim every position in result { position < @boxes.size and @boxes[position].meets(bounds) }

  var found = List<Size>(), to_visit = List<Size>()
  if not @nodes.is_empty() { to_visit.push(@nodes.size - 1) }
  while to_visit.pop() is some(at) {
    invariant every waiting in to_visit { waiting < @nodes.size }
    invariant every position, box in @boxes {
      if box.meets(bounds) {
        (any item in found { item == position })
          or (any waiting in to_visit { @nodes[waiting].under.has(position) })
      }
    }

    if not @nodes[at].bounds.meets(bounds) { continue }

    match @nodes[at].content {
      :leaf(position) => found.push(position)
      :fork(first, second) => to_visit.extend([first, second])
    }
  }

  found.sort()
  found
}
