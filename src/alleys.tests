import ./geometry { Vector }
import ./shapes { all_of, dipped_house, points_at }

// Moves the dip north toward a post, and returns whether the house has come too close to it.
fn crowds_a_post(north: F64, wanted: Width) -> Bool {
  ring = all_of(dipped_house)
  points = dipped_house + points_at([(50, 300)])
  var layout = Layout.new(points, List.filled(points.size, false), 500)
  layout.place(3, Vector { x: 0.0, y: north })
  narrows_a_gap(ring, Neighbours.new([ring], [[5]], points, 0, [wanted]), layout)
}

// As traced, the walls beside the dip are 205.9 mm from the post.
test crowds_a_post {
  110.0, 100 => false
  111.0, 100 => true
  3.0, 900   => false
  4.0, 900   => true
  209.0, 0   => false
}
