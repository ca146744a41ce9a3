// Finds a building's main wall directions. Most buildings have one, and one with a slanted wing
// has more. A direction is a unit vector, and stands for its quarter turns too.

import ./angles { Tolerance, runs_between, turn }
import ./geometry { Vector }

// Walls that should all run along `direction` or across it, by their positions in the outline.
pub data Family { direction: Vector, walls: List<Size> }

// Wall i begins at corner i, and `is_meant[i]` says whether that corner should be square or
// straight. A wall is in a family only if such a corner joins it to another wall.
pub fn families_of(walls: [Vector], is_meant: [Bool], tolerance: Tolerance) -> List<Family> {
  require walls.size == is_meant.size

  var runs = runs_between(is_meant.map(meant => not meant)).filter(run => run.size >= 2)
  runs.sort_by(run => -run.sum(wall => walls[wall].length()))

  // Runs that odd corners separate, such as a box's with two corners cut off, are still meant to
  // be parallel if they nearly are.
  var families = List<Family>()
  for run in runs {
    direction = main_direction(walls, run)
    match families.find_where(family => off_axis(family.direction, direction) <= tolerance / 2.0) {
      some(at) => families[at].walls.extend(run)
      none => families.push(Family { direction, walls: run })
    }
  }

  // Small errors can add up along a run, until a wall has nothing to do with its direction. Lining
  // it up would then force an odd corner, if it has one.
  for edit family in families {
    direction = main_direction(walls, family.walls)
    family.direction = direction
    family.walls.retain(wall => {
      has_no_odd_corner = is_meant[wall] and is_meant[(wall + 1) % walls.size]
      has_no_odd_corner or off_axis(direction, walls[wall]) <= tolerance
    })
  }

  families.filter(family => family.walls.size >= 2)
}

// Returns the mean direction of the chosen walls, weighted by their lengths. Multiplying each
// heading by four makes walls that are a quarter turn apart agree.
fn main_direction(walls: [Vector], chosen: [Size]) -> Vector {
  var total = Vector.zero()
  for wall in chosen {
    heading = walls[wall].y.atan2(walls[wall].x)
    total += unit_at(4.0 * heading) * walls[wall].length()
  }

  unit_at(total.y.atan2(total.x) / 4.0)
}

fn unit_at(radians: F64) -> Vector { Vector { x: radians.cos(), y: radians.sin() } }

// Returns how many degrees a wall is from running along a direction or across it.
fn off_axis(direction: Vector, wall: Vector) -> F64 {
  past_axis = turn(direction, wall).floor_mod(90.0)
  min(past_axis, 90.0 - past_axis)
}
