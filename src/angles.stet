// Decides which corners of an outline were meant to be square or straight. Angles are in degrees.

import ./geometry { Point, Vector, side_at, side_before, sides_of }

// How many degrees an angle may be from square or straight, and still count as a wobble. Past 30,
// the corners of a hexagon would count.
pub type Tolerance = F64 where 1.0 <= it < 30.0

// A corner that turns less than this may be part of a curve. It's under 45, so that a cut
// corner isn't taken for one.
const gentle_turn = 40.0

// An outline that never turns this much is round, however unevenly it was traced.
const sharp_turn = 60.0

// Fewer gentle corners than this in a row are kinks in a wall, and not a curve.
const corners_in_a_curve = 3

// Returns how far left `to` points from `from`, between -180 and 180.
pub fn turn(from: Vector, to: Vector) -> F64 { from.cross(to).atan2(from.dot(to)).to_degrees() }

pub spec fn turn_at(outline: [Point], corner: Int) -> F64 {
  turn(side_before(outline, corner).vector(), side_at(outline, corner).vector())
}

// Returns how far an outline turns left at each of its corners.
pub fn turns_of(outline: [Point]) -> List<F64> {
  claim result.size == outline.size
  claim every corner, turn in result { identical(turn, turn_at(outline, corner)) }

  walls = sides_of(outline).map(side => side.vector())
  List.filled_by(walls.size, i => turn(walls[(i + walls.size - 1) % walls.size], walls[i]))
}

// Returns how far a turn is from a right angle or a straight line. A spike that doubles back is
// neither.
pub fn off_square(turn: F64) -> F64 { min(turn.abs(), (turn.abs() - 90.0).abs()) }

// Returns whether each corner was meant to be square or straight.
pub fn meant_square(turns: [F64], tolerance: Tolerance) -> List<Bool> {
  claim result.size == turns.size
  claim every corner, is_meant in result {
    if is_meant { off_square(turns[corner]) <= tolerance }
  }

  is_curved = curves_of(turns, tolerance)
  List.filled_by(turns.size, i => off_square(turns[i]) <= tolerance and not is_curved[i])
}

// Returns whether each corner is part of a curve.
pub fn curves_of(turns: [F64], tolerance: Tolerance) -> List<Bool> {
  if turns.all(turn => turn.abs() < sharp_turn) { return List.filled(turns.size, true) }

  var is_curved = List.filled(turns.size, false)
  for run in runs_between(turns.map(turn => turn.abs() >= gentle_turn)) {
    gentle = run.filter(corner => turns[corner].abs() < gentle_turn)
    if is_curve(gentle.map(corner => turns[corner]), tolerance) {
      for corner in gentle { is_curved[corner] = true }
    }
  }

  is_curved
}

// Returns whether a corner's turn may change from `before` to `after`. A corner has to give a
// little when its walls are squared with their other neighbours. Beyond that, it may only move
// toward what it was meant to be, and a wobble may never grow into an odd angle.
pub fn is_fair(before: F64, after: F64, is_meant: Bool, tolerance: Tolerance) -> Bool {
  // **Odd angles.** One that's far from square stays clearly off square.
  claim if result and not is_meant and before.abs() <= 180.0 and off_square(before) > tolerance {
    off_square(after) > 0.49 * tolerance
  }

  // **Wobbles.** One never grows past the tolerance.
  claim if result and is_meant and off_square(before) <= tolerance {
    off_square(after) <= tolerance + 1e-9
  }

  is_slight = (after - before).abs() <= tolerance / 2.0
  if not is_meant { return is_slight }

  meant = (before / 90.0).round() * 90.0
  prove if before.abs() <= 30.0 { meant == 0.0 }
  prove if 59.0 <= before <= 121.0 { meant == 90.0 }
  prove if -121.0 <= before <= -59.0 { meant == -90.0 }
  (after - meant).abs() <= if is_slight { tolerance } else { (before - meant).abs() }
}

// Says that no angle that's more than the tolerance from square or straight has changed by more
// than half the tolerance.
pub spec fn keeps_odd_angles(traced: [Point], now: [Point], tolerance: Tolerance) -> Bool {
  now.size == traced.size and every corner in 0..traced.size {
    (before, after) = (turn_at(traced, corner), turn_at(now, corner))
    if off_square(before) > tolerance and after != before {
      (after - before).abs() <= tolerance / 2.0
    }
  }
}

// Each corner of a round hut is nearly straight. What tells it from a wobbly wall is that no one
// heading is within the tolerance of all of its sides.
fn is_curve(turns: [F64], tolerance: Tolerance) -> Bool {
  var heading = 0.0, leftmost = 0.0, rightmost = 0.0
  for turn in turns {
    heading += turn
    (leftmost, rightmost) = (max(leftmost, heading), min(rightmost, heading))
  }

  turns.size >= corners_in_a_curve and leftmost - rightmost > 2.0 * tolerance
}

// Splits the positions around a ring into runs, with a new run beginning at each break. A ring
// with no breaks is one run.
pub fn runs_between(is_break: [Bool]) -> List<List<Size>> {
  start = is_break.find(true) else 0
  var runs = List<List<Size>>()
  for step in 0..is_break.size {
    at = (start + step) % is_break.size
    if step == 0 or is_break[at] { runs.push([]) }
    runs[runs.size - 1].push(at)
  }

  runs
}
