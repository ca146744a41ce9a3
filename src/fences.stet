// Keeps corners away from sides while the solver moves them.
//
// After each step of the descent, the fences push its points back by as little as they can. Each
// fence in turn changes its force until it's just met, or lets go (Hildreth's method). The forces
// are kept from one step to the next, so one pass in each is enough for them to settle.

import ./geometry { Vector }

// Keeps the point `corner` at least `gap` from the side between two others. With no shifts,
// `offset` runs from `from` to the corner, and `span` runs from `from` to `to`.
pub data Fence { corner: Size, from: Size, to: Size, offset: Vector, span: Vector, gap: F64 }

// Rounding moves a point by less than this many millimetres.
pub const rounding_margin = 0.75

// A fence can't push if its points would give less than this. Either they're held, or it bears on
// the very end of a side that's held there.
const least_give = 1e-9

// A fence as a straight barrier, which is right for the points as they were at the last step. The
// corner is nearest to the place `share` of the way along the side, and `outward` points from there
// to the corner. The shifts have to part them by `need` in that direction.
data Barrier {
  fence: Fence,
  outward: Vector,
  share: F64 = 0.0,
  need: F64 = 0.0,
  force: F64 = 0.0,
  // With no force, it can be skipped until the points have travelled this far.
  asleep_until: F64 = 0.0,
}

// `margins` has the room to leave for rounding each point. One that hasn't moved needs none, so a
// gap that's already as narrow as it may be doesn't push anything away. `travelled` adds up
// the most that each step could have taken off a gap.
pub type Fences {
  barriers: List<Barrier>,
  reach: List<F64>,
  margins: List<F64>,
  travelled: F64 = 0.0,
}

// `reach` has how far each point may move.
pub fn Fences.new(fences: [Fence], reach: [F64]) -> Fences {
  barriers = fences.map(fence => Barrier { fence, outward: Vector.zero() })
  Fences { barriers, reach, margins: reach.map(_ => 0.0) }
}

// Moves each of `targets` so that, once they're cut down to their reach, the fences are met.
// `shifts` has where the points are coming from, and a stiffer point gives way less.
pub fn Fences.push(edit self, edit targets: [Vector], shifts: [Vector], stiffness: [F64]) {
  if @barriers.is_empty() { return }

  // A margin is never taken back, or the descent could go back and forth without end.
  for i, shift in shifts {
    if shift.length_squared() >= 0.25 { @margins[i] = rounding_margin }
  }

  for edit barrier in @barriers {
    if barrier.force == 0.0 { continue }

    barrier.aim(shifts, @margins)
    barrier.apply(barrier.force, edit targets, stiffness)
  }

  var longest_squared = 0.0
  for i, shift in shifts {
    step = no_longer_than(targets[i], @reach[i]) - shift
    longest_squared = max(longest_squared, step.length_squared())
  }

  @travelled += 2.0 * longest_squared.sqrt()
  for edit barrier in @barriers {
    if barrier.force == 0.0 {
      if @travelled < barrier.asleep_until { continue }
      barrier.aim(shifts, @margins)
    }

    spare = barrier.correct(edit targets, @reach, stiffness)
    barrier.asleep_until = @travelled + spare - 2.0 * rounding_margin
  }
}

pub fn no_longer_than(shift: Vector, reach: F64) -> Vector {
  if shift.length_squared() <= reach * reach { shift } else { shift * (reach / shift.length()) }
}

// Returns how much farther a fence's corner is from its side than it has to be.
pub fn Fence.spare(self, shifts: [Vector]) -> F64 { @nearest(shifts).1.length() - @gap }

// Returns how far along the side the place is that's nearest to the corner, from 0 to 1, and the
// vector from there to the corner.
fn Fence.nearest(self, shifts: [Vector]) -> (F64, Vector) {
  offset = @offset + shifts[@corner] - shifts[@from]
  span = @span + shifts[@to] - shifts[@from]
  (ahead, whole) = (offset.dot(span), span.length_squared())
  share = if ahead <= 0.0 { 0.0 } else if ahead >= whole { 1.0 } else { ahead / whole }
  (share, offset - span * share)
}

fn Barrier.aim(edit self, shifts: [Vector], margins: [F64]) {
  (share, to_corner) = @fence.nearest(shifts)
  @share = share

  // A corner that has slipped across the side, or past its end, has to be pushed back the way that
  // it came.
  if to_corner.normalize() is some(outward) {
    if outward.dot(@outward) >= 0.0 {
      @outward = outward
    } else if 0.0 < share < 1.0 {
      @outward = -outward
    }
  }

  margin = @parts().sum(((point, part)) => part.abs() * margins[point])
  @need = @fence.gap + margin - @outward.dot(@fence.offset - @fence.span * @share)
}

// Changes the force to what the barrier needs, and returns how many millimetres there are to spare.
fn Barrier.correct(edit self, edit targets: [Vector], reach: [F64], stiffness: [F64]) -> F64 {
  var shortfall = @need, give = 0.0
  for (point, part) in @parts() {
    if reach[point] == 0.0 { continue }

    shortfall -= part * @outward.dot(no_longer_than(targets[point], reach[point]))
    give += part * part / stiffness[point]
  }

  if give < least_give or (shortfall <= 0.0 and @force == 0.0) { return -shortfall }

  change = max(shortfall / give, -@force)
  @force += change
  @apply(change, edit targets, stiffness)
  0.0
}

fn Barrier.apply(self, force: F64, edit targets: [Vector], stiffness: [F64]) {
  for (point, part) in @parts() {
    targets[point] += @outward * (force * part / stiffness[point])
  }
}

// Returns the fence's points, each with how much its moving outward adds to the gap.
fn Barrier.parts(self) -> [(Size, F64); 3] {
  [(@fence.corner, 1.0), (@fence.from, @share - 1.0), (@fence.to, -@share)]
}
