// Finds how far to shift each point of a group, all at once, so that its walls line up.
//
// It minimizes the sum of each wall's traced length times the squared sine of its angle from where
// it should point, plus a small cost for moving. Going by the traced length means that shrinking a
// house can't pass for squaring it. A change in length has no cost of its own unless the puzzle is
// taut, and then a wall resists it for as long as it's out of line.
//
// A wall that two houses share is in a family of each, which is what ties their directions
// together. The method is projected gradient descent with momentum (FISTA with restarts), and each
// family's direction is fitted again at every step.

import ./fences { Fence, Fences, no_longer_than }
import ./geometry { Vector }

// A wall between two of the group's points, and its vector as it was traced, which isn't zero.
pub data Wall { from: Size, to: Size, traced: Vector }

pub fn Wall.shifted(self, shifts: [Vector]) -> Vector { @traced + shifts[@to] - shifts[@from] }

// Walls that should all run along one direction or across it. `direction` is a first guess. With a
// small weight, they're only lined up as far as that costs the other alignments next to nothing.
pub data Alignment { direction: Vector, walls: List<Wall>, weight: F64 = 1.0 }

// `reach` has how far each point may move. The odd walls try to keep their traced headings.
pub data Puzzle {
  reach: List<F64>,
  alignments: List<Alignment>,
  odd_walls: List<Wall>,
  fences: List<Fence> = [],
  // The shifts to begin from, which meet the fences. Any that are left out are zero.
  start: List<Vector> = [],
  // A wall resists a change in its length, for as long as it's out of line.
  is_taut: Bool = false,
  // Once the descent has settled, it goes on with no cost for moving.
  insists: Bool = false,
}

// The weights are relative to that of an aligned wall of this length, in millimetres.
const typical_wall = 4000.0

// Shorter walls weigh the same as one this long, or they'd slow the descent to a crawl.
const shortest_weighed_wall = 100.0

// An odd wall gives way to an aligned one.
const odd_wall_weight = 0.02

// This leaves a wall less than a millimetre out of line, and keeps a long row of houses from
// being pulled off its roofs for less than that.
const moving_weight = 0.001

// Walls that can't all be lined up gain a little if some stretch and others shrink. A taut wall's
// resistance grows with its angle just as that gain does, so whatever the angle, it gives by about
// one part in this many.
const tautness = 50.0

// The descent ends when no point is pushed this far, in millimetres.
const settled_step = 0.0005

// It takes some hundreds of steps. One that's cut off is still a nudge in the right direction.
const max_steps = 3000

// Returns each point's shift from where it was traced.
pub fn solve(puzzle: Puzzle) -> List<Vector> {
  shifts = descend(puzzle, puzzle.start, moving_weight)
  if puzzle.insists { descend(puzzle, shifts, 0.0) } else { shifts }
}

fn descend(puzzle: Puzzle, start: [Vector], moving_cost: F64) -> List<Vector> {
  var springs = Springs.new(puzzle), fences = Fences.new(puzzle.fences, puzzle.reach)
  var shifts = copy start
  shifts.grow_to(puzzle.reach.size, Vector.zero())
  var ahead = copy shifts, slopes = copy shifts, targets = copy shifts, run = 0.0
  for _ in 0..max_steps {
    springs.find_slopes(ahead, moving_cost, edit slopes)
    for i, edit target in targets { target = ahead[i] - slopes[i] / springs.stiffness[i] }
    fences.push(edit targets, shifts, springs.stiffness)
    momentum = run / (run + 3.0)
    var uphill = 0.0, longest_squared = 0.0
    for i, reach in puzzle.reach {
      next = no_longer_than(targets[i], reach)
      (push, progress) = (next - ahead[i], next - shifts[i])
      uphill -= push.dot(progress) * springs.stiffness[i]
      longest_squared = max(longest_squared, push.length_squared())
      (shifts[i], ahead[i]) = (next, next + progress * momentum)
    }

    if longest_squared < settled_step * settled_step { break }
    run = if uphill > 0.0 { 0.0 } else { run + 1.0 }
  }

  shifts
}

// Turns a wall toward a line, and costs half of `weight` times the squared sine of the angle
// between them. `is_across` says that the line is at right angles to the direction of the spring's
// bundle.
data Spring { wall: Wall, weight: F64, is_across: Bool }

// Springs that share a direction, which follows their walls unless it's fixed.
data Bundle { direction: Vector, is_fixed: Bool, springs: List<Spring> }

// `stiffness` bounds how fast each point's slope changes where it was last found, so a step of
// slope / stiffness doesn't overshoot.
data Springs { bundles: List<Bundle>, stiffness: List<F64>, is_taut: Bool }

fn Spring.new(wall: Wall, direction: Vector, weight: F64) -> Spring {
  length = wall.traced.length()
  Spring {
    wall,
    weight: weight * length * length * typical_wall / max(length, shortest_weighed_wall),
    is_across: wall.traced.cross(direction).abs() > wall.traced.dot(direction).abs(),
  }
}

// Returns the shifted wall, turned if need be so that it should run along its bundle's direction.
fn Spring.span(self, shifts: [Vector]) -> Vector {
  span = @wall.shifted(shifts)
  if @is_across { span.perpendicular() } else { span }
}

// A wall that has shrunk to nothing counts as a millimetre long.
fn per_length_squared(span: Vector) -> F64 { 1.0 / max(span.length_squared(), 1.0) }

fn Springs.new(puzzle: Puzzle) -> Springs {
  var bundles = puzzle.alignments.map(alignment => Bundle {
    direction: alignment.direction,
    is_fixed: false,
    springs: alignment.walls.map(wall => Spring.new(wall, alignment.direction, alignment.weight)),
  })

  for wall in puzzle.odd_walls {
    direction = wall.traced.normalize() else panic("a wall has a length")
    springs: List<Spring> = [Spring.new(wall, direction, odd_wall_weight)]
    bundles.push(Bundle { direction, is_fixed: true, springs })
  }

  Springs {
    bundles,
    stiffness: List.filled(puzzle.reach.size, moving_weight),
    is_taut: puzzle.is_taut,
  }
}

// Sets `slopes` to the gradient of the cost at `shifts`, and finds the stiffness there.
fn Springs.find_slopes(edit self, shifts: [Vector], moving_cost: F64, edit slopes: [Vector]) {
  for i, shift in shifts {
    (slopes[i], @stiffness[i]) = (shift * moving_cost, moving_weight)
  }

  for edit bundle in @bundles {
    if not bundle.is_fixed { bundle.fit_direction(shifts) }
    for spring in bundle.springs {
      span = spring.span(shifts)
      scale = per_length_squared(span)
      var stiffness = spring.weight * scale
      offset = bundle.direction.cross(span)
      pull = stiffness * scale * offset * bundle.direction.dot(span)

      // This slope is at right angles to the wall itself, so it turns it and doesn't shorten it.
      var slope = pull * if spring.is_across { span } else { span.perpendicular() }
      if @is_taut {
        tension = tautness * stiffness * scale * offset * offset
        stretch = 1.0 - spring.wall.traced.length() * scale.sqrt()
        slope += spring.wall.shifted(shifts) * (tension * stretch)
        stiffness += tension
      }

      slopes[spring.wall.to] += slope
      slopes[spring.wall.from] -= slope
      @stiffness[spring.wall.to] += 2.0 * stiffness
      @stiffness[spring.wall.from] += 2.0 * stiffness
    }
  }
}

// The best direction is the principal axis of the spans' headings. They're nearly parallel, so one
// step of power iteration finds it.
fn Bundle.fit_direction(edit self, shifts: [Vector]) {
  var total = Vector.zero()
  for spring in @springs {
    span = spring.span(shifts)
    total += span * (spring.weight * per_length_squared(span) * span.dot(@direction))
  }

  // If every wall has shrunk to nothing, any direction fits.
  if total.normalize() is some(direction) { @direction = direction }
}
