// Decides which ways to try nudging a group in its turn, and which of the answers to keep.

import ./geometry { Side }
import ./group { Group, Manner, Wobble, invisible_wobble }
import ./layout { Layout }
import ./leeway { Leeway }

// How far a corner may go to take one degree off a group's wobble, if that squares no house.
const millimetres_per_degree = 200.0

// Rounding leaves a corner that the limit stopped no more than this many millimetres short of it.
const short_of_the_limit = 2.0

pub type Attempt =
  // This is enough for nearly every group.
  | plain
  // The houses at a tight spot take the wobble, so that the others needn't.
  | confined
  // This brings back a wall that slid for next to no gain, and props up a step that was crushed.
  | taut
  // If that cost a house its squaring, the wobbly ones yield to it as well.
  | taut_and_yielding
  // The cost of moving leaves a little of the bend in a long row, even if nothing holds it.
  | insistent
  // If the best answer isn't worth it, the houses that were traced square are kept so, and the
  // others' walls have this weight. A small limit may only get anywhere with a larger one, which
  // lets the square houses bend by as much as can't be seen.
  | careful(F64)

// They're tried in this order, until the group is square.
pub const attempts: List<Attempt> = [:plain, :confined, :taut, :taut_and_yielding, :insistent]
  + [0.01, 0.02, 0.04, 0.08, 0.16, 0.32, 0.64].map(weight => Attempt.careful(weight))

// How square a group is, and how far each of its sites is from where it was traced.
data Answer { wobble: Wobble, distances: List<F64> }

fn Answer.new(group: Group, layout: Layout) -> Answer {
  moves = group.sites.map(site => Side { from: layout.traced[site], to: layout.now[site] })
  Answer { wobble: group.wobble(layout.now), distances: moves.map(move => move.vector().length()) }
}

fn Answer.farthest(self) -> F64 { @distances.max() else panic("a group has corners") }

fn Answer.has_moved(self) -> Bool { @farthest() > 0.0 }

fn Answer.is_cut_short(self, layout: Layout) -> Bool {
  @farthest() >= F64(layout.limit) - short_of_the_limit
}

// Returns whether this squares more houses than another answer, or else as many, and the other
// takes a corner farther than its gain is worth. A difference that can't be seen doesn't count.
fn Answer.is_thriftier_than(self, other: Answer) -> Bool {
  if @wobble.rings.size != other.wobble.rings.size { return @wobble.is_less_than(other.wobble) }

  allowed = millimetres_per_degree * (@wobble.degrees - other.wobble.degrees + invisible_wobble)
  for site, distance in @distances {
    if other.distances[site] - distance > allowed { return true }
  }

  false
}

// `start` is how the turn found the group. `best` is the last answer to be kept, which is where the
// group is between attempts, and `manner` is how it got there.
pub type Search {
  traced: Wobble,
  start: Answer,
  best: Answer,
  manner: Manner = Manner {},
  // Whether the last answer to be offered had more wobbly houses than the best.
  has_lost_a_house: Bool = false,
  // Whether a wobbly house would come out square with no limit. It's slow to find out, so this is
  // none until it matters.
  can_finish: Bool? = none,
}

pub fn Search.new(group: Group, layout: Layout) -> Search {
  start = Answer.new(group, layout)
  Search { traced: group.wobble(layout.traced), start, best: start }
}

// Returns how to nudge the group in an attempt, or none if there's no call for it.
pub fn Search.manner_of(
  edit self,
  attempt: Attempt,
  group: Group,
  leeway: Leeway,
  layout: Layout,
) -> Manner? {
  match attempt {
    :plain => Manner {}
    _ if @best.wobble.rings.is_empty() => none
    :taut => Manner { ..@manner, is_taut: true }
    _ if not @best.has_moved() => none
    :confined => {
      yielding = leeway.culprits(group, @best.wobble.rings, layout)
      if yielding.is_empty() { none } else { Manner { yielding } }
    }
    :taut_and_yielding if not @has_lost_a_house => none
    :taut_and_yielding => Manner { yielding: Set.of(@best.wobble.rings), is_taut: true }
    :insistent if @best.is_cut_short(layout) or not group.is_free(layout) => none
    :insistent => Manner { is_taut: true, insists: true }
    :careful(_) if @can_finish == false => none
    :careful(yielding_weight) => {
      if @is_worth_it(@best, layout) { return none }

      insists = @can_finish else group.unlimited_wobble(layout, leeway).squares_any_of(@traced)
      @can_finish = insists

      // Knowing that may be all that the best answer needed.
      if @is_worth_it(@best, layout) { return none }
      Manner { yielding: Set.of(@traced.rings), yielding_weight, is_taut: true, insists }
    }
  }
}

// Judges where an attempt has left the group, and returns whether that's the new best answer.
pub fn Search.offer(
  edit self,
  attempt: Attempt,
  manner: Manner,
  group: Group,
  layout: Layout,
) -> Bool {
  answer = Answer.new(group, layout)
  is_kept = match attempt {
    :plain => true
    :confined => @is_no_worse(answer.wobble, @best.wobble)
    :taut | :taut_and_yielding => answer.is_thriftier_than(@best)
    :insistent => answer.wobble.rings.is_empty()
    :careful(_) => @is_worth_it(answer, layout)
  }

  @has_lost_a_house = answer.wobble.rings.size > @best.wobble.rings.size
  if is_kept { (@best, @manner) = (answer, manner) }
  is_kept
}

// Returns whether the group may stay at its best answer, which is where it is. One that has moved
// in an earlier turn only moves again if that makes it no less square.
pub fn Search.has_succeeded(self, group: Group, layout: Layout) -> Bool {
  group.wobble(layout.now).is_less_than(group.wobble(layout.traced))
    and @is_worth_it(@best, layout)
    and (not @start.has_moved() or @is_no_worse(@best.wobble, @start.wobble))
}

// Returns whether an answer is better than the tracing, by enough to be worth the distance.
fn Search.is_worth_it(self, answer: Answer, layout: Layout) -> Bool {
  if not answer.wobble.is_less_than(@traced) { return false }
  if answer.wobble.squares_any_of(@traced) { return true }
  if @can_finish == true and answer.is_cut_short(layout) { return true }

  gain = @traced.degrees - answer.wobble.degrees
  gain >= max(answer.farthest() / millimetres_per_degree, invisible_wobble)
}

// Squaring more houses isn't worth making the others worse than the whole group was traced.
fn Search.is_no_worse(self, wobble: Wobble, last: Wobble) -> Bool {
  not last.is_less_than(wobble) and wobble.degrees <= max(last.degrees, @traced.degrees)
}
