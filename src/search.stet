// Decides which ways to try nudging a group in its turn, and which of the answers to keep.
// Each way is a method of Search, which returns an Attempt, or none if there's no call for it.
// `take_turn` makes them in the order that they have here.

import ./geometry { Side }
import ./group { Group, Manner, Wobble, invisible_wobble }
import ./layout { Layout }
import ./leeway { Leeway }

// How far a corner may go to take one degree off a group's wobble, if that squares no house.
const millimetres_per_degree = 200.0

// Rounding leaves a corner that the limit stopped no more than this many millimetres short of it.
const short_of_the_limit = 2.0

// How to nudge a group, and what the answer has to be to replace the best one so far.
pub data Attempt { manner: Manner, keep_if: Standard }

// An answer is only offered if it's `clear` of everything, so that's the least to ask of one.
pub type Standard = clear | no_worse | thriftier | square | worth_it

// How square a group is, how far each of its sites is from where it was traced, and whether the
// limit stopped one of them.
data Answer { wobble: Wobble, distances: List<F64>, farthest: F64, is_cut_short: Bool }

fn Answer.new(group: Group, layout: Layout) -> Answer {
  moves = group.sites.map(site => Side { from: layout.traced[site], to: layout.now[site] })
  distances = moves.map(move => move.vector().length())
  farthest = distances.max() else panic("a group has corners")
  is_cut_short = farthest >= F64(layout.limit) - short_of_the_limit
  Answer { wobble: group.wobble(layout.now), distances, farthest, is_cut_short }
}

fn Answer.has_moved(self) -> Bool { @farthest > 0.0 }

fn Answer.is_square(self) -> Bool { @wobble.rings.is_empty() }

fn Answer.is_partly_squared(self) -> Bool { @has_moved() and not @is_square() }

// Returns whether this squares more houses than another answer, or else as many, and the other
// takes a corner farther than its gain is worth. A difference that can't be seen doesn't count.
fn Answer.is_thriftier_than(self, other: Answer) -> Bool {
  if @wobble.rings.size != other.wobble.rings.size { return @wobble.is_less_than(other.wobble) }

  allowed = millimetres_per_degree * (@wobble.degrees - other.wobble.degrees + invisible_wobble)
  for site, distance in @distances {
    if other.distances[site] - distance > allowed { return true }
  }

  false
}

// `start` is how the turn found the group. `best` is the last answer to be kept, which is where the
// group is between attempts, and `manner` is how it got there.
pub type Search {
  traced: Wobble,
  start: Answer,
  best: Answer,
  manner: Manner = Manner {},
  // Whether the last answer to be offered had more wobbly houses than the best.
  has_lost_a_house: Bool = false,
  // Whether `try_with_no_limit` has found that a wobbly house could come out square.
  can_finish: Bool = false,
}

pub fn Search.new(traced: Wobble, group: Group, layout: Layout) -> Search {
  start = Answer.new(group, layout)
  Search { traced, start, best: start }
}

// This is enough for nearly every group.
pub fn Search.plain() -> Attempt { Attempt { manner: Manner {}, keep_if: :clear } }

// The houses at a tight spot take the wobble, so that the others needn't.
pub fn Search.confined(self, group: Group, leeway: Leeway, layout: Layout) -> Attempt? {
  if not @best.is_partly_squared() { return none }

  yielding = leeway.culprits(group, @best.wobble.rings, layout)
  if yielding.is_empty() { return none }
  Attempt { manner: Manner { yielding }, keep_if: :no_worse }
}

// This brings back a wall that slid for next to no gain, and props up a step that was crushed. So
// it can help even if nothing has moved yet.
pub fn Search.taut(self) -> Attempt? {
  if @best.is_square() { return none }
  Attempt { manner: Manner { ..@manner, is_taut: true }, keep_if: :thriftier }
}

// If being taut cost a house its squaring, the wobbly ones yield to it as well.
pub fn Search.taut_and_yielding(self) -> Attempt? {
  if not @best.is_partly_squared() or not @has_lost_a_house { return none }

  manner = Manner { yielding: Set.of(@best.wobble.rings), is_taut: true }
  Attempt { manner, keep_if: :thriftier }
}

// The cost of moving leaves a little of the bend in a long row, even if nothing holds it.
pub fn Search.insistent(self, group: Group, layout: Layout) -> Attempt? {
  if not @best.is_partly_squared() or @best.is_cut_short or not group.is_free(layout) {
    return none
  }

  Attempt { manner: Manner { is_taut: true, insists: true }, keep_if: :square }
}

// Returns whether the best answer is a move that isn't worth it, as far as is known.
pub fn Search.has_fallen_short(self) -> Bool {
  @best.is_partly_squared() and not @is_worth_it(@best)
}

// Finds out whether a wobbly house would come out square with no limit. If so, an answer that the
// limit has cut short is worth it from now on. This takes a whole solve, so it's only for a search
// that has fallen short.
pub fn Search.try_with_no_limit(edit self, group: Group, leeway: Leeway, layout: Layout) {
  @can_finish = group.unlimited_wobble(layout, leeway).squares_any_of(@traced)
}

// Returns the weights for the careful attempts. A small limit may only get a house on its way to
// square with a larger one, which lets the square houses bend by as much as can't be seen.
pub fn Search.careful_weights(self) -> List<F64> {
  if @can_finish { [0.01, 0.02, 0.04, 0.08, 0.16, 0.32, 0.64] } else { [0.01] }
}

// The houses that were traced square are kept so, and the others' walls have this weight.
pub fn Search.careful(self, yielding_weight: F64) -> Attempt? {
  if not @has_fallen_short() { return none }

  yielding = Set.of(@traced.rings)
  manner = Manner { yielding, yielding_weight, is_taut: true, insists: @can_finish }
  Attempt { manner, keep_if: :worth_it }
}

// Judges where an attempt has left the group, and returns whether that's the new best answer.
pub fn Search.offer(edit self, attempt: Attempt, group: Group, layout: Layout) -> Bool {
  answer = Answer.new(group, layout)
  is_kept = match attempt.keep_if {
    :clear => true
    :no_worse => @is_no_worse(answer.wobble, @best.wobble)
    :thriftier => answer.is_thriftier_than(@best)
    :square => answer.is_square()
    :worth_it => @is_worth_it(answer)
  }

  @has_lost_a_house = answer.wobble.rings.size > @best.wobble.rings.size
  if is_kept { (@best, @manner) = (answer, attempt.manner) }
  is_kept
}

// Returns whether the group should stay at its best answer. One that has moved in an earlier turn
// only moves again if that makes it no less square.
pub fn Search.has_succeeded(self) -> Bool {
  @is_worth_it(@best) and (not @start.has_moved() or @is_no_worse(@best.wobble, @start.wobble))
}

// Returns whether an answer is better than the tracing, by enough to be worth the distance.
fn Search.is_worth_it(self, answer: Answer) -> Bool {
  if not answer.wobble.is_less_than(@traced) { return false }
  if answer.wobble.squares_any_of(@traced) { return true }
  if @can_finish and answer.is_cut_short { return true }

  gain = @traced.degrees - answer.wobble.degrees
  gain >= max(answer.farthest / millimetres_per_degree, invisible_wobble)
}

// Squaring more houses isn't worth making the others worse than the whole group was traced.
fn Search.is_no_worse(self, wobble: Wobble, last: Wobble) -> Bool {
  not last.is_less_than(wobble) and wobble.degrees <= max(last.degrees, @traced.degrees)
}
