// Decides which ways to try nudging a group in its turn, and which of the answers to keep.

import ./geometry { Side }
import ./group { Group, Manner, Wobble }
import ./layout { Layout }
import ./leeway { Leeway }

pub type Attempt =
  // This is enough for nearly every group.
  | plain
  // The houses at a tight spot take the wobble, so that the others needn't.
  | confined
  // This props up a step that was crushed.
  | taut
  // The cost of moving leaves a little of the bend in a long row, even if nothing holds it.
  | insistent
  // If the best answer so far won't do, the houses that were traced square are kept so, and the
  // others' walls have this weight. A small limit may only get anywhere with a larger one, which
  // lets the square houses bend by as much as can't be seen.
  | careful(F64)

// They're tried in this order, until the group is square.
pub const attempts: List<Attempt> = [:plain, :confined, :taut, :insistent]
  + [0.01, 0.02, 0.04, 0.08, 0.16, 0.32, 0.64].map(weight => Attempt.careful(weight))

// How square a group is, and how far each of its sites is from where it was traced.
data Answer { wobble: Wobble, distances: List<F64> }

fn Answer.new(group: Group, layout: Layout) -> Answer {
  moves = group.sites.map(site => Side { from: layout.traced[site], to: layout.now[site] })
  Answer { wobble: group.wobble(layout.now), distances: moves.map(move => move.vector().length()) }
}

fn Answer.has_moved(self) -> Bool { @distances.any(distance => distance > 0.0) }

// `start` is how the turn found the group. `best` is the last answer to be kept, which is where the
// group is between attempts, and `manner` is how it got there.
pub type Search {
  traced: Wobble,
  start: Answer,
  best: Answer,
  manner: Manner = Manner {},
  // Whether a wobbly house would come out square with no limit. It's slow to find out, so this is
  // none until it matters.
  can_finish: Bool? = none,
}

pub fn Search.new(group: Group, layout: Layout) -> Search {
  start = Answer.new(group, layout)
  Search { traced: group.wobble(layout.traced), start, best: start }
}

// Returns how to nudge the group in an attempt, or none if there's no call for it.
pub fn Search.manner_of(
  edit self,
  attempt: Attempt,
  group: Group,
  leeway: Leeway,
  layout: Layout,
) -> Manner? {
  match attempt {
    :plain => Manner {}
    _ if @best.wobble.rings.is_empty() => none
    :taut => Manner { ..@manner, is_taut: true }
    _ if not @best.has_moved() => none
    :confined => {
      yielding = leeway.culprits(@best.wobble.rings, layout)
      if yielding.is_empty() { none } else { Manner { yielding } }
    }
    :insistent => if group.is_free(layout) { Manner { is_taut: true, insists: true } } else { none }
    :careful(_) if @can_finish == false => none
    :careful(yielding_weight) => {
      if @best.wobble.is_less_than(@traced) { return none }

      insists = @can_finish else group.unlimited_wobble(layout, leeway).squares_any_of(@traced)
      @can_finish = insists
      Manner { yielding: Set.of(@traced.rings), yielding_weight, is_taut: true, insists }
    }
  }
}

// Judges where an attempt has left the group, and returns whether that's the new best answer.
pub fn Search.offer(
  edit self,
  attempt: Attempt,
  manner: Manner,
  group: Group,
  layout: Layout,
) -> Bool {
  answer = Answer.new(group, layout)
  is_kept = match attempt {
    :plain => true
    :confined => @is_no_worse(answer.wobble, @best.wobble)
    :taut => answer.wobble.rings.size < @best.wobble.rings.size
    :insistent => answer.wobble.rings.is_empty()
    :careful(_) => answer.wobble.is_less_than(@traced)
  }

  if is_kept { (@best, @manner) = (answer, manner) }
  is_kept
}

// Returns whether the group may stay at its best answer, which is where it is. One that has moved
// in an earlier turn only moves again if that makes it no less square.
pub fn Search.has_succeeded(self, group: Group, layout: Layout) -> Bool {
  group.wobble(layout.now).is_less_than(group.wobble(layout.traced))
    and (not @start.has_moved() or @is_no_worse(@best.wobble, @start.wobble))
}

// Squaring more houses isn't worth making the others worse than the whole group was traced.
fn Search.is_no_worse(self, wobble: Wobble, last: Wobble) -> Bool {
  not last.is_less_than(wobble) and wobble.degrees <= max(last.degrees, @traced.degrees)
}
