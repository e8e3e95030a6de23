// Decides who has done the least.
import ./draft { Draft }

// Returns the roommate who should take a turn, or none if nobody is free. A tie goes to whoever has
// fewer chores that week, and then to whoever is listed first.
pub fn least_worked(draft: Draft, at: Size) -> Text? {
  proved require at < draft.holders.size
  claim if result is some(name) { draft.is_free(name, at) }
  claim if result is none {
    every name, _ in draft.calendar.roommates { not draft.is_free(name, at) }
  }

  // Nobody who is free has done less.
  claim if result is some(taker) {
    every name, _ in draft.calendar.roommates {
      if draft.is_free(name, at) {
        not (points_per_week(draft, name, at) < points_per_week(draft, taker, at))
      }
    }
  }

  free = draft.calendar.roommates.keys().filter(name => draft.is_free(name, at))
  free.min_by(name => (points_per_week(draft, name, at), draft.chores_that_week(name, at)))
}

// Only divides by the weeks since they moved in, so that a newcomer has nothing to catch up on.
fn points_per_week(draft: Draft, name: Str, at: Size) -> F64 {
  proved require at < draft.holders.size

  last_week = draft.turn(at).week
  weeks =
    draft.calendar.weeks.count(week => week <= last_week and draft.calendar.is_tenant(name, week))
  F64(points_so_far(draft, name, at)) / F64(weeks)
}

// Counts up to the end of this turn's week.
fn points_so_far(draft: Draft, name: Str, at: Size) -> Int {
  proved require at < draft.holders.size
  claim result == range_list(0, draft.holders.size)
    .sum(other => points_by(draft, name, draft.turn(at).week, other))

  var points = 0
  for other in 0..draft.calendar.week_range(draft.turn(at).week).1 {
    invariant points
      == range_list(0, other).sum(done => points_by(draft, name, draft.turn(at).week, done))

    if draft.holders[other].is_person(name) { points += draft.turn(other).effort }
  }

  points
}

spec fn points_by(draft: Draft, name: Str, last_week: Int, at: Int) -> Int {
  turn = draft.calendar.turns.get(at) else return 0
  if turn.week <= last_week and draft.holders[at] == :person(name) { turn.effort } else { 0 }
}
