// Decides who has done the least.
import ./draft { Draft }

// Returns the roommate who should take a turn, or none if nobody is free. A tie goes to whoever has
// fewer turns that week, and then to whoever is listed first.
pub fn least_worked(draft: Draft, at: Size) -> Text? {
  proved require at < draft.holders.size
  claim if result is some(name) { draft.is_free(name, at) }
  claim if result is none {
    every name, _ in draft.calendar.roommates { not draft.is_free(name, at) }
  }

  free = draft.calendar.roommates.keys().filter(name => draft.is_free(name, at))
  free.min_by(name => (points_per_week(draft, name, at), turns_that_week(draft, name, at)))
}

// Counts up to the end of this turn's week, and only divides by the weeks since they moved in, so
// that a newcomer has nothing to catch up on.
fn points_per_week(draft: Draft, name: Str, at: Size) -> F64 {
  var points = 0
  for other in 0..draft.same_week(at).1 {
    if draft.is_held_by(other, name) { points += draft.turn(other).effort }
  }

  last_week = draft.turn(at).week
  weeks =
    draft.calendar.weeks.count(week => week <= last_week and draft.calendar.is_tenant(name, week))
  F64(points) / F64(weeks)
}

pub fn turns_that_week(draft: Draft, name: Str, at: Size) -> Int {
  (first, end) = draft.same_week(at)
  var count = 0
  for other in first..end {
    if draft.is_held_by(other, name) { count += 1 }
  }

  count
}
