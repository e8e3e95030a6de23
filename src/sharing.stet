// Gives one roommate, such as a newcomer, spare turns up to their share of the work.
import ./calendar { Calendar, Holder, Turn, days_of }
import ./fair_share { Share }
import ./reshuffle { Reshuffle }
import ./roommates { Day, lives_here_on }
import ./steps { Transfer }

// `points` are those that they end up with in their weeks, and `share` is rounded down.
pub data Sharing { reshuffle: Reshuffle, points: Int, share: Int }

// A spare turn that they could take.
data Candidate { at: Size, giver: Text }

// `name` has to be spelled as it's listed.
pub fn share(calendar: Calendar, name: Str, today: Day) -> Sharing {
  claim result.reshuffle.is_of(calendar, today)

  // Nobody else gets a turn.
  claim every at, turn in calendar.turns {
    result.reshuffle.holders[at] == turn.holder or result.reshuffle.holders[at] == :person(name)
  }

  // They aren't taken above their share.
  claim result.reshuffle.transfers.is_empty() or result.points <= result.share
  claim result.points == total_points(calendar, result.reshuffle.holders, name, today)
  claim result.share == fair_share.total(calendar, their_weeks(calendar, name, today))

  weeks = their_weeks(calendar, name, today)
  turns = calendar.turns.filter(turn => is_their_week(calendar, name, turn.week, today))
  total_share = fair_share.total(calendar, weeks)

  // This only decides between holders who have given the same, so it needn't follow the moves.
  held_at_first = Map.of(calendar.roommates.keys(), holder => (holder, points_held(turns, holder)))

  var reshuffle = Reshuffle.new(calendar, today), given = Map<Text, Int>()
  var points = points_held(turns, name), points_so_far = 0, share_so_far = Share.zero()
  for week in weeks {
    invariant points == total_points(calendar, reshuffle.holders, name, today)

    (first, end) = calendar.week_range(week)
    points_so_far += points_held(calendar.turns[first..end], name)
    share_so_far.add_week(calendar, week)
    while share_so_far.is_above(points_so_far) {
      invariant reshuffle.transfers.is_empty() or points <= total_share
      invariant points == total_points(calendar, reshuffle.holders, name, today)

      fitting = candidates(reshuffle, name, week, total_share - points)
      best = fitting.min_by(
        candidate => (given.get(candidate.giver) else 0, -held_at_first[candidate.giver])
      ) else break
      spec before = reshuffle.holders
      reshuffle.apply(Transfer { at: best.at, taker: name })
      proof sum_differs_at(
        range_list(0, calendar.turns.size),
        best.at,
        at => points_from(calendar, reshuffle.holders, name, today, at),
        at => points_from(calendar, before, name, today, at),
      )
      effort = calendar.turns[best.at].effort
      given.get_or_insert(best.giver, 0) += effort
      points_so_far += effort
      points += effort
    }
  }

  Sharing { reshuffle, points, share: total_share }
}

// This is what the claims mean by someone's points: the effort of their turns in their weeks.
spec fn total_points(calendar: Calendar, holders: [Holder], name: Str, today: Day) -> Int {
  range_list(0, calendar.turns.size).sum(at => points_from(calendar, holders, name, today, at))
}

spec fn points_from(calendar: Calendar, holders: [Holder], name: Str, today: Day, at: Int) -> Int {
  turn = calendar.turns.get(at) else return 0
  is_theirs = holders.get(at) is some(:person(holder)) and holder == name
  if is_theirs and is_their_week(calendar, name, turn.week, today) { turn.effort } else { 0 }
}

fn their_weeks(calendar: Calendar, name: Str, today: Day) -> List<Day> {
  calendar.weeks.filter(week => is_their_week(calendar, name, week, today))
}

// Whether the week hasn't begun, and they live here on all its days, away or not.
fn is_their_week(calendar: Calendar, name: Str, week: Day, today: Day) -> Bool {
  claim result
    == (today < week
      and calendar.roommates.get(name) is some(roommate)
      and every day in week..week + 7 { lives_here_on(roommate, day) })

  today < week
    and calendar.roommates.get(name) is some(roommate)
    and roommate.is_tenant_throughout(days_of(week))
}

fn points_held(turns: [Turn], name: Str) -> Int {
  turns.sum(turn => if turn.holder.is_person(name) { turn.effort } else { 0 })
}

// Returns the week's spare turns that fit, by column. `room` is how many points they may still
// take.
fn candidates(reshuffle: Reshuffle, name: Str, week: Day, room: Int) -> List<Candidate> {
  claim every candidate in result {
    candidate.at < reshuffle.holders.size
      and reshuffle.giver(candidate.at) is some(giver)
      and giver != name
      and reshuffle.is_free(name, candidate.at)
      and reshuffle.turn(candidate.at).week == week
      and reshuffle.turn(candidate.at).effort <= room
  }

  (first, end) = reshuffle.calendar.week_range(week)
  var found = List<Candidate>()
  for at in first..end {
    giver = reshuffle.giver(at) else continue
    is_busier = reshuffle.chores_that_week(giver, at) > reshuffle.chores_that_week(name, at)
    if is_busier and reshuffle.turn(at).effort <= room and reshuffle.is_free(name, at) {
      found.push(Candidate { at, giver })
    }
  }

  found
}
