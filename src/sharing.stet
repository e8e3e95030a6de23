// Gives one roommate, such as a newcomer, spare turns up to their share of the work.
import ./calendar { Calendar, Turn, days_of }
import ./roommates { Day }
import ./shares { Share }
import ./spares { Reshuffle }
import ./steps { Transfer }

// `points` are those that they end up with in their weeks, and `share` is rounded down.
pub data Sharing { reshuffle: Reshuffle, points: Int, share: Int }

// A spare turn that they could take.
data Offer { at: Size, giver: Text }

// `name` has to be spelled as it's listed.
pub fn share(calendar: Calendar, name: Str, today: Day) -> Sharing {
  weeks = calendar.weeks.filter(week => is_their_week(calendar, name, week, today))
  turns = calendar.turns.filter(turn => is_their_week(calendar, name, turn.week, today))
  total_share = shares.total(calendar, weeks)

  // This only decides between holders who have given the same, so it needn't follow the moves.
  held_at_first = Map.of(calendar.roommates.keys(), holder => (holder, points_held(turns, holder)))

  var reshuffle = Reshuffle.new(calendar, today), given = Map<Text, Int>()
  var points = points_held(turns, name), points_so_far = 0, share_so_far = Share.zero()
  for week in weeks {
    (first, end) = calendar.week_range(week)
    points_so_far += points_held(calendar.turns[first..end], name)
    share_so_far.add_week(calendar, week)
    while share_so_far.is_above(points_so_far) {
      fitting = offers(reshuffle, name, week, total_share - points)
      best = fitting.min_by(offer => (given.get(offer.giver) else 0, -held_at_first[offer.giver]))
        else break
      reshuffle.apply(Transfer { at: best.at, taker: name })
      effort = calendar.turns[best.at].effort
      given.get_or_insert(best.giver, 0) += effort
      points_so_far += effort
      points += effort
    }
  }

  Sharing { reshuffle, points, share: total_share }
}

// Whether the week hasn't begun, and they live here on all its days, away or not.
fn is_their_week(calendar: Calendar, name: Str, week: Day, today: Day) -> Bool {
  today < week
    and calendar.roommates.get(name) is some(roommate)
    and roommate.is_tenant_throughout(days_of(week))
}

fn points_held(turns: [Turn], name: Str) -> Int {
  turns.sum(turn => if turn.holder is :person(holder) and holder == name { turn.effort } else { 0 })
}

// Returns the week's spare turns that fit, by column. `room` is how many points they may still
// take.
fn offers(reshuffle: Reshuffle, name: Str, week: Day, room: Int) -> List<Offer> {
  (first, end) = reshuffle.calendar.week_range(week)
  var found = List<Offer>()
  for at in first..end {
    giver = reshuffle.giver(at) else continue
    is_busier = reshuffle.chores_that_week(giver, at) > reshuffle.chores_that_week(name, at)
    if is_busier and reshuffle.turn(at).effort <= room and reshuffle.is_free(name, at) {
      found.push(Offer { at, giver })
    }
  }

  found
}
