// What one roommate's fair part of the work comes to.
import big { Integer }
import ./calendar { Calendar, days_of }
import ./roommates { Day }

// An exact number of points. The denominator grows with each week, so an Int wouldn't hold it.
pub type Share { numerator: Integer, denominator: Integer }

pub fn Share.zero() -> Share {
  Share { numerator: Integer.from_int(0), denominator: Integer.from_int(1) }
}

// Adds a week's effort, divided among those who live here on all its days. Someone has to.
pub fn Share.add_week(edit self, calendar: Calendar, week: Day) {
  residents = residents_in(calendar, week)
  @numerator = @numerator.mul_int(residents).add(@denominator.mul_int(effort_in(calendar, week)))
  @denominator = @denominator.mul_int(residents)
}

fn effort_in(calendar: Calendar, week: Day) -> Int {
  (first, end) = calendar.week_range(week)
  calendar.turns[first..end].sum(turn => Int(turn.effort))
}

fn residents_in(calendar: Calendar, week: Day) -> Int {
  calendar.roommates.count((_, roommate) => roommate.is_tenant_throughout(days_of(week)))
}

pub fn Share.is_above(self, points: Int) -> Bool {
  @numerator.compare(@denominator.mul_int(points)) > 0
}

// Returns the sum of these weeks' shares, rounded down.
pub fn total(calendar: Calendar, weeks: [Day]) -> Int {
  claim result * exact(calendar, weeks).1
    <= exact(calendar, weeks).0
    < (result + 1) * exact(calendar, weeks).1

  var share = Share.zero()
  for done, week in weeks {
    invariant (share.numerator.value(), share.denominator.value()) == exact(calendar, weeks[..done])

    share.add_week(calendar, week)
  }

  division = share.numerator.div_rem_floor(share.denominator) else panic("someone lives here")
  division.quotient.to_int() else panic("a share is no more than the table's points")
}

// The sum of these weeks' shares, as a numerator and a denominator.
spec fn exact(calendar: Calendar, weeks: [Day]) -> (Int, Int) {
  claim result.1 >= 0

  week = weeks.last() else return (0, 1)
  (numerator, denominator) = exact(calendar, weeks[..weeks.size - 1])
  residents = residents_in(calendar, week)
  (numerator * residents + effort_in(calendar, week) * denominator, denominator * residents)
}
