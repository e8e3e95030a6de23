// What one roommate's fair part of the work comes to.
import big { Integer }
import ./calendar { Calendar, days_of }
import ./roommates { Day }

// An exact number of points. The denominator grows with each week, so an Int wouldn't hold it.
pub type Share { numerator: Integer, denominator: Integer }

pub fn Share.zero() -> Share {
  Share { numerator: Integer.from_int(0), denominator: Integer.from_int(1) }
}

// Adds a week's effort, divided among those who live here on all its days. Someone has to.
pub fn Share.add_week(edit self, calendar: Calendar, week: Day) {
  (first, end) = calendar.week_range(week)
  effort = calendar.turns[first..end].sum(turn => Int(turn.effort))
  residents =
    calendar.roommates.values().count(roommate => roommate.is_tenant_throughout(days_of(week)))
  @numerator = @numerator.mul_int(residents).add(@denominator.mul_int(effort))
  @denominator = @denominator.mul_int(residents)
}

pub fn Share.is_above(self, points: Int) -> Bool {
  @numerator.compare(@denominator.mul_int(points)) > 0
}

// Returns the sum of these weeks' shares, rounded down.
pub fn total(calendar: Calendar, weeks: [Day]) -> Int {
  var share = Share.zero()
  for week in weeks { share.add_week(calendar, week) }
  division = share.numerator.div_rem_floor(share.denominator) else panic("someone lives here")
  division.quotient.to_int() else panic("a share is no more than the table's points")
}
