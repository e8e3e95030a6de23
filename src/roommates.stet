// Who lives in the apartment, and when they're there to do a chore.
import time

// Days are counted from 1970, so that they can be added and compared as numbers.
pub type Day = time.DayNumber

pub fn date_of(day: Day) -> time.Date { time.Date.from_day_number(day) }

// A run of days that includes both of its ends.
pub data Period { first: Int, last: Int } where first <= last

pub const all_time = Period { first: Int.min_value(), last: Int.max_value() }

pub fn Period.has(self, day: Int) -> Bool { @first <= day <= @last }

pub fn Period.overlaps(self, other: Period) -> Bool {
  @first <= other.last and other.first <= @last
}

// Someone who sublets their room and comes back has more than one tenancy.
pub data Roommate { tenancies: List<Period> = [all_time], absences: List<Period> = [] }

// The roommates by name, in the order in which the file lists them.
pub type Roommates = Map<Text, Roommate>

pub spec fn lives_here_on(roommate: Roommate, day: Int) -> Bool {
  any tenancy in roommate.tenancies { tenancy.first <= day <= tenancy.last }
}

// This is what the claims mean by being there: living in the apartment, and not being away.
pub spec fn is_home_on(roommate: Roommate, day: Int) -> Bool {
  lives_here_on(roommate, day)
    and every absence in roommate.absences { day < absence.first or absence.last < day }
}

pub fn Roommate.is_home_throughout(self, days: Period) -> Bool {
  claim result == every day in days.first..=days.last { is_home_on(self, day) }

  for day in days.first..=days.last {
    if not @tenancies.any(tenancy => tenancy.has(day)) { return false }
    if @absences.any(absence => absence.has(day)) { return false }
  }

  true
}

pub fn Roommate.is_tenant_throughout(self, days: Period) -> Bool {
  claim result == every day in days.first..=days.last { lives_here_on(self, day) }

  for day in days.first..=days.last {
    if not @tenancies.any(tenancy => tenancy.has(day)) { return false }
  }

  true
}

pub fn Roommate.is_tenant_during(self, days: Period) -> Bool {
  claim result == any day in days.first..=days.last { lives_here_on(self, day) }

  prove every tenancy in @tenancies {
    if tenancy.overlaps(days) { lives_here_on(self, max(tenancy.first, days.first)) }
  }

  @tenancies.any(tenancy => tenancy.overlaps(days))
}
