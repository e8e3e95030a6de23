// The chore calendar as plain values, with nothing of the file's layout.
import ./roommates { Day, Period, Roommates, date_of, is_home_on, lives_here_on }

// The limit only keeps sums from overflowing. Real chores are worth a few points.
pub const max_points = 1_000_000
pub type Points = Int where 0 <= it <= max_points

// An open turn remembers whose it was, so that it can go back to them, or they can owe for it.
pub type Holder = person(Text) | open(was: Text?)

pub fn Holder.owner(self) -> Str? {
  match self {
    :person(name) => name
    :open(some(name)) => name
    :open(none) => none
  }
}

// An open turn is nobody's, whoever had it.
pub fn Holder.is_person(self, name: Str) -> Bool { self is :person(holder) and holder == name }

// One chore in one week, which is one cell of the table.
pub data Turn {
  week: Day,  // The first of its seven days.
  chore: Text,
  effort: Points,
  holder: Holder,
  is_pinned: Bool = false,
  has_remark_or_note: Bool = false,  // A note only counts on a turn that isn't past or pinned.
  named_in_row: List<Text> = [],  // Everyone whom its row's Remarks cells name, whoever holds it.
}

pub fn days_of(week: Day) -> Period { Period { first: week, last: week + 6 } }

pub fn is_past(week: Day, today: Day) -> Bool { days_of(week).last < today }

// Whether the turn has to stay as it is, whatever has happened.
pub fn Turn.is_fixed(self, today: Day) -> Bool { @is_pinned or is_past(@week, today) }

// Whether the turn has a remark or a note, or its holder is named in its row's remarks. Any of
// those may be a private deal.
pub fn Turn.is_agreed(self) -> Bool {
  @has_remark_or_note or (@holder is :person(name) and @named_in_row.has(name))
}

pub fn Turn.label(self) -> Text { "{@chore}, week of {date_of(@week)}" }

// Weeks and turns are in order of their dates.
pub data Calendar { roommates: Roommates, weeks: List<Day>, turns: List<Turn> }
  where every at in 1..turns.size { turns[at - 1].week <= turns[at].week }

// `holders` has an item for each turn.
pub fn Calendar.with_holders(self, holders: [Holder]) -> Calendar {
  turns = List.filled_by(@turns.size, at => Turn { ..@turns[at], holder: holders[at] })
  Calendar { ..self, turns }
}

// Returns the index of a week's first turn, and the index after its last.
pub fn Calendar.week_range(self, week: Day) -> (Size, Size) {
  claim result.0 <= result.1 <= @turns.size
  claim every at, turn in @turns {
    (at < result.0) == (turn.week < week) and (at < result.1) == (turn.week <= week)
  }

  (
    @turns.partition_point(turn => turn.week < week),
    @turns.partition_point(turn => turn.week <= week),
  )
}

// Counts someone's turns in a week. `holders` says who has each of the calendar's turns now.
pub fn Calendar.count_chores(self, holders: [Holder], name: Str, week: Day) -> Int {
  proved require holders.size == @turns.size
  claim result == chores_in(self, holders, name, week)

  (first, end) = @week_range(week)
  var count = 0
  for offset, holder in holders[first..end] {
    invariant count
      == range_list(0, first + offset).count(done => holds_in(self, holders, name, week, done))

    if holder.is_person(name) { count += 1 }
  }

  prove range_list(end, holders.size).count(later => holds_in(self, holders, name, week, later))
    == 0
  count
}

pub spec fn chores_in(calendar: Calendar, holders: [Holder], name: Str, week: Int) -> Int {
  range_list(0, holders.size).count(at => holds_in(calendar, holders, name, week, at))
}

spec fn holds_in(calendar: Calendar, holders: [Holder], name: Str, week: Int, at: Int) -> Bool {
  calendar.turns.get(at) is some(turn)
    and turn.week == week
    and holders.get(at) is some(:person(holder))
    and holder == name
}

// This is what the claims mean by being able to do a turn.
pub spec fn can_do(calendar: Calendar, name: Str, week: Int, today: Int) -> Bool {
  calendar.roommates.get(name) is some(roommate) and every day in week..week + 7 {
    if day >= today { is_home_on(roommate, day) }
  }
}

// Whether someone is home on all of a week's days, apart from those that are over.
pub fn Calendar.is_free(self, name: Str, week: Day, today: Day) -> Bool {
  claim result == can_do(self, name, week, today)

  roommate = @roommates.get(name) else return false
  if is_past(week, today) { return true }
  roommate.is_home_throughout(Period { first: max(week, today), last: week + 6 })
}

// Whether a turn in that week is in the hands of someone who can do it.
pub fn Calendar.works(self, holder: Holder, week: Day, today: Day) -> Bool {
  holder is :person(name) and @is_free(name, week, today)
}

// Whether someone lives here on any day of a week.
pub fn Calendar.is_tenant(self, name: Str, week: Day) -> Bool {
  claim result
    == (@roommates.get(name) is some(roommate)
      and any day in week..week + 7 { lives_here_on(roommate, day) })

  @roommates.get(name) is some(roommate) and roommate.is_tenant_during(days_of(week))
}

// A turn that works can still be moved to mend another. But not if it's agreed, or if its week has
// begun, when the chore may be done already.
pub fn Calendar.may_move(self, turn: Turn, today: Day) -> Bool {
  if turn.is_fixed(today) { return false }
  (not turn.is_agreed() and today < turn.week) or not @works(turn.holder, turn.week, today)
}
