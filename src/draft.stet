// A calendar while it's being mended. Every change goes through this module, so no search can
// move a fixed turn, or give a turn to someone who isn't there.
import ./calendar { Calendar, Holder, Turn, can_do }
import ./roommates { Day }

// `calendar` is as it was written, and `holders` says who has each of its turns now.
pub type Draft {
  pub readonly calendar: Calendar,
  pub readonly today: Day,
  pub readonly holders: List<Holder>,
}
  claim @holders.size == @calendar.turns.size
  claim every at, turn in @calendar.turns {
    @holders[at] == turn.holder
      or (@calendar.may_move(turn, @today)
        and is_settled(@calendar, @holders[at], turn.week, @today))
  }

// Either the holder can do the turn, or it's open and nobody can.
pub spec fn is_settled(calendar: Calendar, holder: Holder, week: Int, today: Int) -> Bool {
  match holder {
    :person(name) => can_do(calendar, name, week, today)
    :open(_) => every name, _ in calendar.roommates { not can_do(calendar, name, week, today) }
  }
}

pub fn Draft.new(take calendar: Calendar, today: Day) -> Draft {
  holders = calendar.turns.map(turn => turn.holder)
  Draft { calendar, today, holders }
}

pub fn Draft.turn(self, at: Size) -> read Turn { @calendar.turns[at] }

pub fn Draft.is_free(self, name: Str, at: Size) -> Bool {
  @calendar.is_free(name, @turn(at).week, @today)
}

pub fn Draft.may_move(self, at: Size) -> Bool {
  at < @holders.size and @calendar.may_move(@turn(at), @today)
}

// Whether the turn doesn't work as it stands, and may be changed.
pub fn Draft.is_broken(self, at: Size) -> Bool {
  not @turn(at).is_fixed(@today) and not @calendar.works(@holders[at], @turn(at).week, @today)
}

// Returns the indexes of the turns in the same week as this one, including itself.
pub fn Draft.same_week(self, at: Size) -> (Size, Size) {
  week = @turn(at).week
  turns = @calendar.turns
  (
    turns.partition_point(turn => turn.week < week),
    turns.partition_point(turn => turn.week <= week),
  )
}

pub fn Draft.is_held_by(self, at: Size, name: Str) -> Bool {
  @holders[at] is :person(holder) and holder == name
}

pub fn Draft.give(edit self, at: Size, name: Str) {
  proved require @may_move(at) and @is_free(name, at)

  @holders[at] = :person(name)
}

pub fn Draft.leave_open(edit self, at: Size) {
  proved require @may_move(at)
  proved require every name, _ in @calendar.roommates { not @is_free(name, at) }

  if @holders[at] is :person(name) { @holders[at] = :open(name) }
}
