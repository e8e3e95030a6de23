// A calendar while it's being mended. Every change goes through this module, so no search can
// move a fixed turn, give a turn to someone who isn't there, or move one without saying why.
import ./calendar { Calendar, Holder, Turn, can_do }
import ./precedence { is_in_order, only_loses_trades }
import ./roommates { Day }
import ./steps { Step, Transfer, are_distinct, explains, is_called_for, makes, transfers_of }

// `calendar` is as it was written, `holders` says who has each of its turns now, and `steps` says
// how that came about.
pub type Draft {
  pub readonly calendar: Calendar,
  pub readonly today: Day,
  pub readonly holders: List<Holder>,
  pub readonly steps: List<Step> = [],
}
  claim @holders.size == @calendar.turns.size
  claim every at, turn in @calendar.turns {
    @holders[at] == turn.holder
      or (@calendar.may_move(turn, @today)
        and is_settled(@calendar, @holders[at], turn.week, @today))
  }
  claim explains(@steps, @calendar.turns, @holders)
  claim every step in @steps { is_called_for(step, @calendar, @today) }

// Either the holder can do the turn, or it's open and nobody can.
pub spec fn is_settled(calendar: Calendar, holder: Holder, week: Int, today: Int) -> Bool {
  match holder {
    :person(name) => can_do(calendar, name, week, today)
    :open(_) => every name, _ in calendar.roommates { not can_do(calendar, name, week, today) }
  }
}

pub fn Draft.new(take calendar: Calendar, today: Day) -> Draft {
  holders = calendar.turns.map(turn => turn.holder)
  Draft { calendar, today, holders }
}

pub fn Draft.turn(self, at: Size) -> read Turn { @calendar.turns[at] }

pub fn Draft.is_free(self, name: Str, at: Size) -> Bool {
  @calendar.is_free(name, @turn(at).week, @today)
}

pub fn Draft.may_move(self, at: Size) -> Bool {
  at < @holders.size and @calendar.may_move(@turn(at), @today)
}

// Whether the turn doesn't work, and is still to be dealt with.
pub fn Draft.is_broken(self, at: Size) -> Bool {
  @is_available(at) and not @calendar.works(@holders[at], @turn(at).week, @today)
}

pub fn Draft.chores_that_week(self, name: Str, at: Size) -> Int {
  @calendar.count_chores(@holders, name, @turn(at).week)
}

// Whether a turn may move, and hasn't yet.
pub fn Draft.is_available(self, at: Size) -> Bool {
  @may_move(at) and @holders[at] == @turn(at).holder
}

// Whether each turn is available, and goes to someone who is home for it.
pub spec fn is_allowed(draft: Draft, transfers: [Transfer]) -> Bool {
  every transfer in transfers {
    draft.is_available(transfer.at) and draft.is_free(transfer.taker, transfer.at)
  }
}

pub fn Draft.apply(edit self, take step: Step) {
  proved require is_allowed(self, transfers_of(step)) and is_called_for(step, @calendar, @today)
  proved require is_in_order(self, step)
  claim makes(transfers_of(step), old @holders, @holders)
  claim every transfer in transfers_of(step) { @holders[transfer.at] != @turn(transfer.at).holder }
  claim only_loses_trades(old self, self) by { precedence.follows_availability(old self, self) }

  spec before = @holders
  match step {
    :gave_back(transfer) | :handed_over(transfer) => give(edit @holders, [transfer])
    :traded(_, ring) => give(edit @holders, ring)
  }

  proof steps.explains_one_more(@steps, @calendar.turns, before, @holders, step)
  @steps.push(step)
}

fn give(edit holders: List<Holder>, transfers: [Transfer]) {
  proved require are_distinct(transfers)
    and every transfer in transfers { transfer.at < holders.size }
  claim makes(transfers, old holders, holders)

  for transfer in transfers { holders[transfer.at] = :person(transfer.taker) }
}

pub fn Draft.leave_open(edit self, at: Size) {
  proved require @is_available(at)
  proved require every name, _ in @calendar.roommates { not @is_free(name, at) }
  claim only_loses_trades(old self, self)

  if @holders[at] is :person(name) { @holders[at] = :open(name) }
}
