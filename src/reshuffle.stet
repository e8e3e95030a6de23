// A mended calendar while its work is being evened out. Sharing and paying back make every change
// through this module, so they can only move a spare turn, and only to someone who can do it.
import ./calendar { Calendar, Holder, Turn, can_do, chores_in }
import ./roommates { Day }
import ./steps { Transfer, are_distinct, makes }

// `calendar` is as it was mended, `holders` says who has each of its turns now, and `transfers`
// says how that came about.
pub type Reshuffle {
  pub readonly calendar: Calendar,
  pub readonly today: Day,
  pub readonly holders: List<Holder>,
  pub readonly transfers: List<Transfer> = [],
}
  claim makes(@transfers, @calendar.turns.map(turn => turn.holder), @holders)
  claim are_distinct(@transfers)
  claim every transfer in @transfers {
    @calendar.turns.get(transfer.at) is some(turn)
      and is_spare(@calendar, turn, @today)
      and can_do(@calendar, transfer.taker, turn.week, @today)
      and turn.holder.owner() != transfer.taker
  }

// This is what the claims mean by a spare turn.
pub spec fn is_spare(calendar: Calendar, turn: Turn, today: Int) -> Bool {
  turn.holder is :person(name)
    and can_do(calendar, name, turn.week, today)
    and turn.effort > 0
    and not (turn.is_pinned or turn.has_remark_or_note or turn.named_in_row.has(name))
    and today < turn.week
}

pub spec fn Reshuffle.is_of(self, calendar: Calendar, today: Int) -> Bool {
  identical(@calendar, calendar) and @today == today
}

pub fn Reshuffle.new(take calendar: Calendar, today: Day) -> Reshuffle {
  holders = calendar.turns.map(turn => turn.holder)
  Reshuffle { calendar, today, holders }
}

pub fn Reshuffle.turn(self, at: Size) -> read Turn { @calendar.turns[at] }

// Returns who has a turn, if it's spare and hasn't been passed on already.
pub fn Reshuffle.giver(self, at: Size) -> Str? {
  proved require at < @holders.size
  claim (result is not none)
    == (@holders[at] == @turn(at).holder and is_spare(@calendar, @turn(at), @today))
  claim if result is some(name) { @turn(at).holder is :person(holder) and holder == name }

  turn = @turn(at)
  if @holders[at] != turn.holder or turn.effort == 0 { return none }
  if turn.is_pinned or turn.is_agreed() or turn.week <= @today { return none }
  if @calendar.works(turn.holder, turn.week, @today) { turn.holder.owner() } else { none }
}

pub fn Reshuffle.is_free(self, name: Str, at: Size) -> Bool {
  @calendar.is_free(name, @turn(at).week, @today)
}

pub fn Reshuffle.chores_that_week(self, name: Str, at: Size) -> Int {
  claim result == chores_in(@calendar, @holders, name, @turn(at).week)

  @calendar.count_chores(@holders, name, @turn(at).week)
}

pub fn Reshuffle.apply(edit self, take transfer: Transfer) {
  proved require transfer.at < @holders.size and @is_free(transfer.taker, transfer.at)
  proved require @giver(transfer.at) is some(giver) and giver != transfer.taker
  claim @transfers == old @transfers + [old transfer]
  claim makes([old transfer], old @holders, @holders)

  @holders[transfer.at] = :person(transfer.taker)
  @transfers.push(transfer)
}
