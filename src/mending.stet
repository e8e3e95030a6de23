// Finds the turns that no longer work, and mends them.
import ./calendar { Calendar, Holder, can_do }
import ./draft { Draft, is_settled }
import ./precedence { can_start, is_exhausted }
import ./roommates { Day }
import ./steps { Kind, Step, Transfer, explains, is_called_for }
import ./trades
import ./workload

// `holders` has an item for each of the calendar's turns, and `steps` says how they came about.
pub data Plan { holders: List<Holder>, steps: List<Step> }

pub fn mend(calendar: Calendar, today: Day) -> Plan {
  claim result.holders.size == calendar.turns.size

  // Past weeks and pinned turns never change.
  claim every at, turn in calendar.turns {
    if turn.is_pinned or turn.week + 7 <= today { result.holders[at] == turn.holder }
  }

  // Every other turn is held by someone who is home for it, or else it's open and nobody is.
  claim every at, turn in calendar.turns {
    if not turn.is_pinned and today < turn.week + 7 {
      is_settled(calendar, result.holders[at], turn.week, today)
    }
  }

  // A turn that works stays put if it has a remark or a note, if its holder is named in its row's
  // remarks, or if its week has begun.
  claim every at, turn in calendar.turns {
    if turn.holder is :person(name) and can_do(calendar, name, turn.week, today) {
      if turn.has_remark_or_note or turn.named_in_row.has(name) or turn.week <= today {
        result.holders[at] == turn.holder
      }
    }
  }

  // A turn that works only moves in a swap or a chain that mends a broken one.
  claim every at, turn in calendar.turns {
    if turn.holder is :person(name) and can_do(calendar, name, turn.week, today) {
      result.holders[at] == turn.holder or steps.is_traded(result.steps, at, calendar, today)
    }
  }

  // A calendar that's as good as it can be is left alone. That's how every run leaves it.
  claim if every turn in calendar.turns {
    turn.is_fixed(today) or is_settled(calendar, turn.holder, turn.week, today)
  } {
    result.steps.is_empty()
      and every at, turn in calendar.turns { result.holders[at] == turn.holder }
  }

  // The steps are just the turns that changed hands, and each of them mends a broken turn.
  claim explains(result.steps, calendar.turns, result.holders)
  claim every step in result.steps { is_called_for(step, calendar, today) }

  var draft = Draft.new(calendar, today)
  give_back(edit draft)
  trade(edit draft, :swap)
  trade(edit draft, :chain)
  hand_over(edit draft)
  proof only_trades_move_working_turns(draft)
  proof is_idle_if_settled(draft)
  Plan { holders: draft.holders, steps: draft.steps }
}

// An open turn goes back to the person who had it, if their plans have changed.
fn give_back(edit draft: Draft) {
  for at in 0..draft.holders.size {
    :open(some(owner)) = draft.turn(at).holder else continue
    if draft.is_broken(at) and draft.is_free(owner, at) {
      draft.apply(:gave_back(Transfer { at, taker: owner }))
    }
  }
}

// Earlier turns choose first. No turn is traded twice.
fn trade(edit draft: Draft, kind: Kind) {
  proved require if kind is :chain { is_exhausted(draft, :swap) }
  claim is_exhausted(draft, kind) and is_exhausted(draft, :swap)

  var offers = trades.offers(draft)
  for at in 0..draft.holders.size {
    // The offers are just the turns that can still be traded. So a trade that's found is allowed,
    // and if none is found, there is none.
    invariant every offer in offers { trades.is_valid(draft, offer) }
    invariant trades.are_complete(draft, offers)

    // A trade only uses turns up, so it makes no new one possible for an earlier turn. This is the
    // claim so far.
    invariant every done in 0..at { not can_start(draft, kind, done) }

    // `apply` requires this of a chain. The prover can find it too, but only by a long search.
    invariant if kind is :chain { is_exhausted(draft, :swap) }

    if not draft.is_broken(at) { continue }
    broken = offers.first_where(offer => offer.at == at) else continue
    transfers = trades.find(draft, kind, broken, offers) else continue
    draft.apply(:traded(kind, transfers))
    offers.retain(offer => transfers.all(transfer => transfer.at != offer.at))
  }
}

// Settles every turn that's still broken. Earlier turns come first, so they count toward later
// ones.
fn hand_over(edit draft: Draft) {
  proved require is_exhausted(draft, :swap) and is_exhausted(draft, :chain)
  claim every at, turn in draft.calendar.turns {
    turn.is_fixed(draft.today)
      or is_settled(draft.calendar, draft.holders[at], turn.week, draft.today)
  }

  for at in 0..draft.holders.size {
    invariant is_exhausted(draft, :swap) and is_exhausted(draft, :chain)
    invariant every done, turn in draft.calendar.turns {
      if done < at and not turn.is_fixed(draft.today) {
        is_settled(draft.calendar, draft.holders[done], turn.week, draft.today)
      }
    }

    if not draft.is_broken(at) { continue }
    if workload.least_worked(draft, at) is some(taker) {
      draft.apply(:handed_over(Transfer { at, taker }))
    } else {
      draft.leave_open(at)
    }
  }
}

proof fn only_trades_move_working_turns(draft: Draft) {
  claim every at, turn in draft.calendar.turns {
    if turn.holder is :person(name) and can_do(draft.calendar, name, turn.week, draft.today) {
      draft.holders[at] == turn.holder
        or steps.is_traded(draft.steps, at, draft.calendar, draft.today)
    }
  } by {
    steps.is_listed(draft.steps, at)
  }
}

proof fn is_idle_if_settled(draft: Draft) {
  claim if every turn in draft.calendar.turns {
    turn.is_fixed(draft.today) or is_settled(draft.calendar, turn.holder, turn.week, draft.today)
  } {
    draft.steps.is_empty()
      and every at, turn in draft.calendar.turns { draft.holders[at] == turn.holder }
  }
}
