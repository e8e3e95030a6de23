// Finds the turns that no longer work, and mends them.
import ./calendar { Calendar, Holder, can_do }
import ./draft { Draft, is_settled }
import ./roommates { Day }
import ./trades { Transfer }
import ./workload

pub type Step = gave_back(Transfer) | traded(trades.Kind, List<Transfer>) | handed_over(Transfer)

// `holders` has an item for each of the calendar's turns, and `steps` says how they came about.
pub data Plan { holders: List<Holder>, steps: List<Step> }

pub fn mend(calendar: Calendar, today: Day) -> Plan {
  claim result.holders.size == calendar.turns.size

  // Past weeks and pinned turns never change.
  claim every at, turn in calendar.turns {
    if turn.is_pinned or turn.week + 7 <= today { result.holders[at] == turn.holder }
  }

  // Every other turn is held by someone who is home for it, or else it's open and nobody is.
  claim every at, turn in calendar.turns {
    if not turn.is_pinned and today < turn.week + 7 {
      is_settled(calendar, result.holders[at], turn.week, today)
    }
  }

  // A turn that works stays put if it has a remark, or if its week has begun.
  claim every at, turn in calendar.turns {
    if turn.holder is :person(name) and can_do(calendar, name, turn.week, today) {
      if turn.has_remark or turn.week <= today { result.holders[at] == turn.holder }
    }
  }

  // A calendar that works is left alone.
  claim if every turn in calendar.turns {
    turn.is_fixed(today) or calendar.works(turn.holder, turn.week, today)
  } {
    every at, turn in calendar.turns { result.holders[at] == turn.holder }
  }

  var draft = Draft.new(calendar, today), steps = List<Step>()
  give_back(edit draft, edit steps)
  trade(edit draft, edit steps, :swap)
  trade(edit draft, edit steps, :chain)
  hand_over(edit draft, edit steps)
  Plan { holders: draft.holders, steps }
}

// An open turn goes back to the person who had it, if their plans have changed.
fn give_back(edit draft: Draft, edit steps: List<Step>) {
  for at in 0..draft.holders.size {
    :open(some(owner)) = draft.turn(at).holder else continue
    if draft.is_broken(at) and draft.is_free(owner, at) {
      steps.push(:gave_back(Transfer { at, taker: owner }))
      draft.give(at, owner)
    }
  }
}

// Earlier turns choose first. No turn is traded twice.
fn trade(edit draft: Draft, edit steps: List<Step>, kind: trades.Kind) {
  var offers = trades.offers(draft)
  for broken in offers.filter(offer => offer.is_broken) {
    invariant every offer in offers { draft.may_move(offer.at) }

    if not draft.is_broken(broken.at) { continue }
    transfers = trades.find(draft, kind, broken, offers) else continue
    for transfer in transfers { draft.give(transfer.at, transfer.taker) }
    offers.retain(offer => transfers.all(transfer => transfer.at != offer.at))
    steps.push(:traded(kind, transfers))
  }
}

// Settles every turn that's still broken. Earlier turns come first, so they count toward later
// ones.
fn hand_over(edit draft: Draft, edit steps: List<Step>) {
  for at in 0..draft.holders.size {
    invariant every done, turn in draft.calendar.turns {
      if done < at and not turn.is_fixed(draft.today) {
        is_settled(draft.calendar, draft.holders[done], turn.week, draft.today)
      }
    }

    if not draft.is_broken(at) { continue }
    if workload.least_worked(draft, at) is some(taker) {
      draft.give(at, taker)
      steps.push(:handed_over(Transfer { at, taker }))
    } else {
      draft.leave_open(at)
    }
  }
}
