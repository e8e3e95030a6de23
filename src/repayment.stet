// Works favors off, by giving spare turns from those who are due points to those who owe them.
import ./calendar { Calendar }
import ./favors { favor_for }
import ./ledger { Favor, net_due }
import ./reshuffle { Reshuffle }
import ./roommates { Day }
import ./steps { Transfer }

// `favors` has a new one for each turn that moved, which offsets what its taker owed.
pub data Repayment { reshuffle: Reshuffle, favors: List<Favor> }

data Payment { at: Size, giver: Text, taker: Text }

// `owed` are the favors that stand once the calendar has been mended.
pub fn pay_back(calendar: Calendar, owed: [Favor], today: Day) -> Repayment {
  claim result.reshuffle.is_of(calendar, today)

  // Nobody's balance moves away from zero, or past it.
  claim every name: Text {
    is_toward_zero(net_due(owed, name), net_due(owed + result.favors, name))
  }

  // Each turn that moved is owed for in full, and nothing else is.
  claim are_offsets(result.favors, result.reshuffle.transfers, calendar)

  // It only stops when no move is left.
  claim every at in 0..calendar.turns.size {
    every taker, _ in calendar.roommates {
      not can_pay(result.reshuffle, owed + result.favors, at, taker)
    }
  }

  var reshuffle = Reshuffle.new(calendar, today), offsets = List<Favor>()
  var balances = ledger.balances(owed)
  loop {
    invariant reshuffle.is_of(calendar, today)
    invariant every name: Text { (balances.get(name) else 0) == net_due(owed + offsets, name) }
    invariant every name: Text {
      is_toward_zero(net_due(owed, name), balances.get(name) else 0)
    }

    invariant are_offsets(offsets, reshuffle.transfers, calendar)

    best = payments(reshuffle, balances).min_by(payment => rank(reshuffle, payment)) else break
    turn = calendar.turns[best.at]
    reshuffle.apply(Transfer { at: best.at, taker: best.taker })
    offsets.push(favor_for(turn, best.giver, best.taker, turn.effort))
    balances[best.giver] -= turn.effort
    balances[best.taker] += turn.effort
  }

  Repayment { reshuffle, favors: offsets }
}

spec fn is_toward_zero(before: Int, after: Int) -> Bool {
  min(before, 0) <= after <= max(before, 0)
}

spec fn are_offsets(offsets: [Favor], transfers: [Transfer], calendar: Calendar) -> Bool {
  offsets.size == transfers.size and every at, favor in offsets {
    calendar.turns.get(transfers[at].at) is some(turn)
      and turn.holder.owner() == favor.debtor
      and favor.creditor == transfers[at].taker
      and favor.points == turn.effort
  }
}

spec fn can_pay(reshuffle: Reshuffle, owed: [Favor], at: Size, taker: Text) -> Bool {
  at < reshuffle.holders.size
    and reshuffle.giver(at) is some(giver)
    and fits(reshuffle, Payment { at, giver, taker }, net_due(owed, giver), -net_due(owed, taker))
}

spec fn fits(reshuffle: Reshuffle, payment: Payment, giver_is_due: Int, taker_owes: Int) -> Bool {
  Payment { at, giver, taker } = payment
  at < reshuffle.holders.size
    and reshuffle.giver(at) == giver
    and reshuffle.is_free(taker, at)
    and reshuffle.turn(at).effort <= min(giver_is_due, taker_owes)
    and reshuffle.chores_that_week(taker, at) <= reshuffle.chores_that_week(giver, at)
}

spec fn fits_balances(reshuffle: Reshuffle, payment: Payment, balances: Map<Text, Int>) -> Bool {
  fits(
    reshuffle,
    payment,
    balances.get(payment.giver) else 0,
    -(balances.get(payment.taker) else 0),
  )
}

// Returns the moves that could be made now, by date, by column and then as their takers are listed.
fn payments(reshuffle: Reshuffle, balances: Map<Text, Int>) -> List<Payment> {
  claim every payment in result { fits_balances(reshuffle, payment, balances) }
  claim if result.is_empty() {
    every payment: Payment { not fits_balances(reshuffle, payment, balances) }
  }

  var found = List<Payment>()
  for at, turn in reshuffle.calendar.turns {
    invariant every payment: Payment {
      if payment.at < at and fits_balances(reshuffle, payment, balances) { found.size > 0 }
    }

    giver = reshuffle.giver(at) else continue
    if turn.effort > (balances.get(giver) else 0) { continue }
    for taker, _ in reshuffle.calendar.roommates {
      invariant every payment: Payment {
        if payment.at < at or (payment.at == at and not _rest.has(payment.taker)) {
          if fits_balances(reshuffle, payment, balances) { found.size > 0 }
        }
      }

      if turn.effort > -(balances.get(taker) else 0) { continue }
      is_busier = reshuffle.chores_that_week(taker, at) > reshuffle.chores_that_week(giver, at)
      if not is_busier and reshuffle.is_free(taker, at) { found.push(Payment { at, giver, taker }) }
    }
  }

  found
}

// Lower is better.
fn rank(reshuffle: Reshuffle, payment: Payment) -> (Int, Int) {
  (reshuffle.chores_that_week(payment.taker, payment.at), -reshuffle.turn(payment.at).effort)
}
