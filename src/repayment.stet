// Works favors off, by giving spare turns from those who are due points to those who owe them.
import ./calendar { Calendar }
import ./favors { favor_for }
import ./ledger { Favor }
import ./roommates { Day }
import ./spares { Reshuffle }
import ./steps { Transfer }

// `favors` has a new one for each turn that moved, which offsets what its taker owed.
pub data Repayment { reshuffle: Reshuffle, favors: List<Favor> }

data Payment { at: Size, giver: Text, taker: Text }

// `owed` are the favors that stand once the calendar has been mended.
pub fn pay_back(calendar: Calendar, owed: [Favor], today: Day) -> Repayment {
  var reshuffle = Reshuffle.new(calendar, today), offsets = List<Favor>()
  var balances = ledger.balances(owed)
  loop {
    best = payments(reshuffle, balances).min_by(payment => rank(reshuffle, payment)) else break
    turn = calendar.turns[best.at]
    reshuffle.apply(Transfer { at: best.at, taker: best.taker })
    offsets.push(favor_for(turn, best.giver, best.taker, turn.effort))
    balances[best.giver] -= turn.effort
    balances[best.taker] += turn.effort
  }

  Repayment { reshuffle, favors: offsets }
}

// Returns the moves that could be made now, by date, by column and then as their takers are listed.
fn payments(reshuffle: Reshuffle, balances: Map<Text, Int>) -> List<Payment> {
  var found = List<Payment>()
  for at, turn in reshuffle.calendar.turns {
    giver = reshuffle.giver(at) else continue
    if turn.effort > (balances.get(giver) else 0) { continue }
    for taker, _ in reshuffle.calendar.roommates {
      if turn.effort > -(balances.get(taker) else 0) { continue }
      is_busier = reshuffle.chores_that_week(taker, at) > reshuffle.chores_that_week(giver, at)
      if not is_busier and reshuffle.is_free(taker, at) { found.push(Payment { at, giver, taker }) }
    }
  }

  found
}

// Lower is better.
fn rank(reshuffle: Reshuffle, payment: Payment) -> (Int, Int) {
  (reshuffle.chores_that_week(payment.taker, payment.at), -reshuffle.turn(payment.at).effort)
}
