// Works out the favors that a plan gives rise to.
import ./calendar { Calendar, Turn }
import ./ledger { Favor }
import ./steps { Step, Transfer }

// `earlier` are the favors that the file already lists.
pub fn incurred(calendar: Calendar, steps: [Step], earlier: [Favor]) -> List<Favor> {
  var favors = List<Favor>()
  for step in steps {
    match step {
      :gave_back(_) => {}
      :traded(_, transfers) => favors.append(for_trade(calendar, transfers))
      :handed_over(transfer) => {
        turn = calendar.turns[transfer.at]
        owner = turn.holder.owner() else continue
        is_tenant = calendar.is_tenant(owner, turn.week)
        points = if is_tenant { turn.effort } else { credit_for(turn, owner, earlier) }
        favors.push(favor_for(turn, owner, transfer.taker, points))
      }
    }
  }

  favors.filter(favor => favor.points > 0)
}

// Someone who won't live here owes nothing for their turn. But if they had taken it on as a favor,
// they pass on what they were due for it, up to what it's worth.
fn credit_for(turn: Turn, name: Str, earlier: [Favor]) -> Int {
  label = turn.label()
  due = ledger.balances(earlier.filter(favor => favor.reason == label)).get(name) else 0
  due.clamp(0, turn.effort)
}

// Everyone in a trade gives one turn and takes one, so the lightest turn's effort cancels out.
fn for_trade(calendar: Calendar, transfers: [Transfer]) -> List<Favor> {
  lightest = transfers.map(transfer => calendar.turns[transfer.at].effort).min()
    else panic("a trade has turns")
  transfers.map(transfer => {
    turn = calendar.turns[transfer.at]
    owner = turn.holder.owner() else panic("a turn is traded by its owner")
    favor_for(turn, owner, transfer.taker, turn.effort - lightest)
  })
}

fn favor_for(turn: Turn, debtor: Str, creditor: Str, points: Int) -> Favor {
  Favor { debtor, creditor, points, reason: turn.label() }
}
