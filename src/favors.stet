// Works out the favors that a plan gives rise to.
import ./calendar { Calendar, Turn }
import ./ledger { Favor }
import ./mending { Step }
import ./trades { Transfer }

pub fn incurred(calendar: Calendar, steps: [Step]) -> List<Favor> {
  var favors = List<Favor>()
  for step in steps {
    match step {
      :gave_back(_) => {}
      :traded(_, transfers) => favors.append(for_trade(calendar, transfers))
      :handed_over(transfer) => {
        turn = calendar.turns[transfer.at]
        owner = turn.holder.owner() else continue
        if calendar.is_tenant(owner, turn.week) {
          favors.push(favor_for(turn, owner, transfer.taker, turn.effort))
        }
      }
    }
  }

  favors.filter(favor => favor.points > 0)
}

// Everyone in a trade gives one turn and takes one, so the lightest turn's effort cancels out.
fn for_trade(calendar: Calendar, transfers: [Transfer]) -> List<Favor> {
  lightest = transfers.map(transfer => calendar.turns[transfer.at].effort).min()
    else panic("a trade has turns")
  transfers.map(transfer => {
    turn = calendar.turns[transfer.at]
    owner = turn.holder.owner() else panic("a turn is traded by its owner")
    favor_for(turn, owner, transfer.taker, turn.effort - lightest)
  })
}

fn favor_for(turn: Turn, debtor: Str, creditor: Str, points: Int) -> Favor {
  Favor { debtor, creditor, points, reason: turn.label() }
}
