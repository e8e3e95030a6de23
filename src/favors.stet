// Works out the favors that a plan gives rise to.
import ./calendar { Calendar, Holder, Turn }
import ./ledger { Favor, net_due }
import ./mending { Plan }
import ./steps { Kind, Step, Transfer, explains, is_well_formed, transfers_of }

// `earlier` are the favors that the file already lists.
pub fn incurred(calendar: Calendar, plan: Plan, earlier: [Favor]) -> List<Favor> {
  proved require explains(plan.steps, calendar.turns, plan.holders)
  proved require every step in plan.steps { is_well_formed(step, calendar) }

  // Each person is due what they took on for others, less what others took on for them.
  claim every name: Text {
    net_due(result, name) == range_list(0, calendar.turns.size)
      .sum(at => gain(calendar, earlier, plan.holders, at, name))
  } by {
    adds_up_by_turns(calendar, plan, earlier, name)
  }

  // Nobody owes for a turn that wasn't theirs, or to someone who didn't get it, or more than it's
  // worth.
  claim every favor in result { is_backed(favor, calendar.turns, plan.holders) }

  var favors = List<Favor>()
  for done, step in plan.steps {
    invariant every name: Text {
      net_due(favors, name)
        == plan.steps[..done].sum(step => step_gain(calendar, earlier, step, name))
    }

    invariant every favor in favors { is_backed(favor, calendar.turns, plan.holders) }

    favors.append(for_step(calendar, step, earlier))
  }

  favors.filter(favor => favor.points > 0)
}

// What `name` gains in credit from a turn that ends up with `holders[at]`.
pub spec fn gain(
  calendar: Calendar,
  earlier: [Favor],
  holders: [Holder],
  at: Int,
  name: Text,
) -> Int {
  if holders.get(at) is some(:person(taker)) {
    shift(calendar, earlier, at, taker, name)
  } else {
    0
  }
}

// A turn's price goes from its owner to its taker, so nothing shifts if they're the same person.
spec fn shift(calendar: Calendar, earlier: [Favor], at: Int, taker: Text, name: Text) -> Int {
  turn = calendar.turns.get(at) else return 0
  owner = turn.holder.owner() else return 0
  price = if calendar.is_tenant(owner, turn.week) {
    turn.effort
  } else {
    credit(turn, owner, earlier)
  }

  (if name == taker { price } else { 0 }) - (if name == owner { price } else { 0 })
}

spec fn credit(turn: Turn, name: Text, earlier: [Favor]) -> Int {
  label = turn.label()
  min(max(net_due(earlier.filter(favor => favor.reason == label), name), 0), turn.effort)
}

spec fn step_gain(calendar: Calendar, earlier: [Favor], step: Step, name: Text) -> Int {
  transfers_of(step).sum(transfer => shift(calendar, earlier, transfer.at, transfer.taker, name))
}

pub spec fn is_backed(favor: Favor, turns: [Turn], holders: [Holder]) -> Bool {
  any at, turn in turns {
    holders.get(at) is some(:person(taker)) and is_for(favor, turn, taker)
  }
}

spec fn is_for(favor: Favor, turn: Turn, taker: Text) -> Bool {
  turn.holder.owner() == favor.debtor
    and favor.creditor == taker
    and favor.points <= turn.effort
    and favor.reason == turn.label()
}

fn for_step(calendar: Calendar, step: Step, earlier: [Favor]) -> List<Favor> {
  proved require is_well_formed(step, calendar)
  claim every name: Text {
    net_due(result, name) == step_gain(calendar, earlier, step, name)
  }

  claim every favor in result {
    any transfer in transfers_of(step) {
      is_for(favor, calendar.turns[transfer.at], transfer.taker)
    }
  }

  match step {
    :gave_back(_) => []
    :traded(_, transfers) => for_trade(calendar, transfers)
    :handed_over(transfer) => {
      turn = calendar.turns[transfer.at]
      owner = turn.holder.owner() else return []
      is_tenant = calendar.is_tenant(owner, turn.week)
      points = if is_tenant { turn.effort } else { credit_for(turn, owner, earlier) }
      [favor_for(turn, owner, transfer.taker, points)]
    }
  }
}

// Someone who won't live here owes nothing for their turn. But if they had taken it on as a favor,
// they pass on what they were due for it, up to what it's worth.
fn credit_for(turn: Turn, name: Str, earlier: [Favor]) -> Int {
  claim result == credit(turn, name, earlier)

  label = turn.label()
  due = ledger.balances(earlier.filter(favor => favor.reason == label)).get(name) else 0
  due.clamp(0, turn.effort)
}

// Everyone in a trade gives one turn and takes one, so the lightest turn's effort cancels out.
fn for_trade(calendar: Calendar, transfers: [Transfer]) -> List<Favor> {
  lightest = transfers.map(transfer => calendar.turns[transfer.at].effort).min()
    else panic("a trade has turns")
  transfers.map(transfer => {
    turn = calendar.turns[transfer.at]
    owner = turn.holder.owner() else panic("a turn is traded by its owner")
    favor_for(turn, owner, transfer.taker, turn.effort - lightest)
  })
}

pub fn favor_for(turn: Turn, debtor: Str, creditor: Str, points: Int) -> Favor {
  Favor { debtor, creditor, points, reason: turn.label() }
}

proof fn adds_up_by_turns(calendar: Calendar, plan: Plan, earlier: [Favor], name: Text) {
  require explains(plan.steps, calendar.turns, plan.holders)
  claim plan.steps.sum(step => step_gain(calendar, earlier, step, name))
    == range_list(0, calendar.turns.size).sum(at => gain(calendar, earlier, plan.holders, at, name))

  steps.sum_by_turns(
    plan.steps,
    calendar.turns.size,
    at => gain(calendar, earlier, plan.holders, at, name),
  )
  prove every step in plan.steps {
    step_gain(calendar, earlier, step, name) == transfers_of(step)
      .sum(transfer => gain(calendar, earlier, plan.holders, transfer.at, name))
  }

  prove every at in 0..calendar.turns.size {
    steps.times_listed(plan.steps, at) * gain(calendar, earlier, plan.holders, at, name)
      == gain(calendar, earlier, plan.holders, at, name)
  }
}
