// The steps by which a calendar is mended, and the rules for a list of them.
import ./calendar { Calendar, Holder, Turn, can_do }

// The turn at this index goes to `taker`.
pub data Transfer { at: Size, taker: Text }

// A swap is between two turns, and a chain is among three.
pub type Kind = swap | chain

pub type Step = gave_back(Transfer) | traded(Kind, List<Transfer>) | handed_over(Transfer)

pub spec fn transfers_of(step: Step) -> [Transfer] {
  match step {
    :gave_back(transfer) | :handed_over(transfer) => [transfer]
    :traded(_, transfers) => transfers
  }
}

// Whether the steps list each turn that has gone to a new person once, with that person, and list
// no other turn. Any other turn is as it was, or has been opened under the same owner.
pub spec fn explains(steps: [Step], turns: [Turn], holders: [Holder]) -> Bool {
  holders.size == turns.size
    and (every step in steps { is_carried_out(transfers_of(step), holders) })
    and every at, turn in turns {
      if holders[at] is :person(_) and holders[at] != turn.holder {
        times_listed(steps, at) == 1
      } else {
        times_listed(steps, at) == 0 and holders[at].owner() == turn.holder.owner()
      }
    }
}

pub spec fn is_carried_out(transfers: [Transfer], holders: [Holder]) -> Bool {
  every transfer in transfers {
    transfer.at < holders.size and holders[transfer.at] is :person(name) and name == transfer.taker
  }
}

// Whether `after` is `before` with these transfers made, and no other change.
pub spec fn makes(transfers: [Transfer], before: [Holder], after: [Holder]) -> Bool {
  after.size == before.size and is_carried_out(transfers, after) and every at in 0..before.size {
    after[at] == before[at] or any transfer in transfers { transfer.at == at }
  }
}

pub spec fn are_distinct(transfers: [Transfer]) -> Bool {
  every later in 0..transfers.size {
    every earlier in 0..later { transfers[earlier].at != transfers[later].at }
  }
}

pub spec fn times_listed(steps: [Step], at: Int) -> Int {
  steps.sum(step => transfers_of(step).count(transfer => transfer.at == at))
}

// Whether a step is what its name says, and mends a turn that doesn't work.
pub spec fn is_called_for(step: Step, calendar: Calendar, today: Int) -> Bool {
  is_well_formed(step, calendar) and is_broken(calendar, transfers_of(step)[0].at, today)
}

pub spec fn is_well_formed(step: Step, calendar: Calendar) -> Bool {
  match step {
    :gave_back(transfer) => calendar.turns.get(transfer.at) is some(turn)
      and turn.holder is :open(some(owner))
      and owner == transfer.taker
    :handed_over(transfer) => transfer.at < calendar.turns.size
    :traded(:swap, ring) => ring is [first, second]
      and is_link(calendar, first, second)
      and is_link(calendar, second, first)
    :traded(:chain, ring) => ring is [first, second, third]
      and is_link(calendar, first, second)
      and is_link(calendar, second, third)
      and is_link(calendar, third, first)
  }
}

// Whether a turn is part of a trade that begins with a broken one.
pub spec fn is_traded(steps: [Step], at: Int, calendar: Calendar, today: Int) -> Bool {
  any step in steps {
    step is :traded(_, ring)
      and (any transfer in ring { transfer.at == at })
      and is_broken(calendar, ring[0].at, today)
  }
}

// Whether the turn, as it was written, is open or is with someone who can't do it.
pub spec fn is_broken(calendar: Calendar, at: Size, today: Int) -> Bool {
  calendar.turns.get(at) is some(turn)
    and not (turn.holder is :person(name) and can_do(calendar, name, turn.week, today))
}

// Whether a turn goes to the owner of the next, who is someone else and lives here in that next
// week.
pub spec fn is_link(calendar: Calendar, transfer: Transfer, next: Transfer) -> Bool {
  calendar.turns.get(transfer.at) is some(turn)
    and calendar.turns.get(next.at) is some(next_turn)
    and next_turn.holder.owner() is some(owner)
    and owner == transfer.taker
    and turn.holder.owner() != owner
    and calendar.is_tenant(owner, next_turn.week)
}

pub proof fn explains_one_more(
  steps: [Step],
  turns: [Turn],
  before: [Holder],
  after: [Holder],
  step: Step,
) {
  require explains(steps, turns, before), makes(transfers_of(step), before, after)
  require are_distinct(transfers_of(step))
  require every transfer in transfers_of(step) {
    before[transfer.at] == turns[transfer.at].holder and after[transfer.at] != before[transfer.at]
  }

  claim explains(steps + [step], turns, after)

  prove every at in 0..turns.size {
    times_listed(steps + [step], at) == times_listed(steps, at) + Int(after[at] != before[at])
  }
}

pub proof fn is_listed(steps: [Step], at: Int) {
  claim times_listed(steps, at) >= 0
  claim (times_listed(steps, at) > 0) == any step in steps {
    any transfer in transfers_of(step) { transfer.at == at }
  }
}

// Adding something up over the steps' transfers is like adding it up over the turns.
pub proof fn sum_by_turns(steps: [Step], count: Int, value: fn(Int) -> Int) {
  require every step in steps {
    every transfer in transfers_of(step) { transfer.at < count }
  }

  claim steps.sum(step => transfers_of(step).sum(transfer => value(transfer.at)))
    == range_list(0, count).sum(at => times_listed(steps, at) * value(at))

  last = steps.last() else return
  sum_by_turns(steps[..steps.size - 1], count, value)
  sum_transfers_by_turns(transfers_of(last), count, value)
}

proof fn sum_transfers_by_turns(transfers: [Transfer], count: Int, value: fn(Int) -> Int) {
  require every transfer in transfers { transfer.at < count }
  claim transfers.sum(transfer => value(transfer.at))
    == range_list(0, count).sum(at => transfers.count(transfer => transfer.at == at) * value(at))

  last = transfers.last() else return
  rest = transfers[..transfers.size - 1]
  sum_transfers_by_turns(rest, count, value)
  sum_differs_at(
    range_list(0, count),
    last.at,
    at => transfers.count(transfer => transfer.at == at) * value(at),
    at => rest.count(transfer => transfer.at == at) * value(at),
  )
}
