// The rule that swaps come before chains, and chains before handovers. Only claims use this module,
// and every step that's applied to a draft has to meet it.
import ./calendar { Calendar, can_do }
import ./draft { Draft }
import ./steps { Kind, Step, is_broken }

pub spec fn is_in_order(draft: Draft, step: Step) -> Bool {
  match step {
    :gave_back(_) | :traded(:swap, _) => true
    :traded(:chain, _) => is_exhausted(draft, :swap)
    :handed_over(_) => is_exhausted(draft, :swap) and is_exhausted(draft, :chain)
  }
}

// Whether no trade of this kind is left that would mend a turn.
pub spec fn is_exhausted(draft: Draft, kind: Kind) -> Bool {
  every at in 0..draft.holders.size { not can_start(draft, kind, at) }
}

// Whether this turn is broken, and some trade of this kind would mend it.
pub spec fn can_start(draft: Draft, kind: Kind, first: Size) -> Bool {
  if not is_broken(draft.calendar, first, draft.today) { return false }
  match kind {
    :swap => any second in 0..draft.holders.size {
      can_pass(draft, first, second) and can_pass(draft, second, first)
    }
    :chain => any second in 0..draft.holders.size {
      any third in 0..draft.holders.size {
        can_pass(draft, first, second)
          and can_pass(draft, second, third)
          and can_pass(draft, third, first)
      }
    }
  }
}

// Whether a turn could be traded to the owner of the next one.
pub spec fn can_pass(draft: Draft, at: Size, next: Size) -> Bool {
  is_tradable(draft, at)
    and is_tradable(draft, next)
    and draft.turn(next).holder.owner() is some(taker)
    and draft.turn(at).holder.owner() != taker
    and can_do(draft.calendar, taker, draft.turn(at).week, draft.today)
}

// This spells out `Draft.is_available`, so that a search can't pass by offering too little. An
// uncommitted turn can be traded even if it's worth 0 points, when it wouldn't be spare.
pub spec fn is_tradable(draft: Draft, at: Size) -> Bool {
  turn = draft.calendar.turns.get(at) else return false
  owner = turn.holder.owner() else return false
  is_uncommitted =
    not turn.has_remark_or_note and not turn.named_in_row.has(owner) and draft.today < turn.week
  not turn.is_pinned
    and draft.today < turn.week + 7
    and (is_uncommitted or is_broken(draft.calendar, at, draft.today))
    and draft.holders[at] == turn.holder
    and draft.calendar.is_tenant(owner, turn.week)
}

pub spec fn only_loses_trades(before: Draft, after: Draft) -> Bool {
  every at in 0..after.holders.size {
    (if can_start(after, :swap, at) { can_start(before, :swap, at) })
      and (if can_start(after, :chain, at) { can_start(before, :chain, at) })
  }
}

pub proof fn follows_availability(before: Draft, after: Draft) {
  require identical(before.calendar, after.calendar), before.today == after.today
  require every at, turn in after.calendar.turns {
    if after.holders[at] == turn.holder { before.holders[at] == turn.holder }
  }

  claim only_loses_trades(before, after)

  prove every at in 0..after.holders.size {
    every next in 0..after.holders.size {
      if can_pass(after, at, next) { can_pass(before, at, next) }
    }
  }
}
