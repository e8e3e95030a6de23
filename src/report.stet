// Says what was changed, and what the roommates still have to sort out.
import ./calendar { Calendar, is_past }
import ./ledger { Favor }
import ./mending { Plan }
import ./repayment { Repayment }
import ./reshuffle { Reshuffle }
import ./roommates { Day }
import ./sharing { Sharing }
import ./sheet { Sheet }
import ./steps { Transfer }

pub fn changes(calendar: Calendar, plan: Plan) -> List<Text> {
  var lines = List<Text>()
  for step in plan.steps {
    match step {
      :gave_back(transfer) => lines.push("Given back: {describe(calendar, transfer)}")
      :traded(kind, transfers) => {
        lines.push(if kind is :swap { "Swap:" } else { "Chain:" })
        for transfer in transfers { lines.push("  {describe(calendar, transfer)}") }
      }
      :handed_over(transfer) => lines.push("Handed over: {describe(calendar, transfer)}")
    }
  }

  lines
}

pub fn shared_turns(outcome: Sharing, name: Str) -> List<Text> {
  moves("Shared", outcome.reshuffle) + ["Share: {name} has {outcome.points} of {outcome.share}"]
}

pub fn paid_back(outcome: Repayment) -> List<Text> { moves("Paid back", outcome.reshuffle) }

fn moves(heading: Str, reshuffle: Reshuffle) -> List<Text> {
  reshuffle.transfers.map(transfer => "{heading}: {describe(reshuffle.calendar, transfer)}")
}

fn describe(calendar: Calendar, transfer: Transfer) -> Text {
  turn = calendar.turns[transfer.at]
  giver = if turn.holder is :person(name) { name[..] } else { "OPEN" }
  "{turn.label()}: {giver} -> {transfer.taker}"
}

// Lists the turns that still don't work in a mended calendar.
pub fn loose_ends(mended: Calendar, today: Day) -> List<Text> {
  var lines = List<Text>()
  for turn in mended.turns {
    if is_past(turn.week, today) or mended.works(turn.holder, turn.week, today) { continue }
    lines.push(match turn.holder {
      :open(_) if turn.is_pinned => "Open: {turn.label()}: it's pinned"
      :open(_) => "Open: {turn.label()}: nobody is home for the whole week"
      :person(name) if mended.roommates.has(name) => {
        "Pinned: {turn.label()}: {name} keeps it, but isn't home for the whole week"
      }
      :person(name) => "Pinned: {turn.label()}: '{name}' keeps it, but isn't a roommate"
    })
  }

  lines
}

// Lists the new favors, how many were crossed off, and the balance if the saved file has one.
pub fn accounts(new_favors: [Favor], crossed_off: Size, saved: Sheet) -> List<Text> {
  var lines = new_favors.map(favor => "Favor: {favor.debtor} owes {favor.creditor} {favor.points}")
  if crossed_off > 0 { lines.push("Crossed off: {crossed_off}") }
  if saved.balance_at is not none { lines.push(ledger.balance_line(saved.favors)) }
  lines
}
