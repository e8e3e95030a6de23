// Says what was changed, and what the roommates still have to sort out.
import ./calendar { Calendar, is_past }
import ./mending { Plan }
import ./repayment { Repayment }
import ./roommates { Day }
import ./sharing { Sharing }
import ./spares { Reshuffle }
import ./steps { Transfer }

pub fn changes(calendar: Calendar, plan: Plan) -> List<Text> {
  var lines = List<Text>()
  for step in plan.steps {
    match step {
      :gave_back(transfer) => lines.push("Given back: {describe(calendar, transfer)}")
      :traded(kind, transfers) => {
        lines.push(if kind is :swap { "Swap:" } else { "Chain:" })
        for transfer in transfers { lines.push("  {describe(calendar, transfer)}") }
      }
      :handed_over(transfer) => lines.push("Handed over: {describe(calendar, transfer)}")
    }
  }

  lines
}

pub fn shared_turns(outcome: Sharing, name: Str) -> List<Text> {
  moves("Shared", outcome.reshuffle) + ["Share: {name} has {outcome.points} of {outcome.share}"]
}

pub fn paid_back(outcome: Repayment) -> List<Text> { moves("Paid back", outcome.reshuffle) }

fn moves(heading: Str, reshuffle: Reshuffle) -> List<Text> {
  reshuffle.transfers.map(transfer => "{heading}: {describe(reshuffle.calendar, transfer)}")
}

fn describe(calendar: Calendar, transfer: Transfer) -> Text {
  turn = calendar.turns[transfer.at]
  giver = if turn.holder is :person(name) { name[..] } else { "OPEN" }
  "{turn.label()}: {giver} -> {transfer.taker}"
}

// Lists the turns that still don't work in a mended calendar.
pub fn loose_ends(mended: Calendar, today: Day) -> List<Text> {
  var lines = List<Text>()
  for turn in mended.turns {
    if is_past(turn.week, today) or mended.works(turn.holder, turn.week, today) { continue }
    lines.push(match turn.holder {
      :open(_) if turn.is_pinned => "Open: {turn.label()}: it's pinned"
      :open(_) => "Open: {turn.label()}: nobody is home for the whole week"
      :person(name) if mended.roommates.has(name) => {
        "Pinned: {turn.label()}: {name} keeps it, but isn't home for the whole week"
      }
      :person(name) => "Pinned: {turn.label()}: '{name}' keeps it, but isn't a roommate"
    })
  }

  lines
}
