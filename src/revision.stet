// One whole run, from the file's old text to its new text, with no input or output.
import ./audit
import ./calendar { Turn, is_past }
import ./favors
import ./ledger
import ./mending
import ./patching
import ./report
import ./roommates { Day }
import ./sheet

pub data Revision { text: Text, is_changed: Bool, report: List<Text>, has_open_turns: Bool }

pub fn revise(text: Str, today: Day) -> Revision {
  // These hold because of the two checks below, so neither can be dropped unnoticed.
  claim if succeeds and sheet.read(text, today) returns was {
    sheet.read(result.text, today) returns now and is_mended(was, now, today)
  }

  claim if succeeds { audit.check(text, result.text, today) returns _ }

  before = sheet.read(text, today)
  plan = mending.mend(before.calendar, today)
  new_favors = favors.incurred(before.calendar, plan, before.favors)
  new_text = patching.patch(text, before, plan.holders, new_favors)

  // The proofs are about the plan, so make sure that the new text says just what the plan does.
  after = sheet.read(new_text, today) catch _ { panic("the mended file can't be read") }
  planned = before.calendar.with_holders(plan.holders)
  if after.calendar != planned or after.favors != before.favors_with(new_favors) {
    panic("the mended file differs from the plan")
  }

  // That can't notice what was misread both times, so have another reader look too.
  audit.check(text, new_text, today) catch _ { panic("the mended file failed its audit") }

  var lines = report.changes(before.calendar, plan) + report.loose_ends(planned, today)
  for favor in new_favors {
    lines.push("Favor: {favor.debtor} owes {favor.creditor} {favor.points}")
  }

  if after.balance_at is not none { lines.push(ledger.balance_line(after.favors)) }

  Revision {
    is_changed: new_text != text,
    text: new_text,
    report: lines,
    has_open_turns: planned.turns.any(
      turn => turn.holder is :open(_) and not is_past(turn.week, today)
    ),
  }
}

spec fn is_mended(was: sheet.Sheet, now: sheet.Sheet, today: Day) -> Bool {
  plan = mending.mend(was.calendar, today)
  now.calendar == was.calendar.with_holders(plan.holders)
    and now.favors == was.favors_with(favors.incurred(was.calendar, plan, was.favors))
}
