// One whole run, from the file's old text to its new text, with no input or output.
import ./audit
import ./calendar { Calendar, Holder, Turn, is_past }
import ./favors
import ./ledger { Favor }
import ./mending
import ./naming { listed_name }
import ./patching
import ./repayment
import ./report
import ./roommates { Day }
import ./sharing
import ./sheet { Sheet }

// What to do once the calendar is mended. A name is as it was typed.
pub type Request = only_mend | share(name: Text) | pay_back

pub data UnlistedName { name: Text }

pub data Revision { text: Text, is_changed: Bool, report: List<Text>, has_open_turns: Bool }

// What a request makes of a mended calendar. `holders` has an item for each of its turns.
data Outcome { holders: List<Holder>, favors: List<Favor> = [], report: List<Text> = [] }

pub fn revise(text: Str, today: Day, request: Request = :only_mend) -> Revision {
  // These hold because of the two checks below, so neither can be dropped unnoticed.
  claim if succeeds and sheet.read(text, today) returns was {
    sheet.read(result.text, today) returns now and is_revised(was, now, today, request)
  }

  claim if succeeds { audit.check(text, result.text, today) returns _ }

  before = sheet.read(text, today)
  plan = mending.mend(before.calendar, today)
  mended = before.calendar.with_holders(plan.holders)
  incurred = favors.incurred(before.calendar, plan, before.favors)
  outcome = even_out(mended, before.favors_with(incurred), request, today)
  new_favors = incurred + outcome.favors
  planned = before.calendar.with_holders(outcome.holders)
  all_favors = before.favors_with(new_favors)

  var new_text = patching.patch(text, before, outcome.holders, new_favors)
  var after = read_back(new_text, today, planned, all_favors)
  is_paid_off = request is :pay_back and not all_favors.is_empty() and ledger.is_even(all_favors)
  if is_paid_off {
    new_text = patching.cross_off(new_text, after)
    after = read_back(new_text, today, planned, [])
  }

  // Reading back can't notice what was misread both times, so have another reader look too.
  audit.check(text, new_text, today) catch _ { panic("the mended file failed its audit") }

  var lines =
    report.changes(before.calendar, plan) + outcome.report + report.loose_ends(planned, today)
  for favor in new_favors {
    lines.push("Favor: {favor.debtor} owes {favor.creditor} {favor.points}")
  }

  if is_paid_off { lines.push("Crossed off: {all_favors.size}") }
  if after.balance_at is not none { lines.push(ledger.balance_line(after.favors)) }

  Revision {
    is_changed: new_text != text,
    text: new_text,
    report: lines,
    has_open_turns: planned.turns.any(
      turn => turn.holder is :open(_) and not is_past(turn.week, today)
    ),
  }
}

fn even_out(mended: Calendar, owed: [Favor], request: Request, today: Day) -> Outcome {
  match request {
    :only_mend => Outcome { holders: mended.turns.map(turn => turn.holder) }
    :share(typed) => {
      name = listed_name(mended.roommates, typed) else fail UnlistedName { name: typed }
      done = sharing.share(mended, name, today)
      Outcome { holders: done.reshuffle.holders, report: report.shared_turns(done, name) }
    }
    :pay_back => {
      done = repayment.pay_back(mended, owed, today)
      Outcome {
        holders: done.reshuffle.holders,
        favors: done.favors,
        report: report.paid_back(done),
      }
    }
  }
}

// The proofs are about the plan, so make sure that the new text says just what the plan does.
fn read_back(new_text: Str, today: Day, planned: Calendar, planned_favors: [Favor]) -> Sheet {
  after = sheet.read(new_text, today) catch _ { panic("the mended file can't be read") }
  if after.calendar != planned or after.favors != planned_favors {
    panic("the mended file differs from the plan")
  }

  after
}

spec fn is_revised(was: Sheet, now: Sheet, today: Day, request: Request) -> Bool {
  plan = mending.mend(was.calendar, today)
  mended = was.calendar.with_holders(plan.holders)
  incurred = favors.incurred(was.calendar, plan, was.favors)
  owed = was.favors_with(incurred)
  match request {
    :only_mend => now.calendar == mended and now.favors == owed
    :share(typed) => listed_name(mended.roommates, typed) is some(name)
      and now.calendar
        == was.calendar.with_holders(sharing.share(mended, name, today).reshuffle.holders)
      and now.favors == owed
    :pay_back => {
      done = repayment.pay_back(mended, owed, today)
      all_favors = was.favors_with(incurred + done.favors)
      now.calendar == was.calendar.with_holders(done.reshuffle.holders)
        and if ledger.is_even(all_favors) {
          now.favors.is_empty()
        } else {
          now.favors == all_favors
        }
    }
  }
}
