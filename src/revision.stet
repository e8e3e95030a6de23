// One whole run, from the file's old text to its new text, with no input or output.
import ./audit
import ./calendar { Calendar, Holder, is_past }
import ./favors
import ./ledger { Favor }
import ./mending
import ./naming { listed_name }
import ./patching
import ./repayment
import ./report
import ./roommates { Day }
import ./sharing
import ./sheet { Sheet }

// What to do once the calendar is mended. A name is as it was typed.
pub type Request = only_mend | share(name: Text) | pay_back

pub data UnlistedName { name: Text }

pub data Revision { text: Text, is_changed: Bool, report: List<Text>, has_open_turns: Bool }

// All that a run decides, before any of it is written. `holders` has an item for each turn, and
// `moves` has the report's lines about those that change hands.
data Decision {
  holders: List<Holder>,
  moves: List<Text>,
  new_favors: List<Favor>,
  crossed_off: Size = 0,  // How many favors are crossed off, which is all of them or none.
}

pub fn revise(text: Str, today: Day, request: Request = :only_mend) -> Revision {
  // These hold because of the read-back and the audit, so neither can be dropped unnoticed.
  claim if succeeds and sheet.read(text, today) returns was {
    sheet.read(result.text, today) returns now and is_revised(was, now, today, request)
  }

  claim if succeeds { audit.check(text, result.text, today) returns _ }

  before = sheet.read(text, today)
  decision = decide(before, request, today)
  (new_text, after) = write(text, before, decision, today)

  // Reading back can't notice what was misread both times, so have another reader look too.
  audit.check(text, new_text, today) catch _ { panic("the mended file failed its audit") }

  Revision {
    is_changed: new_text != text,
    text: new_text,
    report: decision.moves
      + report.loose_ends(after.calendar, today)
      + report.accounts(decision.new_favors, decision.crossed_off, after),
    has_open_turns: after.calendar.turns.any(
      turn => turn.holder is :open(_) and not is_past(turn.week, today)
    ),
  }
}

// Mends the calendar, and then evens out its work if that was asked for.
fn decide(before: Sheet, request: Request, today: Day) -> Decision {
  plan = mending.mend(before.calendar, today)
  mended = before.calendar.with_holders(plan.holders)
  moves = report.changes(before.calendar, plan)
  incurred = favors.incurred(before.calendar, plan, before.favors)
  match request {
    :only_mend => Decision { holders: plan.holders, moves, new_favors: incurred }
    :share(typed) => {
      name = listed_name(mended.roommates, typed) else fail UnlistedName { name: typed }
      done = sharing.share(mended, name, today)
      Decision {
        holders: done.reshuffle.holders,
        moves: moves + report.shared_turns(done, name),
        new_favors: incurred,
      }
    }
    :pay_back => {
      done = repayment.pay_back(mended, before.favors_with(incurred), today)
      new_favors = incurred + done.favors
      all_favors = before.favors_with(new_favors)
      Decision {
        holders: done.reshuffle.holders,
        moves: moves + report.paid_back(done),
        new_favors,
        crossed_off: if ledger.is_even(all_favors) { all_favors.size } else { 0 },
      }
    }
  }
}

// Returns the file's new text, and what that reads back as.
fn write(text: Str, before: Sheet, decision: Decision, today: Day) -> (Text, Sheet) {
  planned = before.calendar.with_holders(decision.holders)
  patched = patching.patch(text, before, decision.holders, decision.new_favors)
  after = read_back(patched, today, planned, before.favors_with(decision.new_favors))
  if decision.crossed_off == 0 { return (patched, after) }

  paid_off = patching.cross_off(patched, after)
  (paid_off, read_back(paid_off, today, planned, []))
}

// The proofs are about the plan, so make sure that the new text says just what the plan does.
fn read_back(new_text: Str, today: Day, planned: Calendar, planned_favors: [Favor]) -> Sheet {
  after = sheet.read(new_text, today) catch _ { panic("the mended file can't be read") }
  if after.calendar != planned or after.favors != planned_favors {
    panic("the mended file differs from the plan")
  }

  after
}

spec fn is_revised(was: Sheet, now: Sheet, today: Day, request: Request) -> Bool {
  plan = mending.mend(was.calendar, today)
  mended = was.calendar.with_holders(plan.holders)
  incurred = favors.incurred(was.calendar, plan, was.favors)
  owed = was.favors_with(incurred)
  match request {
    :only_mend => now.calendar == mended and now.favors == owed
    :share(typed) => listed_name(mended.roommates, typed) is some(name)
      and now.calendar
        == was.calendar.with_holders(sharing.share(mended, name, today).reshuffle.holders)
      and now.favors == owed
    :pay_back => {
      done = repayment.pay_back(mended, owed, today)
      all_favors = was.favors_with(incurred + done.favors)
      now.calendar == was.calendar.with_holders(done.reshuffle.holders)
        and if ledger.is_even(all_favors) {
          now.favors.is_empty()
        } else {
          now.favors == all_favors
        }
    }
  }
}
