import ./helpers { monday, weekly_calendar }
import ./sheet

// Mends a weekly calendar, and returns its holders, with a slash between weeks.
fn mended(rows: Str, dates: Str, today: Day = monday + 2) -> Text {
  text = weekly_calendar(dates, "Kitchen (3) | Trash (1)", rows)
  calendar = sheet.read(text, today).calendar
  holders = mend(calendar, today).holders
  var weeks = List<Text>()
  for week in calendar.weeks {
    var names = List<Text>()
    for at, turn in calendar.turns {
      if turn.week == week { names.push(shown(holders[at])) }
    }

    weeks.push(names.join(" "))
  }

  weeks.join(" / ")
}

fn shown(holder: Holder) -> Text {
  match holder {
    :person(name) => name
    :open(was) => "open:{was else ""}"
  }
}

test "a turn goes to whoever has done the least by points, and not by turns" {
  expect mended("Ben | Clara / - | Clara / Anna | -", "Anna away 20.1.2027", today: monday + 14)
    == "Ben Clara / Clara / Clara"
}

test "turns that were just handed over count toward the next" {
  expect mended("Anna | Anna / Anna | Anna", "Anna away 1.1.2027 to 1.2.2027")
    == "Ben Clara / Clara Ben"
}

test "a tie goes to whoever has less to do that week" {
  expect mended("- | Clara / Anna | Ben!", "Anna away 12.1.2027") == "Clara / Clara Ben"
}

test "a newcomer takes a share of a leaver's turns, and doesn't catch up on the past" {
  dates = "Anna moves out 17.1.2027\nClara moves in 18.1.2027"
  expect mended("Ben | Ben / Ben | Anna / Anna | - / Anna | -", dates)
    == "Ben Ben / Ben Anna / Clara / Clara"
  expect mended("Ben | Anna / Anna | Ben / Anna | - / Anna | -", dates)
    == "Ben Anna / Anna Ben / Clara / Ben"
}

test "past weeks and pinned turns stay, even if their holder is away" {
  expect mended("Anna | - / Anna! | Anna", "Anna away 1.1.2027 to 1.2.2027", today: monday + 7)
    == "Anna / Anna Ben"
}

test "a turn that nobody can do is open" {
  dates = "Anna away 10.1.2027\nBen moves out 9.1.2027\nClara moves in 7.1.2027"
  expect mended("Anna | OPEN", dates) == "open:Anna open:"
}

test "an open turn goes back to its owner if it can, and otherwise to someone else" {
  expect mended("Anna | - / OPEN, was Anna | OPEN", "") == "Anna / Anna Ben"
  expect mended("Anna | - / OPEN, was Anna | -", "Anna away 12.1.2027") == "Anna / Ben"
}

test "a direct swap is preferred to handing over" {
  expect mended("- | - / Anna | - / Ben | -", "Anna away 12.1.2027") == " / Ben / Anna"
}

test "a swap can be with an earlier week, and the nearest is chosen" {
  expect mended("- | - / Ben | - / Clara | - / Anna | -", "Anna away 26.1.2027")
    == " / Ben / Anna / Clara"
}

test "a swap of equal effort is preferred to a nearer one" {
  expect mended("- | - / Anna | - / - | Ben / Clara | -", "Anna away 12.1.2027")
    == " / Clara / Ben / Anna"
}

test "a swap avoids giving anyone two chores in a week" {
  expect mended("- | - / Anna | Ben / Ben | - / - | Clara", "Anna away 12.1.2027")
    == " / Clara Ben / Ben / Anna"
}

test "two broken turns mend each other before a working one is moved" {
  expect mended("- | - / Anna | - / Clara | - / - | Ben", "Anna away 12.1.2027\nBen away 26.1.2027")
    == " / Ben / Clara / Anna"
}

test "a swap leaves alone this week, pins and private deals" {
  expect mended("Ben | - / Anna | - / Ben! | - / Ben (for Clara) | -", "Anna away 12.1.2027")
    == "Ben / Clara / Ben / Ben"
}

test "a broken turn is swapped even if it's in this week, or has a remark" {
  expect mended("Anna (for Clara) | - / Ben | -", "Anna away 9.1.2027") == "Ben / Anna"
}

test "no turn is swapped twice" {
  expect mended("- | - / Anna | - / Anna | - / Ben | -", "Anna away 12.1.2027 to 19.1.2027")
    == " / Ben / Clara / Anna"
}

test "a leaver swaps for the week of the move, but not for later ones" {
  rows = "- | - / Ben | - / Anna | -"
  expect mended(rows, "Anna moves out 18.1.2027") == " / Anna / Ben"
  expect mended(rows, "Anna moves out 17.1.2027") == " / Ben / Clara"
}

// Anna can't take Ben's week, and Clara can't take Anna's.
const needs_chain = "Anna away 12.1.2027 to 19.1.2027\nClara away 12.1.2027"

test "a chain of three is used when there's no direct swap" {
  expect mended("- | - / Anna | - / Ben | - / Clara | -", needs_chain) == " / Ben / Clara / Anna"
}

test "a direct swap is preferred to a chain, even if it's less even" {
  expect mended("- | - / Anna | - / Ben | - / Clara | - / - | Ben", needs_chain)
    == " / Ben / Ben / Clara / Anna"
}

test "a chain doesn't use a turn that a later direct swap needs" {
  expect mended("- | - / Anna | - / Ben | Anna / Clara | -", needs_chain)
    == " / Ben / Ben Clara / Anna"
}

test "a chain doesn't pass through a pinned turn" {
  expect mended("- | - / Anna | - / Ben! | - / Clara | -", needs_chain) == " / Ben / Ben / Clara"
}

test "a pin holds after a remark with a sad smiley in it" {
  expect mended("- | - / Anna (sorry :( )! really | -", "Anna away 12.1.2027") == " / Anna"
}
