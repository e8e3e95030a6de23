import ./helpers { monday, weekly_calendar }
import ./report
import ./sheet

// Shares with Clara, the day before the first week.
fn shared_with_clara(chores: Str, rows: Str, dates: Str = "") -> List<Text> {
  calendar = sheet.read(weekly_calendar(dates, chores, rows), monday - 1).calendar
  report.shared_turns(share(calendar, "Clara", monday - 1), "Clara")
}

test "whoever has given least goes first, and then whoever holds most" {
  expect shared_with_clara("A (1) | B (1)", "Anna | Ben / Ben | Anna / Ben | Ben") == [
    "Shared: B, week of 2027-01-04: Ben -> Clara",
    "Shared: B, week of 2027-01-11: Anna -> Clara",
    "Share: Clara has 2 of 2",
  ]
}

test "a week away is made up for later, but only from someone with more chores" {
  rows = "Ben | Ben | Ben | Ben / Ben | Ben | Ben | Ben / Anna | Anna | Anna | Anna"
  expect shared_with_clara(
    "A (1) | B (1) | C (1) | D (1)",
    rows,
    "Clara away 10.1.2027 to 11.1.2027",
  )
    == [
      "Shared: A, week of 2027-01-18: Anna -> Clara",
      "Shared: B, week of 2027-01-18: Anna -> Clara",
      "Share: Clara has 2 of 4",
    ]
}

test "a turn that's a fraction of a point too much isn't shared" {
  expect shared_with_clara("A (2) | B (3)", "Anna | Ben") == ["Share: Clara has 0 of 1"]
}

test "someone who is above their share keeps their turns, and gets no earlier ones" {
  expect shared_with_clara("A (1)", "Anna / Clara / Clara") == ["Share: Clara has 2 of 1"]
}

test "someone with no whole week here has no share" {
  expect shared_with_clara("A (3)", "Clara!", "Clara moves out 9.1.2027")
    == ["Share: Clara has 0 of 0"]
}
