import ./helpers { monday }

const today = monday + 9  // Wednesday, 13 January

// Audits a file in which the row `was` has become the row `now`.
fn objection(was: Str, now: Str, dates: Str = "") -> Objection? {
  top = "Roommates: Anna, Ben\n{dates}\n| Week | Bath (4) | Remarks |\n"
  check(top + was, top + now, today) catch found { return found }
  none
}

// Audits a change from Anna to Ben.
fn to_ben(row: Str, dates: Str = "") -> Objection? {
  objection(row, row.replace("Anna", "Ben"), dates)
}

test "a past week, a pinned turn and a remark can't change" {
  row = each(
    "| 6.1.2027 | Anna | |",
    "| 18.1.2027 | Anna! | |",
    "| 18.1.2027 | Anna (deal)! really | |",
    "| 18.1.2027 | Anna (deal :( ! | |",
    "| 18.1.2027 | Anna (deal ;-( ! ok | |",
    "| 18.1.2027 | Anna (sorry :( )! really | |",
    "| 18.1.2027 (party)! (loud) | Anna | |",
    "| 18.1.2027 | - | ask Anna |",
  )
  expect to_ben(row) == :changed_fixed_cell
}

test "any other turn can change" {
  expect to_ben(each("| 7.1.2027 | Anna | |", "| 2027-01-18 (party!) | Anna (thanks!) | hi! |"))
    is none
  expect to_ben("| 11.1.2027 | Anna {each(":) (oven!)", "(hi :) oven!)", "(a (b) ! c")} | |")
    is none
}

test "a turn can't go to someone who is gone, or stay with them" {
  dates = each(
    "ben away 24.1.2027",
    "Ben away 2027-01-01 to 2027-01-18 # ski",
    "Ben moves out 23.1.2027",
    "Ben moves in 19.1.2027",
    "Ben moves in 21.1.2027\nBen moves out 19.1.2027",
  )
  expect to_ben(each("| 18.1.2027 | Anna | |", "| 18.1.2027 | BEN (deal) | |"), dates)
    == :holder_is_gone
}

test "a ticked turn can't change, and can name someone who is gone" {
  row = "| 11.1.2027 | {each("Anna ✓", "Anna✔", "Anna (oven :) ✅")} | |"
  expect to_ben(row) == :changed_fixed_cell
  expect objection(row, row, "Anna away 15.1.2027") is none
}

test "a note doesn't hide that this week's holder is gone" {
  row = "| 11.1.2027 | {each("Ben (✓)", "ben?", "Ben on Friday (oven)", "Ben + Anna")} | |"
  expect objection(row, row, "Ben away 15.1.2027") == :holder_is_gone
  expect objection(row, row, "Anna away 15.1.2027") is none
}

test "a turn with a note belongs to the longest whole name" {
  dates = "Mei away 15.1.2027\n roommates : Mei  Lin, Mei, # Mei Lina"
  theirs = "| 11.1.2027 | mei lin? | |"
  expect objection(theirs, theirs, dates) is none
  hers = "| 11.1.2027 | {each("Mei done", "Mei Lina", "Mei Lin's mum")} | |"
  expect objection(hers, hers, dates) == :holder_is_gone
}

test "a turn can go to someone who is only gone on other days" {
  dates = each(
    "Ben away 11.1.2027 to 12.1.2027",
    "Ben away 18.1.2027",
    "Ben moves out 17.1.2027",
    "Ben moves in 13.1.2027",
    "Ben moves in 15.1.2027\nBen moves out 14.1.2027",
    "Ben moves in 19.1.2027\nBen moves out 18.1.2027",
    "# Ben away 14.1.2027",
  )
  expect to_ben("| 11.1.2027 | Anna | |", dates) is none
}

test "a pinned turn, a past one or a remark can name someone who is gone" {
  row = each("| 18.1.2027 | Ben! | |", "| 4.1.2027 | Ben | |", "| 18.1.2027 | - | Ben |")
  expect objection(row, row, "Ben moves out 1.1.2027") is none
}

test "no row or cell can be lost" {
  expect objection("| 18.1.2027 | Anna | hi |", each("", "| 18.1.2027 | Anna |")) == :lost_row
}

test "a date that it can't read isn't skipped" {
  expect objection("", "", "Ben away soon") == :unreadable_date
}
