import ./helpers { monday }
import ./sheet

fn with_rows(rows: Str) -> Reshuffle {
  top = "Roommates: Anna, Ben\nAnna away 24.1.2027\n| Week | Bath (4) | Plants (0) | Remarks |\n"
  Reshuffle.new(sheet.read(top + rows, monday).calendar, monday)
}

test "a working turn is spare until its week begins" {
  expect with_rows("| 5.1.2027 | Anna | - | ask Ben |").giver(0) == "Anna"
  expect with_rows("| 4.1.2027 | Anna | - | ask Ben |").giver(0) is none
}

test "a turn that's broken, open, worthless, pinned or agreed isn't spare" {
  row = each(
    "| 18.1.2027 | Anna | - | |",
    "| 11.1.2027 | OPEN, was Anna | - | |",
    "| 11.1.2027 | - | Anna | |",
    "| 11.1.2027 | Anna! | - | |",
    "| 11.1.2027! | Anna | - | |",
    "| 11.1.2027 | Anna (for Ben) | - | |",
    "| 11.1.2027 | Anna | - | anna's deal |",
  )
  expect with_rows(row).giver(0) is none
}

test "a week's chores include the moves so far" {
  var reshuffle = with_rows("| 11.1.2027 | Anna | Ben! | |\n| 18.1.2027 | OPEN, was Ben | Ben | |")
  expect reshuffle.chores_that_week("Ben", 0) == 1
  reshuffle.apply(Transfer { at: 0, taker: "Ben" })
  expect reshuffle.chores_that_week("Anna", 0) == 0
  expect reshuffle.chores_that_week("Ben", 0) == 2
  expect reshuffle.chores_that_week("Ben", 2) == 1
}
