import ./helpers { mistake_in, monday }

fn read_text(text: Str) -> Sheet { read(text, monday) }

// The rows begin on line 3.
fn with_rows(rows: Str) -> Sheet {
  read_text("Roommates: Anna, Ben\n| Week | Kitchen (3) | Trash (1) | Remarks |\n{rows}")
}

test "a row has a turn for each cell with a name" {
  sheet = with_rows("|---|:-:|\n| 2027-01-04 | - | ben (for Anna) | party! #1 |")
  expect sheet.calendar.turns == [
    Turn {
      week: monday,
      chore: "Trash",
      effort: 1,
      holder: :person("Ben"),
      has_remark_or_note: true,
    },
  ]
  expect sheet.places == [Place { line: 3, column: 2, heading_width: 11 }]
}

test "a ! after the date pins the whole week" {
  turns =
    with_rows("| 2027-01-04! | Anna | Ben | hi\n| 2027-01-11 | Anna! | Ben | |").calendar.turns
  expect turns.map(turn => turn.is_pinned) == [true, true, true, false]
}

test "a week's pin can stand between two remarks" {
  turns = with_rows("| 2027-01-04 (party)! (landlord) | Anna | Ben | |").calendar.turns
  expect turns.map(turn => turn.is_pinned) == [true, true]
}

test "rows can be in any order, and under several headings" {
  sheet = with_rows("| 2027-01-18 | Anna | | |\n\n| Week | Windows (5) |\n| 2027-01-04 | Ben |")
  expect sheet.calendar.weeks == [monday, monday + 14]
  expect sheet.calendar.turns.map(turn => turn.chore) == ["Windows", "Kitchen"]
  expect sheet.places == [
    Place { line: 5, column: 1, heading_width: 13 },
    Place { line: 2, column: 1, heading_width: 13 },
  ]
}

test "each Remarks cell of a row is searched for names, and no other cell is" {
  text = """
    Roommates: Anna, Ben, Mei Lin
    | Week             | Remarks | Bath (4)       | Remarks | Remarks |
    | 2027-01-11       | ask Ben | Anna           | or anna |         |
    | 2027-01-18 (Ben) |         | Anna (for Ben) | Mei     | Lin     |
    """
  expect read_text(text).calendar.turns.map(turn => turn.named_in_row) == [["Ben", "Anna"], []]
}

test "a colon before a chore's points doesn't make a smiley" {
  text = "Roommates: Anna\n| Week | Bath:(4) | Hall :) (2) |\n| 2027-01-04 | Anna | Anna |"
  expect read_text(text).calendar.turns.map(turn => turn.effort) == [4, 2]
}

test "a ! in a chore's heading is taken for a pin just where it would pin a cell" {
  expect mistake_in(read_text, "| Week | {each("!Bath (1)", "Bath (1)!", "Bath:(1!)")} |")
    == "1: a ! can pin a turn or a week, but not a column"
  expect mistake_in(read_text, "| Week | Bath (1!) |")
    == "1: '1!' isn't a whole number of points from 0 to 1000000"
  expect mistake_in(read_text, "| Week | Remarks! (any) |") == "no mistake"
}

test "only a past or pinned turn can name someone who isn't listed" {
  sheet = with_rows("| 2026-12-28 | Ute | | |\n| 2027-01-04 | everyone! | | |")
  expect sheet.calendar.turns.size == 2
  expect with_rows("| 2027-01-04 | {each("Ana", "OPEN, was Ana")} | | |") fails Mistake {
    line_number: 3,
    message: "'Ana' isn't listed after 'Roommates:'",
  }
}

test "an open turn can't have a tick after its owner's name" {
  expect with_rows("| 2027-01-04 | OPEN, was Ben ✓ | | |") fails Mistake {
    line_number: 3,
    message: "'Ben ✓' isn't listed after 'Roommates:'",
  }
}

test "a table that could be misread is refused" {
  expect mistake_in(read_text, "") == "1: {needs_heading}"
  expect mistake_in(read_text, "\n| 2027-01-04 | - |") == "2: {needs_heading}"
  expect mistake_in(read_text, "| Week | Bath |")
    == "1: 'Bath' needs its effort points, as in 'Kitchen (3)'"
  expect mistake_in(read_text, "| Week | Bath (1) | Bath (2) |")
    == "1: there are two columns for 'Bath'"
  expect mistake_in(read_text, "| Week | Bath! (1) |")
    == "1: a ! can pin a turn or a week, but not a column"
  expect mistake_in(read_text, "| Week | Bath (1) |\n| 2027-01-04 |")
    == "2: expected 2 cells as in the heading, but found 1"
  expect mistake_in(read_text, "| Week | Bath (1) | Remarks |\n| 2027-01-04 | | - | hi |")
    == "2: expected 3 cells as in the heading, but found 4"
  expect mistake_in(read_text, "| Week |\n| 2027-01-04 |\n| 2027-01-10 |")
    == "3: this overlaps the week of 2027-01-04 on line 2"
}

test "an absence can't hide in a remark, behind an unusual line break" {
  line = "# pasted{each("\r", "\u{b}", "\u{2028}")}Anna away 2027-01-04"
  expect mistake_in(read_text, "| Week |\n{line}") == "2: {hidden_line_break}"
}
