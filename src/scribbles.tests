// Fills one cell with every short jumble of marks, and with longer ones at random. A plain reader,
// written from README.md, says what each cell means. It shares no code with the program.
import random { Rng }
import ./helpers { monday, one_of }
import ./revision { revise }
import ./sheet

type Role = opens | closes | ends_smiley | plain

fn role_at(cell: [u8], at: Int) -> Role {
  if cell[at] is not '(' | ')' { return :plain }
  if [":", ";", ":-", ";-"].any(face => cell[..at].ends_with(face)) { return :ends_smiley }
  if cell[at] == '(' { :opens } else { :closes }
}

// `roles` begins with the remark's own parenthesis, and runs to the end of the cell.
fn remark_size(roles: [Role]) -> Int {
  for size in 1..=roles.size {
    part = roles[..size]
    if part.count(role => role is :opens) == part.count(role => role is :closes) { return size }
  }

  if roles.find(:ends_smiley) is some(at) { at + 1 } else { roles.size }
}

// `outside` has what's before, between and after the remarks, even where that's nothing.
data Reading { outside: List<Text>, remarks: List<Text> }

fn reading(text: Str) -> Reading {
  cell = text.trim()
  roles = List.filled_by(cell.size, at => role_at(cell.bytes, at))
  var found = Reading { outside: [], remarks: [] }, from = 0
  while roles[from..].find(:opens) is some(offset) {
    start = from + offset
    found.outside.push(cell[from..start].trim())
    from = start + remark_size(roles[start..])
    found.remarks.push(cell[start..from])
  }

  found.outside.push(cell[from..].trim())
  found
}

// Returns all the text outside the remarks.
fn Reading.words(self) -> Text { @outside.filter(part => not part.is_empty()).join(" ") }

fn Reading.has_later_text(self) -> Bool { @outside[1..].any(part => not part.is_empty()) }

fn is_pinned(cell: Str) -> Bool { cell.trim().ends_with("!") or reading(cell).words().has('!') }

fn without_ticks(text: Str) -> Text { text.replace("✓", "*").replace("✔", "*").replace("✅", "*") }

fn is_ticked(cell: Str) -> Bool {
  words = reading(cell).words()
  without_ticks(words) != words
}

const marks: List<Text> = ["(", ")", ":(", ":)", ":", "!", " x", "✓"]
const rarer_marks: List<Text> = [" (", " (a)", ";", ";-", ":-", "-", " ", "ö", "✔", "✅"]

// Returns every run of up to `count` marks.
fn jumbles(count: Int) -> List<Text> {
  if count == 0 { return [""] }
  [""] + jumbles(count - 1).flat_map(rest => marks.map(mark => mark + rest))
}

fn draw_jumble(edit rng: Rng) -> Text {
  choices = marks + rarer_marks
  List.filled_by(rng.below(14), _ => one_of(edit rng, choices)).join("")
}

// Ben is away in both weeks, which are this one and the next.
const top = "Roommates: Anna, Ben\nBen away 2027-01-08 to 2027-01-17\n| Week | Kitchen (3) |\n"
const today = monday + 2

// Returns what becomes of this week's cell, and checks that a second run leaves it so.
fn mended(cell: Str, absences: Str = "") -> Text {
  text = revise("{top}| 2027-01-04 | {cell} |\n{absences}", today).text
  expect not revise(text, today).is_changed
  text.lines()[3].split('|').list()[2].trim()
}

// Ben has to keep a pinned or ticked cell. Otherwise all that he wrote has to end up in remarks.
fn is_mended_right(cell: Str, holder: Str, absences: Str = "") -> Bool {
  if is_pinned(cell) or is_ticked(cell) { return mended(cell, absences) == cell.trim() }
  was = reading(cell)
  new_cell = mended(cell, absences)
  now = reading(new_cell)
  note: List<Text> = if was.words() == "Ben" { [] } else { ["(was {was.words()}"] }
  now.words() == holder
    and not is_pinned(new_cell)
    and (was.remarks + note).all(written => now.remarks.any(remark => remark.contains(written)))
}

test "a short cell is pinned, or else mended with its remarks and its note whole" {
  cells = jumbles(4).map(jumble => "Ben {jumble}")
  expect cells.filter(cell => not is_mended_right(cell, "Anna")).first_items(3) == []
}

test "a long cell is pinned, or else mended or left open with all its text" (seed: u64) {
  var rng = random.new(seed)
  cells = List.filled_by(10, _ => "Ben {draw_jumble(edit rng)}")
  expect cells.filter(cell => not is_mended_right(cell, "Anna")) == []
  expect cells.filter(cell => not is_mended_right(cell, "OPEN, was Ben", "Anna away 10.1.2027"))
    == []
}

type Outcome = turn | no_turn | refused

fn outcome(week: Str, cell: Str) -> Outcome {
  found = sheet.read("{top}| {week} | {cell} |", today) catch mistake {
    expect mistake.line_number == 4
    return :refused
  }

  if found.calendar.turns.is_empty() { :no_turn } else { :turn }
}

// A past or pinned cell can hold anything. Any other is skipped just when it says that it's no
// turn.
fn is_accounted_for(cell: Str) -> Bool {
  if ["2026-12-28", "2027-01-11!"].any(week => outcome(week, cell) is :refused) { return false }
  outcomes = ["2027-01-04", "2027-01-11"].map(week => outcome(week, cell))
  if is_pinned(cell) { return not outcomes.has(:refused) }
  was = reading(cell)
  says_no_turn = was.words() is "" | "-" and not was.has_later_text()
  outcomes.all(found => (found is :no_turn) == says_no_turn)
}

test "no short cell is skipped, wherever its name is" {
  var cells = jumbles(3)
  for before in jumbles(3) {
    cells.append(jumbles(1).map(after => "{before} Ben {after}"))
  }

  expect cells.filter(cell => not is_accounted_for(cell)).first_items(3) == []
}

test "no long cell is skipped, wherever its name is" (seed: u64) {
  var rng = random.new(seed)
  cells = ["Ben", "OPEN", "-", ""].flat_map(
    word => ["", "(a) "].map(
      start => "{start}{draw_jumble(edit rng)} {word} {draw_jumble(edit rng)}"
    )
  )
  expect cells.filter(cell => not is_accounted_for(cell)) == []
}

// Whether an unpinned cell is accepted just when it would be without its remarks.
fn ignores_remarks(cell: Str) -> Bool {
  is_pinned(cell)
    or ["2027-01-04", "2027-01-11"].all(
      week => outcome(week, cell) == outcome(week, reading(cell).words())
    )
}

test "a note is allowed after a remark just where it's allowed before one" (seed: u64) {
  var rng = random.new(seed)
  holders: List<Text> = ["Ben", "Benno", "OPEN", "OPEN, was Ben", "-"]
  cells = holders.map(holder => "{holder} (a){draw_jumble(edit rng)}")
    + holders.map(holder => "{holder} {draw_jumble(edit rng)}")
  expect cells.filter(cell => not ignores_remarks(cell)) == []
}

test "a tick never gets a cell accepted or refused where another sign wouldn't" (seed: u64) {
  var rng = random.new(seed)
  for start in ["Ben", "Benno", "OPEN", "OPEN, was Ben", "-", "", "✓ Ben", "(a)"] {
    cell = "{start} {draw_jumble(edit rng)}"
    for week in ["2027-01-04", "2027-01-11"] {
      expect outcome(week, cell) == outcome(week, without_ticks(cell))
    }
  }
}
