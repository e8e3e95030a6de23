// Reads the whole file, and remembers where each turn is written.
import unicode
import ./calendar { Calendar, Points, Turn, days_of }
import ./cells { Cell, Meaning, Week }
import ./ledger { Favor }
import ./naming { names_in }
import ./roommates { Day, Roommates, date_of }
import ./statements { BalancePlace, Statements }
import ./syntax { Line, Mistake }

// Where a turn is written: the index of its line, and of its column, where the week's own is 0.
pub data Place { line: Size, column: Size, heading_width: Int }

// `places` has an item for each of the calendar's turns, and `favor_lines` for each favor.
pub data Sheet {
  calendar: Calendar,
  places: List<Place>,
  favors: List<Favor>,
  favor_lines: List<Size>,
  balance_at: BalancePlace?,
}

// Returns all the favors in the file's order, once new ones have been put just above the balance.
pub fn Sheet.favors_with(self, new_favors: [Favor]) -> List<Favor> {
  above = @balance_at?.favors_above else @favors.size
  @favors[..above] + new_favors + @favors[above..]
}

// A heading has a column for each of a row's cells. The week's comes first.
type Column = week | chore(name: Text, effort: Points, width: Int) | remarks
data Row { line_number: Int, week: Day, turns: List<(Turn, Place)> }

const rule_characters = ascii_set("|-=:+ \t")

// The date matters because a turn that can't change any more may name anyone, and this week's may
// have a tick or a note.
pub fn read(text: Str, today: Day) -> Sheet {
  var table_lines = List<Line>(), other_lines = List<Line>()
  for at, written in text.trim_prefix("\u{feff}").lines() {
    line = Line { number: at + 1, text: unicode.trim(written) }
    if line.text.chars.any(is_line_break) { fail line.mistake(hidden_line_break) }
    if line.text.starts_with("|") { table_lines.push(line) } else { other_lines.push(line) }
  }

  Statements { roommates, favors, favor_lines, balance_at } = statements.read(other_lines)
  rows = read_rows(table_lines, roommates, today)
  var turns = List<Turn>(), places = List<Place>()
  for row in rows {
    for (turn, place) in row.turns {
      turns.push(turn)
      places.push(place)
    }
  }

  calendar = Calendar { roommates, weeks: rows.map(row => row.week), turns }
  Sheet { calendar, places, favors, favor_lines, balance_at }
}

// An editor may begin a new line at these, and after a remark that line would go unread.
fn is_line_break(c: Char) -> Bool {
  c is '\r' | '\u{b}' | '\u{c}' | '\u{85}' | '\u{2028}' | '\u{2029}'
}

const hidden_line_break = "this line has an unusual line break in it, so please type it again"

// Returns the rows in order of their dates. Each heading applies to the rows that follow it.
fn read_rows(lines: [Line], roommates: Roommates, today: Day) -> List<Row> {
  var heading: List<Column>? = none, rows = List<Row>()
  for line in lines {
    if line.text.trim_chars(rule_characters).is_empty() { continue }
    texts = line.text.trim_prefix("|").trim_suffix("|").split('|').list()
    if unicode.trim(texts[0]).equals_no_case_ascii("Week") {
      heading = read_heading(line, texts)
    } else {
      columns = heading else fail line.mistake(needs_heading)
      rows.push(read_row(line, texts, columns, roommates, today))
    }
  }

  if heading is none { fail Mistake { line_number: 1, message: needs_heading } }
  rows.sort_by(row => row.week)
  for at in 1..rows.size {
    earlier = rows[at - 1]
    if days_of(earlier.week).has(rows[at].week) {
      message = "this overlaps the week of {date_of(earlier.week)} on line {earlier.line_number}"
      fail Mistake { line_number: rows[at].line_number, message }
    }
  }

  rows
}

const needs_heading = "expected a table that begins like '| Week | Kitchen (3) | Remarks |'"

fn read_heading(line: Line, texts: [Str]) -> List<Column> {
  var columns: List<Column> = [:week]
  for text in texts[1..] {
    // The points follow the first parenthesis, even in `Kitchen:(3)`, where a cell would have a
    // smiley.
    (head, rest) = unicode.trim(text).cut('(')
    chore = cells.trim_pins(head)
    if chore.equals_no_case_ascii("Remarks") {
      columns.push(:remarks)
      continue
    }

    // Whoever types what would pin a cell expects it to pin the chore.
    if cells.has_pin(text) {
      fail line.mistake("a ! can pin a turn or a week, but not a column")
    }

    points = rest?.strip_suffix(")")
      else fail line.mistake("'{chore}' needs its effort points, as in 'Kitchen (3)'")
    if columns.any(column => column is :chore(name, _, _) and name == chore) {
      fail line.mistake("there are two columns for '{chore}'")
    }

    effort = line.read_points(unicode.trim(points))
    columns.push(:chore(chore, effort, unicode.display_width(text)))
  }

  columns
}

fn read_row(line: Line, texts: [Str], columns: [Column], roommates: Roommates, today: Day) -> Row {
  require columns is [:week, ..]
  claim if succeeds { keeps_pins(result.turns, texts, roommates, today) }
  claim if succeeds { catches_typos(result.turns, texts, roommates, today) }
  claim if succeeds { skips_no_turn(result, texts, columns, today) }

  // Each column has one cell, and no cell is left over.
  claim if succeeds { texts.size == columns.size }

  // A lost or extra bar would shift the names to other chores.
  if texts.size != columns.size {
    fail line.mistake("expected {columns.size} cells as in the heading, but found {texts.size}")
  }

  week_cell = cells.parse(texts[0])
  week = Week { first_day: line.read_day(week_cell.content), is_pinned: week_cell.is_pinned }
  named_in_row = named_in_remarks(texts, columns, roommates)
  var turns = List<(Turn, Place)>()
  for at, column in columns {
    :chore(chore, effort, heading_width) = column else continue
    meaning = cells.parse(texts[at]).meaning(line, roommates, week, today) else continue
    Meaning { holder, is_pinned, has_remark_or_note } = take meaning
    turn = Turn {
      week: week.first_day,
      chore,
      effort,
      holder,
      is_pinned,
      has_remark_or_note,
      named_in_row,
    }

    turns.push((turn, Place { line: line.number - 1, column: at, heading_width }))
  }

  Row { line_number: line.number, week: week.first_day, turns }
}

// `texts` has an item for each column. A heading can have any number of Remarks columns.
fn named_in_remarks(texts: [Str], columns: [Column], roommates: Roommates) -> List<Text> {
  var named = List<Text>()
  for at, column in columns {
    if column is :remarks { named.append(names_in(roommates, texts[at])) }
  }

  named
}

// Whether each turn is pinned just when its own cell or its week's cell shows a pin, or it's a
// roommate's turn of the current week and has a tick.
spec fn keeps_pins(turns: [(Turn, Place)], texts: [Str], roommates: Roommates, today: Day) -> Bool {
  every (turn, place) in turns {
    0 < place.column < texts.size
      and turn.is_pinned
        == (cells.shows_pin(texts[0])
          or cells.shows_pin(texts[place.column])
          or (turn.week <= today < turn.week + 7
            and turn.holder is :person(name)
            and roommates.has(name)
            and cells.parse(texts[place.column]).has_tick(name)))
  }
}

// Whether each turn that could change names a roommate or nobody. Until its week begins, that name
// has to be all that its cell says, apart from remarks.
spec fn catches_typos(
  turns: [(Turn, Place)],
  texts: [Str],
  roommates: Roommates,
  today: Day,
) -> Bool {
  every (turn, place) in turns {
    if not turn.is_pinned and today < turn.week + 7 and turn.holder.owner() is some(name) {
      roommates.has(name)
        and 0 < place.column < texts.size
        and (turn.week <= today
          or (cells.parse(texts[place.column]).literal_holder(roommates) == turn.holder
            and cells.parse(texts[place.column]).later_text.is_empty()))
    }
  }
}

// Whether each chore's cell that could change is a turn, or has just a - or nothing outside its
// remarks.
spec fn skips_no_turn(row: Row, texts: [Str], columns: [Column], today: Day) -> Bool {
  columns.size == texts.size and every at, column in columns {
    column is :week | :remarks
      or row.week + 7 <= today
      or cells.shows_pin(texts[0])
      or cells.shows_pin(texts[at])
      or says_no_turn(cells.parse(texts[at]))
      or any (_, place) in row.turns { place.column == at }
  }
}

spec fn says_no_turn(cell: Cell) -> Bool { cell.content is "" | "-" and cell.later_text.is_empty() }
