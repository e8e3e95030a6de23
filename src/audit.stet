// A second opinion on the mended file, before it's saved. It reads the pins, trips and moving dates
// again from the bare text, so that it notices what the main reader gets wrong every time. Keep it
// apart from that reader: it imports none of this program's modules on purpose.
import time
import unicode

pub type Objection = lost_row | changed_fixed_cell | holder_is_gone | unreadable_date

// Each move is the first day on which it has effect, and whether they live here from then on.
data Dates { trips: List<(Int, Int)> = [], moves: List<(Int, Bool)> = [] }

// Fails if a past, pinned or ticked cell has changed, or if any other names someone who isn't home
// for it. Both texts have to be ones that the main reader accepts.
pub fn check(old_text: Str, new_text: Str, today: Int) {
  people = dates_in(old_text)
  old_rows = rows_in(old_text)
  new_rows = rows_in(new_text)
  if old_rows.map(row => row.size) != new_rows.map(row => row.size) { fail Objection.lost_row }

  var heading = List<Text>()
  for at, row in old_rows {
    if content(row[1]).lower_ascii() == "week" {
      heading = row.map(cell => content(cell).lower_ascii())
    }

    week = day_in(content(row[1]))
    for column, cell in row {
      new_cell = new_rows[at][column]
      is_chore = 2 <= column < heading.size and heading[column] is not "remarks"
      is_held = is_pinned(row[1], cell) or is_ticked(people, cell)
      if is_chore and week is some(first) and today < first + 7 and not is_held {
        holder = holder_key(people, new_cell) else continue
        for day in max(first, today)..first + 7 {
          if people[holder].is_gone_on(day) { fail Objection.holder_is_gone }
        }
      } else if new_cell != cell {
        fail Objection.changed_fixed_cell
      }
    }
  }
}

fn trimmed_lines(text: Str) -> List<Str> {
  text.lines().map(line => unicode.trim(line.trim_prefix("\u{feff}")))
}

// Returns the parts between each row's bars, so the week is at index 1.
fn rows_in(text: Str) -> List<List<Str>> {
  trimmed_lines(text).filter(line => line.starts_with("|")).map(line => line.split('|').list())
}

fn content(cell: Str) -> Text { unicode.words(cell.cut('(').0.replace("!", " ")).join(" ") }

// Returns the key of the longest name that a cell begins with, since a tick or a note may follow.
fn holder_key(people: Map<Text, Dates>, cell: Str) -> Text? {
  key = unicode.name_key(content(cell))
  var longest: Text? = none
  for name, _ in people {
    rest = key.strip_prefix(name) else continue
    if rest.chars.first() is some(next) and continues_name(next) { continue }
    if name.size >= (longest?.size else 0) { longest = name }
  }

  longest
}

fn continues_name(c: Char) -> Bool {
  if unicode.is_letter(c) or unicode.is_digit(c) { return true }
  match unicode.category(c) {
    :nonspacing_mark | :spacing_mark => not unicode.is_default_ignorable(c)
    else => "-\u{2010}\u{2011}'’".chars.has(c)
  }
}

fn is_pinned(week_cell: Str, own_cell: Str) -> Bool { has_pin(week_cell) or has_pin(own_cell) }

fn has_pin(cell: Str) -> Bool {
  unicode.trim(cell).ends_with("!") or outside_remarks(cell).has('!')
}

// The week needn't be looked at, since the main reader refuses a tick before its week has begun.
fn is_ticked(people: Map<Text, Dates>, cell: Str) -> Bool {
  name = holder_key(people, cell) else return false
  outside = outside_remarks(cell)
  ["✓", "✔", "✅"].any(tick => outside.count(tick) > name.count(tick))
}

fn outside_remarks(cell: Str) -> Text {
  // No cell has a bar in it, so one can stand for a smiley's parenthesis.
  var masked: Text = cell
  for face in [":", ";", ":-", ";-"] {
    masked = masked.replace("{face}(", "{face}|").replace("{face})", "{face}|")
  }

  var outside = "", rest = masked[..]
  while rest.cut('(') is (before, some(inside)) {
    outside.add(before)
    rest = after_remark(inside)
  }

  outside + rest
}

// `inside` begins just after a remark's parenthesis.
fn after_remark(inside: Str) -> Str {
  var unclosed = 1
  for at, byte in inside.bytes {
    if byte == '(' { unclosed += 1 }
    if byte == ')' { unclosed -= 1 }
    if unclosed == 0 { return inside[at + 1..] }
  }

  inside.cut('|').1 else ""
}

fn day_in(word: Str) -> Int? {
  parts = if word.has('.') { word.split('.').list().reversed() } else { word.split('-').list() }
  [year, month, day] = parts else return none
  date = try time.Date.of(try year.to_int(), try month.to_int(), try day.to_int())
  date.day_number()
}

// Returns everyone's dates, by the keys of their names.
fn dates_in(text: Str) -> Map<Text, Dates> {
  var people = Map<Text, Dates>()
  for line in trimmed_lines(text) {
    if line.starts_with("|") { continue }
    words = unicode.words(line.cut('#').0)
    for key in listed_keys(words.join(" ")) { _ = people.get_or_insert(key, Dates {}) }
    verb_at = words.find_where(word => word is "away" | "moves") else continue
    days = words[verb_at..].filter_map(word => day_in(word))
    first = days.first() else fail Objection.unreadable_date
    edit dates = people.get_or_insert(unicode.name_key(words[..verb_at].join(" ")), Dates {})
    match words[verb_at + 1] {
      "in" => dates.moves.push((first, true))
      "out" => dates.moves.push((first + 1, false))
      else => dates.trips.push((first, days[days.size - 1]))
    }
  }

  people
}

// Returns the keys of the names that a statement lists as roommates, if any.
fn listed_keys(statement: Str) -> List<Text> {
  (label, some(names)) = statement.cut(':') else return []
  if label.trim().lower_ascii() != "roommates" { return [] }
  names.split(',').filter(name => not name.is_blank()).map(name => unicode.name_key(name))
}

fn Dates.is_gone_on(self, day: Int) -> Bool {
  if @trips.any(((first, last)) => first <= day <= last) { return true }
  if @moves.filter(move => move.0 <= day).max() is some((_, is_here)) { return not is_here }

  // All of their moves are still to come, so the first one says where they are until then.
  @moves.min() is some((_, true))
}
