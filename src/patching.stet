// Writes a plan into the file's text, and leaves every other byte as it was.
import unicode
import ./calendar { Holder }
import ./cells
import ./ledger { Favor }
import ./roommates { Roommates }
import ./sheet { Place, Sheet }

// `sheet` has to come from `text`, and `holders` has an item for each of its turns.
pub fn patch(text: Str, sheet: Sheet, holders: [Holder], new_favors: [Favor] = []) -> Text {
  var lines: List<Text> = text.split('\n').map(line => copy line)
  for at, turn in sheet.calendar.turns {
    if holders[at] == turn.holder { continue }
    place = sheet.places[at]
    lines[place.line] =
      patch_row(lines[place.line], sheet.calendar.roommates, place, turn.holder, holders[at])
  }

  newline = if text.contains("\r\n") { "\r\n" } else { "\n" }
  balance = ledger.balance_line(sheet.favors_with(new_favors))
  statements = new_favors.map(favor => favor.line()) + [balance]
  if sheet.balance_at is some(place) {
    lines[place.line] = patch_balance(lines[place.line], statements, newline)
    return lines.join("\n")
  }

  var patched = lines.join("\n")
  if sheet.favors.is_empty() and new_favors.is_empty() { return patched }
  if not patched.ends_with("\n") { patched.add(newline) }
  if sheet.favors.is_empty() { patched.add("{newline}{favors_heading}{newline}") }
  "{patched}{statements.join(newline)}{newline}"
}

const favors_heading = "# Favors, in effort points. Delete a line once it's been paid back, unless that was by --pay-back."

// Turns every favor into a remark. `sheet` has to come from `text`.
pub fn cross_off(text: Str, sheet: Sheet) -> Text {
  var lines: List<Text> = text.split('\n').map(line => copy line)
  for at in sheet.favor_lines {
    (margin, rest) = split_margin(lines[at])
    lines[at] = "{margin}# paid: {rest}"
  }

  lines.join("\n")
}

// Splits a line just before its first word.
fn split_margin(line: Str) -> (Str, Str) {
  unicode.split_prefix_where(line, c => c.is_space() or c == '\u{feff}')
}

// Replaces what the line says, and keeps the margins and the comment around that. Each statement
// gets the line's indent.
fn patch_balance(line: Str, statements: [Text], newline: Str) -> Text {
  (before, rest) = split_margin(line)
  old_statement = unicode.trim(rest.cut('#').0)
  indent = before.trim_prefix("\u{feff}")
  "{before}{statements.join("{newline}{indent}")}{rest[old_statement.size..]}"
}

fn patch_row(line: Str, roommates: Roommates, place: Place, was: Holder, holder: Holder) -> Text {
  row = line.trim_suffix("\r")
  (margin, some(after_bar)) = row.cut('|') else panic("a row begins with a bar")
  var texts: List<Text> = after_bar.split('|').map(text => copy text)
  var width = unicode.display_width(texts[place.column])

  // The mark for an open turn is long, so it may have pushed the rest of its row out of line.
  if was is :open(_) { width = min(width, place.heading_width) }
  texts[place.column] = cells.rewrite(texts[place.column], roommates, holder, width)
  "{margin}|{texts.join("|")}{line[row.size..]}"
}
