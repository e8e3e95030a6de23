// Writes a plan into the file's text, and leaves every other byte as it was.
import unicode
import ./calendar { Holder }
import ./cells
import ./sheet { Place, Sheet }

// `sheet` has to come from `text`, and `holders` has an item for each of its turns.
pub fn patch(text: Str, sheet: Sheet, holders: [Holder]) -> Text {
  var lines: List<Text> = text.split('\n').map(line => copy line)
  for at, turn in sheet.calendar.turns {
    if holders[at] == turn.holder { continue }
    place = sheet.places[at]
    lines[place.line] = patch_row(lines[place.line], place, turn.holder, holders[at])
  }

  lines.join("\n")
}

fn patch_row(line: Str, place: Place, was: Holder, holder: Holder) -> Text {
  row = line.trim_suffix("\r")
  var parts: List<Text> = row.split('|').map(part => copy part)
  var width = unicode.display_width(parts[place.part])

  // The mark for an open turn is long, so it may have pushed the rest of its row out of line.
  if was is :open(_) { width = min(width, place.heading_width) }
  parts[place.part] = cells.rewrite(parts[place.part], holder, width)
  parts.join("|") + line[row.size..]
}
