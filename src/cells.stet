// One cell of the table, such as `Anna`, `Anna!` or `Anna (swapped with Ben)`: how it's split into
// parts, what those mean, and how it's written again for a new holder.
import unicode
import ./calendar { Holder, days_of, is_past }
import ./naming { leading_name, listed_name, unknown_name }
import ./remarks { Span }
import ./roommates { Day, Roommates }
import ./syntax { Line, single_spaced }

pub data Cell {
  content: Str,      // The text before the first remark.
  later_text: Text,  // The text after and between the remarks.
  remarks: Text,
  is_pinned: Bool,
}

// Returns all the text outside the remarks.
fn Cell.words(self) -> Text {
  if @later_text.is_empty() { @content } else { "{@content} {@later_text}" }
}

// This is what the claims mean by a pin: a ! that's outside the remarks, or that ends the cell.
pub spec fn shows_pin(text: Str) -> Bool {
  cell = unicode.trim(text).bytes
  any at in 0..cell.size {
    cell[at] == '!'
      and (at == cell.size - 1 or every span in remarks.find(cell) { not span.has(at) })
  }
}

pub fn has_pin(text: Str) -> Bool {
  cell = unicode.trim(text)
  has_pin_outside(cell, remarks.find(cell))
}

// Trims the pins and the spaces from around a name or a date.
pub fn trim_pins(text: Str) -> Str { unicode.trim_where(text, c => c == '!' or c.is_space()) }

fn has_pin_outside(cell: [u8], spans: [Span]) -> Bool {
  for at, byte in cell {
    if byte == '!' and (at == cell.size - 1 or not spans.any(span => span.has(at))) { return true }
  }

  false
}

pub fn parse(text: Str) -> Cell {
  claim result.is_pinned == shows_pin(text)

  cell = unicode.trim(text)
  spans = remarks.find(cell)
  head = cell[..(spans.first()?.start else cell.size)]
  var kept = "", notes = List<Str>()
  for at, span in spans {
    gap = cell[span.end..(spans.get(at + 1)?.start else cell.size)]
    note = unicode.trim(gap)
    if not note.is_empty() { notes.push(note) }

    // The space between two remarks stays as it was typed, unless a note was in it.
    kept.add(cell[span.start..span.end])
    if at + 1 < spans.size {
      kept.add(if note.is_empty() { gap } else { " " })
    }
  }

  Cell {
    content: trim_pins(head),
    later_text: notes.join(" "),
    remarks: kept,
    is_pinned: has_pin_outside(cell, spans),
  }
}

// What a row's first cell says.
pub data Week { first_day: Day, is_pinned: Bool }

// The parts of a turn that its own cell decides.
pub data Meaning { holder: Holder, is_pinned: Bool, has_remark_or_note: Bool }

// Returns what a chore's cell means, or none if it's no turn. A past or pinned cell can hold
// anything, but any other is refused if it may be mistyped.
pub fn Cell.meaning(self, line: Line, roommates: Roommates, week: Week, today: Day) -> Meaning? {
  is_pinned = @is_pinned or week.is_pinned
  may_change = not is_pinned and not is_past(week.first_day, today)
  is_this_week = days_of(week.first_day).has(today)
  entry = @entry(roommates)
  if may_change { @refuse_typos(entry, line, roommates, is_this_week) }
  Entry { holder, has_note } = try entry

  // A tick pins a roommate's turn in the current week, since the chore is done.
  is_ticked = is_this_week and holder is :person(name) and roommates.has(name) and @has_tick(name)

  // If the turn has to be mended, its note is kept as a remark, and reads back as one.
  may_keep_note = has_note and may_change and not is_ticked
  Meaning {
    holder,
    is_pinned: is_pinned or is_ticked,
    has_remark_or_note: not @remarks.is_empty() or may_keep_note,
  }
}

// A mistyped name mustn't cost someone their turn. So any name has to be a roommate's, and only a
// person's turn in the current week can have a note.
fn Cell.refuse_typos(self, entry: Entry?, line: Line, roommates: Roommates, is_this_week: Bool) {
  may_have_note = is_this_week and entry?.holder is some(:person(_))
  if not may_have_note and not @later_text.is_empty() { fail line.mistake(misplaced(@later_text)) }
  Entry { holder, has_note } = entry else return
  if holder.owner() is some(name) and not roommates.has(name) { fail unknown_name(line, name) }
  if has_note and not may_have_note { fail unknown_name(line, @content) }
}

fn misplaced(words: Str) -> Text {
  "'{words}' can't follow a remark here, so put the name first, and the rest in parentheses"
}

// Whose turn a cell is, in any week. A note is any other text outside its remarks, even a tick.
data Entry { holder: Holder, has_note: Bool }

// Returns none if there's no turn.
fn Cell.entry(self, roommates: Roommates) -> Entry? {
  holder = try @literal_holder(roommates)
  if holder is :person(typed) and not roommates.has(typed) {
    if leading_name(roommates, typed) is some(name) {
      return Entry { holder: :person(name), has_note: true }
    }
  }

  Entry { holder, has_note: not @later_text.is_empty() }
}

// Takes all the text before the first remark for the holder, and returns none if there's no turn.
// A name that isn't a roommate's is returned as it was typed.
pub fn Cell.literal_holder(self, roommates: Roommates) -> Holder? {
  if @content is "" | "-" { return none }
  if @content.equals_no_case_ascii("open") { return :open(none) }
  (start, rest) = @content.cut(',')
  if start.equals_no_case_ascii("open") and rest is some(after_comma) {
    if single_spaced(after_comma).strip_prefix("was ") is some(owner) {
      return :open(listed_name(roommates, owner) else owner)
    }
  }

  :person(listed_name(roommates, @content) else @content)
}

// Whether there's a tick outside the remarks, apart from any that's part of the holder's name.
pub fn Cell.has_tick(self, name: Str) -> Bool { tick_count(@words()) > tick_count(name) }

fn tick_count(text: Str) -> Int { text.char_list().count(c => c is '✓' | '✔' | '✅') }

fn holder_text(holder: Holder) -> Text {
  match holder {
    :person(name) => name
    :open(some(name)) => "OPEN, was {name}"
    :open(none) => "OPEN"
  }
}

// Returns an unpinned cell with a new holder and the same remarks, padded to `width` if it fits.
// A note is about the old holder, so it's kept with their name, as another remark.
pub fn rewrite(text: Str, roommates: Roommates, holder: Holder, width: Int) -> Text {
  indent = unicode.split_prefix_where(text, c => c.is_space()).0
  cell = parse(text)
  kept = if cell.remarks.is_empty() { "" } else { " {cell.remarks}" }
  has_note = cell.entry(roommates) is some(entry) and entry.has_note
  ending = if has_note { with_note(kept, cell.words()) } else { kept }
  filled = "{indent}{holder_text(holder)}{ending}"
  margin = text[text.trim_end().size..]
  if margin.has('\t') { return filled + margin }  // Tabs already line the cell up.
  unicode.pad_end(filled + margin.first_bytes(1), width)
}

// The note goes last, unless a smiley in it would close a remark that was left open, and leave the
// rest of the note outside.
fn with_note(kept: Str, words: Str) -> Text {
  note = remarks.enclose("was {words}")
  both = "{kept} {note}"
  if remarks.find(both).last()?.end == both.size { both } else { " {note}{kept}" }
}
