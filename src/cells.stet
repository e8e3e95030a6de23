// One cell of the table, such as `Anna`, `Anna!` or `Anna (swapped with Ben)`.
import unicode
import ./calendar { Holder }
import ./roommates { Roommates }
import ./syntax { listed_name, single_spaced }

pub data Cell { content: Str, is_pinned: Bool, remark: Str? }

// This is what the claims mean by a pin: a ! that isn't inside parentheses, or that ends the cell.
// If a ( is never closed, as in a sad smiley, any ) may be the one that ends the remark.
pub spec fn shows_pin(text: Str) -> Bool {
  cell = unicode.trim(text).bytes
  any at in 0..cell.size {
    cell[at] == '!'
      and (at == cell.size - 1
        or not is_unclosed(cell[..at])
        or (is_unclosed(cell) and cell[..at].has(')')))
  }
}

spec fn is_unclosed(text: [u8]) -> Bool { text.count_of('(') > text.count_of(')') }

fn has_pin(text: Str) -> Bool {
  claim result == shows_pin(text)

  cell = unicode.trim(text).bytes
  has_stray = cell.count(byte => byte == '(') > cell.count(byte => byte == ')')
  var depth = 0, may_have_ended = false
  for at, byte in cell {
    invariant depth == cell[..at].count_of('(') - cell[..at].count_of(')')
    invariant may_have_ended == (has_stray and cell[..at].has(')'))

    if byte == '!' and (depth <= 0 or may_have_ended or at == cell.size - 1) { return true }
    if byte == '(' { depth += 1 }
    if byte == ')' {
      depth -= 1
      may_have_ended = has_stray
    }
  }

  false
}

// A remark runs from the first parenthesis to the end.
pub fn parse(text: Str) -> Cell {
  claim result.is_pinned == shows_pin(text)

  (head, remark) = unicode.trim(text).cut('(')
  Cell {
    content: unicode.trim_where(head, c => c == '!' or c.is_space()),
    is_pinned: has_pin(text),
    remark,
  }
}

// Returns none if there's no turn. A name that isn't a roommate's is returned as it was typed.
pub fn Cell.holder(self, roommates: Roommates) -> Holder? {
  if @content is "" | "-" { return none }
  if @content.equals_no_case_ascii("open") { return :open(none) }
  (start, rest) = @content.cut(',')
  if start.equals_no_case_ascii("open") and rest is some(after_comma) {
    if single_spaced(after_comma).strip_prefix("was ") is some(owner) {
      return :open(listed_name(roommates, owner) else owner)
    }
  }

  :person(listed_name(roommates, @content) else @content)
}

fn holder_text(holder: Holder) -> Text {
  match holder {
    :person(name) => name
    :open(some(name)) => "OPEN, was {name}"
    :open(none) => "OPEN"
  }
}

// Returns an unpinned cell with a new holder and the same remark, padded to `width` if it fits.
// A tick or a note is about the old holder, so it's kept with their name, as another remark.
pub fn rewrite(text: Str, holder: Holder, width: Int, has_note: Bool) -> Text {
  indent = unicode.split_prefix_where(text, c => c.is_space()).0
  cell = parse(text)
  remark = if cell.remark is some(words) { " ({words}" } else { "" }

  // This goes last, since its ) could turn a ! in an unclosed remark into a pin.
  note = if has_note { " (was {cell.content})" } else { "" }
  filled = "{indent}{holder_text(holder)}{remark}{note}"
  margin = text[text.trim_end().size..]
  if margin.has('\t') { return filled + margin }  // Tabs already line the cell up.
  unicode.pad_end(filled + margin.first_bytes(1), width)
}
