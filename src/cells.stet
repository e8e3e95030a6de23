// One cell of the table, such as `Anna`, `Anna!` or `Anna (swapped with Ben)`.
import unicode
import ./calendar { Holder }
import ./roommates { Roommates }
import ./syntax { listed_name, single_spaced }

pub data Cell { content: Str, is_pinned: Bool, remark: Str? }

// A remark runs from the first parenthesis to the end. A ! pins the cell unless it's in the remark.
pub fn parse(text: Str) -> Cell {
  (head, remark) = unicode.trim(text).cut('(')
  Cell {
    content: unicode.trim_where(head, c => c == '!' or c.is_space()),
    is_pinned: head.has('!') or unicode.trim(text).ends_with("!"),
    remark,
  }
}

// Returns none if there's no turn. A name that isn't a roommate's is returned as it was typed.
pub fn Cell.holder(self, roommates: Roommates) -> Holder? {
  if @content is "" | "-" { return none }
  if @content.equals_no_case_ascii("open") { return :open(none) }
  (start, rest) = @content.cut(',')
  if start.equals_no_case_ascii("open") and rest is some(after_comma) {
    if single_spaced(after_comma).strip_prefix("was ") is some(owner) {
      return :open(listed_name(roommates, owner) else owner)
    }
  }

  :person(listed_name(roommates, @content) else @content)
}

fn holder_text(holder: Holder) -> Text {
  match holder {
    :person(name) => name
    :open(some(name)) => "OPEN, was {name}"
    :open(none) => "OPEN"
  }
}

// Returns an unpinned cell with a new holder and the same remark, padded to `width` if it fits.
pub fn rewrite(text: Str, holder: Holder, width: Int) -> Text {
  indent = unicode.split_prefix_where(text, c => c.is_space()).0
  remark = if parse(text).remark is some(words) { " ({words}" } else { "" }
  filled = "{indent}{holder_text(holder)}{remark}"
  margin = text[text.trim_end().size..]
  if margin.has('\t') { return filled + margin }  // Tabs already line the cell up.
  unicode.pad_end(filled + margin.first_bytes(1), width)
}
