// Where a cell's remarks begin and end. A remark is in parentheses, which can nest, and the
// parenthesis of a smiley such as `:(` or `;-)` is plain text.

type Mark = opens | closes | smiley | other

fn mark_at(cell: [u8], at: Size) -> Mark {
  if cell[at] is not '(' | ')' { return :other }
  face = cell[..at].strip_suffix("-") else cell[..at]
  if face.ends_with(":") or face.ends_with(";") { return :smiley }
  if cell[at] == '(' { :opens } else { :closes }
}

fn marks_in(cell: [u8]) -> List<Mark> { List.filled_by(cell.size, at => mark_at(cell, at)) }

// The bytes of one remark, with its parentheses. `end` is the index after its last.
pub data Span { start: Size, end: Size }

pub fn Span.has(self, at: Int) -> Bool { @start <= at < @end }

pub fn find(cell: [u8]) -> List<Span> {
  claim are_remarks(result, marks_in(cell))

  marks = marks_in(cell)
  var spans = List<Span>(), at: Size = 0
  while at < marks.size {
    if marks[at] is :opens {
      end = at + remark_size(marks[at..])
      spans.push(Span { start: at, end })
      at = end
    } else {
      at += 1
    }
  }

  spans
}

// `marks` runs from a remark's own parenthesis to the end of the cell.
fn remark_size(marks: [Mark]) -> Size {
  proved require not marks.is_empty()
  claim is_remark_size(marks, result)

  var depth = 0
  for at, mark in marks {
    invariant depth == marks[..at].count_of(:opens) - marks[..at].count_of(:closes)

    if mark is :opens { depth += 1 }
    if mark is :closes { depth -= 1 }
    if depth == 0 { return at + 1 }
  }

  if marks.find(:smiley) is some(at) { at + 1 } else { marks.size }
}

// Makes one remark of text that has none. A stray ) would end it early, so each gets a ( to close.
pub fn enclose(words: Str) -> Text {
  opening = "(".repeat(1 + marks_in(words).count(mark => mark is :closes))

  // Without a space, the last ) would run into a smiley, or make one of a colon.
  touches_smiley = marks_in("{words})").last_items(2).has(:smiley)
  "{opening}{words}{if touches_smiley { " )" } else { ")" }}"
}

// Whether the spans are remarks, in order, and every opening parenthesis is in one of them.
spec fn are_remarks(spans: [Span], marks: [Mark]) -> Bool {
  (every span in spans {
    span.start < marks.size
      and marks[span.start] is :opens
      and is_remark_size(marks[span.start..], span.end - span.start)
  })
    and (every at in 1..spans.size { spans[at - 1].end <= spans[at].start })
    and every at, mark in marks {
      if mark is :opens {
        any span in spans { span.has(at) }
      }
    }
}

// A remark ends as soon as its parentheses balance. If they never do, it ends with its first
// smiley, or else with the cell.
spec fn is_remark_size(marks: [Mark], size: Int) -> Bool {
  1 <= size <= marks.size
    and (every shorter in 1..size { not is_balanced(marks[..shorter]) })
    and (is_balanced(marks[..size])
      or ((every longer in size..=marks.size { not is_balanced(marks[..longer]) })
        and not marks[..size - 1].has(:smiley)
        and (marks[size - 1] is :smiley or size == marks.size)))
}

spec fn is_balanced(marks: [Mark]) -> Bool { marks.count_of(:opens) == marks.count_of(:closes) }
