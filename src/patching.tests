const top = "Roommates: Anna, Jörg\n| Week | Kitchen (3) | Remarks |\n"

// Gives the only turn in the row a new holder, and returns the row.
fn patched(row: Str, holder: Holder) -> Text {
  text = top + row
  patch(text, sheet.read(text, 0), [holder]).trim_prefix(top)
}

test "a new name keeps the bars in line" {
  expect patched("| 4.1.2027 | Anna        | hi |\n", :person("Jörg"))
    == "| 4.1.2027 | Jörg        | hi |\n"
  expect patched("  |4.1.2027|Anna", :person("Jörg")) == "  |4.1.2027|Jörg"
}

test "a remark in the cell is kept" {
  expect patched("| 4.1.2027 | Anna (oven (!) too) |", :person("Jörg"))
    == "| 4.1.2027 | Jörg (oven (!) too) |"
}

test "an open turn makes room for its mark, and gives it back" {
  closed = "| 4.1.2027 | Anna        | hi |"
  open = "| 4.1.2027 | OPEN, was Anna | hi |"
  expect patched(closed, :open("Anna")) == open
  expect patched(open, :person("Anna")) == closed
}

test "a cell that doesn't change isn't tidied" {
  expect patched("| 4.1.2027 |anna  (x) |", :person("Anna")) == "| 4.1.2027 |anna  (x) |"
}

test "a byte-order mark and Windows line endings are kept" {
  text = "\u{feff}Roommates: Anna, Jörg\r\n| Week | Bath (2)\r\n| 4.1.2027 | Anna\r\n"
  expect patch(text, sheet.read(text, 0), [:person("Jörg")]) == text.replace("| Anna", "| Jörg")
}
