import ./helpers { monday }

const top = "Roommates: Anna, Jörg\n| Week | Kitchen (3) | Remarks |\n"

// Gives the only turn in the row a new holder, and returns the row.
fn patched(row: Str, holder: Holder) -> Text {
  text = top + row
  patch(text, sheet.read(text, monday), [holder]).trim_prefix(top)
}

test "a new name keeps the bars in line" {
  expect patched("| 11.1.2027 | Anna        | hi |\n", :person("Jörg"))
    == "| 11.1.2027 | Jörg        | hi |\n"
  expect patched("  |11.1.2027|Anna|hi", :person("Jörg")) == "  |11.1.2027|Jörg|hi"
}

test "a row with no closing bar isn't given one" {
  text = "Roommates: Anna, Jörg\n| Week | Bath (2) |\n  |11.1.2027|Anna"
  expect patch(text, sheet.read(text, monday), [:person("Jörg")]) == text.replace("|Anna", "|Jörg")
}

test "a table that's lined up with tabs keeps them" {
  expect patched("|\t11.1.2027\t|\tAnna\t\t||", :person("Jörg")) == "|\t11.1.2027\t|\tJörg\t\t||"
}

test "a remark in the cell is kept" {
  expect patched("| 11.1.2027 | Anna (oven (!) too) | |", :person("Jörg"))
    == "| 11.1.2027 | Jörg (oven (!) too) | |"
}

test "a note is kept with the name that it followed" {
  expect patched("| 4.1.2027 | anna? (oven) | |", :person("Jörg"))
    == "| 4.1.2027 | Jörg (oven) (was anna?) | |"
  open = patched("| 4.1.2027 | Anna done | |", :open("Anna"))
  expect open == "| 4.1.2027 | OPEN, was Anna (was Anna done) | |"
  expect patched(open, :person("Jörg")) == "| 4.1.2027 | Jörg (was Anna done) | |"
}

test "a note is gathered from between the remarks, which keep their own spacing" {
  expect patched("| 4.1.2027 | Anna did (a)(b)  (c)it(d) twice | |", :person("Jörg"))
    == "| 4.1.2027 | Jörg (a)(b)  (c) (d) (was Anna did it twice) | |"
}

test "a kept note stays inside its parentheses, whatever it has in it" {
  for (typed, expected) in [
    ("Anna todo:", "Jörg (was Anna todo: )"),
    ("Anna done :))", "Jörg ((was Anna done :)))"),
    ("Anna done (oven", "Jörg (oven (was Anna done)"),
    ("Anna :( (oven! too", "Jörg (was Anna :( ) (oven! too"),
  ] {
    expect patched("| 4.1.2027 | {typed} | |", :person("Jörg")) == "| 4.1.2027 | {expected} | |"
  }
}

test "an open turn makes room for its mark, and gives it back" {
  closed = "| 11.1.2027 | Anna        | hi |"
  open = "| 11.1.2027 | OPEN, was Anna | hi |"
  expect patched(closed, :open("Anna")) == open
  expect patched(open, :person("Anna")) == closed
}

test "a cell that doesn't change isn't tidied" {
  expect patched("| 11.1.2027 |anna  (x) | |", :person("Anna")) == "| 11.1.2027 |anna  (x) | |"
}

test "a byte-order mark and Windows line endings are kept" {
  text = "\u{feff}Roommates: Anna, Jörg\r\n| Week | Bath (2)\r\n| 11.1.2027 | Anna\r\n"
  expect patch(text, sheet.read(text, monday), [:person("Jörg")])
    == text.replace("| Anna", "| Jörg")
}

const favor = Favor { debtor: "Anna", creditor: "Jörg", points: 3, reason: "Kitchen" }

// Returns what follows the table, with each kind of line ending in turn.
fn with_favors(ending: Str, new_favors: [Favor]) -> Text {
  newline = each("\n", "\r\n")
  text = (top + ending).replace("\n", newline)
  new_text = patch(text, sheet.read(text, monday), [], new_favors)
  expect new_text.count("\n") == new_text.count(newline)
  new_text.replace(newline, "\n").trim_prefix(top)
}

test "the first favor starts a list at the end of the file" {
  expect with_favors("# bye", [favor])
    == "# bye\n\n{favors_heading}\nAnna owes Jörg 3  # Kitchen\nBalance: Anna owes 3, Jörg is due 3\n"
}

test "later favors go above the balance" {
  expect with_favors("Jörg owes Anna 1\nBalance: all even # hi\n# bye\n", [favor])
    == "Jörg owes Anna 1\nAnna owes Jörg 3  # Kitchen\nBalance: Anna owes 2, Jörg is due 2 # hi\n# bye\n"
}

test "a heading that's already there keeps its old wording" {
  heading = "# Favors, in effort points. Delete a line once it's been paid back.\n"
  expect with_favors("{heading}Balance: all even\n", [favor])
    == "{heading}Anna owes Jörg 3  # Kitchen\nBalance: Anna owes 3, Jörg is due 3\n"
}

test "an indented balance stays indented when a favor goes above it" {
  expect with_favors("  Balance: all even\n", [favor])
    == "  Anna owes Jörg 3  # Kitchen\n  Balance: Anna owes 3, Jörg is due 3\n"
}

test "a byte-order mark stays first when a favor goes above the balance" {
  text = "\u{feff}Balance: all even\n{top}"
  expect patch(text, sheet.read(text, monday), [], [favor])
    == "\u{feff}Anna owes Jörg 3  # Kitchen\nBalance: Anna owes 3, Jörg is due 3\n{top}"
}

test "the balance follows a favor that was deleted by hand" {
  expect with_favors("Balance: Anna owes 3, Jörg is due 3\n", []) == "Balance: all even\n"
}

test "a favor that was added by hand gets a balance" {
  expect with_favors("Jörg owes Anna 1\n", [])
    == "Jörg owes Anna 1\nBalance: Jörg owes 1, Anna is due 1\n"
}

test "a favor is crossed off at its first word, wherever it is" {
  lines =
    "\u{feff}*anna  owes Jörg 1\n{top}Balance:\n\t\u{a0}*Jörg owes Anna 1 # hi \n# Anna owes Jörg 2"
  marked = lines.replace("\n", each("\n", "\r\n"))
  text = marked.replace("*", "")
  expect cross_off(text, sheet.read(text, monday)) == marked.replace("*", "# paid: ")
}
