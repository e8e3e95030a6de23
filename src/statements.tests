import ./helpers { mistake_in, monday }
import ./syntax { Mistake }

// The text begins on line 2, after a list of roommates.
fn read_text(text: Str) -> Statements {
  whole = "Roommates: Anna, Jörg Peter\n{text}"
  var lines = List<Line>()
  for at, line in whole.lines() { lines.push(Line { number: at + 1, text: line }) }
  read(lines)
}

test "absences are read, however the name is typed" {
  found = read_text("JÖRG  peter away 2027-01-05 to 8.1.2027 # Oma\n\n# hi\nanna away 2027-01-12")
  expect found.roommates["Jörg Peter"].absences == [Period { first: monday + 1, last: monday + 4 }]
  expect found.roommates["Anna"]
    == Roommate { absences: [Period { first: monday + 8, last: monday + 8 }] }
}

test "a roommate can be listed after their dates" {
  found = read_text("Ben moves in 2027-01-06\nRoommates: Ben")
  expect found.roommates.keys() == ["Anna", "Jörg Peter", "Ben"]
  expect found.roommates["Ben"].tenancies == [Period { first: monday + 2, last: all_time.last }]
}

test "someone can move out and back in, in any order of lines" {
  found = read_text("Anna moves out 2.2.2027\nAnna moves in 23.1.2027\nAnna moves out 13.1.2027")
  expect found.roommates["Anna"].tenancies == [
    Period { first: all_time.first, last: monday + 9 },
    Period { first: monday + 19, last: monday + 29 },
  ]
}

test "moving out and in on the same day is refused, since either could come first" {
  lines = each(
    "Anna moves out 8.1.2027\nAnna moves in 8.1.2027",
    "Anna moves in 8.1.2027\nAnna moves out 8.1.2027",
  )
  expect mistake_in(read_text, lines) == "3: Anna moves twice on 2027-01-08"
}

test "a mistake is reported with its line" {
  expect mistake_in(read_text, "Ana away 2027-01-04") == "2: 'Ana' isn't listed after 'Roommates:'"
  expect mistake_in(read_text, "Anna away 5.1.2027 to 4.1.2027")
    == "2: this absence ends before it begins"
  expect mistake_in(read_text, "Anna away soon")
    == "2: 'soon' isn't a date like 2027-01-31 or 31.1.2027"
  expect mistake_in(read_text, "Roommates: anna") == "2: 'anna' is listed twice"
  expect mistake_in(read_text, "Roommates: Open") == "2: 'Open' can't be used as a name"
  expect mistake_in(read_text, "Roommates: Ben (new)") == "2: 'Ben (new)' can't be used as a name"
  expect mistake_in(read_text, "Anna moves in 1.1.2027\nAnna moves in 1.2.2027")
    == "3: Anna already lives here on 2027-02-01"
  expect mistake_in(read_text, "Anna moves out 1.2.2027\nAnna moves out 1.1.2027")
    == "2: Anna has already moved out by 2027-02-01"
}

test "a name can't have a byte-order mark in it" {
  expect mistake_in(read_text, "Roommates: \u{feff}Ben")
    == "2: '\u{feff}Ben' can't be used as a name"
}

test "a line that may be a mistyped absence is never skipped" {
  line = each("Anna awya 2027-01-04", "Anna away 4.1.2027 and 8.1.2027", "Anna moves 4.1.2027")
  expect read_text(line) fails Mistake { line_number: 2, .. }
}

test "an absence or a move that got joined to the balance isn't overwritten" {
  expect mistake_in(read_text, "Balance: all even{each("Anna away", " Anna moves out")} 4.1.2027")
    == "2: {crowded_balance}"
}

test "a balance can be out of date, and name someone who is no longer listed" {
  summary =
    each("", " all  even # hi", " Ute Marie owes 2000000, Anna is due 1", " \u{200b} is due 3")
  expect mistake_in(read_text, "Balance:{summary}") == "no mistake"
}

test "nothing else can share the balance's line" {
  added = each("Anna owes Jörg Peter 3", ", Anna owes Jörg Peter 3", " Anna Away 4.1.2027", " cake")
  expect mistake_in(read_text, "Balance: Anna owes 3, Jörg Peter is due 3{added}")
    == "2: {crowded_balance}"
}

test "favors are read with their reasons, and the balance isn't one of them" {
  found = read_text("anna owes Jörg Peter 3  # Bath #2\nBalance: Anna owes 7")
  expect found.favors
    == [Favor { debtor: "Anna", creditor: "Jörg Peter", points: 3, reason: "Bath #2" }]
  expect found.balance_at == BalancePlace { line: 2, favors_above: 1 }
}

test "a favor needs two roommates and a number" {
  expect mistake_in(read_text, "Anna owes Ute 3") == "2: 'Ute' isn't listed after 'Roommates:'"
  expect mistake_in(read_text, "Anna owes Anna 3") == "2: Anna can't owe themselves"
  expect mistake_in(read_text, "Anna owes Jörg Peter cake")
    == "2: 'cake' isn't a whole number of points from 0 to 1000000"
  expect mistake_in(read_text, "Balance:\nBalance:") == "3: there's already a 'Balance:' line"
}

// Whether listing this adds a roommate.
fn is_listed(name: Str) -> Bool {
  found = read_text("Roommates: {name}") catch _ { return false }
  found.roommates.size == 3
}

test "no character that can't be seen makes a roommate" {
  var unseen = List<Char>()
  for code in 0..=0x10ffff {
    c = Char.of(u32(code)) else continue

    // A Hangul vowel or final can be seen. It has no width because it shares its syllable's.
    has_no_width = unicode.char_width(c) == 0 and unicode.script(c) is not :hangul
    if has_no_width or unicode.is_default_ignorable(c) { unseen.push(c) }
  }

  expect unseen.size > 4000
  expect unseen.filter(c => is_listed("{c}")).map(c => Int(c).hex(4)).first_items(3) == []
}

test "signs make no name, and one letter or digit among them does" (picks: List<u8>) {
  signs: List<Text> = ["?", ".", "=", "✓", "🙂", " ", "\u{200b}", "\u{301}", "\u{2800}", "\u{3164}"]
  name = picks.map(pick => copy signs[pick % signs.size]).join("")
  expect not is_listed(name)
  for letter in ["a", "Ж", "美", "ع", "7", "\u{663}"] {
    expect is_listed("{name}{letter}") and is_listed("{letter}{name}")
  }
}
