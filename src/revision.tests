// Writes out generated apartments, mends them, and judges the text that comes back. The judging
// uses none of the program's own reading or rules.
import ./helpers { date, monday }

type Who = Int where 0 <= it <= 3
type Offset = Int where 0 <= it < 42  // Days from the start of the first of six weeks.
type Length = Int where 0 <= it <= 16

// `named_in_row` puts the turn's owner in its row's Remarks cell.
type Mark = plain | pin | remark | named_in_row

// Most turns are plain, or few would be free for a swap or a chain.
const marks: [Mark; 8] = [:plain, :pin, :remark, :named_in_row, :plain, :plain, :plain, :plain]
type MarkIndex = Int where 0 <= it < 8

data Entry { who: Who, mark_index: MarkIndex }

fn Entry.mark(self) -> Mark { marks[@mark_index] }

data Trip { who: Who, start: Offset, length: Length }

// Clara may move out, and Jörg may move in.
data Apartment {
  entries: [Entry; 12],
  trips: List<Trip>,
  moves_out: Offset?,
  moves_in: Offset?,
  today: Length,
}

const names = ["Anna", "Ben", "Clara", "Jörg"]
const efforts = [3, 1]

// Every cell is wide enough for whatever is put in it.
fn Apartment.written(self, holders: [Text]) -> Text {
  var text = "# Ours!\nRoommates: {names.join(", ")}\n"
  for trip in @trips {
    text.add(
      "{names[trip.who]} away {date(trip.start)} to {date(trip.start + trip.length)} # bye\n"
    )
  }

  if @moves_out is some(day) { text.add("Clara moves out {date(day)}\n") }
  if @moves_in is some(day) { text.add("Jörg moves in {date(day)}\n") }
  text.add("| Week | Kitchen (3) | Trash (1) | Remarks |\n")
  for week in 0..6 {
    text.add("| {date(7 * week)} |")
    for at in 2 * week..2 * week + 2 {
      mark = match @entries[at].mark() {
        :pin => "!"
        :remark => " (deal)"
        :plain | :named_in_row => ""
      }

      text.add(" {(holders[at] + mark).pad_end(24)}|")
    }

    text.add(" ask {@named_in(week).join(" or ")}! |\n")
  }

  text
}

fn Apartment.named_in(self, week: Int) -> List<Text> {
  @entries[2 * week..2 * week + 2]
    .filter(entry => entry.mark() is :named_in_row)
    .map(entry => copy names[entry.who])
}

fn Apartment.is_agreed(self, at: Int) -> Bool {
  @entries[at].mark() is :remark or @named_in(at / 2).has(names[@entries[at].who])
}

fn Apartment.owners(self) -> List<Text> { @entries.map(entry => copy names[entry.who]) }

fn Apartment.lives_here(self, who: Int, day: Int) -> Bool {
  not (who == 2 and @moves_out is some(last) and day > last)
    and not (who == 3 and @moves_in is some(first) and day < first)
}

fn Apartment.can_do(self, who: Int, at: Int) -> Bool {
  for day in max(at / 2 * 7, @today)..at / 2 * 7 + 7 {
    if not @lives_here(who, day) { return false }
    if @trips.any(trip => trip.who == who and trip.start <= day <= trip.start + trip.length) {
      return false
    }
  }

  true
}

fn Apartment.is_fixed(self, at: Int) -> Bool { @entries[at].mark() is :pin or at / 2 < @today / 7 }

fn Apartment.mended(self) -> Revision { revise(@written(@owners()), monday + @today) }

fn holders_in(text: Str) -> List<Text> {
  var holders = List<Text>()
  for line in text.lines() {
    if not line.starts_with("| 2027") { continue }
    for cell in line.split('|').list()[2..4] {
      holders.push(cell.trim().trim_suffix("!").trim_suffix(" (deal)"))
    }
  }

  holders
}

// Reads a person's points off the balance line.
fn balance_in(text: Str, name: Str) -> Int {
  line = text.lines().first_where(line => line.starts_with("Balance:")) else return 0
  for item in line.trim_prefix("Balance: ").split_text(", ") {
    if item.strip_prefix("{name} owes ") is some(points) {
      return -(points.to_int() else panic("points"))
    }

    if item.strip_prefix("{name} is due ") is some(points) {
      return points.to_int() else panic("points")
    }
  }

  0
}

test "every cell of the mended file keeps the rules" (apartment: Apartment) {
  check_cells(apartment)
}

fn check_cells(apartment: Apartment) {
  holders = holders_in(apartment.mended().text)
  for at, entry in apartment.entries {
    if apartment.is_fixed(at) or (apartment.is_agreed(at) and apartment.can_do(entry.who, at)) {
      expect holders[at] == names[entry.who]
    } else if [0, 1, 2, 3].any(who => apartment.can_do(who, at)) {
      expect names.find(holders[at]) is some(who) and apartment.can_do(who, at)
    } else {
      expect holders[at] == "OPEN, was {names[entry.who]}"
    }
  }
}

test "only the names change, and favors are added" (apartment: Apartment) {
  text = apartment.mended().text
  expected = apartment.written(holders_in(text))

  // The test pads by characters and the program by width, which agree for these names.
  expect text.strip_prefix(expected) is some(rest)
    and rest.lines().all(
      line => line.is_empty()
        or line.starts_with("# Favors")
        or line.contains(" owes ")
        or line == "Balance: all even"
    )
}

test "a second run changes nothing" (apartment: Apartment) {
  text = apartment.mended().text
  expect revise(text, monday + apartment.today).text == text
}

test "a calendar that works is left alone" (entries: [Entry; 12], today: Length) {
  apartment = Apartment { entries, trips: [], moves_out: none, moves_in: none, today }
  expect apartment.mended().text == apartment.written(apartment.owners())
}

test "each person is due just the effort that they took on for others" (apartment: Apartment) {
  check_balance(apartment)
}

fn check_balance(apartment: Apartment) {
  text = apartment.mended().text
  holders = holders_in(text)
  var gains = [0; 4]
  for at, entry in apartment.entries {
    taker = names.find(holders[at]) else continue
    if [0, 6].any(day => apartment.lives_here(entry.who, at / 2 * 7 + day)) {
      gains[entry.who] -= efforts[at % 2]
      gains[taker] += efforts[at % 2]
    }
  }

  for who, name in names { expect balance_in(text, name) == gains[who] }
}

test "no turn is handed over while a swap or a chain is left" (
  entries: [Entry; 12],
  trips: List<Trip>,
) {
  check_handovers(Apartment { entries, trips, moves_out: none, moves_in: none, today: 0 })
}

// Random trips hardly ever call for a chain. With these, only Ben can cover the second week.
test "the rules hold where chains are common" (entries: [Entry; 12]) {
  trips: List<Trip> = [
    Trip { who: 0, start: 7, length: 16 },
    Trip { who: 2, start: 7, length: 0 },
    Trip { who: 3, start: 7, length: 0 },
  ]
  apartment = Apartment { entries, trips, moves_out: none, moves_in: none, today: 0 }
  check_cells(apartment)
  check_balance(apartment)
  check_handovers(apartment)
}

// This is for an apartment with no moves, on its first day.
fn check_handovers(apartment: Apartment) {
  entries = apartment.entries
  mended = apartment.mended()
  holders = holders_in(mended.text)
  var unused = List<Int>()
  for at in 2..12 {
    is_uncommitted = entries[at].mark() is not :pin and not apartment.is_agreed(at)
    if is_uncommitted and holders[at] == names[entries[at].who] { unused.push(at) }
  }

  for at, entry in entries {
    label = "Handed over: {["Kitchen", "Trash"][at % 2]}, week of {date(at / 2 * 7)}"
    if not mended.report.any(line => line.starts_with(label)) { continue }
    for second in unused.filter(other => apartment.can_do(entries[other].who, at)) {
      expect not apartment.can_do(entry.who, second)
      expect not unused.any(
        third => apartment.can_do(entries[third].who, second) and apartment.can_do(entry.who, third)
      )
    }
  }
}
