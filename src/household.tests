// A household and its calendar as plain numbers, which tests draw at random and write out as a
// file. It uses none of the program's own reading or rules. People are indexes into `names`, and
// days are counted from `helpers.monday`.
import random { Rng }
import ./helpers { date, one_of }

pub const names = ["Anna", "Ben", "Clara", "Jörg Peter"]
pub const chores = ["Kitchen", "Bath", "Trash"]
pub const week_count = 7
pub const cell_count = 3 * week_count
pub const day_count = 7 * week_count

// Cells are counted row by row.
pub fn first_day(at: Int) -> Int { at / 3 * 7 }

pub fn label(at: Int) -> Text { "{chores[at % 3]}, week of {date(first_day(at))}" }

// A cell with no owner that isn't open has no turn.
pub data Cell {
  owner: Int?,
  is_open: Bool,
  is_pinned: Bool,
  has_remark: Bool,
  note: Text = "",       // What follows the holder's name.
  kept_note: Text = "",  // The remark that an earlier holder's note has become.
}

pub data Trip { who: Int, first: Int, last: Int }
pub data Move { who: Int, day: Int, is_in: Bool }

// `at` is the cell that the favor is for, or none if someone added it by hand.
pub data Debt { debtor: Int, creditor: Int, points: Int, at: Int? }

// Each person's moves are in order of their days. `named` has, for each week, the people whom its
// Remarks cell names. `paid` has the debts that have been crossed off.
pub data Household {
  today: Int,
  efforts: List<Int>,
  cells: List<Cell>,
  pinned_weeks: List<Bool>,
  named: List<List<Int>> = [],
  trips: List<Trip> = [],
  moves: List<Move> = [],
  paid: List<Debt> = [],
  debts: List<Debt> = [],
  has_favors_heading: Bool = false,
  balance_line: Text? = none,
}

pub fn Cell.is_turn(self) -> Bool { @is_open or @owner is not none }

pub fn Household.effort(self, at: Int) -> Int { @efforts[at % 3] }

pub fn Household.is_pinned(self, at: Int) -> Bool {
  @cells[at].is_pinned or @pinned_weeks[at / 3] or @is_ticked(at)
}

// Whether the turn is this week's, and has a tick.
pub fn Household.is_ticked(self, at: Int) -> Bool {
  first_day(at) <= @today < first_day(at) + 7 and @cells[at].note.contains("✓")
}

pub fn Household.is_past(self, at: Int) -> Bool { first_day(at) + 7 <= @today }

pub fn Household.lives_here(self, who: Int, day: Int) -> Bool {
  own = @moves.filter(move => move.who == who)
  var is_here = own.is_empty() or not own[0].is_in
  for move in own {
    if move.is_in and move.day <= day { is_here = true }
    if not move.is_in and move.day < day { is_here = false }
  }

  is_here
}

pub fn Household.is_home(self, who: Int, day: Int) -> Bool {
  @lives_here(who, day)
    and not @trips.any(trip => trip.who == who and trip.first <= day <= trip.last)
}

// Half of the trips begin in one of two weeks, since it takes several at once to call for a chain
// or to leave a turn open.
pub fn draw_trip(edit rng: Rng) -> Trip {
  first = if rng.chance(0.5) { rng.between(21, 34) } else { rng.below(day_count) }
  length = if rng.chance(0.7) { rng.below(9) } else { rng.below(30) }
  Trip { who: rng.below(names.size), first, last: first + length }
}

pub fn draw_cell(edit rng: Rng) -> Cell {
  Cell {
    owner: if rng.chance(0.85) { rng.below(names.size) } else { none },
    is_open: rng.chance(0.1),
    is_pinned: rng.chance(0.08),
    has_remark: rng.chance(0.12),
  }
}

pub fn draw_named(edit rng: Rng) -> List<Int> {
  var named = List<Int>()
  for who in 0..names.size {
    if rng.chance(0.2) { named.push(who) }
  }

  named
}

// Returns a move that undoes the person's last one.
pub fn Household.draw_move(self, edit rng: Rng) -> Move {
  who = rng.below(names.size)
  if @moves.last_where(move => move.who == who) is some(last) {
    return Move { who, day: last.day + rng.between(1, 20), is_in: not last.is_in }
  }

  Move { who, day: rng.below(day_count), is_in: rng.chance(0.3) }
}

// Most favors are owed to someone for a turn that they hold, as an earlier run would have left
// them.
fn Household.draw_debt(self, edit rng: Rng) -> Debt {
  at = rng.below(cell_count)
  creditor = @cells[at].owner else rng.below(names.size)
  debtor = (creditor + rng.between(1, names.size - 1)) % names.size
  points = rng.below(6)
  if rng.chance(0.2) {
    return Debt { debtor: creditor, creditor: debtor, points, at }
  }

  Debt { debtor, creditor, points, at: if rng.chance(0.8) { at } else { none } }
}

// Puts a tick or a note on some of the turns whose weeks have begun.
pub fn Household.draw_notes(edit self, edit rng: Rng) {
  notes: List<Text> = ["✓", " ✓", " on Friday", " + Clara", " done", "?"]
  for at in 0..cell_count {
    if @today < first_day(at) or rng.chance(0.5) { continue }
    edit cell = @cells[at]
    if cell.owner is none or cell.is_open { continue }
    cell.note = one_of(edit rng, notes)
    cell.kept_note = ""
  }
}

// Random trips seldom call for a chain. Here only one person can cover an early week, and they have
// no turns to swap with another, apart from those during that other's long trip.
fn Household.draw_holidays(edit self, edit rng: Rng) {
  var people: List<Int> = [0, 1, 2, 3]
  rng.shuffle(edit people)
  first = 7 * rng.between(2, 3)
  last = first + rng.between(7, 27)
  @cells[first / 7 * 3 + rng.below(3)].owner = people[0]
  @trips.push(Trip { who: people[0], first, last })
  for who in people[1..3] { @trips.push(Trip { who, first, last: first + rng.below(9) }) }
  for at in 0..cell_count {
    if @cells[at].owner == people[3] and not (first <= first_day(at) <= last) {
      @cells[at].owner = one_of(edit rng, people[..3])
    }
  }
}

pub fn draw(edit rng: Rng) -> Household {
  var house = Household { today: rng.between(-3, 16), efforts: [], cells: [], pinned_weeks: [] }
  for _ in chores { house.efforts.push(rng.below(5)) }
  for _ in 0..cell_count { house.cells.push(draw_cell(edit rng)) }
  for _ in 0..week_count { house.pinned_weeks.push(rng.chance(0.08)) }
  if rng.chance(0.3) {
    house.draw_holidays(edit rng)
  } else {
    for _ in 0..rng.below(8) { house.trips.push(draw_trip(edit rng)) }
    for _ in 0..rng.below(6) { house.moves.push(house.draw_move(edit rng)) }
  }

  for _ in 0..rng.below(7) { house.debts.push(house.draw_debt(edit rng)) }
  for _ in 0..week_count { house.named.push(draw_named(edit rng)) }
  house.draw_notes(edit rng)
  house
}

pub fn Cell.holder_text(self) -> Text {
  who = @owner else return if @is_open { "OPEN" } else { "-" }
  if @is_open { "OPEN, was {names[who]}" } else { names[who] }
}

pub fn Debt.line(self) -> Text {
  reason = if @at is some(at) { label(at) } else { "cake" }
  "{names[@debtor]} owes {names[@creditor]} {@points}  # {reason}"
}

// Every cell is wide enough for whatever is put in it.
fn padded(text: Str) -> Text { " {text.pad_end(60)}|" }

pub fn Household.written(self) -> Text {
  var text = "# Ours!\nRoommates: {names.join(", ")}\n"
  for trip in @trips {
    text.add("{names[trip.who]} away {date(trip.first)} to {date(trip.last)} # bye\n")
  }

  for move in @moves {
    text.add("{names[move.who]} moves {if move.is_in { "in" } else { "out" }} {date(move.day)}\n")
  }

  text.add("| Week |")
  for at, chore in chores { text.add(padded("{chore} ({@efforts[at]})")) }
  text.add(" Remarks |\n")
  for week, is_pinned in @pinned_weeks {
    text.add("| {date(7 * week)}{if is_pinned { "!" } else { "" }} |")
    for cell in @cells[3 * week..3 * week + 3] {
      pin = if cell.is_pinned { "!" } else { "" }
      remark = if cell.has_remark { " (deal!)" } else { "" }
      text.add(padded("{cell.holder_text()}{cell.note}{pin}{remark}{cell.kept_note}"))
    }

    text.add(" ask {@named[week].map(who => "{names[who]} or ").join("")}Benno! |\n")
  }

  if @has_favors_heading {
    text.add("\n# Favors, in effort points. ")
    text.add("Delete a line once it's been paid back, unless that was by --pay-back.\n")
  }

  for debt in @paid { text.add("# paid: {debt.line()}\n") }
  for debt in @debts { text.add("{debt.line()}\n") }
  if @balance_line is some(line) { text.add("{line}\n") }
  text
}
