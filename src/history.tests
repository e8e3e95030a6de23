// Runs the program on households that have been in use for a while, and compares its whole file and
// its whole report with the model's.
import random { Rng }
import ./helpers { monday, one_of }
import ./household { Household, cell_count, names, week_count }
import ./model
import ./revision { Request, revise }
import ./syntax { Mistake }

fn check_run(house: Household, request: Request = :only_mend) -> model.Run {
  text = house.written()
  revised = revise(text, monday + house.today, request)
  expected = match request {
    :only_mend => model.mend(house)
    :share(name) => model.share(house, names.find(name) else panic("they're listed"))
    :pay_back => model.pay_back(house)
  }

  expect revised.report == expected.report
  expect revised.text == expected.house.written()
  expect revised.is_changed == (expected.house != house)
  expect revised.has_open_turns == expected.report.any(line => line.starts_with("Open:"))
  expected
}

test "a run agrees with the model" (seed: u64) {
  var rng = random.new(seed)
  _ = check_run(household.draw(edit rng))
}

// Agreeing would mean little if the households seldom had anything to mend.
test "the drawn households call for every kind of mend" {
  var report = List<Text>()
  for seed in 0..200 {
    var rng = random.new(u64(seed))
    report.append(check_run(household.draw(edit rng)).report)
  }

  kinds = ["Given back", "Swap", "Chain", "Handed over", "Open", "Pinned", "Favor"]
  expect kinds.filter(kind => report.count(line => line.starts_with(kind)) < 10).is_empty()
}

test "a run's report is the same with pins for ticks and with no notes, even on mended turns" {
  var kept = 0
  for seed in 0..200 {
    var rng = random.new(u64(seed))
    house = household.draw(edit rng)
    var plain = copy house
    for at, edit cell in plain.cells {
      cell.note = ""
      if house.is_ticked(at) { cell.is_pinned = true }
    }

    request: Request = if rng.chance(0.3) { :only_mend } else { draw_request(edit rng) }
    noted = revise(house.written(), monday + house.today, request)
    expect noted.report == revise(plain.written(), monday + house.today, request).report
    kept += noted.text.count("(was ")
  }

  expect kept >= 10
}

// What roommates do to the file between two runs.
type Edit =
  | add_trip
  | cancel_trip
  | pin_turn
  | pin_week
  | move
  | retype_cell
  | remark
  | tick
  | delete_favor

fn apply(edit house: Household, change: Edit, edit rng: Rng) {
  at = rng.below(cell_count)
  match change {
    :add_trip => house.trips.push(household.draw_trip(edit rng))
    :cancel_trip => if house.trips.size > 0 { house.trips.remove(rng.below(house.trips.size)) }
    :pin_turn => house.cells[at].is_pinned = not house.cells[at].is_pinned
    :pin_week => house.pinned_weeks[at % week_count] = not house.pinned_weeks[at % week_count]
    :move => house.moves.push(house.draw_move(edit rng))
    :retype_cell => house.cells[at] = household.draw_cell(edit rng)
    :remark => house.named[at / 3] = household.draw_named(edit rng)
    :tick => house.draw_notes(edit rng)
    :delete_favor => if house.debts.size > 0 { house.debts.remove(rng.below(house.debts.size)) }
  }
}

// Makes a few edits, lets up to a week go by, and runs the program. `check_run` shows that `house`
// is written just as the program left the file, so editing one is like editing the other.
fn edit_and_run(edit house: Household, choices: [Edit], edit rng: Rng) {
  for _ in 0..rng.below(5) { apply(edit house, one_of(edit rng, choices), edit rng) }

  house.today += rng.below(8)
  house = check_run(house).house
}

test "a file that's edited and mended for weeks agrees with the model each time" (seed: u64) {
  var rng = random.new(seed), house = household.draw(edit rng)
  for _ in 0..10 {
    edit_and_run(edit house, Edit.all, edit rng)
    expect not revise(house.written(), monday + house.today).is_changed
  }
}

test "sharing with someone who has few turns agrees with the model, and often moves some" {
  var moves = 0
  for seed in 0..200 {
    var rng = random.new(u64(seed)), house = household.draw(edit rng)
    newcomer = rng.below(names.size)
    for edit cell in house.cells {
      if cell.owner == newcomer { cell.owner = rng.below(names.size) }
    }

    run = check_run(house, :share(names[newcomer]))
    moves += run.report.count(line => line.starts_with("Shared"))
  }

  expect moves >= 100
}

test "paying back agrees with the model, and often moves turns" {
  var report = List<Text>()
  for seed in 0..200 {
    var rng = random.new(u64(seed))
    house = household.draw(edit rng)
    report.append(check_run(house, :pay_back).report)

    // Drawn debts can seldom be paid off exactly, but those from a mending often can.
    report.append(check_run(Household { ..house, debts: [] }, :pay_back).report)
  }

  expect report.count(line => line.starts_with("Paid back")) >= 100
  expect report.count(line => line.starts_with("Crossed off")) >= 10
}

fn draw_request(edit rng: Rng) -> Request {
  if rng.chance(0.5) { :share(one_of(edit rng, names)) } else { :pay_back }
}

test "a file that's edited and evened out for weeks agrees with the model each time" (seed: u64) {
  var rng = random.new(seed), house = household.draw(edit rng)
  for _ in 0..6 {
    request = draw_request(edit rng)
    house = check_run(house, request).house
    expect not revise(house.written(), monday + house.today, request).is_changed
    for _ in 0..rng.below(5) { apply(edit house, one_of(edit rng, Edit.all), edit rng) }

    house.today += rng.below(5)
  }
}

// An open turn still counts as its owner's.
fn effort_less_credit(house: Household, who: Int) -> Int {
  var points = -model.net_due(house.debts, who)
  for at, cell in house.cells {
    if cell.owner == who { points += house.effort(at) }
  }

  points
}

test "no run of trips gets anyone out of work, or gives them work for nothing" (seed: u64) {
  var rng = random.new(seed), house = household.draw(edit rng)
  house.moves = []
  house.cells = house.cells.map(cell => household.Cell { ..cell, owner: cell.owner else 0 })
  at_first = copy house
  for _ in 0..10 {
    edit_and_run(edit house, [:add_trip, :cancel_trip, :pin_turn, :pin_week], edit rng)
    for who in 0..names.size {
      expect effort_less_credit(house, who) == effort_less_credit(at_first, who)
    }
  }
}

// Things that a roommate might add to the file, which no drawn household has already.
const additions: List<Text> = [
  "| 2028-01-03 | Anna! | Ben | Clara | party |",
  "Anna away 2028-01-03",
  "Ben moves out 2029-01-01",
  "Ben owes Clara 77",
  "Roommates: Deniz",
  "(paid in beer)",
  "ask the landlord",
  "# ask the landlord",
]

test "whatever is added to the end of a line is kept, or else the file is refused" (seed: u64) {
  var rng = random.new(seed)
  house = Household { ..household.draw(edit rng), balance_line: "Balance:" }
  lines = (if rng.chance(0.5) { house } else { model.mend(house).house }).written()
    .lines()
    .map(line => copy line)
  for at in 0..lines.size {
    added = one_of(edit rng, additions)
    var edited = copy lines
    edited[at].add(one_of(edit rng, ["", " ", ", "]) + added)
    revised = revise(edited.join("\n"), monday + house.today) catch _ { continue }
    expect revised.text.contains(added)
  }
}

fn check_miscounted(lines: [Text], today: Int, row_at: Int, expected: Int, found: Int) {
  expect revise(lines.join("\n"), monday + today) fails Mistake {
    line_number: row_at + 1,
    message: "expected {expected} cells as in the heading, but found {found}",
  }
}

test "a row with a bar too few or too many is refused, wherever the bar is" (seed: u64) {
  var rng = random.new(seed)
  house = household.draw(edit rng)
  lines = house.written().lines().map(line => copy line)
  for at, row in lines {
    if not row.starts_with("| 2027") { continue }
    cells = row.trim_chars(ascii_set("|")).split('|').list()
    bar = rng.between(1, cells.size - 1)
    before = cells[..bar].join("|")
    after = cells[bar..].join("|")
    closing = if rng.chance(0.5) { "|" } else { "" }
    var edited = copy lines
    edited[at] = "|{before}{after}{closing}"
    check_miscounted(edited, house.today, at, cells.size, cells.size - 1)
    edited[at] = "|{before}| |{after}{closing}"
    check_miscounted(edited, house.today, at, cells.size, cells.size + 1)
  }
}

test "a column that's added to the heading alone, or taken from it, is refused" (seed: u64) {
  var rng = random.new(seed)
  house = household.draw(edit rng)
  var lines = house.written().lines().map(line => copy line)
  at = lines.find_where(line => line.starts_with("| Week")) else panic("it has a heading")
  cells = lines[at].trim_chars(ascii_set("|")).split('|').map(cell => copy cell)
  for column in 1..cells.size {
    lines[at] = "|{cells[..column].join("|")}| Windows (2) |{cells[column..].join("|")}|"
    check_miscounted(lines, house.today, at + 1, cells.size + 1, cells.size)
    lines[at] = "|{(cells[..column] + cells[column + 1..]).join("|")}|"
    check_miscounted(lines, house.today, at + 1, cells.size - 1, cells.size)
  }
}
