// A slow and plain mender, written from README.md and NOTES.md, that the program has to agree
// with. It tries every trade, and shares no code with the program.
import ./household { Debt, Household, cell_count, first_day, label, names, week_count }

const people = List.filled_by(names.size, who => who)
const every_cell = List.filled_by(cell_count, at => at)

// `house` is the calendar as it stands, and `moved` has the cells that this run has given out.
pub data Run { house: Household, moved: List<Int> = [], report: List<Text> = [] }

fn can_do(house: Household, who: Int, at: Int) -> Bool {
  for day in max(first_day(at), house.today)..first_day(at) + 7 {
    if not house.is_home(who, day) { return false }
  }

  true
}

fn is_tenant(house: Household, who: Int, at: Int) -> Bool {
  [0, 1, 2, 3, 4, 5, 6].any(day => house.lives_here(who, first_day(at) + day))
}

fn holds(house: Household, who: Int, at: Int) -> Bool {
  not house.cells[at].is_open and house.cells[at].owner == who
}

fn works(house: Household, at: Int) -> Bool {
  people.any(who => holds(house, who, at) and can_do(house, who, at))
}

fn is_broken(house: Household, at: Int) -> Bool {
  house.cells[at].is_turn() and not (house.is_pinned(at) or house.is_past(at) or works(house, at))
}

fn owner(house: Household, at: Int) -> Int { house.cells[at].owner else panic("it has an owner") }

fn chores_that_week(house: Household, who: Int, at: Int) -> Int {
  every_cell.count(other => other / 3 == at / 3 and holds(house, who, other))
}

fn Run.can_trade(self, at: Int) -> Bool {
  who = @house.cells[at].owner else return false
  if @moved.has(at) or @house.is_pinned(at) or not is_tenant(@house, who, at) { return false }
  is_agreed = @house.cells[at].has_remark or @house.named[at / 3].has(who)
  is_broken(@house, at) or (@house.today < first_day(at) and not is_agreed)
}

// In a ring of cells, each goes to the owner of the next. This returns those that begin with
// `broken`, in order of their later cells.
fn Run.rings(self, broken: Int, size: Int) -> List<List<Int>> {
  others = every_cell.filter(at => at != broken and @can_trade(at))
  var rings = List<List<Int>>()
  for second in others {
    if not can_do(@house, owner(@house, second), broken) { continue }
    if size == 2 {
      rings.push([broken, second])
      continue
    }

    for third in others {
      if third != second and can_do(@house, owner(@house, third), second) {
        rings.push([broken, second, third])
      }
    }
  }

  rings.filter(ring => can_do(@house, owner(@house, broken), ring[size - 1]))
}

fn takers(house: Household, ring: [Int]) -> List<Int> {
  (ring[1..] + ring[..1]).map(at => owner(house, at))
}

fn spread(numbers: [Int]) -> Int { (numbers.max() else 0) - (numbers.min() else 0) }

fn score(house: Household, ring: [Int]) -> List<Int> {
  var doubled_up = 0
  for position, who in takers(house, ring) {
    doubled_up += chores_that_week(house, who, ring[position])
  }

  [
    ring.count(at => works(house, at)),
    doubled_up,
    spread(ring.map(at => house.effort(at))),
    spread(ring.map(first_day)),
  ]
}

// Every number of weeks up to seven divides 420, so this is exact.
fn points_per_420_weeks(house: Household, who: Int, at: Int) -> Int {
  so_far = every_cell.filter(other => other / 3 <= at / 3)
  points = so_far.filter(other => holds(house, who, other)).sum(other => house.effort(other))
  420 * points / so_far.count(other => other % 3 == 0 and is_tenant(house, who, other))
}

pub fn net_due(debts: [Debt], who: Int) -> Int {
  debts.filter(debt => debt.creditor == who).sum(debt => debt.points)
    - debts.filter(debt => debt.debtor == who).sum(debt => debt.points)
}

// This is all that the model does with a note, so it counts for nothing in its choices.
fn Run.keep_note(edit self, at: Int) {
  edit cell = @house.cells[at]
  if cell.note.is_empty() { return }
  cell.kept_note = " (was {cell.holder_text()}{cell.note})"
  cell.note = ""
}

fn Run.give(edit self, heading: Str, at: Int, taker: Int, points: Int) {
  cell = @house.cells[at]
  giver = if cell.is_open { "OPEN" } else { cell.holder_text() }
  @report.push("{heading}{label(at)}: {giver} -> {names[taker]}")
  if cell.owner is some(debtor) and points > 0 {
    @house.debts.push(Debt { debtor, creditor: taker, points, at })
  }

  @keep_note(at)
  @house.cells[at].owner = taker
  @house.cells[at].is_open = false
  @moved.push(at)
}

fn Run.trade(edit self, broken: Int, size: Int) {
  ring = @rings(broken, size).min_by(ring => score(@house, ring)) else return
  lightest = ring.map(at => @house.effort(at)).min() else 0
  @report.push(if size == 2 { "Swap:" } else { "Chain:" })
  for position, taker in takers(@house, ring) {
    @give("  ", ring[position], taker, @house.effort(ring[position]) - lightest)
  }
}

fn Run.hand_over(edit self, at: Int) {
  free = people.filter(who => can_do(@house, who, at))
  least =
    free.min_by(who => (points_per_420_weeks(@house, who, at), chores_that_week(@house, who, at)))
  taker = least else {
    @keep_note(at)
    @house.cells[at].is_open = true
    return
  }

  var points = @house.effort(at)
  if @house.cells[at].owner is some(who) and not is_tenant(@house, who, at) {
    points = min(points, net_due(@house.debts.filter(debt => debt.at == at), who))
  }

  @give("Handed over: ", at, taker, points)
}

fn loose_end(house: Household, at: Int) -> Text? {
  cell = house.cells[at]
  if not cell.is_turn() or house.is_past(at) or works(house, at) { return none }
  if not cell.is_open {
    return "Pinned: {label(at)}: {cell.holder_text()} keeps it, but isn't home for the whole week"
  }

  reason = if house.is_pinned(at) { "it's pinned" } else { "nobody is home for the whole week" }
  "Open: {label(at)}: {reason}"
}

// Those who owe come first, and then people are in the order in which the favors name them.
pub fn balance_line(debts: [Debt]) -> Text {
  var named = List<Int>(), items = List<Text>()
  for debt in debts {
    named.push_unique(debt.debtor)
    named.push_unique(debt.creditor)
  }

  for who in named.filter(who => net_due(debts, who) < 0) {
    items.push("{names[who]} owes {-net_due(debts, who)}")
  }

  for who in named.filter(who => net_due(debts, who) > 0) {
    items.push("{names[who]} is due {net_due(debts, who)}")
  }

  if items.is_empty() { "Balance: all even" } else { "Balance: {items.join(", ")}" }
}

fn Run.sum_up(edit self, earlier_count: Int) {
  @report.append(every_cell.filter_map(at => loose_end(@house, at)))
  for debt in @house.debts[earlier_count..] {
    @report.push("Favor: {names[debt.debtor]} owes {names[debt.creditor]} {debt.points}")
  }

  if @house.balance_line is none {
    if @house.debts.is_empty() { return }
    @house.has_favors_heading = earlier_count == 0
  }

  line = balance_line(@house.debts)
  @house.balance_line = line
  @report.push(line)
}

fn mend_turns(house: Household) -> Run {
  var run = Run { house }
  for at, cell in house.cells {
    if is_broken(house, at) and cell.owner is some(who) and can_do(house, who, at) {
      run.give("Given back: ", at, who, 0)
    }
  }

  for size in [2, 3] {
    for at in every_cell {
      if is_broken(run.house, at) and run.can_trade(at) { run.trade(at, size) }
    }
  }

  for at in every_cell {
    if is_broken(run.house, at) { run.hand_over(at) }
  }

  run
}

pub fn mend(house: Household) -> Run {
  var run = mend_turns(house)
  run.sum_up(house.debts.size)
  run
}

fn is_spare(house: Household, at: Int) -> Bool {
  works(house, at)
    and house.effort(at) > 0
    and not house.is_pinned(at)
    and not house.cells[at].has_remark
    and not house.named[at / 3].has(owner(house, at))
    and house.today < first_day(at)
}

fn lives_here_all_week(house: Household, who: Int, at: Int) -> Bool {
  [0, 1, 2, 3, 4, 5, 6].all(day => house.lives_here(who, first_day(at) + day))
}

fn points_in(house: Household, who: Int, cells: [Int]) -> Int {
  cells.filter(at => holds(house, who, at)).sum(at => house.effort(at))
}

// Every number of people up to four divides 12, so this is exact.
fn share_in_twelfths(house: Household, cells: [Int]) -> Int {
  turns = cells.filter(at => house.cells[at].is_turn())
  turns.sum(at => 12 * house.effort(at) / people.count(who => lives_here_all_week(house, who, at)))
}

// `theirs` has the cells of their weeks, and `given` the points that each person has given them.
fn next_to_share(house: Household, who: Int, theirs: [Int], week: Int, given: [Int]) -> Int? {
  so_far = theirs.filter(at => at / 3 <= week)
  if 12 * points_in(house, who, so_far) >= share_in_twelfths(house, so_far) { return none }
  fitting = theirs.filter(
    at => at / 3 == week
      and is_spare(house, at)
      and can_do(house, who, at)
      and chores_that_week(house, owner(house, at), at) > chores_that_week(house, who, at)
      and 12 * (points_in(house, who, theirs) + house.effort(at))
        <= share_in_twelfths(house, theirs)
  )
  fitting.min_by(at => (given[owner(house, at)], -points_in(house, owner(house, at), theirs), at))
}

pub fn share(house: Household, who: Int) -> Run {
  var run = mend_turns(house), given = List.filled(names.size, 0)
  theirs =
    every_cell.filter(at => house.today < first_day(at) and lives_here_all_week(house, who, at))
  for week in 0..week_count {
    while next_to_share(run.house, who, theirs, week, given) is some(at) {
      given[owner(run.house, at)] += house.effort(at)
      run.give("Shared: ", at, who, 0)
    }
  }

  points = points_in(run.house, who, theirs)
  run.report.push("Share: {names[who]} has {points} of {share_in_twelfths(house, theirs) / 12}")
  run.sum_up(house.debts.size)
  run
}

// Returns a cell, and who takes it.
fn next_to_pay_back(house: Household) -> (Int, Int)? {
  var moves = List<(Int, Int)>()
  for at in every_cell.filter(at => is_spare(house, at)) {
    holder = owner(house, at)
    for who in people.filter(who => can_do(house, who, at)) {
      limit = min(-net_due(house.debts, who), net_due(house.debts, holder))
      has_more = chores_that_week(house, who, at) > chores_that_week(house, holder, at)
      if house.effort(at) <= limit and not has_more { moves.push((at, who)) }
    }
  }

  moves.min_by(((at, who)) => (chores_that_week(house, who, at), -house.effort(at), at, who))
}

pub fn pay_back(house: Household) -> Run {
  var run = mend_turns(house)
  while next_to_pay_back(run.house) is some((at, who)) {
    run.give("Paid back: ", at, who, house.effort(at))
  }

  run.sum_up(house.debts.size)
  debts = run.house.debts
  if debts.size > 0 and people.all(who => net_due(debts, who) == 0) {
    run.report.insert(run.report.size - 1, "Crossed off: {debts.size}")
    run.house.paid.extend(debts)
    run.house.debts = []
  }

  run
}
