// Writes households out in all the ways that people may type them. The household says what's right,
// so these tests notice what the program would misread both before and after mending.
import random { Rng }
import unicode
import ./calendar { Holder }
import ./helpers { date, monday, one_of }
import ./household { Cell, Household, cell_count, chores, first_day, names }
import ./model
import ./revision { Request, revise }
import ./roommates { Period }
import ./sheet

fn gap(edit rng: Rng) -> Text { one_of(edit rng, [" ", " ", "  ", "\t", "\u{a0}"]) }

fn margin(edit rng: Rng) -> Text {
  if rng.chance(0.3) { "" } else { gap(edit rng) }
}

fn typed_name(edit rng: Rng, who: Int) -> Text { respelled(edit rng, names[who]) }

fn respelled(edit rng: Rng, listed: Str) -> Text {
  name = listed.replace(" ", gap(edit rng))
  one_of(edit rng, [name, unicode.upper(name), unicode.lower(name), name.replace("ö", "o\u{308}")])
}

fn typed_date(edit rng: Rng, offset: Int) -> Text {
  day = date(offset)
  one_of(edit rng, [
    "{day}",
    "{day.day}.{day.month}.{day.year}",
    "{day.day.zero_pad(2)}.{day.month.zero_pad(2)}.{day.year}",
  ])
}

// A smiley leaves a parenthesis with no partner.
const remarks: List<Text> = [
  "(for Ben)", "(thanks!)", "(oven (!) too)", "(#2: away)", "(a) (b!)",
  "(sorry :( )", "(oh no! :-(( )", "(thanks! :) )", "(a)(b ;( )", "(thanks! :)",
]

const remarks_with_notes: List<Text> = ["(a) or (b!)", "(a) or (b ;( )", "(oven :) done"]

fn typed_cell(
  edit rng: Rng,
  content: Str,
  is_pinned: Bool,
  has_remark: Bool,
  may_have_note: Bool = true,
) -> Text {
  choices = if may_have_note { remarks + remarks_with_notes } else { remarks }
  remark = if has_remark { margin(edit rng) + one_of(edit rng, choices) } else { "" }
  var forms: List<Text> = ["{content}{remark}"]
  if is_pinned {
    forms = [
      "{content}!{remark}",
      "!{content}{remark}",
      "{content} !!{remark}",
      "{content}{remark}!",
    ]
    if has_remark {
      forms.append(["{content}{remark}! (really)", "{content}{remark} ! really"])
    }
  }

  margin(edit rng) + one_of(edit rng, forms) + margin(edit rng)
}

// What may follow the name in a cell that's pinned, or whose week has begun.
const ticks: List<Text> = ["✓", " ✓", "✔\u{fe0f}", " done ✅"]

const plain_notes: List<Text> = [
  " done", ", did it twice", " + Clara", " - 3rd go", "/anna", ".", " :(",
]

const notes: List<Text> = ["", ""] + ticks + plain_notes

fn typed_holder(edit rng: Rng, cell: Cell, is_fixed: Bool, is_ticked: Bool) -> Text {
  open = one_of(edit rng, ["OPEN", "open"])
  who = cell.owner else return if cell.is_open { open } else { one_of(edit rng, ["-", ""]) }
  name = typed_name(edit rng, who)
  if cell.is_open { return "{open},{margin(edit rng)}was {name}" }
  if not is_fixed {
    if cell.note.is_empty() { return name }
    return name + one_of(edit rng, plain_notes)
  }

  pin = if cell.is_pinned and rng.chance(0.3) { "!" } else { "" }
  name + pin + one_of(edit rng, if is_ticked { ticks } else { notes })
}

// Each of these names whoever stands in place of the *.
const mentions: List<Text> = [
  "*",
  "*!",
  "* away! # (no",
  "*'s swap",
  "(for *)",
  "ex-*-fan",
  "✔\u{fe0f}*✓",
  "*s, or rather *",
]

// These only have names inside other words, or in part.
const near_misses: List<Text> = ["", "", "Benno visits", "Hanna", "2ben", "Claraß", "Jörg", "Peter"]

fn typed_remarks(edit rng: Rng, named: [Text]) -> Text {
  var items = named.map(name => one_of(edit rng, mentions).replace("*", respelled(edit rng, name)))
  items.push(one_of(edit rng, near_misses))
  rng.shuffle(edit items)
  margin(edit rng) + items.join(", ") + margin(edit rng)
}

fn typed_row(edit rng: Rng, house: Household, week: Int) -> Text {
  day = typed_date(edit rng, 7 * week)
  var cells: List<Text> = [typed_cell(edit rng, day, house.pinned_weeks[week], rng.chance(0.2))]
  for at in 3 * week..3 * week + 3 {
    cell = house.cells[at]
    is_fixed = house.is_past(at) or house.is_pinned(at)
    holder = typed_holder(edit rng, cell, is_fixed, house.is_ticked(at))
    may_have_note = is_fixed or not cell.note.is_empty()
    cells.push(typed_cell(edit rng, holder, cell.is_pinned, cell.has_remark, may_have_note))
  }

  cells.push(typed_remarks(edit rng, house.named[week].map(who => copy names[who])))
  closing = if cells[cells.size - 1].is_blank() or rng.chance(0.7) { "|" } else { "" }
  "{margin(edit rng)}|{cells.join("|")}{closing}"
}

fn typed_statement(edit rng: Rng, who: Int, words: [Text]) -> Text {
  comment = one_of(edit rng, ["", " ", "# Ben away 11.1.2027", "  # Anna moves out | soon!"])
  "{margin(edit rng)}{typed_name(edit rng, who)} {words.join(gap(edit rng))}{comment}"
}

// The favors keep their order, since the balance line follows it.
fn typed(edit rng: Rng, house: Household, favors_above_balance: Int = 0) -> Text {
  var lines: List<Text> = ["", "# Clara away 4.1.2027 to 4.1.2028", "|---|:-:|"]
  lines.push("roommates:{names.join(" , ")}, # so far")
  for trip in house.trips {
    var words: List<Text> = ["away", typed_date(edit rng, trip.first)]
    if trip.last != trip.first { words.append(["to", typed_date(edit rng, trip.last)]) }
    lines.push(typed_statement(edit rng, trip.who, words))
  }

  for move in house.moves {
    way = if move.is_in { "in" } else { "out" }
    lines.push(typed_statement(edit rng, move.who, ["moves", way, typed_date(edit rng, move.day)]))
  }

  for week in 0..house.pinned_weeks.size { lines.push(typed_row(edit rng, house, week)) }
  rng.shuffle(edit lines)
  var heading = "| week |"
  for at, chore in chores {
    heading.add("{chore}{margin(edit rng)}({house.efforts[at]})|")
  }

  lines.insert(lines.find_where(line => line.contains("|")) else 0, "{heading} remarks")
  var favors = house.debts.map(debt => debt.line())
  favors.insert(favors_above_balance, "{margin(edit rng)}balance: all even # so far")
  lines.append(favors)
  newline = one_of(edit rng, ["\n", "\r\n"])
  one_of(edit rng, ["", "\u{feff}"]) + lines.join(newline) + one_of(edit rng, ["", newline])
}

fn holder_of(cell: Cell) -> Holder {
  who = cell.owner else return :open(none)
  if cell.is_open { :open(names[who]) } else { :person(names[who]) }
}

fn check_reading(text: Str, house: Household) {
  found = sheet.read(text, monday + house.today).calendar
  for who, name in names {
    roommate = found.roommates[name]
    for day in -7..household.day_count + 7 {
      period = Period { first: monday + day, last: monday + day }
      expect roommate.is_tenant_during(period) == house.lives_here(who, day)
      expect roommate.is_home_throughout(period) == house.is_home(who, day)
    }
  }

  var expected = List<calendar.Turn>()
  for at in 0..cell_count {
    cell = house.cells[at]
    if not cell.is_turn() { continue }
    may_keep_note = not (cell.note.is_empty() or house.is_past(at) or house.is_pinned(at))
    expected.push(calendar.Turn {
      week: monday + first_day(at),
      chore: chores[at % 3],
      effort: house.effort(at),
      holder: holder_of(cell),
      is_pinned: house.is_pinned(at),
      has_remark_or_note: cell.has_remark or may_keep_note or not cell.kept_note.is_empty(),
      named_in_row: house.named[at / 3].map(who => copy names[who]),
    })
  }

  expect found.turns == expected
}

test "pins, trips and moving dates are read right, however they're typed" (seed: u64) {
  var rng = random.new(seed)
  house = household.draw(edit rng)
  check_reading(typed(edit rng, house), house)
}

test "how a file is typed makes no difference to how it's mended" (seed: u64) {
  var rng = random.new(seed)
  house = Household { ..household.draw(edit rng), balance_line: "Balance:" }
  above = rng.between(0, house.debts.size)
  revised = revise(typed(edit rng, house, above), monday + house.today)
  expected = model.mend(house)
  debts = house.debts[..above] + expected.house.debts[house.debts.size..] + house.debts[above..]
  expect revised.report == expected.report[..expected.report.size - 1] + [model.balance_line(debts)]
  check_reading(revised.text, expected.house)
  expect not revise(revised.text, monday + house.today).is_changed
}

test "how a file is typed makes no difference to how it's evened out" (seed: u64) {
  var rng = random.new(seed)
  var house = Household { ..household.draw(edit rng), balance_line: "Balance:" }
  house.debts.truncate(rng.below(3))
  who = rng.below(names.size)
  request: Request = if rng.chance(0.5) { :pay_back } else { :share(typed_name(edit rng, who)) }
  expected = if request is :pay_back { model.pay_back(house) } else { model.share(house, who) }
  revised = revise(typed(edit rng, house, house.debts.size), monday + house.today, request)
  expect revised.report == expected.report
  check_reading(revised.text, expected.house)
  expect not revise(revised.text, monday + house.today, request).is_changed
}

// Several of these begin with another.
const similar_names: List<Text> = ["Mei", "Mei Lin", "Mei-Lin", "Meike", "Jo", "Jörg", "Jörg Peter"]

// Each of these makes a different word of a name. The last three are an accent that's typed apart,
// a vowel sign and an Arabic digit.
const word_endings: List<Text> = ["x", "É", "2", "\u{301}", "\u{93e}", "\u{663}"]

fn listing(edit rng: Rng) -> Text {
  var listed = copy similar_names
  rng.shuffle(edit listed)
  "Roommates: {listed.join(", ")}\n"
}

fn fixed_holder(edit rng: Rng, content: Str) -> Holder {
  row = one_of(edit rng, [
    "| 4.1.2027 | {content} |",
    "| 11.1.2027! | {content} |",
    "| 11.1.2027 | {typed_cell(edit rng, content, true, rng.chance(0.3))} |",
  ])
  sheet.read("{listing(edit rng)}| Week | Bath (4) |\n{row}", monday + 7).calendar.turns[0].holder
}

test "a past or pinned turn counts for the whole name that it begins with" (seed: u64) {
  var rng = random.new(seed)
  for name in similar_names {
    content = respelled(edit rng, name) + one_of(edit rng, notes)
    expect fixed_holder(edit rng, content) == :person(name)
  }
}

test "a past or pinned turn that only resembles a name is nobody's" (seed: u64) {
  var rng = random.new(seed)
  for ending in word_endings + ["-Luca", "\u{2011}Luca", "'s mum", "’s mum"] {
    name = respelled(edit rng, one_of(edit rng, ["Mei", "Mei-Lin", "Jo", "Jörg"]))
    for content in [name + ending, "not {name}"] {
      expect fixed_holder(edit rng, content) == :person(content)
    }
  }
}

test "this week's turn is mended just when its whole name is away, and it has no tick" (seed: u64) {
  var rng = random.new(seed)
  name = one_of(edit rng, similar_names)
  for away in similar_names {
    note = one_of(edit rng, notes)
    content = respelled(edit rng, name) + note
    row = "| 4.1.2027 |{typed_cell(edit rng, content, false, rng.chance(0.3))}|"
    text = "{listing(edit rng)}{away} away 10.1.2027\n| Week | Bath (4) |\n{row}"
    expect revise(text, monday + rng.below(7)).is_changed == (away == name and not ticks.has(note))
  }
}

test "a remark names someone just when no letter or digit touches their name" (seed: u64) {
  var rng = random.new(seed)
  top = "{listing(edit rng)}| Week | Bath (4) | Remarks |\n| 11.1.2027 |"
  for name in similar_names {
    spelled = respelled(edit rng, name)
    mention = one_of(edit rng, mentions).replace("*", spelled)
    expect sheet.read("{top} {name} |{mention}|", monday).calendar.turns[0].is_agreed()
    touching = one_of(edit rng, word_endings)
    near_miss = "{spelled}{touching}, a{touching}{spelled}"
    expect not sheet.read("{top} {name} |{near_miss}|", monday).calendar.turns[0].is_agreed()
  }
}
