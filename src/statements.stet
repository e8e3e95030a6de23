// Reads the lines outside the table, which say who lives here, when they're gone and who owes whom.
import unicode
import ./ledger { Favor }
import ./naming { check_new_name, is_usable_name, read_name }
import ./roommates { Day, Period, Roommate, Roommates, all_time, date_of }
import ./syntax { Line, single_spaced }

// Where the favors are summed up: the index of that line, and how many of them are above it.
pub data BalancePlace { line: Size, favors_above: Size }

// `favor_lines` has the index of each favor's line.
pub data Statements {
  roommates: Roommates,
  favors: List<Favor>,
  favor_lines: List<Size>,
  balance_at: BalancePlace?,
}

type Direction = moves_in | moves_out
data Move { day: Day, direction: Direction, line: Line }

// The lines can be in any order. One that isn't understood is refused, since it may be an absence.
pub fn read(lines: [Line]) -> Statements {
  var roommates = Roommates()
  for line in lines {
    if line.after_label("Roommates") is some(names) { add_roommates(edit roommates, names, line) }
  }

  var moves = Map<Text, List<Move>>(), balance_at: BalancePlace? = none
  var favors = List<Favor>(), favor_lines = List<Size>()
  for line in lines {
    if line.statement().is_empty() or line.after_label("Roommates") is not none { continue }
    if line.after_label("Balance") is some(summary) {
      if balance_at is not none { fail line.mistake("there's already a 'Balance:' line") }
      if not is_only_a_balance(summary) { fail line.mistake(crowded_balance) }
      balance_at = BalancePlace { line: line.number - 1, favors_above: favors.size }
      continue
    }

    words = unicode.words(line.statement())
    verb_at =
      words.find_where(word => word is "away" | "moves" | "owes") else fail not_understood(line)
    name = read_name(line, roommates, words[..verb_at].join(" "))
    match words[verb_at..] {
      ["away", day] => roommates[name].absences.push(read_period(day, day, line))
      ["away", first, "to", last] => roommates[name].absences.push(read_period(first, last, line))
      ["moves", way, day] if way is "in" | "out" => {
        direction: Direction = if way == "in" { :moves_in } else { :moves_out }
        moves.get_or_insert(name, []).push(Move { day: line.read_day(day), direction, line })
      }
      ["owes", _, _, ..] => {
        favors.push(read_favor(name, words[verb_at + 1..], roommates, line))
        favor_lines.push(line.number - 1)
      }
      else => fail not_understood(line)
    }
  }

  for name, own_moves in moves { roommates[name].tenancies = tenancies(name, own_moves) }
  Statements { roommates, favors, favor_lines, balance_at }
}

fn not_understood(line: Line) -> syntax.Mistake {
  line.mistake(
    "expected 'NAME away DATE to DATE', 'NAME moves in DATE', 'NAME moves out DATE', "
      + "'NAME owes NAME POINTS', a row that begins with |, or a remark that begins with #"
  )
}

// Each run overwrites the balance, so anything else on its line would be lost. It may be out of
// date, and name someone who has since been taken off the list.
fn is_only_a_balance(summary: Str) -> Bool {
  if single_spaced(summary) is "" | "all even" { return true }
  summary.split(',').all(item => is_balance_item(unicode.words(item)))
}

fn is_balance_item(words: [Str]) -> Bool {
  (name, points) = match words {
    [_, .., "owes", points] => (words[..words.size - 2], points)
    [_, .., "is", "due", points] => (words[..words.size - 3], points)
    else => return false
  }

  is_usable_name(name.join(" ")) and points.parse_digits(10) is not none
}

const crowded_balance =
  "each run rewrites the balance, so put anything else on a line of its own, or a remark after a #"

fn add_roommates(edit roommates: Roommates, names: Str, line: Line) {
  for typed in names.split(',') {
    name = single_spaced(typed)
    if name.is_empty() { continue }
    check_new_name(line, roommates, name)
    roommates[name] = Roommate {}
  }
}

fn read_period(first_text: Str, last_text: Str, line: Line) -> Period {
  first = line.read_day(first_text)
  last = line.read_day(last_text)
  if last < first { fail line.mistake("this absence ends before it begins") }
  Period { first, last }
}

// `words` are the creditor's name and then the points.
fn read_favor(debtor: Str, words: [Str], roommates: Roommates, line: Line) -> Favor {
  points = line.read_points(words[words.size - 1])
  creditor = read_name(line, roommates, words[..words.size - 1].join(" "))
  if creditor == debtor { fail line.mistake("{debtor} can't owe themselves") }
  Favor { debtor, creditor, points, reason: line.comment() }
}

fn tenancies(name: Str, moves: [Move]) -> List<Period> {
  require not moves.is_empty()
  claim if succeeds { are_tenancies(result, moves) }

  in_order = moves.sorted_by(move => move.day)
  for at in 1..in_order.size {
    // The lines' order means nothing, so this could be a stay of one day or a stay with no break.
    move = in_order[at]
    if in_order[at - 1].day == move.day {
      fail move.line.mistake("{name} moves twice on {date_of(move.day)}")
    }
  }

  pair_up(name, in_order)
}

// Someone whose earliest move is out has lived here from the start.
fn pair_up(name: Str, moves: [Move]) -> List<Period> {
  proved require is_rising(moves)
  claim if succeeds { are_tenancies(result, moves) }

  var periods = List<Period>()
  var since: Int? = if moves[0].direction is :moves_out { all_time.first } else { none }
  for at, move in moves {
    invariant if since is some(first) {
      if at == 0 {
        first == all_time.first
      } else {
        first == moves[at - 1].day and moves[at - 1].direction is :moves_in
      }
    }

    invariant every done in 0..at {
      since == moves[done].day or any period in periods { period.has(moves[done].day) }
    }

    match (move.direction, since) {
      (:moves_in, none) => since = move.day
      (:moves_out, some(first)) => {
        periods.push(Period { first, last: move.day })
        since = none
      }
      (:moves_in, some(_)) =>
        fail move.line.mistake("{name} already lives here on {date_of(move.day)}")
      (:moves_out, none) =>
        fail move.line.mistake("{name} has already moved out by {date_of(move.day)}")
    }
  }

  if since is some(first) { periods.push(Period { first, last: all_time.last }) }
  periods
}

spec fn is_rising(moves: [Move]) -> Bool {
  every later in 0..moves.size {
    every earlier in 0..later { moves[earlier].day < moves[later].day }
  }
}

// Whether each period is a tenancy, and each move begins or ends one of them.
spec fn are_tenancies(periods: [Period], moves: [Move]) -> Bool {
  (every period in periods { is_tenancy(period, moves) }) and every move in moves {
    any period in periods { period.has(move.day) }
  }
}

// Whether a period runs from a move in, or from the start, to the next move out, or else for good.
spec fn is_tenancy(period: Period, moves: [Move]) -> Bool {
  (period.first == all_time.first or has_move(moves, :moves_in, period.first))
    and (period.last == all_time.last or has_move(moves, :moves_out, period.last))
    and every move in moves {
      if period.first <= move.day <= period.last {
        move.day == if move.direction is :moves_in { period.first } else { period.last }
      }
    }
}

spec fn has_move(moves: [Move], direction: Direction, day: Int) -> Bool {
  any move in moves { move.direction == direction and move.day == day }
}
