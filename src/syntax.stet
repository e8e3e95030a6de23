// What all the kinds of line in the file have in common: dates, points and mistakes.
import time
import unicode
import ./calendar { Points, max_points }
import ./roommates { Day }

// Something in the file that its readers have to put right. Lines are counted from 1.
pub data Mistake { line_number: Int, message: Text }

pub data Line { number: Int, text: Str }

pub fn Line.mistake(self, message: Str) -> Mistake { Mistake { line_number: @number, message } }

// Returns what the line says before its comment.
pub fn Line.statement(self) -> Str { unicode.trim(@text.cut('#').0) }

pub fn Line.comment(self) -> Str { unicode.trim(@text.cut('#').1 else "") }

// Returns what follows a label such as "Roommates:", if the line begins with it.
pub fn Line.after_label(self, label: Str) -> Str? {
  (start, rest) = @statement().cut(':')
  if unicode.trim(start).equals_no_case_ascii(label) { rest } else { none }
}

// Reads 2027-01-31, or 31.1.2027 as it's written in Germany.
pub fn parse_day(text: Str) -> Day? {
  date = try match text.split('.').list() {
    [day, month, year] if year.size == 4 => {
      time.Date.of(try parse_number(year), try parse_number(month), try parse_number(day))
    }
    else => time.Date.parse(text)
  }

  date.day_number()
}

fn parse_number(digits: Str) -> Int? { Int.of(try digits.parse_digits(10)) }

pub fn Line.read_day(self, text: Str) -> Day {
  parse_day(text) else fail @mistake("'{text}' isn't a date like 2027-01-31 or 31.1.2027")
}

pub fn Line.read_points(self, text: Str) -> Points {
  if parse_number(text) is some(number) and Points.of(number) is some(points) { return points }
  fail @mistake("'{text}' isn't a whole number of points from 0 to {max_points}")
}

pub fn single_spaced(text: Str) -> Text { unicode.words(text).join(" ") }
