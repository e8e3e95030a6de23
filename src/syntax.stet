// What all the kinds of line in the file have in common: dates, points, names and mistakes.
import time
import unicode
import ./calendar { Points, max_points }
import ./roommates { Day, Roommates }

// Something in the file that its readers have to put right. Lines are counted from 1.
pub data Mistake { line_number: Int, message: Text }

pub data Line { number: Int, text: Str }

pub fn Line.mistake(self, message: Str) -> Mistake { Mistake { line_number: @number, message } }

// Returns what the line says before its comment.
pub fn Line.statement(self) -> Str { unicode.trim(@text.cut('#').0) }

pub fn Line.comment(self) -> Str { unicode.trim(@text.cut('#').1 else "") }

// Returns what follows a label such as "Roommates:", if the line begins with it.
pub fn Line.after_label(self, label: Str) -> Str? {
  (start, rest) = @statement().cut(':')
  if unicode.trim(start).equals_no_case_ascii(label) { rest } else { none }
}

// Reads 2027-01-31, or 31.1.2027 as it's written in Germany.
pub fn parse_day(text: Str) -> Day? {
  date = try match text.split('.').list() {
    [day, month, year] if year.size == 4 => {
      time.Date.of(try parse_number(year), try parse_number(month), try parse_number(day))
    }
    else => time.Date.parse(text)
  }

  date.day_number()
}

fn parse_number(digits: Str) -> Int? { Int.of(try digits.parse_digits(10)) }

pub fn Line.read_day(self, text: Str) -> Day {
  parse_day(text) else fail @mistake("'{text}' isn't a date like 2027-01-31 or 31.1.2027")
}

pub fn Line.read_points(self, text: Str) -> Points {
  if parse_number(text) is some(number) and Points.of(number) is some(points) { return points }
  fail @mistake("'{text}' isn't a whole number of points from 0 to {max_points}")
}

pub fn single_spaced(text: Str) -> Text { unicode.words(text).join(" ") }

fn key_of(typed: Str) -> Text { unicode.name_key(single_spaced(typed)) }

// Returns a roommate's name as it's listed, however it was capitalized or spaced here.
pub fn listed_name(roommates: Roommates, typed: Str) -> Text? {
  key = key_of(typed)
  for name, _ in roommates {
    if unicode.name_key(name) == key { return name }
  }

  none
}

// Returns the longest listed name that the text begins with, as in `Ben ✓` but not in `Ben's mum`.
pub fn leading_name(roommates: Roommates, typed: Str) -> Text? {
  key = key_of(typed)
  fitting = roommates.keys().filter(name => {
    rest = key.strip_prefix(unicode.name_key(name)) else return false
    not (rest.chars.first() is some(next) and (is_in_word(next) or joins_words(next)))
  })

  fitting.max_by(name => unicode.name_key(name).size)
}

// Returns the roommates whom a remark names, as in `ben's swap` but not in `Benno visits`.
pub fn names_in(roommates: Roommates, remark: Str) -> List<Text> {
  key = key_of(remark)
  roommates.keys().filter(name => has_word(key, unicode.name_key(name)))
}

fn has_word(text: Str, word: Str) -> Bool {
  var previous: Char = ' '
  for (at, c) in unicode.char_indices(text) {
    if text[at..].strip_prefix(word) is some(rest) and not is_in_word(previous) {
      if not (rest.chars.first() is some(next) and is_in_word(next)) { return true }
    }

    previous = c
  }

  false
}

// An accent or a vowel sign is part of its letter. The invisible mark that ends an emoji isn't.
fn is_in_word(c: Char) -> Bool {
  is_mark = unicode.category(c) is :nonspacing_mark | :spacing_mark
  unicode.is_letter(c) or unicode.is_digit(c) or (is_mark and not unicode.is_default_ignorable(c))
}

// Hyphens and apostrophes, as they're typed and as they're typeset.
fn joins_words(c: Char) -> Bool { c is '-' | '\u{2010}' | '\u{2011}' | '\'' | '’' }

pub fn Line.unknown_name(self, typed: Str) -> Mistake {
  @mistake("'{typed}' isn't listed after 'Roommates:'")
}

pub fn Line.read_name(self, roommates: Roommates, typed: Str) -> Text {
  listed_name(roommates, typed) else fail @unknown_name(typed)
}
