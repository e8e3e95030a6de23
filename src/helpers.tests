// What the tests share. None of the program's reading or rules is here, so the models can use it.
import random { Rng }
import time
import ./syntax { Mistake }

// Tests count their days from Monday, 4 January 2027. So the 6th is `monday + 2`, or `date(2)`.
pub const monday = 20_822

pub fn date(offset: Int) -> time.Date { time.Date.from_day_number(monday + offset) }

pub fn one_of<T: Copy>(edit rng: Rng, choices: [T]) -> T { choices[rng.below(choices.size)] }

// Writes a file for Anna, Ben and Clara, with a row for each week from `monday` on. `rows` has each
// week's cells, and a slash between weeks, as in "Anna | Ben / Clara | -".
pub fn weekly_calendar(statements: Str, chores: Str, rows: Str) -> Text {
  var text = "Roommates: Anna, Ben, Clara\n{statements}\n| Week | {chores} |\n"
  for at, row in rows.split('/').list() { text.add("| {date(7 * at)} | {row} |\n") }
  text
}

// Returns the line number and the message with which `reader` refuses a text.
pub fn mistake_in<T>(reader: fn(Str) -> T fails Mistake, text: Str) -> Text {
  _ = reader(text) catch mistake { return "{mistake.line_number}: {mistake.message}" }
  "no mistake"
}
