// The rules for roommates' names: which can be listed, and how they're recognized in other text.
import unicode
import ./roommates { Roommates }
import ./syntax { Line, Mistake, single_spaced }

// Fails unless this name can be added to the list.
pub fn check_new_name(line: Line, roommates: Roommates, name: Str) {
  if not name.chars.any(is_letter_or_digit) { fail line.mistake(needs_letter(name)) }
  if not is_usable_name(name) { fail line.mistake("'{name}' can't be used as a name") }
  if listed_name(roommates, name) is not none { fail line.mistake("'{name}' is listed twice") }
}

fn needs_letter(name: Str) -> Text {
  "a name needs at least one letter or digit, and '{name}' has none (it may be invisible)"
}

// A name with one of these in it would read as something else in a cell or a statement.
const reserved_words: List<Text> = ["away", "moves", "owes", "open", "-"]
const reserved_characters = ascii_set("|!():")

pub fn is_usable_name(name: Str) -> Bool {
  name.find_in(reserved_characters) is none
    and not name.contains("\u{feff}")  // At the start of a line, this could be a byte-order mark.
    and not unicode.words(name).any(word => reserved_words.has(unicode.name_key(word)))
}

fn key_of(typed: Str) -> Text { unicode.name_key(single_spaced(typed)) }

// Returns a roommate's name as it's listed, however it was capitalized or spaced here.
pub fn listed_name(roommates: Roommates, typed: Str) -> Text? {
  if roommates.has(typed) { return typed }  // Most names are typed so, and keys are slow to make.
  key = key_of(typed)
  for name, _ in roommates {
    if unicode.name_key(name) == key { return name }
  }

  none
}

pub fn read_name(line: Line, roommates: Roommates, typed: Str) -> Text {
  listed_name(roommates, typed) else fail unknown_name(line, typed)
}

pub fn unknown_name(line: Line, typed: Str) -> Mistake {
  line.mistake("'{typed}' isn't listed after 'Roommates:'")
}

// Returns the longest listed name that the text begins with, as in `Ben ✓` but not in `Ben's mum`.
pub fn leading_name(roommates: Roommates, typed: Str) -> Text? {
  key = key_of(typed)
  fitting = roommates.keys().filter(name => {
    rest = key.strip_prefix(unicode.name_key(name)) else return false
    not (rest.chars.first() is some(next) and (is_in_word(next) or joins_words(next)))
  })

  fitting.max_by(name => unicode.name_key(name).size)
}

// Returns the roommates whom a remark names, as in `ben's swap` but not in `Benno visits`.
pub fn names_in(roommates: Roommates, remark: Str) -> List<Text> {
  key = key_of(remark)
  roommates.keys().filter(name => has_word(key, unicode.name_key(name)))
}

fn has_word(text: Str, word: Str) -> Bool {
  var previous: Char = ' '
  for (at, c) in unicode.char_indices(text) {
    if text[at..].strip_prefix(word) is some(rest) and not is_in_word(previous) {
      if not (rest.chars.first() is some(next) and is_in_word(next)) { return true }
    }

    previous = c
  }

  false
}

// Whether this character is enough to make a name, which has to show in its cell. So an accent by
// itself isn't, and nor is a Hangul filler, which Unicode calls a letter though it can't be seen.
fn is_letter_or_digit(c: Char) -> Bool {
  (unicode.is_letter(c) or unicode.is_digit(c)) and not unicode.is_default_ignorable(c)
}

// Whether this character makes a different word of a name that it touches. That takes less than
// `is_letter_or_digit`: any letter does, seen or not, and so does an accent or a vowel sign. The
// invisible mark that ends an emoji doesn't.
fn is_in_word(c: Char) -> Bool {
  is_mark = unicode.category(c) is :nonspacing_mark | :spacing_mark
  unicode.is_letter(c) or unicode.is_digit(c) or (is_mark and not unicode.is_default_ignorable(c))
}

// Hyphens and apostrophes, as they're typed and as they're typeset.
fn joins_words(c: Char) -> Bool { c is '-' | '\u{2010}' | '\u{2011}' | '\'' | '’' }
