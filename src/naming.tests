import ./roommates { Roommate }

test "an accent or a Hangul filler makes no name, but does change one that it touches" {
  sign = each("\u{301}", "\u{3164}")
  roommates: Roommates = Map.of_pairs([("Ben", Roommate {})])
  expect check_new_name(Line { number: 1, text: "" }, roommates, sign) fails Mistake {
    line_number: 1,
    message: needs_letter(sign),
  }

  expect leading_name(roommates, "Ben{sign}") is none
  expect names_in(roommates, "ask Ben{sign}").is_empty()
}
