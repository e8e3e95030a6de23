import ./roommates { Roommate }

const listed: Roommates = Map.of_pairs([("Anna", Roommate {}), ("Ben", Roommate {})])

fn holder_in(text: Str) -> Holder? { parse(text).literal_holder(listed) }

test "a ! pins a cell, unless it's part of a remark" {
  cell = parse(each(" Anna! ", "!Anna", "Anna ! (deal)", "Anna (deal)!"))
  expect cell.is_pinned and cell.content == "Anna"
  expect not parse("Anna (thanks!)").is_pinned
}

test "a ! after a remark pins the cell, whatever follows it" {
  expect parse(each("Anna (deal)! really", "Anna (deal)! (oven)", "Anna (deal :( !")).is_pinned
  expect not parse(each("Anna (deal) (oven!)", "Anna (oven (!) too!)", "Anna (hi! Ben")).is_pinned
}

test "a cell holds a person, an open turn or nothing" {
  expect holder_in(" anna (for Ben) ") == :person("Anna")
  expect holder_in("everyone!") == :person("everyone")
  expect holder_in("open") == :open(none)
  expect holder_in("OPEN, was anna (help)") == :open("Anna")
  expect holder_in(each("", " - ", "(holidays)")) is none
}

test "keeping a note never pins a cell, however its parentheses fall" {
  var texts: List<Text> = ["Ben done"]
  for _ in 0..6 {
    texts = texts.flat_map(text => ["(", ")", "!", "x"].map(mark => "{text}{mark}"))
    for text in texts.filter(text => not parse(text).is_pinned) {
      rewritten = rewrite(text, listed, :person("Anna"), 0)
      expect not parse(rewritten).is_pinned and holder_in(rewritten) == :person("Anna")
    }
  }
}
