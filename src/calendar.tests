import ./helpers { monday }
import ./roommates { Roommate }

test "a week is past once its seventh day is over" {
  expect not is_past(monday, monday + 6) and is_past(monday, monday + 7)
}

test "an absence that is over doesn't count against the rest of the week" {
  anna = Roommate { absences: [Period { first: monday - 5, last: monday + 1 }] }
  calendar = Calendar { roommates: Map.of_pairs([("Anna", anna)]), weeks: [monday], turns: [] }
  expect not calendar.is_free("Anna", monday, monday + 1)
  expect calendar.is_free("Anna", monday, monday + 2)
  expect not calendar.is_free("Ben", monday, monday + 2)
}
