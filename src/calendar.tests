import ./roommates { Roommate }

test "a week is past once its seventh day is over" {
  expect not is_past(10, 16) and is_past(10, 17)
}

test "an absence that is over doesn't count against the rest of the week" {
  anna = Roommate { absences: [Period { first: 5, last: 11 }] }
  calendar = Calendar { roommates: Map.of_pairs([("Anna", anna)]), weeks: [10], turns: [] }
  expect not calendar.is_free("Anna", 10, 11)
  expect calendar.is_free("Anna", 10, 12)
  expect not calendar.is_free("Ben", 10, 12)
}
