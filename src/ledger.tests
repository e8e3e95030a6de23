fn owes(debtor: Str, creditor: Str, points: Points) -> Favor { Favor { debtor, creditor, points } }

test "the balance nets each person's favors" {
  favors = [owes("Anna", "Ben", 3), owes("Ben", "Clara", 3), owes("Emil", "Anna", 1)]
  expect balance_line(favors) == "Balance: Anna owes 2, Emil owes 1, Clara is due 3"
}

test "favors that cancel leave everyone even" {
  expect balance_line([owes("Anna", "Ben", 3), owes("Ben", "Anna", 3)]) == "Balance: all even"
  expect balance_line([]) == "Balance: all even"
}
