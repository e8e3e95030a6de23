import ./helpers { monday }
import ./revision { Revision, revise }

const top = "Roommates: Anna, Ben, Clara\n| Week | Kitchen (3) |\n"

fn paid_back(lines: Str) -> Revision { revise(top + lines, monday, :pay_back) }

test "of two who owe, the one listed first takes the turn" {
  done = paid_back("| 11.1.2027 | Clara |\nBen owes Clara 9\nAnna owes Clara 3\n")
  expect done.report[0] == "Paid back: Kitchen, week of 2027-01-11: Clara -> Anna"
}

test "a turn isn't taken if it's worth more than is owed, or than is due" {
  debts = each("Anna owes Clara 2\nBen owes Clara 2", "Anna owes Clara 2\nAnna owes Ben 2")
  expect paid_back("| 11.1.2027 | Clara |\n{debts}").text.contains("| Clara |")
}

test "a file with no favors is left alone" {
  done = paid_back("| 11.1.2027 | Clara |\n")
  expect not done.is_changed and done.report.is_empty()
}

test "favors that cancel out are crossed off though no turn moves, but only on request" {
  debts = "Anna owes Ben 2\nBen owes Anna 2\nBen owes Clara 0"
  done = paid_back(debts)
  expect done.report == ["Crossed off: 3", "Balance: all even"]
  expect done.text == "{top}# paid: {debts.replace("\n", "\n# paid: ")}\nBalance: all even\n"
  expect revise(top + debts, monday, each(:only_mend, :share("Anna"))).text
    == "{top}{debts}\nBalance: all even\n"
}

test "a turn that's swapped away and then paid back keeps its cell as it was typed" {
  done =
    paid_back("| 11.1.2027 | Anna |\n| 18.1.2027 |ben  |\nAnna away 11.1.2027\nBen owes Anna 3\n")
  expect done.report[2..4] == [
    "  Kitchen, week of 2027-01-18: Ben -> Anna",
    "Paid back: Kitchen, week of 2027-01-18: Anna -> Ben",
  ]
  expect done.text.contains("| 18.1.2027 |ben  |\n")
}

test "a debt comes back if its payer moves out before the turn, while its line stands" {
  done = paid_back("| 11.1.2027 | Ben |\nAnna owes Ben 4\n")
  expect done.report.last() == "Balance: Anna owes 1, Ben is due 1"
  expect revise("{done.text}Anna moves out 10.1.2027\n", monday).report.last()
    == "Balance: Anna owes 4, Ben is due 4"
}
