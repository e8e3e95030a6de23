import ./helpers { monday }
import ./sheet

// Mends a calendar on 6 January 2027, and returns the favors that this adds.
fn favors_for(rows: [Str], statements: Str) -> List<Text> {
  heading = "| Week | Bath (4) | Kitchen (3) | Trash (1) |"
  today = monday + 2
  found =
    sheet.read("Roommates: Anna, Ben, Clara\n{statements}\n{heading}\n{rows.join("\n")}", today)
  plan = mending.mend(found.calendar, today)
  incurred(found.calendar, plan, found.favors).map(favor => favor.line())
}

const only_anna = ["| 11.1.2027 | - | Anna | - |"]

test "a turn that's handed over is owed in full" {
  expect favors_for(only_anna, "Anna away 11.1.2027")
    == ["Anna owes Ben 3  # Kitchen, week of 2027-01-11"]
}

test "an even swap leaves nothing owed, and an uneven one the difference" {
  away = "Anna away 11.1.2027"
  expect favors_for([only_anna[0], "| 18.1.2027 | - | Ben | - |"], away).is_empty()
  expect favors_for([only_anna[0], "| 18.1.2027 | - | - | Ben |"], away)
    == ["Anna owes Ben 2  # Kitchen, week of 2027-01-11"]
  expect favors_for([only_anna[0], "| 18.1.2027 | Ben | - | - |"], away)
    == ["Ben owes Anna 1  # Bath, week of 2027-01-18"]
}

test "a chain's favors cover what each person gained or lost" {
  rows = [only_anna[0], "| 18.1.2027 | Ben | - | - |", "| 25.1.2027 | - | - | Clara |"]
  expect favors_for(rows, "Anna away 11.1.2027 to 18.1.2027\nClara away 11.1.2027") == [
    "Anna owes Ben 2  # Kitchen, week of 2027-01-11",
    "Ben owes Clara 3  # Bath, week of 2027-01-18",
  ]
}

test "nobody owes for a week in which they don't live here" {
  expect favors_for(only_anna, each("Anna moves out 10.1.2027", "Anna moves in 18.1.2027"))
    .is_empty()
}

test "an open turn is only owed for when someone other than its owner takes it" {
  everyone_away = "Anna away 11.1.2027\nBen away 11.1.2027\nClara away 11.1.2027"
  expect favors_for(only_anna, everyone_away).is_empty()
  rows = ["| 11.1.2027 | OPEN | OPEN, was Anna | - |"]
  expect favors_for(rows, "").is_empty()
  expect favors_for(rows, "Anna away 11.1.2027")
    == ["Anna owes Clara 3  # Kitchen, week of 2027-01-11"]
}

test "a leaver isn't left with credit for a turn that they won't do" {
  leaves = "Anna moves out 10.1.2027\nClara owes Anna 3  # Kitchen, week of"
  expect favors_for(only_anna, "{leaves} 2027-01-11")
    == ["Anna owes Ben 3  # Kitchen, week of 2027-01-11"]
  expect favors_for(only_anna, "{leaves} 2027-01-04").is_empty()
}
