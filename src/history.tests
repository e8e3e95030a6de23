// Runs the program on households that have been in use for a while, and compares its whole file and
// its whole report with the model's.
import random
import ./household { Household, monday }
import ./model
import ./revision { revise }

fn check_run(house: Household) -> model.Run {
  text = house.written()
  revised = revise(text, monday + house.today)
  expected = model.mend(house)
  expect revised.report == expected.report
  expect revised.text == expected.house.written()
  expect revised.is_changed == (expected.house != house)
  expect revised.has_open_turns == expected.report.any(line => line.starts_with("Open:"))
  expected
}

test "a run agrees with the model" (seed: u64) {
  var rng = random.new(seed)
  _ = check_run(household.draw(edit rng))
}

// Agreeing would mean little if the households seldom had anything to mend.
test "the drawn households call for every kind of mend" {
  var report = List<Text>()
  for seed in 0..200 {
    var rng = random.new(u64(seed))
    report.append(check_run(household.draw(edit rng)).report)
  }

  kinds = ["Given back", "Swap", "Chain", "Handed over", "Open", "Pinned", "Favor"]
  expect kinds.filter(kind => report.count(line => line.starts_with(kind)) < 10).is_empty()
}
