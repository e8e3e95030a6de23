import ./helpers { date, monday }
import ./sheet

// Each week has one chore, which is pinned and open.
fn with_weeks(statements: Str, efforts: [Int]) -> Calendar {
  var text = "{statements}\n"
  for at, effort in efforts {
    text.add("| Week | Bath ({effort}) |\n| {date(7 * at)} | OPEN! |\n")
  }

  sheet.read(text, monday).calendar
}

test "shares are added before they're rounded" {
  calendar = with_weeks("Roommates: Anna, Ben, Clara", [2, 2, 2])
  expect total(calendar, []) == 0
  expect total(calendar, calendar.weeks[..2]) == 1
  expect total(calendar, calendar.weeks) == 2
}

test "a week is divided among those who live here on all its days, away or not" {
  (dates, share) = each(
    ("Ben away 4.1.2027 to 10.1.2027", 3),
    ("Ben moves in 4.1.2027\nBen moves out 10.1.2027", 3),
    ("Ben moves out 6.1.2027\nBen moves in 7.1.2027", 3),
    ("Ben moves out 6.1.2027\nBen moves in 8.1.2027", 6),
    ("Ben moves in 5.1.2027", 6),
    ("Ben moves out 9.1.2027", 6),
  )
  expect total(with_weeks("Roommates: Anna, Ben\n{dates}", [6]), [monday]) == share
}

// With n roommates there are n weeks of one point, for each n up to 45.
test "a share is exact even if no Int is a common denominator" {
  var statements = "", efforts = List<Int>()
  for count in 1..=45 {
    statements.add("Roommates: No{count}\nNo{count} moves in {date(7 * efforts.size)}\n")
    efforts.grow_by(count, 1)
  }

  calendar = with_weeks(statements, efforts)
  var share = Share.zero()
  for week in calendar.weeks { share.add_week(calendar, week) }
  expect share.is_above(44) and not share.is_above(45)
  expect total(calendar, calendar.weeks) == 45
}
