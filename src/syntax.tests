import ./helpers { monday }

test "a date can be written in either of two ways" {
  expect parse_day(each("2027-02-01", "1.2.2027", "01.02.2027")) == monday + 28
}

test "a date that doesn't exist, or has no full year, is refused" {
  expect parse_day(each("2027-02-29", "31.4.2027", "1.2.27", "1.2.", "+1.2.2027", "")) is none
}

test "points are whole numbers in range" {
  line = Line { number: 1, text: "" }
  expect line.read_points("0") == 0 and line.read_points("1000000") == 1_000_000
  expect line.read_points(each("-1", "1.5", "1000001", "99999999999999999999")) fails Mistake { .. }
}
