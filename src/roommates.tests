const week = Period { first: 10, last: 16 }

fn away(first: Int, last: Int) -> Roommate { Roommate { absences: [Period { first, last }] } }

fn tenant(first: Int, last: Int) -> Roommate { Roommate { tenancies: [Period { first, last }] } }

test "one day away is enough to miss a week" {
  expect away(0, 9).is_home_throughout(week) and away(17, 20).is_home_throughout(week)
  day = each(10..=16)
  expect not away(day, day).is_home_throughout(week)
}

test "a tenancy includes the days of both moves" {
  expect tenant(10, 16).is_home_throughout(week)
  expect not tenant(11, 99).is_home_throughout(week) and not tenant(0, 15).is_home_throughout(week)
  expect tenant(16, 99).is_tenant_during(week) and tenant(0, 10).is_tenant_during(week)
  expect not tenant(17, 99).is_tenant_during(week) and not tenant(0, 9).is_tenant_during(week)
}

test "two tenancies with no gap cover a week together" {
  tenancies: List<Period> = [Period { first: 0, last: 12 }, Period { first: 13, last: 99 }]
  expect Roommate { tenancies }.is_home_throughout(week)
}
