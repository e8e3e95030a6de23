import ./helpers { monday }

fn days(first: Int, last: Int) -> Period { Period { first: monday + first, last: monday + last } }

const week = days(0, 6)

fn away(first: Int, last: Int) -> Roommate { Roommate { absences: [days(first, last)] } }

fn tenant(first: Int, last: Int) -> Roommate { Roommate { tenancies: [days(first, last)] } }

test "one day away is enough to miss a week" {
  expect away(-10, -1).is_home_throughout(week) and away(7, 10).is_home_throughout(week)
  day = each(0..=6)
  expect not away(day, day).is_home_throughout(week)
}

test "a tenancy includes the days of both moves" {
  expect tenant(0, 6).is_home_throughout(week)
  expect not tenant(1, 99).is_home_throughout(week) and not tenant(-10, 5).is_home_throughout(week)
  expect tenant(6, 99).is_tenant_during(week) and tenant(-10, 0).is_tenant_during(week)
  expect not tenant(7, 99).is_tenant_during(week) and not tenant(-10, -1).is_tenant_during(week)
}

test "two tenancies with no gap cover a week together" {
  tenancies: List<Period> = [days(-10, 2), days(3, 99)]
  expect Roommate { tenancies }.is_home_throughout(week)
}
