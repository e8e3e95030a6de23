#!/bin/sh
# Mends ten years of five chores for five roommates, all still to come, which is far more than an
# apartment would plan. Each of them takes a trip every ten weeks, and Anna is gone for two years.
set -eu

python3 - > large.txt <<'END'
from datetime import date, timedelta
names = ["Anna", "Ben", "Clara", "Deniz", "Emil"]
def day(offset): return date(2027, 1, 4) + timedelta(days=offset)
print("Roommates: " + ", ".join(names + ["Fatima"]))
print(f"Emil moves out {day(2799)}\nFatima moves in {day(2800)}")
print(f"Anna away {day(700)} to {day(1430)}")
for trip in range(260):
    print(f"{names[trip % 5]} away {day(14 * trip)} to {day(14 * trip + trip % 17)}")
print("| Week | Kitchen (3) | Bath (4) | Trash (1) | Floors (2) | Shopping (2) |")
for week in range(520):
    print(f"| {day(7 * week)} | " + " | ".join(names[(week + chore) % 5] for chore in range(5)) + " |")
END

"$PROGRAM" large.txt --today 2027-01-01 > out
grep -q '^Swap:' out
grep -q '^Handed over:' out
cp large.txt once.txt
"$PROGRAM" large.txt --today 2027-01-01 | grep -qx 'Nothing to change.'
cmp once.txt large.txt

# Evens out the mended calendar with a line added to it, and checks that once is enough.
even_out() {
  { cat once.txt; echo "$1"; } > large.txt
  shift
  "$PROGRAM" "$@" large.txt --today 2027-01-01 > out
  "$PROGRAM" "$@" large.txt --today 2027-01-01 | grep -qx 'Nothing to change.'
}

even_out 'Roommates: Greta' --share greta
test "$(grep -c '^Shared:.* -> Greta$' out)" -ge 300
even_out 'Ben owes Clara 9000
Deniz owes Anna 9000
Deniz owes Emil 9000' --pay-back
test "$(grep -c '^Paid back:' out)" -ge 500
