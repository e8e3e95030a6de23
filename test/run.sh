#!/bin/sh
# Tries the built program, $PROGRAM, on what only a real machine shows. It runs in an empty folder.
set -eu

# Without --today, the clock decides what's past. The file is reached through a link, and is private.
cat > real.txt <<'END'
Roommates: Anna, Ben
Anna away 2000-01-01 to 9000-12-31
| Week       | Bath (4) |
| 2001-01-01 | Anna     |
| 9000-01-06 | Anna     |
END
cat > expected <<'END'
Roommates: Anna, Ben
Anna away 2000-01-01 to 9000-12-31
| Week       | Bath (4) |
| 2001-01-01 | Anna     |
| 9000-01-06 | Ben      |

# Favors, in effort points. Delete a line once it's been paid back, unless that was by --pay-back.
Anna owes Ben 4  # Bath, week of 9000-01-06
Balance: Anna owes 4, Ben is due 4
END
chmod 600 real.txt
ln -s real.txt link.txt
"$PROGRAM" link.txt > out
diff expected real.txt
test -L link.txt
ls -l real.txt | grep -q '^-rw-------'

# Today is the local date. It's always a later date at UTC+14 than at UTC-13, so a week that has
# just ended in the east is still running in the west.
week=$(python3 -c 'from datetime import *
print(datetime.now(timezone(timedelta(hours=14))).date() - timedelta(days=7))')
printf 'Roommates: Anna, Ben\nAnna moves out 2000-01-01\n| Week | Bath (4) |\n| %s | Anna |\n' \
  "$week" > zones.txt
TZ=EAST-14 "$PROGRAM" zones.txt | grep -qx 'Nothing to change.'
TZ=WEST+13 "$PROGRAM" zones.txt | grep -qx 'Saved.'
