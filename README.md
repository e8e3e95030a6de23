# Chore Calendar Mender

Patches a shared apartment's hand-edited chore calendar for absences and new roommates. Add a trip
or a moving date to the file and run the command. For each turn that no longer works, it tries a
direct swap, then a chain of three turns, and then hands the turn to whoever has done the least.
It changes just those cells, and notes any favors underneath.

## Running it
Build it with `stet build`, and try it on a copy of [example.txt](example.txt):

    $ cp tmp/main tmp/mend-chores && cp example.txt tmp/chores.txt
    $ tmp/mend-chores tmp/chores.txt --today 2027-01-06
    Swap:
      Bathroom, week of 2027-01-11: Anna -> Deniz
      Trash, week of 2027-01-25: Deniz -> Anna
    Handed over: Bathroom, week of 2027-02-01: Emil -> Fatima
    Favor: Anna owes Deniz 3
    Balance: Anna owes 3, Deniz is due 3
    Saved.

Leave out `--today` to use the clock, and add `--dry-run` to look without saving. The exit code is
1 if a turn is left open, 2 if the file can't be read, understood or saved, and otherwise 0.

## The file
It's UTF-8 text, and its lines can be in any order, as long as a table's heading is above its rows.
Dates are written as `2027-01-31` or `31.1.2027`. A line that isn't understood stops the command,
which gives its number and changes nothing.

| Line | Meaning |
|-|-|
| `Roommates: Anna, Ben, Emil, Fatima` | Everyone, including those who are leaving or yet to arrive |
| `Anna away 2027-01-11 to 2027-01-15` | Both days are included. For one day, give one date |
| `Emil moves out 2027-01-31` | His last day. He can move in again later, as after a sublet |
| `Fatima moves in 2027-02-01` | Her first day |
| `Anna owes Ben 3` | A favor, in effort points. Delete it once it's been paid back |
| `Balance: …` | The sum of the favors, which each run rewrites |
| `# anything` | A remark, which can also follow any of the lines above |

Each row of the table begins with `|` and the first day of its week. The heading gives each chore's
effort points, and a column named `Remarks` can hold any text without a `|`.

    | Week        | Kitchen (3)     | Bathroom (4) | Remarks  |
    | 2027-01-18! | Anna            | Emil         | landlord |
    | 2027-01-25  | Ben (for Anna)  | Emil!        |          |

| Cell | Meaning |
|-|-|
| `Emil!` | Pinned. A `!` after the date pins the whole week |
| `Ben (for Anna)` | A private swap or any other remark. The turn only moves if Ben can't do it |
| `-`, or nothing | No turn that week |
| `OPEN` | A turn for the command to give to someone |
| `OPEN, was Anna` | Nobody could do it. Each run tries again, starting with Anna |

One day away frees you for the whole week. If you'll do the chore anyway, or have done it, pin it.
[NOTES.md](NOTES.md) has the finer rules.

## What's proved and what's tested
**Proved,** for any calendar once it has been read:
- Past weeks and pinned turns never change.
- Every other turn ends up with a roommate who lives here and isn't away on any remaining day of its
  week, or else it's open and there is no such roommate.
- A turn that works stays put if it has a remark or its week has begun. If all turns work, none moves.
- Each person's balance is what they're due less what they owe, and the balances sum to zero.

**Checked on every run,** before saving: the new text reads back as the planned turns and favors.

**Only tested:** reading the file and today's date; which swap, chain or person is chosen; how much
each favor is worth; the wording of the balance line and the report; that remarks and layout
survive; that a second run changes nothing; and that a crash, a full disk or a second run at the
same time leaves a whole file. Ten years of turns take under a second.
