# Reviews

## 2027-01-07, at 14241f7
I read all the code, and tried these on the built program:
- About 50 odd cells, in the current week and a later one, and 17 odd dates.
- 16,800 random households, with a plain run, `--share` or `--pay-back`. Ticks and notes after a
  name changed no report, and a second run changed nothing. No past or pinned cell changed, nobody
  got a turn while gone, and no balance moved the wrong way.
- Links, pipes, an empty file, Latin-1 text, and 20 runs at once. Nothing was lost.
- Ten years of turns with years-long absences, which took 1.5 s.

### Bugs, worst first
Each uses this file, with the row given, and `--today 2027-01-06`:

    Roommates: Anna, Ben
    Ben away 2027-01-08 to 2027-01-17
    | Week | Kitchen (3) |

1. **A turn is ignored, with no warning, if its cell begins with a remark.**
   - Input: `| 2027-01-11 | (for Anna) Ben |`, or `| 2027-01-04 | (✓) Ben |`.
   - Right: refuse line 4 with exit code 2, as for `✓ Ben`, or else mend it as Ben's turn. README.md
     refuses a cell that's nobody's, and NOTES.md's rule 3 says that no turn is dropped.
   - Seen: `Nothing to change.` and exit code 0. The table still shows Ben, who is away.
   - The ticket keeps the results of files that were accepted before, and these were. A remark by
     itself, such as `(holidays)`, is meant to be no turn.
2. **A tick after a remark is passed on to the new holder.**
   - Input: `| 2027-01-04 | Ben (oven) ✓ |`.
   - Right: `Anna (oven) (was Ben ✓)`, as for `Ben ✓ (oven)`. NOTES.md says that a tick is about the
     old holder, and is kept with their name.
   - Seen: `Anna (oven) ✓`, so Anna's new turn looks done already.
   - The same happens in the week of 2027-01-11, where README.md says that a tick outside
     parentheses is refused. The ticket reads those weeks as before, so that sentence may be at fault.
3. **A note with a sad smiley is torn in two when its turn is mended.**
   - Input: `| 2027-01-04 | Ben forgot :( |`.
   - Right: the note survives whole, as in `Anna (was Ben forgot :( )`, by NOTES.md's rule 5.
   - Seen: `Anna ( (was Ben forgot :)`. And `Ben sick :-( sorry` becomes
     `Anna ( sorry (was Ben sick :-)`.
4. **After a happy smiley, a `!` inside parentheses pins the turn.**
   - Input: `| 2027-01-04 | Ben done :) (oven too!) |`.
   - Right: Anna gets it, as she does without the `:)`. NOTES.md says that a `!` inside parentheses
     doesn't pin, and its only exception is a `(` that's never closed.
   - Seen: Ben keeps it. The report does say `Pinned: … Ben keeps it, but isn't home for the whole week`.

### For the owner to decide
These follow the rules as they're written. I saw each one, and each could hurt someone.
- **A chore that's done can be given away.** Ben types `Ben ✓` on Wednesday, and is away on Saturday.
  Anna gets that turn, and Ben owes for it or gets one of hers. If she's away too, it's marked open.
  This is NOTES.md's open question, and the likeliest of these to come up.
- **A typo or a private swap in this week's cell can pass as a note.** `Ben -> Clara` is Ben's, so
  nothing is said if Clara is away. With both Mei and Mei Lin listed, `Mei Lim` is Mei's.
  `Ben´s mum`, with the accent key of a German keyboard, is Ben's.
- **A leaver's debt can vanish.** Anna owes Ben 3, and `--pay-back` gives her his turn and crosses
  the favors off. She then moves out before it. Ben gets his turn back, and they're "all even".
- **Credit can stay with someone who never does the turn.** That happens if the turn then stays
  open, or if `--share` passes it on. It also happens if they move out and the favor's remark has
  been edited, even by adding `, thanks`. Its new holder then gets nothing.
- **A pinned `OPEN! help` isn't counted as open.** The report says that it "isn't a roommate", and
  the exit code is 0.
- **Saving breaks a hard link.** The file's other name keeps the old calendar.
