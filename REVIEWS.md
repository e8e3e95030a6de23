# Reviews

## 2027-01-07, at 14241f7
I read all the code, and tried these on the built program:
- About 50 odd cells, in the current week and a later one, and 17 odd dates.
- 16,800 random households, with a plain run, `--share` or `--pay-back`. Ticks and notes after a
  name changed no report, and a second run changed nothing. No past or pinned cell changed, nobody
  got a turn while gone, and no balance moved the wrong way.
- Links, pipes, an empty file, Latin-1 text, and 20 runs at once. Nothing was lost.
- Ten years of turns with years-long absences, which took 1.5 s.

### Bugs, worst first
Each uses this file, with the row given, and `--today 2027-01-06`:

    Roommates: Anna, Ben
    Ben away 2027-01-08 to 2027-01-17
    | Week | Kitchen (3) |

1. **A turn is ignored, with no warning, if its cell begins with a remark.**
   - Input: `| 2027-01-11 | (for Anna) Ben |`, or `| 2027-01-04 | (✓) Ben |`.
   - Right: refuse line 4 with exit code 2, as for `✓ Ben`, or else mend it as Ben's turn. README.md
     refuses a cell that's nobody's, and NOTES.md's rule 3 says that no turn is dropped.
   - Seen: `Nothing to change.` and exit code 0. The table still shows Ben, who is away.
   - The ticket keeps the results of files that were accepted before, and these were. A remark by
     itself, such as `(holidays)`, is meant to be no turn.
2. **A tick after a remark is passed on to the new holder.**
   - Input: `| 2027-01-04 | Ben (oven) ✓ |`.
   - Right: `Anna (oven) (was Ben ✓)`, as for `Ben ✓ (oven)`. NOTES.md says that a tick is about the
     old holder, and is kept with their name.
   - Seen: `Anna (oven) ✓`, so Anna's new turn looks done already.
   - The same happens in the week of 2027-01-11, where README.md says that a tick outside
     parentheses is refused. The ticket reads those weeks as before, so that sentence may be at fault.
3. **A note with a sad smiley is torn in two when its turn is mended.**
   - Input: `| 2027-01-04 | Ben forgot :( |`.
   - Right: the note survives whole, as in `Anna (was Ben forgot :( )`, by NOTES.md's rule 5.
   - Seen: `Anna ( (was Ben forgot :)`. And `Ben sick :-( sorry` becomes
     `Anna ( sorry (was Ben sick :-)`.
4. **After a happy smiley, a `!` inside parentheses pins the turn.**
   - Input: `| 2027-01-04 | Ben done :) (oven too!) |`.
   - Right: Anna gets it, as she does without the `:)`. NOTES.md says that a `!` inside parentheses
     doesn't pin, and its only exception is a `(` that's never closed.
   - Seen: Ben keeps it. The report does say `Pinned: … Ben keeps it, but isn't home for the whole week`.

### For the owner to decide
These follow the rules as they're written. I saw each one, and each could hurt someone.
- **A chore that's done can be given away.** Ben types `Ben ✓` on Wednesday, and is away on Saturday.
  Anna gets that turn, and Ben owes for it or gets one of hers. If she's away too, it's marked open.
  This is NOTES.md's open question, and the likeliest of these to come up.
- **A typo or a private swap in this week's cell can pass as a note.** `Ben -> Clara` is Ben's, so
  nothing is said if Clara is away. With both Mei and Mei Lin listed, `Mei Lim` is Mei's.
  `Ben´s mum`, with the accent key of a German keyboard, is Ben's.
- **A leaver's debt can vanish.** Anna owes Ben 3, and `--pay-back` gives her his turn and crosses
  the favors off. She then moves out before it. Ben gets his turn back, and they're "all even".
- **Credit can stay with someone who never does the turn.** That happens if the turn then stays
  open, or if `--share` passes it on. It also happens if they move out and the favor's remark has
  been edited, even by adding `, thanks`. Its new holder then gets nothing.
- **A pinned `OPEN! help` isn't counted as open.** The report says that it "isn't a roommate", and
  the exit code is 0.
- **Saving breaks a hard link.** The file's other name keeps the old calendar.

## 2027-01-07, at 5001716
A second look, where the first review didn't. I read all the code, and tried these on the built
program:
- About 80 odd names, headings, absences, favors, rows and line endings, and odd options, time
  zones and file names.
- 3,000 histories of ten runs each, some with `--pay-back`, in which trips were added and deleted and
  people moved out. Until someone left, each balance was just the effort gained or lost. Dry runs
  matched real ones.
- 60,000 damaged copies of one file, including ones cut short. None caused a panic, no refused file
  changed, and a second run changed nothing.
- 300 runs killed at random moments, an edit during a run, and a save that hit a size limit. Nothing
  was lost. I didn't try a file that several user accounts share.
- Calendars built to need chains. Two years took under 0.1 s, and ten years up to 7 s.

### Bugs
I found one, which is unlikely to come up. The four above are still open.

1. **An invisible character counts as a roommate, and is given turns.**
   - Input, with `--today 2027-01-06`. `<U+200B>` is a zero-width space, as pasted text can have.
     The left-to-right mark U+200E does the same.

         Roommates: Anna, Ben,<U+200B>
         Anna away 2027-01-11
         | Week | Kitchen (3) |
         | 2027-01-04 | Ben |
         | 2027-01-11 | Anna |

   - Right: Ben gets the turn, as he does when nothing follows the comma, or else line 1 is refused.
     He's the only one at home, and NOTES.md's rule 3 says that no turn is dropped.
   - Seen: `Handed over: Kitchen, week of 2027-01-11: Anna -> `, `Anna owes  3` and exit code 0. The
     cell now looks empty, which means no turn, so nobody does the chore.

### For the owner to decide
These follow the rules as they're written, and I saw each one. The likeliest come first.
- **A wrong year passes without a word.** In example.txt, type Anna's trip or the row of 2027-01-11
  with 2026, as one does in January. She keeps the bathroom while she's in Lisbon. With
  `Emil moves out 2026-01-31`, his trash turn goes to Anna for no favor, and correcting the date
  doesn't bring it back. Only the report says whose it was.
- **What a leaver owes depends on when the move is typed.** Anna is away on 11 January, and moves out
  on the 31st. Typed together, Ben gets her turn and she owes 3. If the trip was mended first, by a
  swap for his turn in February, she does neither turn and owes nothing. The other way round, she
  keeps a debt for a February trip that was mended before she gave notice.
- **An uneven swap also leaves a leaver with credit.** NOTES.md only warns of an even one. Ben is due
  3 for Anna's kitchen, swaps it for Clara's later bathroom (4), and moves out before that. He does
  neither, and is still due 3. Anna gets the bathroom, and only 1 point for it.
- **With two newcomers, the second `--share` takes from the first.** Anna, Ben and Clara rotate chores
  of 3, 4 and 1 points for 26 weeks. `--share Fatima` gives her 41 of 41, and `--share Greta` then
  cuts her to 31, while Ben and Clara keep 47. Running `--share Fatima` again puts it right.
- **A German remark doesn't hold a turn.** `Ben's swap` in a row's Remarks keeps Ben's turn in place,
  but with `Bens Tausch` it's swapped away.
- **A balance that's typed by hand is erased.** With no favor lines, as when old debts are brought
  over from paper, `Balance: Anna owes 5, Ben is due 5` is saved as `Balance: all even`.
- **Taking a leaver off the list can give their points to someone else.** Once Mei Lin is deleted, her
  past turns count for Mei, and a handover that was Mei's goes to Ben.
- **A lost bar and an extra one hide a turn,** as README.md warns. Under two chores and Remarks,
  `| 2027-01-11 | Ben (early) Anna | | |` gives `Nothing to change.` though Anna is away.
- **Exit code 101 doesn't always mean that the file is as it was.** If the report can't be written, as
  with `> /dev/full`, the calendar has been saved already, and a second run doesn't list the swaps.
