# Notes

## Rules that must always hold
1. Past weeks, pinned turns and turns that are ticked this week never change. A turn earns its
   holder the same points with or without a tick or a note after the name.
2. Nobody is given a chore while they're away or outside their tenancy.
3. No turn is dropped. An unpinned cell of this week or a later one that names a roommate outside
   its remarks is read as a turn, or else refused. A turn that nobody can do is marked open, and no
   other is.
4. The effort points owed and due sum to zero, and the new favors match the effort that changed
   hands in mending or paying back.
5. Remarks and layout survive. Only the favors and the cells with a new holder change. Such a cell
   keeps its remarks and its note whole, and reads back as its new holder's, unpinned.
6. A file that can't be understood or saved stays as it was. That includes one in which a row's
   cells don't match its heading.
7. A turn that works only moves in a swap or a chain that mends a broken one, or as a spare turn for
   `--share` or `--pay-back`, and never if its holder is named in its row's remarks. So without
   those options, a calendar that works is left alone.
8. Swaps come before chains, and chains before handovers.
9. The report lists just the turns that changed hands.
10. Running the same command again on the same day changes nothing.
11. Sharing only gives turns to the person named, never takes them above their share, and changes
    nobody's balance.
12. Paying back never moves anyone's balance away from zero, or past it.

## Other rules
These are the rules that neither SPEC.md nor README.md gives.

### Weeks and moving dates
- Weeks can start on any weekday, but can't overlap. A week is past once its seventh day is over. In
  the current week, only today and later days count.
- The week of a move is still inside that person's tenancy, so they swap or owe for its turns.
- The file is refused if someone moves out and in on the same day, since that could mean a stay of
  one day or a stay with no break.

### Mending
- If a pinned turn's holder is away, the report points it out.
- No turn moves twice in a mending. A turn never passes up its best swap for the sake of a later
  one, which may then be handed over though other pairings would have mended both.
- The best swap or chain moves the fewest working turns. After that its takers have the fewest other
  chores in those weeks, then it has the most even effort, and then the nearest dates. A tie goes to
  the turns that come first by date and column. There's no cap on chores in a week.
- "Done the least" counts the table's points up to the end of the turn's week, and not the favors.
  They're compared per week lived in the apartment, so a newcomer has nothing to catch up on. A tie
  goes to whoever has fewer chores that week, and then to whoever is listed first.
- Someone's chores in a week are all the turns in their name, even pinned ones and those worth 0. An
  open turn is nobody's, whoever had it. Sharing and paying back count them in the same way.
- Deleting an absence doesn't undo its swaps or favors. Only open turns go back.

### Favors
- A chore or a favor is worth from 0 to 1,000,000 points.
- A handover is owed in full, and a swap or chain only for the difference in effort. Nobody owes for
  a turn while it's open.
- A leaver owes nothing for a turn from outside their tenancy. If they were due points for it, they
  pass those on to its new holder.
- New favors go just above the `Balance:` line. Those that are typed below it count too.
- The heading above the favors is only written with a file's first one, and is never reworded.
- The balance can be out of date, and name someone who isn't listed.

### Evening out
- `--share` takes any roommate's name. If they're above their share already, they keep their turns.
  If it's given twice, the last name counts.
- Someone who is due points for a turn keeps them if that turn is then shared.
- A turn that mending moves, and that sharing or paying back returns, is reported both times. Its
  cell stays as it was typed.
- `--pay-back` counts favors of 0 points among those that it crosses off. A crossed-off line is a
  remark, so a leaver has no credit to pass on from it.
- `--pay-back` adds no `Balance:` line to a file that has no favors and gets none.

### Cells
- Parentheses nest, so `Ben (a (b) c` has one remark, which runs to the end. A `)` with nothing to
  close is plain text.
- The smiley rule holds in a week's own cell too. In a heading, a chore's points follow the first
  `(`, even after a colon.
- Only the text before the first remark says whose turn it is, so `OPEN (help) please!` is a pinned
  open turn. But `OPEN! help` isn't open, and is reported as someone who isn't a roommate.
- In the current week, no tick or note can follow an unpinned `OPEN`, `OPEN, was Ben` or `-`.
- A cell's remark stays in the cell when its name changes. A note is about the old holder, so it's
  kept with their name as a last remark: `Ben done (oven)` becomes `Clara (oven) (was Ben done)`.
  The parts of a note that remarks divide are joined with spaces.
- So that a kept note stays one remark, each stray `)` in it gets a `(`, as in `((was Ben done 8))`,
  and a colon at its end gets a space. If it has a smiley, and a remark was left open, it goes first.

### Names
- Names ignore case. A name can't contain `| ! ( ) : , #`, a byte-order mark, or the words away,
  moves, owes, open or -. An invisible letter, such as a Hangul filler, isn't enough to make one.
- A past or pinned cell can name someone who isn't listed. Elsewhere, that's a mistake.
- Next to a name, letters and digits of any script count, and an accent is part of its letter. The
  apostrophes are `'` and `’`. A typeset hyphen is a hyphen, but a dash (`–`) isn't.
- A row's remark that names `Mei Lin` names `Mei` too, if both are roommates. Names aren't looked
  for in the week's own cell, or in the remark of another turn.
- A tick that's part of a listed name pins nothing.

### Lines
- A new heading row can change the chores.
- A ruled line such as `|---|---|` isn't a row, so its bars aren't counted.
- So that no line goes unread, the file is refused if one has a break in it other than LF or CR LF.
