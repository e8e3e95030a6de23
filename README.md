# Chore Calendar Mender

This command is for roommates who keep their cleaning turns in a text file and edit it by hand. When
someone adds a trip or a moving date, it finds the turns that no longer work and mends them. It
tries a direct swap first, then a chain of three turns, and then it hands the turn to whoever has
done the least. It changes just those cells, and writes down any favors that are owed.

## Mending a calendar
Build the program in the project's folder:

```sh
stet build && cp tmp/main tmp/mend-chores
```

A calendar lists the roommates, and has a row for each week. The number after a chore is its effort
in points. Here Anna has just added a trip, in a week when she has the kitchen. Save this as
`tmp/chores.txt`:

```text
Roommates: Anna, Ben, Clara
Anna away 2027-01-11 to 2027-01-15  # Lisbon

| Week       | Kitchen (3)     | Trash (1) | Remarks  |
|------------|-----------------|-----------|----------|
| 2027-01-04 | Clara           | Ben       |          |
| 2027-01-11 | Anna            | Clara     |          |
| 2027-01-18 | Ben!            | Anna      | landlord |
| 2027-01-25 | Clara (for Ben) | Ben       |          |
```

Then run the command on it:

```console
$ tmp/mend-chores tmp/chores.txt --today 2027-01-06
Swap:
  Kitchen, week of 2027-01-11: Anna -> Ben
  Trash, week of 2027-01-25: Ben -> Anna
Favor: Anna owes Ben 2
Balance: Anna owes 2, Ben is due 2
Saved.
$ cat tmp/chores.txt
Roommates: Anna, Ben, Clara
Anna away 2027-01-11 to 2027-01-15  # Lisbon

| Week       | Kitchen (3)     | Trash (1) | Remarks  |
|------------|-----------------|-----------|----------|
| 2027-01-04 | Clara           | Ben       |          |
| 2027-01-11 | Ben             | Clara     |          |
| 2027-01-18 | Ben!            | Anna      | landlord |
| 2027-01-25 | Clara (for Ben) | Anna      |          |

# Favors, in effort points. Delete a line once it's been paid back, unless that was by --pay-back.
Anna owes Ben 2  # Kitchen, week of 2027-01-11
Balance: Anna owes 2, Ben is due 2
```

Ben's kitchen turn couldn't be used for the swap, because the `!` pins it. So Anna takes his trash
turn, and owes him the difference in effort as a favor. Past weeks and pinned turns never change,
and a turn that nobody can do is marked `OPEN`.

In everyday use, leave out `--today`, and the program goes by the clock. Add `--dry-run` to see the
changes without saving them. [example.txt](example.txt) is a larger calendar, in which one roommate
leaves and another arrives.

## Writing the calendar
The file is UTF-8 text. Its lines can be in any order, as long as a table's heading is above its
rows. Dates are written as `2027-01-31` or `31.1.2027`. If a line isn't understood, the command
gives its number and changes nothing.

| Line | Meaning |
|-|-|
| `Roommates: Anna, Ben, Emil, Fatima` | This lists everyone, including those who have left or are yet to arrive. |
| `Anna away 2027-01-11 to 2027-01-15` | Both days are included. For one day, give one date. |
| `Emil moves out 2027-01-31` | That's his last day. He can move in again later, as after a sublet. |
| `Fatima moves in 2027-02-01` | That's her first day. |
| `Anna owes Ben 3` | This is a favor, in effort points. Delete it once it's been paid back, unless that was by `--pay-back`. |
| `Balance: …` | The program writes the sum of the favors here. |

Each row of the table begins with `|` and the first day of its week, and has a cell for each column.

| Cell | Meaning |
|-|-|
| `Emil` | It's Emil's turn. |
| `Emil!` | The turn is pinned. A `!` after the date pins the whole week. |
| `Emil ✓` | He has done it, so it stays his. You can tick a turn once its week has begun. |
| `-`, or nothing | There's no turn that week. |
| `OPEN` | The command is to give this turn to someone. |
| `OPEN, was Anna` | Nobody could do it. Each run tries again, starting with Anna. |

One day away frees you for the whole week. If you'll do the chore anyway, pin it, and if you've done
it, tick it.

There are three kinds of remark, and the calendar above has one of each:
- **A line's remark** follows a `#`, as in `# Lisbon`. It can have a line to itself, or end any line
  outside the table.
- **A cell's remark** is in parentheses after the name, as in `Clara (for Ben)`. It may record a
  private swap, so that turn only moves if Clara can't do it.
- **A row's remarks** are in a column named `Remarks`, and can be any text without a `|`. If Ben
  is named there, his turns in that row only move if he can't do them.

## Evening out the work
Two options move working turns on request, and you can give one of them at a time. Each first mends
as usual, and then only moves spare turns, to someone who can do them. A turn is spare if it works,
is worth over 0 points, isn't pinned or held in place by a remark, and its week hasn't begun.

### Giving a newcomer a share
`--share NAME` gives turns to someone who has too few. Save this as `tmp/newcomer.txt`:

```text
Roommates: Anna, Ben, Fatima
Fatima moves in 2027-01-11

| Week       | Kitchen (3) | Trash (1) |
| 2027-01-11 | Anna        | Ben       |
| 2027-01-18 | Ben         | Anna      |
| 2027-01-25 | Anna        | Ben       |
```

These weeks have 12 points of work for three people, so Fatima's share is 4:

```console
$ tmp/mend-chores tmp/newcomer.txt --today 2027-01-06 --share Fatima
Shared: Kitchen, week of 2027-01-11: Anna -> Fatima
Shared: Trash, week of 2027-01-25: Ben -> Fatima
Share: Fatima has 4 of 4
Saved.
```

### Paying favors back
`--pay-back` gives turns to those who owe points, from those who are due them. Save this as
`tmp/debts.txt`:

```text
Roommates: Anna, Ben

| Week       | Kitchen (3) | Trash (1) |
| 2027-01-11 | Ben         | Anna      |
| 2027-01-18 | Anna        | Ben!      |

Anna owes Ben 4  # the party
```

Anna can work off 3 of her 4 points in the kitchen:

```console
$ tmp/mend-chores tmp/debts.txt --today 2027-01-06 --pay-back
Paid back: Kitchen, week of 2027-01-11: Ben -> Anna
Favor: Ben owes Anna 3
Balance: Anna owes 1, Ben is due 1
Saved.
```

Each move adds a favor the other way, which offsets the debt. If everyone is then even, all the
favors are crossed off with `# paid: `. Otherwise every line stays.

**Don't delete a favor that a turn has offset,** even if an older heading in your file says to. If
you deleted `Anna owes Ben 4` here, the new line would be left, and Ben would owe her 3.

## Limits
- A wrong year isn't noticed, and correcting a moving date doesn't bring turns back.
- A balance that you type by hand is overwritten, so enter old debts as favors.
- What a leaver owes depends on whether their move or their trip was mended first. A debt that was
  crossed off doesn't come back if its payer moves out before the turn that paid it.
- Someone can keep credit for a turn that they never do. That happens if the turn stays open, or if
  they swap it, evenly or not, for one that they then move out before. Delete that favor by hand.
- With two newcomers, the second `--share` can take turns from the first, so run it again for the
  first.
- Keep leavers on the list of roommates, or their past turns may count for someone with a similar
  name.
- `Bens Tausch` in a row's remarks doesn't name Ben, though `Ben's swap` does.
- Saving breaks a hard link, so the file's other name keeps the old calendar.

## Fine points
[NOTES.md](NOTES.md) has the rules that are finer still.

### Exit codes
| Code | Meaning |
|-|-|
| 0 | No turn is left open. |
| 1 | A turn is left open. |
| 2 | The file can't be read, understood or saved, or an option is wrong. |
| 101 | The program found a bug in itself, and left the file as it was. It can also mean that the file was saved, but the report couldn't be printed. |

### Lines and rows
A listed name needs a letter or a digit, of any script. Only a `#` remark can share the `Balance:`
line. Each row needs as many cells as its heading, even if its remarks are empty or its week is
past. Its closing `|` is optional, unless the last cell is empty.

### Remarks and pins
Put the name before a cell's remark. A cell with just a remark, such as `(holidays)`, is no turn.
`(for Anna) Ben` and `- (holidays) Ben` are refused in this week or a later one. If such a cell is
past or pinned, it's no turn.

A `!` pins if it's outside the cell's remarks, and always if it ends the cell. A smiley is `:` or
`;`, an optional `-`, and then `(` or `)`. It's plain text, and neither opens nor closes a remark.
But if nothing else would close a remark, its first smiley does, as in `Ben (thanks :)`. With no
smiley either, the remark runs to the end of the cell. Other smileys, such as `=(` or `(:`, count as
parentheses.

In a row's remarks, a name counts in any case, where no letter or digit touches it. So `ben's swap`
names Ben, and `Benno visits` doesn't. Only the name is looked for, whatever the remark means, so
`Ben's birthday` holds his turn too. The row's other turns are free to move.

### Ticks and notes
A note is any text after the name that's outside parentheses, as in `Ben on Friday` or
`Ben (oven) done`. You can put a tick or a note on this week's turn, and on any past or pinned one.

Such a cell counts for the roommate whose name it begins with, in any case, unless a letter, a
digit, a hyphen or an apostrophe comes straight after the name. If several names fit, the longest
wins. So `Ben✓` and `Ben on Friday` are Ben's, and `Benno`, `Ben's mum`, `✓ Ben` and `OPEN ✓` are
nobody's. The rest of the cell isn't understood, so `Ben + Clara` and even `Ben forgot` give Ben all
the points. To catch typing mistakes, an unpinned cell is refused in the current week if it's
nobody's like those, and in a week that hasn't begun if it has a tick or a note.

In the current week, a `✓`, `✔` or `✅` outside remarks pins a roommate's turn, just as `!` does. So
`Ben ✓` stays his, and he owes nothing, even if he's away on a day that's left of the week. **Words
aren't understood,** so `Ben done` is still mended, and becomes, say, `Clara (was Ben done)`.
`Ben (✓)` is mended too, since its tick is in a remark.

### Which turns are shared or paid back
With `--share Fatima`, her weeks are the rows that haven't begun, in which she lives here all seven
days, away or not. Her share of one is the effort of all its turns, divided by the number of
roommates who live here all seven days. Week by week, while she's behind, she takes a turn from
someone who has more chores that week, so long as it doesn't take her above her total share. It
comes from whoever has given her the fewest points in this run, then whoever holds the most in her
weeks, and then from the first column. Favors play no part.

With `--pay-back`, someone whose balance owes takes a turn from anyone whose balance is due, if it's
worth no more than either amount, and the taker doesn't already have more chores that week than the
holder. The move whose taker has the fewest chores that week comes first, then the greatest effort,
the earliest date, the first column and the taker who is listed first.

### Speed
Ten years of turns take under a second with ordinary trips. If hundreds of those turns have no
direct swap, the search for chains can take 15 seconds. Paying back 800 turns takes about a second.

## What's proved and what's tested
The compiler proves some of the program's rules for every possible input, when you run `stet prove`.
The others are only tested on examples and on generated calendars, by `stet test --scripts`. In
short, the rules for moving turns and adding up favors are proved, while most of the reading and
writing of the file is only tested.

**These rules of mending are proved,** for any calendar once it has been read:
- Past weeks and pinned turns never change.
- Every other turn ends up with a roommate who lives here and isn't away on any remaining day of its
  week, or else it's open and there is no such roommate. A turn that's left open keeps its owner.
- A turn that works only moves in a swap or a chain that mends a broken turn, and in which its owner
  takes another. It stays put if a remark was found in its cell, if its holder is among the names
  found in its row's remarks, or if its week has begun. Finding those is only tested.
- The steps that the report is written from list each turn that went to a new person, once, with
  that person, and no other turn. Turns that are left open are reported apart from the steps.
- A chain is only made when no swap is left, and a handover only when neither is left. That's among
  the turns that haven't moved yet, so other choices might have allowed more swaps. A plain `OPEN`,
  or a turn from outside its owner's tenancy, is handed over without looking for either.
- The search for a turn's swap or chain finds one that no other beats, by the order in NOTES.md.
- The search for who has done the least finds someone whom no free roommate beats on points per
  week. The points are proved to be those of the turns in their name. Counting the weeks is only
  tested, and so is that a run takes the answers of these two searches.
- If every turn that could change either works, or is open with nobody to do it, none moves. Every
  run leaves the turns that way.
- Each person's new favors come to the effort that they took on for others, less what others took on
  for them. A plain `OPEN` earns nothing. A turn from outside its owner's tenancy counts only for
  the credit that they had for it, which is only found while that favor's remark is left as it was.
- Each new favor is for a turn that went from its debtor to its creditor, and is at most its effort.
- Each person's balance is what they're due less what they owe, and the balances sum to zero.
  Writing them on the `Balance:` line is only tested.

**These rules of evening out are proved,** for any mended calendar:
- Only spare turns move, each to someone else who lives here and isn't away that week. The moves
  that the report is written from list each of those turns once, and no other.
- Sharing only gives turns to the person named. If it gives any, their points in their weeks end up
  no higher than their total share. The weeks' shares are added exactly, and then rounded down.
  Adding up one week's effort and counting its roommates are only tested.
- Paying back never moves anyone's balance away from zero, or past it. Each turn that it moves gets
  one favor for its full effort, from its holder to its taker, and there are no others.
- Paying back only stops when none of the turns that haven't moved fits.

**These rules of reading are proved,** for any file that is accepted:
- Once a row is split into cells and matched with its heading, it has one cell for each column.
- A turn is pinned just when its own cell or its week's cell has a `!` that ends the cell or is
  outside its remarks, or it's a roommate's turn of the current week in which a tick was found.
  Finding the tick is only tested.
- A remark ends at the parenthesis that closes it, or else at its first smiley, or else with the
  cell. Telling a smiley from a parenthesis is only tested.
- A turn that isn't past or pinned never belongs to an unlisted name.
- A chore's cell that isn't past or pinned is only skipped if just a `-`, or no text, was found
  outside its remarks. Cutting that text out of the cell is only tested.
- Once someone's moving dates are read, each tenancy runs from a move in to the next move out, and
  no move is left out.

Finding the table's rows and chores, and gathering the rows' turns, are only tested. The proofs say
nothing of a turn that's missed there.

**Two things are checked on every run,** before saving. If either fails, that's a bug in the
program, which stops with exit code 101 and leaves the file as it was.
- The new text reads back as the planned turns and favors. After sharing, the favors are just those
  that mending left. Favors are only crossed off by `--pay-back`, when every balance is zero.
- A second reader, which shares none of the first one's code, finds no change in a past, pinned or
  ticked cell, and nobody in any other turn who is away or doesn't live here. It can't notice a rule
  that both readers get wrong, or someone who is wrongly taken to be gone.

**The rest is only tested:**
- Lines, names, dates and today's date are read rightly, the turns are found, and a good file is
  accepted. Generated households are typed in many ways, and have to read back as they were meant.
  That includes whose turn a ticked cell is, and whom a row's remarks name.
- A tick on this week's turn gives the same report as a `!`, and any other note the same as none.
- A mended cell keeps its remarks and its note whole. Jumbles of parentheses, smileys, pins and
  ticks are compared with a plain reader's view of them.
- A name with no letter or digit is refused.
- A lost or extra bar, or a column that's only in the heading, gets the file refused at that row.
  Only the cells are counted, so a lost bar and an extra one in the same row go unnoticed.
- Earlier turns choose first, ties fall as NOTES.md says, and an open turn goes back to its owner
  first. A trade's difference in effort is split into the right favors.
- Sharing and paying back choose the turns that this page says, sharing takes all that it should,
  and running either again on the same day changes nothing.
- The report and the balance line are worded rightly, remarks and layout survive, and a second run
  leaves the text alone. Whole files and reports are compared with a plain model's, as they're
  edited and mended over several weeks.
- A crash, a full disk or a second run at the same time leaves a whole file.
- The three runs on this page print what it shows.
