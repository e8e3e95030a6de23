# Chore Calendar Mender

Patches a shared apartment's hand-edited chore calendar for absences and new roommates. Add a trip
or a moving date to the file and run the command. For each turn that no longer works, it tries a
direct swap, then a chain of three turns, and then hands the turn to whoever has done the least.
It changes just those cells, and notes any favors underneath.

## Running it
Build it with `stet build`, and try it on a copy of [example.txt](example.txt):

    $ cp tmp/main tmp/mend-chores && cp example.txt tmp/chores.txt
    $ tmp/mend-chores tmp/chores.txt --today 2027-01-06
    Swap:
      Bathroom, week of 2027-01-11: Anna -> Deniz
      Trash, week of 2027-01-25: Deniz -> Anna
    Handed over: Bathroom, week of 2027-02-01: Emil -> Fatima
    Favor: Anna owes Deniz 3
    Balance: Anna owes 3, Deniz is due 3
    Saved.

Leave out `--today` to use the clock, and add `--dry-run` to look without saving. The exit code is
1 if a turn is left open, 2 if the file can't be read, understood or saved or an option is wrong,
and otherwise 0.

## Evening out the work
Two options move working turns on request, and you can give one at a time. Each first mends as
usual, and then only moves spare turns, to someone who can do them. A spare turn works, is worth
over 0 points, isn't pinned or held in place by a remark, and its week hasn't begun.

**`--share NAME`** gives turns to someone who has too few, such as Fatima, who is new. Her weeks are
the rows that haven't begun, in which she lives here all seven days, away or not. Her share of one
is the effort of all its turns, divided by the number of roommates who live here all seven days.
Week by week, while she's behind, she takes a turn from someone who has more chores that week, so
long as it doesn't take her above her total share. It comes from whoever has given her the fewest
points in this run, then whoever holds the most in her weeks, and then from the first column. Favors
play no part.

    Shared: Kitchen, week of 2027-02-01: Anna -> Fatima
    Share: Fatima has 7 of 8

**`--pay-back`** works favors off. Someone whose balance owes takes a turn from anyone whose balance
is due, if it's worth no more than either amount, and the taker doesn't already have more chores
that week than the holder. The move whose taker has the fewest chores that week comes first, then
the greatest effort, the earliest date, the first column and the taker who is listed first. Each
move adds a favor the other way, which offsets the debt. If everyone is then even, all the favors
are crossed off with `# paid: `. Otherwise every line stays.

    Paid back: Kitchen, week of 2027-02-01: Ben -> Anna
    Favor: Ben owes Anna 3

**Don't delete a favor that a turn has offset,** even if an older heading in your file says to. If
you deleted `Anna owes Ben 3` here, the new line would be left, and Ben would owe her 3.

A debt that was crossed off doesn't come back if its payer moves out before the turn that paid it.

## The file
It's UTF-8 text, and its lines can be in any order, as long as a table's heading is above its rows.
Dates are written as `2027-01-31` or `31.1.2027`. A line that isn't understood stops the command,
which gives its number and changes nothing.

| Line | Meaning |
|-|-|
| `Roommates: Anna, Ben, Emil, Fatima` | Everyone, including those who are leaving or yet to arrive. A name needs a letter or a digit, of any script |
| `Anna away 2027-01-11 to 2027-01-15` | Both days are included. For one day, give one date |
| `Emil moves out 2027-01-31` | His last day. He can move in again later, as after a sublet |
| `Fatima moves in 2027-02-01` | Her first day |
| `Anna owes Ben 3` | A favor, in effort points. Delete it once it's been paid back, unless that was by `--pay-back` |
| `Balance: …` | The sum of the favors, which each run rewrites. Only a `#` remark can share its line |
| `# anything` | A remark, which can also follow any of the lines above |

Each row of the table begins with `|` and the first day of its week. The heading gives each chore's
effort points, and a column named `Remarks` can hold any text without a `|`. Each row needs as many
cells as its heading, even if its remarks are empty or its week is past. Its closing `|` is
optional, unless the last cell is empty.

    | Week        | Kitchen (3)     | Bathroom (4) | Remarks  |
    | 2027-01-18! | Anna            | Emil         | landlord |
    | 2027-01-25  | Ben (for Anna)  | Emil!        |          |

| Cell | Meaning |
|-|-|
| `Emil!` | Pinned. A `!` after the date pins the whole week |
| `Ben (for Anna)` | A private swap or any other remark. The turn only moves if Ben can't do it |
| `-`, nothing, or just a remark such as `(holidays)` | No turn that week |
| `OPEN` | A turn for the command to give to someone |
| `OPEN, was Anna` | Nobody could do it. Each run tries again, starting with Anna |

One day away frees you for the whole week. If you'll do the chore anyway, pin it, and if you've
done it, tick it. If you were due points for taking a turn, and it then stays open, that favor isn't
canceled. Delete its line by hand.

Put the name first. `(for Anna) Ben` and `- (holidays) Ben` are refused in this week or a later one.
If such a cell is past or pinned, it's no turn.

A `!` pins if it's outside the cell's remarks, and always if it ends the cell. A smiley is `:` or
`;`, an optional `-`, and then `(` or `)`. It's plain text, and neither opens nor closes a remark.
But if nothing else would close a remark, its first smiley does, as in `Ben (thanks :)`. With no
smiley either, the remark runs to the end of the cell. Other smileys, such as `=(` or `(:`, count as
parentheses.

You can put a tick or a note on this week's turn, and on any past or pinned one. Its cell counts for
the roommate whose name it begins with, in any case, unless a letter, a digit, a hyphen or an
apostrophe comes straight after the name. If several names fit, the longest wins. So `Ben✓` and
`Ben on Friday` are Ben's, and `Benno`, `Ben's mum`, `✓ Ben` and `OPEN ✓` are nobody's. The rest of
the cell isn't understood, so `Ben + Clara` and even `Ben forgot` give Ben all the points. To catch
typing mistakes, an unpinned cell is refused in the current week if it's nobody's like those, and
in a week that hasn't begun if it has a tick or a note. Text after or between remarks is a note too,
as in `Ben (oven) done`.

In the current week, a `✓`, `✔` or `✅` outside remarks pins a roommate's turn, just as `!` does. So
`Ben ✓` stays his, and he owes nothing, even if he's away on a day that's left of the week. **Words
aren't understood,** so `Ben done` is still mended, and becomes, say, `Clara (was Ben done)`.
`Ben (✓)` is mended too, since its tick is in a remark.

A turn whose holder is named in its row's `Remarks` stays put while it works, and the row's
other turns are free to move. A name counts in any case, where no letter or digit touches it, so
`ben's swap` names Ben and `Benno visits` doesn't. Only the name is looked for, whatever the remark
means: `Ben's birthday` holds his turn too.

[NOTES.md](NOTES.md) has the finer rules.

## What's proved and what's tested
**Proved of mending,** for any calendar once it has been read:
- Past weeks and pinned turns never change.
- Every other turn ends up with a roommate who lives here and isn't away on any remaining day of its
  week, or else it's open and there is no such roommate. A turn that's left open keeps its owner.
- A turn that works only moves in a swap or a chain that mends a broken turn, and in which its owner
  takes another. It stays put if its own cell has a remark, if its holder is among the names that
  were found in its row's remarks, or if its week has begun. Finding those names is only tested.
- The steps that the report is written from list each turn that went to a new person, once, with
  that person, and no other turn. Turns that are left open are reported apart from the steps.
- A chain is only made when no swap is left, and a handover only when neither is left. That's among
  the turns that haven't moved yet, so other choices might have allowed more swaps. A plain `OPEN`,
  or a turn from outside its owner's tenancy, is handed over without looking for either.
- The search for a turn's swap or chain finds one that no other beats, by the order in NOTES.md.
- The search for who has done the least finds someone whom no free roommate beats on points per
  week. The points are proved to be those of the turns in their name. Counting the weeks is only
  tested, and so is that a run takes the answers of these two searches.
- If every turn that could change either works, or is open with nobody to do it, none moves. Every
  run leaves the turns that way.
- Each person's new favors come to the effort that they took on for others, less what others took on
  for them. A plain `OPEN` earns nothing. A turn from outside its owner's tenancy counts only for
  the credit that they had for it, which is only found while that favor's remark is left as it was.
- Each new favor is for a turn that went from its debtor to its creditor, and is at most its effort.
- Each person's balance is what they're due less what they owe, and the balances sum to zero.
  Writing them on the `Balance:` line is only tested.

**Proved of evening out,** for any mended calendar:
- Only spare turns move, each to someone else who lives here and isn't away that week. The moves
  that the report is written from list each of those turns once, and no other.
- Sharing only gives turns to the person named. If it gives any, their points in their weeks end up
  no higher than their total share. The weeks' shares are added exactly, and then rounded down.
  Adding up one week's effort and counting its roommates are only tested.
- Paying back never moves anyone's balance away from zero, or past it. Each turn that it moves gets
  one favor for its full effort, from its holder to its taker, and there are no others.
- Paying back only stops when none of the turns that haven't moved fits. Counting someone's chores
  in a week is only tested.

**Proved of the reader,** when it accepts a file:
- Once a row is split into cells and matched with its heading, it has one cell for each column.
- A turn is pinned just when its own cell or its week's cell has a `!` that ends the cell or is
  outside its remarks, or it's a roommate's turn of the current week in which a tick was found.
  Finding the tick is only tested.
- A remark ends at the parenthesis that closes it, or else at its first smiley, or else with the
  cell. Telling a smiley from a parenthesis is only tested.
- A turn that isn't past or pinned never belongs to an unlisted name.
- A chore's cell that isn't past or pinned is only skipped if just a `-`, or no text, was found
  outside its remarks. Cutting that text out of the cell is only tested.
- Once someone's moving dates are read, each tenancy runs from a move in to the next move out, and
  no move is left out.

Finding the table's rows and chores, and gathering the rows' turns, are only tested. The proofs say
nothing of a turn that's missed there.

**Checked on every run,** before saving. If either check fails, that's a bug in the program, which
stops with exit code 101 and leaves the file as it was.
- The new text reads back as the planned turns and favors. After sharing, the favors are just those
  that mending left. Favors are only crossed off by `--pay-back`, when every balance is zero.
- A second reader, which shares none of the first one's code, finds no change in a past, pinned or
  ticked cell, and nobody in any other turn who is away or doesn't live here. It can't notice a rule
  that both readers get wrong, or someone who is wrongly taken to be gone.

**Only tested:**
- Reading lines, names, dates and today's date, finding the turns, and that a good file is accepted.
  Generated households are typed in many ways, and have to read back as they were meant. That
  includes whose turn a ticked cell is, and whom a row's remarks name.
- That a tick on this week's turn gives the same report as a `!`, and any other note the same as
  none.
- That a mended cell keeps its remarks and its note whole. Jumbles of parentheses, smileys, pins and
  ticks are compared with a plain reader's view of them.
- That a name with no letter or digit is refused.
- That a lost or extra bar, or a column that's only in the heading, gets the file refused at that
  row. Only the cells are counted, so a lost bar and an extra one in the same row go unnoticed.
- That earlier turns choose first, how ties fall, that an open turn goes back to its owner first,
  and how a trade's difference in effort is split into favors.
- Which turns sharing and paying back choose, that sharing takes all that it should, and that
  running either again on the same day changes nothing.
- The wording of the report and the balance line, that remarks and layout survive, and that a second
  run leaves the text alone. Whole files and reports are compared with a plain model's, as they're
  edited and mended over several weeks.
- That a crash, a full disk or a second run at the same time leaves a whole file.

Ten years of turns take under a second with ordinary trips. If hundreds of those turns have no
direct swap, the search for chains can take 15 seconds. Paying back 800 turns takes about a second.
