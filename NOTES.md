# Notes

## Open questions
SPEC.md is a short brief. These are the readings that its owner may want to overrule.

- **Does a short trip free the whole week?** Yes. The table doesn't say on which day a chore is
  done, so one day away is enough. Someone who will do the chore anyway can pin it.
- **Should someone swap for turns after they've moved out, or before they move in?** No, since
  they would be cleaning for weeks in which they don't live here. Those turns skip the swaps and
  chains, and are handed over with no favor owed. The week of the move is still theirs.
- **Has a newcomer "done the least"?** Not by arriving late, or they'd get every spare turn for
  months. Points are compared per week lived in the apartment.
- **What if a pinned turn's holder is away?** The pin wins, and the report points it out.

## Rules that must always hold
1. Past weeks and pinned turns never change.
2. Nobody is given a chore while they're away or outside their tenancy.
3. No turn is dropped: one that nobody can do is marked open, and no other is.
4. The effort points owed and due sum to zero.
5. Our remarks and layout survive. Only the mended cells and the favors change, and a file that
   can't be understood or saved stays as it was.
6. A calendar that works is left alone, so running the command twice does no more than once.
