# Notes

## Open questions about the spec
- **How many groups?** The spec doesn't say, but without a limit a grouping could never be hard to
  find. So the caller gives the most groups that there may be. More groups nearly always cost less,
  so all of them tend to be used: with a limit of 100, seven items get a group each. The alternative
  is a price for each group.
- **Are hints that need more groups than that a contradiction?** Here they aren't, since they agree
  with each other, and a higher limit would meet them. They're accepted, and grouping them fails.
- **Does the limit help to settle a question?** Here it does. With two groups, "A isn't with B" and
  "B isn't with C" put A with C, so that isn't asked. A higher limit gets it asked, but splits the
  grouping further too.
- **Is an item's doubt about the confirmed groups alone?** The spec says "among them", but here the
  other groups count too. So of 0, 1, 2, 50, 51, 98, 99 and 100, with the ends confirmed and three
  groups, 50 and 51 have a clear group of their own and are asked about last. Counting only confirmed
  groups would ask about them first, and ignore doubt between unconfirmed ones.
- **How often may the search give up?** Here, many separations with few joins can make it. A session
  on 100 items in 8 groups, with 1,700 separations, ended in `:gave_up` where none would be more
  useful. Rarely, an answer leaves hints for which `group` gives up too, though a grouping exists.
  Avoiding that would take keeping the grouping from one call to the next.
- **Should hints have a JSON form?** Here they don't, so a caller saves them as `Bytes`, or in a type
  of its own. Adding one would make the cases' names a saved format.

## Rules that must always hold
1. A grouping that I get obeys every hint that I gave, and has no more groups than I allowed.
2. A hint that contradicts my earlier ones is refused, and changes nothing. No other hint about my
   items is refused.
3. A refusal shows me a chain of my own hints that can't all be true.
4. "No grouping was found" is never passed off as a contradiction, nor "the search gave up" as
   "there is none".
5. I'm never asked what my earlier answers already settle, and whichever way I answer, a grouping
   still exists.
6. Confirmed groups really are separate from each other, by my own hints.
7. A placement is marked as forced exactly when my hints alone stop every move of that item that would
   change the grouping: it has at least one such move, and each breaks a hint.
8. I'm only told that my hints need more groups when they do, and that there's nothing left to ask
   when every pair is settled.

## Other rules
- Groups are numbered from 0, in order of their first items. Some may go unused, as with identical
  items, but of groupings that cost the same, it needn't be the one with the fewest.
- A change that gains no more than rounding could isn't made. A distance under about 1e-323 of the
  largest counts as 0.
- A mark is about moving one item in the returned grouping, and not about every grouping that there
  could be.
- The same input and seed give the same result.
- An item may be joined to itself. Separating it from itself is a contradiction.
- A hint that adds nothing is still recorded, so it holds if others are taken back. Taking one back
  removes every copy of it, whichever way around it was given.
- A refused join is explained by the earliest separation that it conflicts with, and the shortest
  chain of joins between that pair.
- The first separation confirms two groups. Another is confirmed once hints separate it from all of
  them, and only taking back a hint undoes that. So the set depends on the order of the hints.
- Confirmed groups don't depend on the limit. An item that has only one group left isn't asked about,
  but isn't listed in that group either. Questions are picked as if it were.
- Until a group is confirmed, questions compare items with the largest set of joined items, or of
  several, the one whose place is most certain.
- A pair is passed over if the search can't tell whether it's settled. If that leaves no pair with a
  confirmed group, it asks about an item that could move between any two groups. If there's none, the
  call fails with `:gave_up`.
- `next_question` may spend `search_limit` twice: on the grouping, and on finding an open pair.
- A table's largest distance is taken from both halves, and not from the diagonal. If no distance is
  above 0, there's no slack.
- Of a table's two entries for a pair, the one below the diagonal is used. The millionth of its own
  distance by which they may differ is of the one above.
