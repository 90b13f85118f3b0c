# Notes

## Open questions about the spec
- **How many groups?** The spec doesn't say, but without a limit a grouping could never be hard to
  find. So the caller gives the most groups that there may be.
- **Are hints that need more groups than that a contradiction?** Here they aren't, since they agree
  with each other, and a higher limit would meet them. They're accepted, and grouping them fails.
- **Does the limit help to settle a question?** Here it does. With two groups, "A isn't with B" and
  "B isn't with C" put A with C, so that isn't asked. A caller who's unsure should set it high.
- **When is a placement forced?** Here, when moving that item alone to any other group would break a
  hint. That's about the returned grouping, and not about every grouping that there could be.

## Rules that must always hold
1. A grouping that I get obeys every hint that I gave, and has no more groups than I allowed.
2. A hint that contradicts my earlier ones is refused, and changes nothing. No other hint about my
   items is refused.
3. A refusal shows me a chain of my own hints that can't all be true.
4. "No grouping was found" is never passed off as a contradiction, nor "the search gave up" as
   "there is none".
5. I'm never asked what my earlier answers already settle, and whichever way I answer, a grouping
   still exists.
6. Confirmed groups really are separate from each other, by my own hints.
7. A placement is marked as forced exactly when my hints leave that item nowhere else to go.
8. I'm only told that my hints need more groups when they do, and that there's nothing left to ask
   when every pair is settled.

## Other rules
- Groups are numbered from 0, in order of their first items. Fewer than the limit are used if that
  costs no more, as with identical items.
- The same input and seed give the same result.
- An item may be joined to itself. Separating it from itself is a contradiction.
- A hint that adds nothing is still recorded, so it holds if others are taken back. Taking one back
  removes every copy of it, whichever way around it was given.
- A refused join is explained by the earliest separation that it conflicts with, and the shortest
  chain of joins between that pair.
- The first separation confirms two groups. Another is confirmed once hints separate it from all of
  them, and only taking back a hint undoes that. So the set depends on the order of the hints.
- Confirmed groups don't depend on the limit. An item that has only one group left isn't asked about,
  but isn't listed in that group either. Questions are picked as if it were.
- Until a group is confirmed, questions compare items with the largest set of joined items, or of
  several, the one whose place is most certain.
- A pair is passed over if the search can't tell whether it's settled. If that leaves no pair with a
  confirmed group, it asks about an item that could move between any two groups. If there's none, the
  call fails with `:gave_up`.
- `next_question` may spend `search_limit` twice: on the grouping, and on finding an open pair.
- A table of distances has to be symmetric and have zeros on its diagonal, to one part in a million.
