# Notes

## Open questions about the spec
- **How many groups?** The spec doesn't say, but without a limit a grouping could never be hard to
  find. So the caller gives the most groups that there may be.
- **Are hints that need more groups than that a contradiction?** Here they aren't, since they agree
  with each other, and a higher limit would meet them. They're accepted, and grouping them fails.
- **Does the limit help to settle a question?** Here it does. With two groups, "A isn't with B" and
  "B isn't with C" put A with C, so that isn't asked. A caller who's unsure should set it high.
- **When is a placement forced?** Here, when moving that item alone to any other group would break a
  hint. That's about the returned grouping, and not about every grouping that there could be.

## Rules that must always hold
1. A grouping that I get obeys every hint that I gave, and has no more groups than I allowed.
2. A hint that contradicts my earlier ones is refused, and changes nothing. No other hint about my
   items is refused.
3. A refusal shows me a chain of my own hints that can't all be true.
4. "No grouping was found" is never passed off as a contradiction, nor "the search gave up" as
   "there is none".
5. I'm never asked what my earlier answers already settle, and whichever way I answer, a grouping
   still exists.
6. Confirmed groups really are separate from each other, by my own hints.
7. A placement is marked as forced exactly when my hints leave that item nowhere else to go.
