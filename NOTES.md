# Notes

## Open questions about the spec
- Does rule 14 cover a change that trades one huge distance for another? That takes a grouping that's left
  with a far pair in some group. Say that an item could leave one far item for another, at just the same
  huge cost. What it would gain among the small distances is then within the rounding of the huge ones, and
  seeing it would take exact arithmetic. For now the move isn't made. A swap of equally many items is, if
  the far item stays put and is equally far from them all.

## Rules that must always hold
1. A grouping that I get obeys every hint that I gave, and has no more groups than I allowed.
2. A hint that contradicts my earlier ones is refused, and changes nothing. No other hint about my
   items is refused.
3. A refusal shows me a chain of my own hints that can't all be true.
4. "No grouping was found" is never passed off as a contradiction, nor "the search gave up" as
   "there is none".
5. I'm never asked what my earlier answers already settle, and whichever way I answer, a grouping
   still exists.
6. Confirmed groups really are separate from each other, by my own hints.
7. A placement is marked as forced exactly when my hints alone stop every move of that item that would
   change the grouping: it has at least one such move, and each breaks a hint.
8. I'm only told that my hints need more groups when they do, and that there's nothing left to ask
   when every pair is settled.
9. My distances are never refused for an error within the slack, and ones that are really negative,
   lopsided or not finite always are.
10. With a range of limits, the grouping that I get is the one of the lowest limit that scores best,
    within 0.000000001, and the report is true of every limit tried.
11. The package's choice of a limit never counts as something that I said. It settles no question and
    forces no placement, and every rule above holds with my highest limit as the limit.
12. A question never names an item that I've set aside, and I'm only told that there's none at hand when
    every pair at hand is settled.
13. Setting an item aside says nothing about where it belongs. It changes no grouping, mark or confirmed
    group, and once the item is back, I'm asked just what I would have been with the same hints.
14. No move or swap improves the grouping that I get, and a huge distance never hides a gain among the
    small ones.

## Other rules
- The caller gives the most groups that there may be, and all of them may be used. Or the caller gives
  a range, with 1 ≤ lowest ≤ highest, and the package chooses a limit by the mean silhouette.
- A range's limits are tried in rising order, each just as if it were the single limit, so each has the
  whole `search_limit`. Only the lowest may be above the number of sets of joined items.
- A limit that gives no grouping doesn't stop the others. If none gives one, the call fails as the last
  one tried did.
- With a range, a question's doubt and likeliness are weighed in the chosen grouping.
- Hints that need more groups than that aren't a contradiction. They're accepted, and grouping them
  fails.
- The limit helps to settle a question. With two groups, "A isn't with B" and "B isn't with C" put A
  with C, so that isn't asked.
- An item's doubt counts unconfirmed groups too.
- The search may give up though an answer exists, even on hints that came from its own questions.
- Hints have no JSON form.
- Groups are numbered from 0, in order of their first items. Some may go unused, as with identical
  items, but of groupings that cost the same, it needn't be the one with the fewest.
- A change isn't made if it gains no more than a ten-billionth of the costs that it touches, which could
  be rounding. A distance under about 1e-594 of the largest counts as 0, and one under about 1e-578 of it
  loses digits. That goes for scores too.
- If scores creep up by less than the tolerance from limit to limit, the chosen limit may be grouped a
  second time. That only costs time.
- A mark is about moving one item in the returned grouping, and not about every grouping that there
  could be.
- The same input and seed give the same result.
- An item may be joined to itself. Separating it from itself is a contradiction.
- A hint that adds nothing is still recorded, so it holds if others are taken back. Taking one back
  removes every copy of it, whichever way around it was given.
- A refused join is explained by the earliest separation that it conflicts with, and the shortest
  chain of joins between that pair.
- The first separation confirms two groups. Another is confirmed once hints separate it from all of
  them, and only taking back a hint undoes that. So the set depends on the order of the hints.
- A confirmed group that's set aside may keep others from being confirmed until it's back.
- Confirmed groups don't depend on the limit. An item that has only one group left isn't asked about,
  but isn't listed in that group either. Questions are picked as if it were.
- Until a group is confirmed, questions compare items with the largest set of joined items, or of
  several, the one whose place is most certain. That set needs an item at hand, but its size counts all
  of its items.
- Items are set aside for one call. Order and repeats don't matter. A number that names no item is
  refused before anything else is tried, and of several, the lowest is named.
- Items that are set aside still count in scores, doubt and likeliness, and hints about them still hold.
  A question is the closest pair at hand of its two sets. A set with no item at hand is passed over, and
  so is a confirmed group that lists none, even if an item at hand has only that group left. If that
  gives no question, any other open pair at hand is asked.
- A pair is passed over if the search can't tell whether it's settled. If that leaves no pair with a
  confirmed group, it asks about an item that could move between any two groups. If there's none, the
  call fails with `:gave_up`. With items set aside, the move has to change which items at hand are
  together.
- If every pair at hand is settled, and the search can't tell whether the others are, the answer is
  `:none_at_hand`.
- `next_question` may spend `search_limit` twice: on the grouping, and on finding an open pair. With a
  range, it may spend it once for each limit tried, and once on the pair. Setting items aside adds no
  more.
- There's no least slack. A collection of nothing but duplicates has a largest distance of about 0, so
  it gets next to none.
- A table's largest distance is taken from both halves, and not from the diagonal.
- Of a table's two entries for a pair, the one below the diagonal is used. The millionth of its own
  distance by which they may differ is of the one above.
