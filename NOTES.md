# Notes

## Rules that must always hold
1. A grouping that I get obeys every hint that I gave, and has no more groups than I allowed.
2. A hint that contradicts my earlier ones is refused, and changes nothing. No other hint about my
   items is refused, even if it takes more groups than I go on to allow.
3. A refusal shows me a chain of my own hints that can't all be true.
4. "No grouping was found" is never passed off as a contradiction. I'm only told that my hints need more
   groups when they do, and never just because the search gave up.
5. I'm never asked what my earlier answers already settle, and whichever way I answer, a grouping
   still exists.
6. Confirmed groups really are separate from each other, by my own hints.
7. A placement is marked as forced exactly when my hints alone stop every move of that item that would
   change the grouping: it has at least one such move, and each breaks a hint.
8. I'm only told that there's nothing left to ask when every pair is settled, and that there's nothing
   at hand when every pair at hand is.
9. My distances are never refused for an error within the slack, and ones that are really negative,
   lopsided or not finite always are.
10. With a range of limits, the grouping that I get is the one of the lowest limit that scores best,
    within 0.000000001, and the report is true of every limit tried.
11. The package's choice of a limit never counts as something that I said. It settles no question and
    forces no placement, and every rule above holds with my highest limit as the limit.
12. A question never names an item that I've set aside.
13. Setting an item aside says nothing about where it belongs. It changes no grouping, mark or confirmed
    group, and once the item is back, I'm asked just what I would have been with the same hints.
14. No move or swap improves the grouping that I get by more than a ten-billionth of the costs that it
    touches, and a huge distance that it doesn't touch never hides its gain. When a group holds a far
    pair, a change can leave the huge part of the cost just the same, by trading far pairs, moving one
    whole, or trading two groups' sizes. Its small gain may then be missed. But a swap of equally many
    items is still made if the far item stays put and is equally far from them all.

## Other rules
Distances:
- A distance under about 1e-594 of the largest counts as 0, and one under about 1e-578 of it loses
  digits, in groupings and scores alike.
- A table's largest distance is taken from both halves, and not from the diagonal.
- Of a table's two entries for a pair, the one below the diagonal is used. The millionth of its own
  distance by which they may differ is of the one above.

Hints:
- An item may be joined to itself. Separating it from itself is a contradiction.
- A hint that adds nothing is still recorded, so it holds if others are taken back. Taking one back
  removes it whichever way around it was given.
- The first separation confirms two groups. Another is confirmed once hints separate it from all of
  them, and only taking back a hint undoes that.
- Confirmed groups don't depend on the limit. An item that has only one group left isn't listed in that
  group, though questions are picked as if it were.

Groupings:
- Some groups may go unused, as with identical items. But of groupings that cost the same, I needn't get
  the one with the fewest.
- If a range's scores creep up by less than 0.000000001 from limit to limit, the chosen limit may be
  grouped a second time. That only costs time.

Questions:
- An item's doubt counts unconfirmed groups too.
- Until a group is confirmed, questions compare items with the largest set of joined items that has one
  at hand. Its size counts all of its items. Of several, it's the one whose place is most certain.
- A confirmed group that lists no item at hand is passed over, even if an item at hand has only that
  group left.
- A pair is passed over if the search can't tell whether it's settled. If that leaves no pair with a
  confirmed group, I'm asked about an item whose move between any two groups would change which items at
  hand are together. If there's none, the call fails with `:gave_up`.
- A number that's set aside and names no item is refused before anything else is tried. Of several, the
  lowest is named.
- A call may spend the whole `search_limit` once for each limit that it tries, and once more on finding
  an open pair, with or without items set aside.
