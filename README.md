# hinted

This Stet package helps a person sort a collection that's too large to sort by hand. You give it the
distances between the items, and hints that certain pairs belong together or apart. It returns groups that
obey every hint, and marks the placements that the hints forced. It also explains hints that contradict each
other, and picks the pair that's most worth asking about next.

## Getting started
Add the package to your project with `stet add PATH/TO/hinted curate/hinted`. Put this in src/main.stet,
and run it with `stet run`. It sorts five items, which are numbered from 0, into two groups by their years.

```stet
import curate/hinted { Contradiction, Distances, Hints }

fn main() {
  years = [1900.0, 1904.0, 1921.0, 1940.0, 1945.0]
  distances = Distances.by(years.size, (a, b) => (years[a] - years[b]).abs())
  var hints = Hints.of(years.size, [:join(0, 1), :separate(1, 4)])

  if hinted.next_question(distances, hints, max_groups: 2) is some(question) {
    Console.print("Does {question.item} go with {question.other}?")
    hints.add(question.answer(true))  // The person says yes.
  }

  grouping = hinted.group(distances, hints, max_groups: 2)
  Console.print("Groups: {grouping.groups()}")
  Console.print("Forced: {grouping.placements.map(mark => mark.is_forced())}")

  hints.add(:join(0, 4)) catch Contradiction(conflict) { Console.print("{conflict}") }
}
```

It prints:

```text
Does 2 go with 1?
Groups: [[0, 1, 2], [3, 4]]
Forced: [true, true, true, false, true]
can't join 0 and 4, as these hints conflict: join 1 and 0, join 0 and 4, separate 1 and 4
```

For a longer session, run `stet run demo/main.stet` in this folder. If you want to change the package,
start with ARCHITECTURE.md. NOTES.md has the finer rules.

## The calls
| Call | What it does |
|-|-|
| `Distances.by(count, measure)`, `Distances.of_rows(rows)` | Takes distances from a function or a square table, or fails with `BadDistances`. |
| `Hints.new(count)`, `Hints.of(count, list)` | Starts a set of hints, or resumes a saved one. |
| `hints.add(hint)` | Records `:join(a, b)` or `:separate(a, b)`. It fails with `NoSuchItem`, or with a `Contradiction`, whose `chain` has the items and whose `hints()` are the links. |
| `hints.retract(hint)` | Takes back a hint, such as the wrong link of a chain. |
| `hints.relation(a, b)` | Returns `:together`, `:apart` or `:unknown`, going by the hints alone. |
| `hints.confirmed_groups()` | Returns groups that the hints keep separate from each other. |
| `group(distances, hints, max_groups)` | Returns each item's group, and its placement: `:free`, `:joined` to another item, or `:kept_out` of every other group that it could move to. |
| `next_question(distances, hints, max_groups)` | Returns a pair to ask about, or none once every pair is settled. |
| `group_in_range(distances, hints, range)`, `next_question_in_range(distances, hints, range)` | These do the same, but the package chooses the limit. |
| `next_question_without(distances, hints, max_groups, set_aside)`, `next_question_in_range_without(distances, hints, range, set_aside)` | These ask about none of the items that you've set aside. |

The last six need distances and hints for the same number of items. They take
`Options { seed, starts, search_limit }` as a last argument, and the same input and seed always give the same
result. They never fail with a contradiction, but may fail with `NotFound`:
- `:too_few_groups(items)` means that the hints about these items certainly need more groups.
- `:gave_up` means that the search reached its limit, so there may or may not be an answer. With many
  separations and few joins, even a run of the package's own questions can end this way. Your hints are
  intact, and `group` is then still worth calling, though it may give up too.

A pair is *settled* when all the groupings that obey the hints and the limit agree about it. With two
groups, "A isn't with B" and "B isn't with C" put A with C, so that isn't asked.

A placement is *forced*, and so not `:free`, when the item has a move that would change which items are
together, and every such move breaks a hint. So moving an item that's alone into an empty group doesn't
count. The mark is about moving that one item in the returned grouping, and not about every grouping that
there could be.

## Giving distances
Distances have to be finite and not negative, and a table has to be symmetric. To allow for rounding, there's
a *slack* of one millionth of the largest finite distance, which is never more than 0.000001.
- In both `by` and `of_rows`, a distance that's below zero by no more than the slack counts as 0.
- A table's two entries for a pair, with such negatives taken as 0, may differ by the slack, or by one
  millionth of the pair's own distance if that's more.
- A table's diagonal has to be 0, to within one millionth of the largest distance.

Anything else is refused, and the error names a row, item or pair that's at fault. `by` calls its measure at
most once for a pair. There's no least slack, so a collection of nothing but duplicates gets next to none.
Two items that are -2.2e-16 apart, with no third, are refused.

For a pair that's out of reach or wasn't measured, you can write a huge distance, up to the largest finite
number. It doesn't hide gains among the small distances, with one exception. When a group holds a far pair,
a change can leave the huge part of the cost just the same, by trading far pairs, moving one whole, or
trading two groups' sizes. Its small gain may then be missed, as it's under a ten-billionth of the costs that
it touches.

## Choosing how many groups there are
A generous `max_groups` is nearly always filled. If you don't know how many kinds there are, give a range of
limits instead. It needs 1 ≤ `lowest` ≤ `highest`, and `highest` may be `Int.max_value()`. Any other range
is refused as a limit of 0 is, by the compiler or else by a panic.

```stet
import curate/hinted { Distances, GroupRange, Hints }

fn main() {
  // There are 300 items of five kinds, and item i is of kind `i % 5`.
  places = List.filled_by(300, item => F64(item % 5 * 300 + item / 5))
  distances = Distances.by(places.size, (a, b) => (places[a] - places[b]).abs())
  range = GroupRange { lowest: 1, highest: 10 }
  var hints = Hints.new(places.size)

  for _ in 0..200 {
    question = hinted.next_question_in_range(distances, hints, range) else break
    hints.add(question.answer(question.item % 5 == question.other % 5))
  }

  // This prints "5 groups, scoring 0.93", and then a line for each limit.
  choice = hinted.group_in_range(distances, hints, range)
  Console.print("{choice.grouping.groups().size} groups, scoring {choice.score.to_fixed(2)}")
  for trial in choice.trials {
    match trial.outcome {
      :grouped(count, score) => Console.print("{trial.limit}: {count} groups, {score.to_fixed(2)}")
      :failed(reason) => Console.print("{trial.limit}: {reason}")
    }
  }
}
```

A `Choice` has the `grouping`, its `limit`, its `score`, the items' `fits`, and the `trials`.
- An item's fit is its silhouette, (b - a) / max(a, b). Here a is its mean distance to the other items
  of its group, and b is the least of its mean distances to each other group. The fit is 0 if the item
  is alone, if there's only one group, or if a and b are both 0. The score is the mean fit, or 0 with
  no items.
- Limits are tried in rising order, and each gives what `group` does with the same options. The lowest
  is always tried. A higher one isn't if it's above the number of sets of joined items, where an item
  that's joined to no other is a set too.
- The lowest limit whose score is within 0.000000001 of the best is chosen. Its grouping may have fewer
  groups than the limit.
- A limit that fails doesn't stop the others. If they all fail, the call fails as the last one did.
- The choice isn't one of your hints. Placements are marked under `highest`, and only your hints and
  `highest` settle a question. The chosen grouping decides which open question comes first.

**The score is only a guide.** It tends to merge kinds that overlap or are rare, and it seldom picks
one group. If you get too few groups, raise `lowest`.

## Setting items aside
If you can't judge an item, because it's damaged or out on loan, name it when you ask for a question.
The others are *at hand*.

```stet
import curate/hinted { Distances, Hints }

fn main() {
  years = [1900.0, 1903.0, 1909.0, 1911.0, 1917.0, 1920.0, 1924.0]
  distances = Distances.by(years.size, (a, b) => (years[a] - years[b]).abs())
  var hints = Hints.of(years.size, [:join(0, 1), :join(4, 5), :separate(0, 5)])
  var set_aside = List<Int>()

  // This asks whether 3 goes with 1, whether 2 goes with 1, and whether 6 goes with 5.
  loop {
    match hinted.next_question_without(distances, hints, 2, set_aside) {
      :ask(question) => {
        Console.print("Does {question.item} go with {question.other}?")
        if question.item == 3 or question.other == 3 {
          set_aside.push(3)  // It's out on loan, so the curator gives no answer.
        } else {
          hints.add(question.answer((question.item < 4) == (question.other < 4)))
        }
      }
      :none_at_hand => {
        Console.print("The rest has to wait for {set_aside}.")  // The rest has to wait for [3].
        break
      }
      :all_settled => break
    }
  }

  // Item 3 is back.
  if hinted.next_question(distances, hints, 2) is some(question) {
    Console.print("Does {question.item} go with {question.other}?")  // Does 3 go with 2?
  }
}
```

The list applies to that call alone, and its order and repeats don't matter. A number that names no item
is refused with `NoSuchItem`. Both calls return a `Turn`:
- `:ask(question)` has a question whose items are both at hand.
- `:none_at_hand` means that every pair at hand is settled, but you may not have finished. A pair with an
  item that's set aside is still open, or the search couldn't tell.
- `:all_settled` means that every pair is settled, so bringing the items back would raise no question.

Items that are set aside are still grouped, and count in scores, doubt and likeliness. Your hints about
them still hold.

**Setting a whole confirmed group aside costs questions,** since it may keep others from being confirmed
until it's back. Sorting 300 items of five kinds took 547 to 710 questions, against 328 to 471 with nothing
set aside.

## Saving hints
Hints have no JSON or `Bytes` form. Save the number of items, and copy `hints.given` into a type of
your own. Keep its order, since the confirmed groups depend on it. To load them, pass both to
`Hints.of`.

```stet
import curate/hinted { Hint, Hints }
import json { Json }

data SavedHint { a: Int, b: Int, is_join: Bool }
data Session { item_count: Size, hints: List<SavedHint> }
Session is Json

fn save(hints: Hints) -> Text {
  saved = hints.given.map(hint => match hint {
    :join(a, b) => SavedHint { a, b, is_join: true }
    :separate(a, b) => SavedHint { a, b, is_join: false }
  })

  json.encode(Session { item_count: hints.item_count(), hints: saved })
}

fn load(text: Str) -> Hints {
  session = json.decode<Session>(text)
  Hints.of(session.item_count, session.hints.map(saved => {
    if saved.is_join { Hint.join(saved.a, saved.b) } else { Hint.separate(saved.a, saved.b) }
  }))
}
```

## How it decides
A grouping's *cost* is the sum of each item's mean distance to its group. From several first guesses, the
package moves and swaps items for as long as that lowers the cost, and keeps the best result. Joined items
move as one. The result is a local optimum, and may not be the best grouping there is. Pass squared
distances for k-means' measure.

It asks about the item in most *doubt*, which is the one whose two nearest groups are most nearly tied. That
leaves out the confirmed groups that it's separate from, and a group that it has to itself. The other item is
the closest one in the *likeliest* confirmed group, which is the nearest on average. In doubt and likeliness,
an item's mean distance to its own group counts the item itself. In a fit it doesn't.

With items set aside, the question is the closest pair at hand of its two sets of joined items. A set with
no item at hand is passed over for the next in doubt, and a confirmed group with none for the next
likeliest. If that gives no question, any other open pair at hand is asked.

## How long it takes
Memory and time grow with the square of the number of items. With ten groups, a call to `group` or
`next_question` took about 0.2 s for 2,000 items, and 6 to 27 s for 10,000, whose distances take 400 MB. The
time is roughly in proportion to `starts`, which is 8 by default. More groups and more separations add to it,
and a search that reaches the default `search_limit` took another 1 to 30 s.

A range takes about as long as one `group` for each limit tried, and about as much memory as the largest of
them. The range 1 to 10 took about 35 ms for 300 items, 1.2 s for 2,000, and 30 s for 10,000. Trying every
limit for 300 items took 11 s.

**If a range is slow, look in `trials` for limits that gave up, and raise `lowest` above them.** Each of those
spends a whole `search_limit`. With 300 items of 20 kinds and 9,500 separations, the range 1 to 25 took 58 s,
and 14 to 25 took 4 s.

Asking with items set aside takes about as long as it does with none. The exception is when the easy
questions are all set aside, and it takes a search to decide each of the others, which may end in `:gave_up`.
But if you separate items from reference items until they have one group left, they don't take a search
each, even while the references are set aside.

Huge distances and long runs of separations usually take no more than a few times as long as a plain input.
Those like the last two below take fifteen to twenty times as long.

| Input | Took | Against |
|-|-|-|
| 2,000 items, with 1e30 for those out of reach | 0.3 s | 0.3 s with 1e6 |
| 2,000 items, with 4,000 pairs at 1e30 scattered among them | 0.6 s | 0.2 s with 1e6 |
| 4,000 items in order, each separate from the next, in 3 or 5 groups | 2.5 s | 0.7 s with no hints |
| The same chain, but numbered at random, in 3 groups | 2.7 s | 0.5 s with no hints |
| 2,000 items in order, each separate from the next four, in 10 groups | 2.2 s | 0.3 s with no hints |
| Two catalogues of 1,000 things, with every pair within each separated | 16 to 19 s, though other runs took 8 to 14 s | 3 s with no hints |
| 2,000 items in order, each separate from the next eight, in 20 groups | 5.5 s | 0.3 s with no hints |
| 2,000 items, with 20,000 scattered pairs at every size from 1e120 to 1e300 | 7 s | 0.5 s with sizes up to 1e6 |

## What's proved
The proofs say that an answer is true, and not that you'll get one. A search may end in `:gave_up` though
there's an answer, and in a large collection even simple hints can cause that.

These are proved of hints:
- The accepted hints never contradict each other, and a refused hint changes nothing.
- `relation` says together or apart exactly when every grouping that obeys the hints agrees.
- A confirmed group is a whole set of joined items, and the hints keep it apart from every other
  confirmed group. Once there's a separation, some group is confirmed, and no item is apart from all
  of them.
- `retract` removes just that hint's copies, returns whether there were any, and keeps the number of
  items.
- `Contradiction.hints()` lists the chain's links, and no grouping obeys them all.
- `Question.answer()` gives a hint that allows just the groupings which agree with the answer.

These are proved of groupings and questions, where a range's limit is its `highest`:
- After `:too_few_groups(items)`, no grouping within the limit obeys the hints, or even just the
  hints among those items. Fewer items may be enough to show that.
- If more groups are confirmed than allowed, grouping and asking fail with `:too_few_groups`, unless a
  number that's set aside is refused first.
- Asking returns none or `:all_settled` only when every pair is settled.
- A placement is marked as forced exactly when the item has a move within the limit that would change
  which items are together, and every such move breaks a hint. It's then `:joined` if a hint joins it
  to another item, and otherwise `:kept_out`.
- Groups are numbered from 0 in order of their first items. `groups()` lists each item once, in order
  and under its own group. It panics on a hand-built `Grouping` with a negative group.

These are proved of `group_in_range`:
- It reports `lowest`, and then each higher limit up to `highest` or the number of sets of joined items,
  whichever is less. For each, it says how many groups `group` gives and their score, or else how `group`
  fails.
- It chooses the lowest limit whose score is within 0.000000001 of the best, and returns the groups
  that `group` gives with that limit.
- It fails only if each of those limits does, and then as the last one does.

These are proved of asking with items set aside:
- A question never names an item that's set aside.
- `:none_at_hand` only comes when something is set aside, and every pair at hand is settled. It doesn't
  promise a question once the items are back.
- The call fails with `NoSuchItem` exactly when a number names no item, and it names such a number.

Setting an item aside can't change a grouping, a mark, a confirmed group or a later question, since the
calls only read their arguments and keep nothing. The compiler checks that.

## What's checked on every call
The package tests what it finds against these rules, and panics if one is broken. It's proved that no
answer which breaks them is returned.
- A grouping has every item, obeys every hint, and has no more groups than allowed.
- A contradiction's chain is made of the given hints and the refused one. It runs between the items
  of a refused separation, or of the earliest separation that a refused join conflicts with.
- For each of a question's two answers, there's a grouping that obeys it, the hints and the limit on
  groups. So earlier answers don't settle it.
- When there's no question left, or none at hand, there is a grouping.

## What's only tested
It's only tested that calls end, and that they never have to panic.

These are tested against slow models, on a few items:
- Distances are refused exactly when they break the rules above, and the error names a fault.
- A grouping or a question is found if there is one. With items set aside, there's a question if a pair at
  hand is open, and the answer is `:all_settled` if no pair is open.
- Even with hardly any search, asking doesn't give up if moving one set of joined items would change which
  items at hand are together.
- The question is the one that "How it decides" describes, and with a range it's weighed in the chosen
  grouping. If no confirmed group, or set that stands in for one, has an open pair, it's only tested that
  some open pair is asked.
- A contradiction's chain is a shortest one, and confirmed groups only grow as hints are added.
- No move or swap improves a result, however huge the distances that it doesn't touch, and one more start
  never makes it worse.
- Scores and fits follow the formula.

Tests on random hints show that saving and loading them gives the same hints and confirmed groups. They also
show that the order and repeats of the items that are set aside don't matter, and that with none,
`next_question_without` asks what `next_question` does. With reference items set aside, they show that a few
searches settle all the items that have one group left.

Examples check that the seed and each start count, that a search which runs out says so, and that the
groupings and questions are good ones. They also check that bad ranges and rows of the wrong size are
refused, that the messages read as they should, and that asking with a range fails as grouping does.

Timed scripts check that the huge distances, chains of separations and catalogues that they try take at most
ten times as long as plain inputs do. They also check that a range takes little longer than its limits do,
that setting items aside adds little time, and that separations between large sets of joined items don't
slow it much. A range's memory was only measured by hand.
