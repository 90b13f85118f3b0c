# hinted

A Stet package that groups items by their distances, under a person's hints about which belong
together and which don't. It explains hints that contradict each other, and picks the pair that's
most worth asking about next.

Add it to your project with `stet add PATH/TO/hinted curate/hinted`. Items are numbered from 0.

```stet
import curate/hinted { Contradiction, Distances, Hints }

fn main() {
  years = [1900.0, 1904.0, 1921.0, 1940.0, 1945.0]
  distances = Distances.by(years.size, (a, b) => (years[a] - years[b]).abs())
  var hints = Hints.of(years.size, [:join(0, 1), :separate(1, 4)])

  if hinted.next_question(distances, hints, max_groups: 2) is some(question) {
    Console.print("Does {question.item} go with {question.other}?")  // Does 2 go with 1?
    hints.add(question.answer(true))
  }

  grouping = hinted.group(distances, hints, max_groups: 2)
  Console.print("{grouping.groups()}")  // [[0, 1, 2], [3, 4]]
  Console.print("{grouping.placements.map(mark => mark.is_forced())}")  // All but item 3 are.

  hints.add(:join(0, 4)) catch Contradiction(conflict) {
    // can't join 0 and 4, as these hints conflict: join 1 and 0, join 0 and 4, separate 1 and 4
    Console.print("{conflict}")
  }
}
```

demo/main.stet is a longer session.

| Call | What it does |
|-|-|
| `Distances.by(count, measure)`, `Distances.of_rows(rows)` | Takes distances from a function or a square table. They have to be finite and, but for the slack below, not negative, or it fails with `BadDistances`. |
| `Hints.new(count)`, `Hints.of(count, list)` | Starts a set of hints. `of` also resumes a saved session, as shown below. |
| `hints.add(hint)` | Records `:join(a, b)` or `:separate(a, b)`. It fails with `NoSuchItem`, or with a `Contradiction`, whose `chain` has the items and whose `hints()` are the links. |
| `hints.retract(hint)` | Takes back a hint, such as the wrong link of a chain. |
| `hints.relation(a, b)` | `:together`, `:apart` or `:unknown`, going by the hints alone. |
| `hints.confirmed_groups()` | The groups that hints keep separate from each other. |
| `group(distances, hints, max_groups)` | Returns each item's group, and its placement: `:free`, `:joined` to another item, or `:kept_out` of every other group that it could move to. |
| `next_question(distances, hints, max_groups)` | Returns a pair to ask about, or none once every pair is settled. |
| `group_in_range(distances, hints, range)`, `next_question_in_range(distances, hints, range)` | The same, but the package chooses the limit, as shown below. |
| `next_question_without(distances, hints, max_groups, set_aside)`, `next_question_in_range_without(distances, hints, range, set_aside)` | Asks about none of the items that you've set aside, as shown below. |

The last six need distances and hints for the same number of items. They never fail with a
contradiction, but may fail with `NotFound`:
- `:too_few_groups(items)`: it's certain that the hints about these items need more groups.
- `:gave_up`: the search reached its limit, so there may or may not be an answer.

With many separations and few joins, a run of questions can end in `:gave_up`. Your hints are intact,
and `group` is then still worth calling, though it may give up too.

All six take `Options { seed, starts, search_limit }` as a last argument.

A placement is forced, and so not `:free`, when the item has at least one move that counts, and every
such move breaks a hint. A move counts only if it changes which items are together. So moving an item
that's alone into an empty group doesn't count, and moving one that has company there does.

## Choosing how many groups there are
A generous `max_groups` is nearly always filled. If you don't know how many kinds there are, give a
range of limits instead. It needs 1 ≤ `lowest` ≤ `highest`. Any other is refused as a limit of 0 is, by
the compiler or else by a panic.

```stet
import curate/hinted { Distances, GroupRange, Hints }

fn main() {
  // There are 300 items of five kinds, and item i is of kind `i % 5`.
  places = List.filled_by(300, item => F64(item % 5 * 300 + item / 5))
  distances = Distances.by(places.size, (a, b) => (places[a] - places[b]).abs())
  range = GroupRange { lowest: 1, highest: 10 }
  var hints = Hints.new(places.size)

  for _ in 0..200 {
    question = hinted.next_question_in_range(distances, hints, range) else break
    hints.add(question.answer(question.item % 5 == question.other % 5))
  }

  // This prints "5 groups, scoring 0.93", and then a line for each limit.
  choice = hinted.group_in_range(distances, hints, range)
  Console.print("{choice.grouping.groups().size} groups, scoring {choice.score.to_fixed(2)}")
  for trial in choice.trials {
    match trial.outcome {
      :grouped(count, score) => Console.print("{trial.limit}: {count} groups, {score.to_fixed(2)}")
      :failed(reason) => Console.print("{trial.limit}: {reason}")
    }
  }
}
```

That session took about 7 s, or 35 ms a call. A call takes about as long as one `group` for each limit
tried, and about as much memory as the largest of them. The range 1 to 10 took about 1.2 s for 2,000
items, and 30 s for 10,000. `highest` may be `Int.max_value()`, but with 300 items and no joins, that
tries 300 limits, which took 11 s.

A `Choice` has the `grouping`, its `limit`, its `score`, the items' `fits`, and the `trials`.
- An item's fit is its silhouette, (b - a) / max(a, b). Here a is its mean distance to the other items
  of its group, and b is the least of its mean distances to each other group. The fit is 0 if the item
  is alone, if there's only one group, or if a and b are both 0. The score is the mean fit, or 0 with
  no items.
- Limits are tried in rising order, and each gives what `group` does with the same options. The lowest
  is always tried. No other is that's above the number of sets of joined items, where an item that's
  joined to no other is a set too.
- The lowest limit whose score is within 0.000000001 of the best is chosen. Its grouping may have fewer
  groups than the limit.
- A limit that fails doesn't stop the others. If they all fail, both calls fail as the last one did.
- The choice isn't one of your hints. Placements are marked under `highest`, and only your hints and
  `highest` settle a question. The chosen grouping decides which open question comes first.

**The score is only a guide.** It tends to merge kinds that overlap or are rare, and it seldom picks
one group. If you get too few groups, raise `lowest`.

## Setting items aside
If you can't judge an item, because it's damaged or out on loan, name it when you ask for a question.
The others are *at hand*.

```stet
import curate/hinted { Distances, Hints }

fn main() {
  years = [1900.0, 1903.0, 1909.0, 1911.0, 1917.0, 1920.0, 1924.0]
  distances = Distances.by(years.size, (a, b) => (years[a] - years[b]).abs())
  var hints = Hints.of(years.size, [:join(0, 1), :join(4, 5), :separate(0, 5)])
  var set_aside = List<Int>()

  // This asks whether 3 goes with 1, whether 2 goes with 1, and whether 6 goes with 5.
  loop {
    match hinted.next_question_without(distances, hints, 2, set_aside) {
      :ask(question) => {
        Console.print("Does {question.item} go with {question.other}?")
        if question.item == 3 or question.other == 3 {
          set_aside.push(3)  // It's out on loan, so the curator gives no answer.
        } else {
          hints.add(question.answer((question.item < 4) == (question.other < 4)))
        }
      }
      :none_at_hand => {
        Console.print("The rest has to wait for {set_aside}.")  // The rest has to wait for [3].
        break
      }
      :all_settled => break
    }
  }

  // Item 3 is back.
  if hinted.next_question(distances, hints, 2) is some(question) {
    Console.print("Does {question.item} go with {question.other}?")  // Does 3 go with 2?
  }
}
```

The list applies to that call alone, and its order and repeats don't matter. A number that names no item
is refused with `NoSuchItem`. Both calls return a `Turn`:
- `:ask(question)`: both of its items are at hand.
- `:none_at_hand`: every pair at hand is settled, but you may not have finished. A pair with an item
  that's set aside is still open, or the search couldn't tell.
- `:all_settled`: every pair is settled, so bringing the items back would raise no question.

Items that are set aside are still grouped, and count in scores, doubt and likeliness. Your hints about
them still hold. The question is picked as usual, except that:
- It's the closest pair at hand of its two sets of joined items.
- A set with no item at hand is passed over for the next least certain, and a confirmed group with none
  for the next likeliest.
- Until a group is confirmed, the set that stands in for one has an item at hand. Its size counts all of
  its items.
- If that gives no question, any other open pair at hand is asked.

Asking takes about as long as it does with nothing set aside. The exception is when the easy questions
are all set aside, and it takes a search to decide each of the others. That has the same `search_limit`,
and may end in `:gave_up`. But items that your reference items leave with one group don't take a search
each, even while the references are set aside.

## Distances that are off by rounding
The *slack* is one millionth of the largest finite distance, and never more than 0.000001.
- In both `by` and `of_rows`, a distance that's below zero by no more than the slack counts as 0.
- A table's two entries for a pair, with such negatives taken as 0, may differ by the slack, or by one
  millionth of the pair's own distance if that's more.
- A table's diagonal has to be 0, to within one millionth of the largest distance.

Anything else is refused, and the error names a row, item or pair that's at fault. `by` calls its
measure at most once for a pair.

There's no least slack, so a collection of nothing but duplicates gets next to none. Two items that are
-2.2e-16 apart, with no third, are refused.

## Saving hints
Hints have no JSON or `Bytes` form. Save the number of items, and copy `hints.given` into a type of
your own. Keep its order, since the confirmed groups depend on it. To load them, pass both to
`Hints.of`.

```stet
import curate/hinted { Hint, Hints }
import json { Json }

data SavedHint { a: Int, b: Int, is_join: Bool }
data Session { item_count: Size, hints: List<SavedHint> }
Session is Json

fn save(hints: Hints) -> Text {
  saved = hints.given.map(hint => match hint {
    :join(a, b) => SavedHint { a, b, is_join: true }
    :separate(a, b) => SavedHint { a, b, is_join: false }
  })

  json.encode(Session { item_count: hints.item_count(), hints: saved })
}

fn load(text: Str) -> Hints {
  session = json.decode<Session>(text)
  Hints.of(session.item_count, session.hints.map(saved => {
    if saved.is_join { Hint.join(saved.a, saved.b) } else { Hint.separate(saved.a, saved.b) }
  }))
}
```

## How it decides
Joined items move as one. From several first guesses, it moves and swaps items for as long as that
lowers the sum of each item's mean distance to its group, and keeps the best result. That's a local
optimum, and may not be the best grouping there is. Pass squared distances for k-means' measure.

It asks about the item whose two nearest groups are most nearly tied, leaving out the confirmed
groups that it's separate from, and a group that it has to itself. The other item is the closest one
in the likeliest confirmed group.

Memory and time grow with the square of the number of items. With ten groups, a call to `group` or
`next_question` took about 0.2 s for 2,000 items, and 6 to 27 s for 10,000, whose distances take
400 MB. The time is roughly in proportion to `starts`, which is 8 by default. More groups and more
separations add to it, and a search that reaches the default limit took another 1 to 30 s.

For a pair that's out of reach or wasn't measured, you can write a huge distance, up to the largest finite
number. Huge distances and long runs of separations usually take a few times as long as a plain input at
most. Those like the last two below take fifteen to twenty times as long.

| Input | Took | Against |
|-|-|-|
| 2,000 items, with 1e30 for those out of reach | 0.3 s | 0.3 s with 1e6 |
| 2,000 items, with 4,000 pairs at 1e30 scattered among them | 0.6 s | 0.2 s with 1e6 |
| 4,000 items in order, each separate from the next, in 3 or 5 groups | 2.5 s | 0.7 s with no hints |
| The same chain, but numbered at random, in 3 groups | 2.7 s | 0.5 s with no hints |
| 2,000 items in order, each separate from the next four, in 10 groups | 2.2 s | 0.3 s with no hints |
| Two catalogues of 1,000 things, with every pair within each separated | 10 s | 3 s with no hints |
| 2,000 items in order, each separate from the next eight, in 20 groups | 5.5 s | 0.3 s with no hints |
| 2,000 items, with 20,000 scattered pairs at every size from 1e120 to 1e300 | 7 s | 0.5 s with sizes up to 1e6 |

## What's proved
The proofs say that an answer is true, and not that you'll get one. A search may end in `:gave_up` though
there's an answer, and in a large collection even simple hints can cause that. That calls end, and don't
panic, is only tested.

A pair is *settled* when all the groupings that obey the hints and the limit agree about it.
- The accepted hints never contradict each other, and a refused hint changes nothing.
- `relation` says together or apart exactly when every grouping that obeys the hints agrees.
- A confirmed group is a whole set of joined items, and the hints keep it apart from every other
  confirmed group. Once there's a separation, some group is confirmed, and no item is apart from all
  of them.
- `retract` removes just that hint's copies, returns whether there were any, and keeps the number of
  items.
- After `:too_few_groups(items)`, no grouping within the limit obeys the hints, or even just the
  hints among those items. Fewer items may be enough to show that.
- If more groups are confirmed than allowed, `group` and `next_question` fail with `:too_few_groups`.
- `next_question` returns none only when every pair is settled.
- A placement is marked as forced exactly when the item has a move within the limit that would change
  which items are together, and every such move breaks a hint. It's then `:joined` if a hint joins it
  to another item, and otherwise `:kept_out`.
- Groups are numbered from 0 in order of their first items. `groups()` lists each item once, in order
  and under its own group. It panics on a hand-built `Grouping` with a negative group.
- `Contradiction.hints()` lists the chain's links, and no grouping obeys them all.
- `Question.answer()` gives a hint that allows just the groupings which agree with the answer.

With a range:
- What this section and the next say of `group` and `next_question` holds too, with `highest` as the
  limit.
- `group_in_range` reports `lowest`, and then each higher limit up to `highest` or the number of sets of
  joined items, whichever is less. For each, it says how many groups `group` gives and their score, or
  else how `group` fails.
- It chooses the lowest limit whose score is within 0.000000001 of the best, and returns the groups
  that `group` gives with that limit. That the scores and fits follow the formula is only tested.
- It fails only if each of those limits does, and then as the last one does.

With items set aside, under a single limit or a range's highest:
- A question never names an item that's set aside.
- `:all_settled` only comes when every pair is settled.
- `:none_at_hand` only comes when something is set aside, and every pair at hand is settled. It doesn't
  promise a question once the items are back.
- The call fails with `NoSuchItem` exactly when a number names no item, and it names such a number.
  Otherwise, what's said above of `:too_few_groups` holds too.

Setting an item aside can't change a grouping, a mark, a confirmed group or a later question, since the
calls only read their arguments and keep nothing. The compiler checks that.

## What's checked on every call
The package tests what it finds against these rules, and panics if one is broken. It's proved that no
answer which breaks them is returned. That it never has to panic is only tested.
- A grouping has every item, obeys every hint, and has no more groups than allowed.
- A contradiction's chain is made of the given hints and the refused one. It runs between the items
  of a refused separation, or of the earliest separation that a refused join conflicts with.
- For each of a question's two answers, there's a grouping that obeys it, the hints and the limit on
  groups. So earlier answers don't settle it.
- When there's no question left, or none at hand, there is a grouping.

## What's only tested
Against slow models, on a few items:
- Distances are refused exactly when they break the rules above, and the error names a fault.
- A grouping or a question is found if there is one. Even with hardly any search, `next_question`
  doesn't give up on a grouping in which an item, with those joined to it, could move.
- The question is about the least certain item that has an open pair with a confirmed group, or with
  the joined items that stand in for one, and names the closest item of the likeliest such group. If
  only other pairs are open, it's only tested that one of those is asked.
- A contradiction's chain is a shortest one, and confirmed groups only grow as hints are added.
- No move or swap improves a result, however huge the distances that it doesn't touch, and one more start
  never makes it worse. NOTES.md has the tie between huge distances that can still hide a gain.
- With a range, scores and fits follow the formula, and the question is weighed in the chosen grouping.
- With items set aside, the question is picked by the rules above, and there is one if a pair at hand is
  open. The answer is `:all_settled` if no pair is. Even with hardly any search, it doesn't give up if a
  move would change which items at hand are together.

On drawn hints: saving and loading them as above gives the same hints and confirmed groups. The order
and repeats of the items that are set aside don't matter, and with none, `next_question_without` asks
what `next_question` does. With reference items set aside, a few searches are enough to settle all the items
that have one group left.

On drawn inputs and examples: huge distances, chains of separations and catalogues take at most ten times
as long as the plain input does.

By examples: that each start and the seed count, giving up, rows of the wrong size, the messages, how
good the groupings and questions are, and that large sets of joined items don't slow it down. Also that
a bad range is refused, that asking with a range fails as grouping does, that a range takes little
longer than its limits do, and that setting items aside adds little time. A range's memory was only
measured by hand.
