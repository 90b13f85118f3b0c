# Reviews

## 2027-01-08, of 966a5cb
One bug, which costs time. I saw no wrong answer and no panic.

### What I tried
All through callers that aren't committed, with default options wherever a time is given.
- README.md's four examples, in a new project that adds the package. They print what it says.
- About 28,000 sessions on 0 to 9 items, against a brute-force model of my own. They had ranges, items set
  aside, refused and retracted hints, ties, distances from 5e-324 to 1.7e308, and extreme seeds and limits.
  The model judged whether groupings obey the hints, marks, fits, whether a question is open and at hand,
  and how sessions end. It didn't judge which open question comes first.
- 40 whole sessions on up to 200 items, with damaged items or whole confirmed groups set aside.
- Known kinds, 3 to 100 of them, with and without true hints, and beside an item that's 1e6 to 1.8e308 away.
- Times for up to 10,000 items, with many ties, and with separations in chains, stars, batches and at
  random. Also 100,000 hints of which 3% were wrong.

### Bug: a chain of separations takes minutes to group
Items lie in order on a line, and each is separate from the next, as with turns in a conversation.

```stet
n = 4000
distances = Distances.by(n, (a, b) => F64(b - a))
hints = Hints.of(n, List.filled_by(n - 1, i => Hint.separate(i, i + 1)))
grouping = hinted.group(distances, hints, 3)
```

**It should take seconds.** README.md says that time grows with the square of the number of items, and
gives 6 to 27 s for 10,000. These hints are easy to obey, and the same call takes 1.3 s with the limit 2,
2.7 s with 4, and 15 s with 5.

**It took 108 s, and 149 s in another run.** `next_question` took 147 s. Both did answer. The time grows
with about the cube of the number of items, or faster:

| Items | No hints | The chain |
|-|-|-|
| 1,000 | 0.04 s | 0.8 s |
| 2,000 | 0.2 s | 7 s |
| 4,000 | 0.7 s | 108 s |
| 6,000 | 1.6 s | 346 s |

It doesn't need ties: 4,000 random places, sorted, took 102 s. But it took 13 s with the items numbered at
random, 2 s with every thousandth separation left out, and 1.5 s when the chain didn't follow the line.

### Gaps for the owner to decide
README.md or NOTES.md allows each of these, so I don't count them as bugs.
1. **Should a range spend a whole `search_limit` on each limit that's too low?** I had 300 items of 20
   clear kinds, and about 9,500 true separations. `group` with the limit 20 took 0.03 s. With the range 1 to
   25, six limits gave up, and grouping took 49 s and one question 40 s. The range 18 to 25 asked the same
   question in 0.4 s.
2. **Should setting items aside turn `:none_at_hand` into `:gave_up`?** Take 2,000 items on a line, with
   item i at `i % 3 * 2000 + i / 3`, and the limit 3. Separate 1999 from 1998, and then each other item i
   from those of 0, 1 and 2 that aren't `i % 3`. Set aside 0, 1, 2, 1998 and 1999. Every item at hand has one
   group left, yet the call fails with `:gave_up`. Ten times the `search_limit` gives `:none_at_hand` in
   2.3 s, where asking with nothing set aside takes 0.3 s. The ticket asks for "little longer".
3. **Should a confirmed group that's set aside stop others from being confirmed?** I had 150 items of five
   clear kinds, separated 0 from 1, and set 0 aside. Sorting the rest took 305 answers, and still only two
   groups were confirmed. A session from no hints, with nothing set aside, took 232 and confirmed all five.

## 2027-01-08, of a2222cf
One more bug, which also costs time. I saw no wrong answer and no panic. The code is as it was for the review
above, so that one's bug and gaps are still open.

### What I tried
I looked where that review didn't, through callers that aren't committed, with default options but for the seed.
- Which question comes first, in 20,000 cases of 8 to 30 items, against a model of my own. They had ranges,
  items set aside, ties and huge distances. In about 16,000 the rules name the question, and it was always
  one that they allow. In the rest it was open and at hand, or there was rightly none. With a single limit,
  no move of an item or a joined set improved the grouping.
- 420 collections of 600 items of known kinds, in even and very uneven sizes, with plain and squared
  distances, with true hints, and with a huge distance between kinds. Each came back exactly.
- Times with many huge distances, where that review had one far item. Also with limits of 200 to 2,500,
  up to a million separations, exact duplicates, and places that span many orders of magnitude.

### Bug: a huge distance for "too far to measure" takes minutes to group
Distances have to be finite. So a caller writes a huge number for a pair that's out of reach, or that
wasn't measured. Here the items lie on a line, and there are no hints.

```stet
n = 3000
far = 1e30
distances = Distances.by(n, (a, b) => if b - a > n / 8 { far } else { F64(b - a) })
grouping = hinted.group(distances, Hints.new(n), 10)
```

**It should take about a second.** README.md allows any finite distance, says that time grows with the
square of the number of items, and gives 0.2 s for 2,000 and 6 to 27 s for 10,000. With `far = 1e6` the call
takes 0.8 s, and gives the same kind of answer: ten runs of about 300 items, none with a far pair.

**It took 165 s, and `next_question` took 169 s.** Both did answer, and the grouping was good. The time grows
with about the cube of the number of items:

| Items | `far = 1e6` | `far = 1e30` |
|-|-|-|
| 1,000 | 0.09 s | 6 s |
| 2,000 | 0.4 s | 52 s |
| 3,000 | 0.8 s | 165 s |
| 4,000 | 1.3 s | 370 s |

For 2,000 items, it took 0.4 s with 1e15, 8 s with 1e18, and 39 s with `F64.max_value()`.

It needs neither a line nor many far pairs. I had 2,000 random points of ten kinds in four dimensions, which
took 0.15 s. With 4,000 random pairs of the two million set to 1e30 they took 59 s, with those set to 1e18
40 s, and with just 100 pairs at 1e30, 8 s. (The pairs were drawn afresh for each.) It stayed fast where the
huge distances lay only between clear kinds.

### Gaps for the owner to decide
README.md allows both, so I don't count them as bugs.
1. **Should matching two catalogues take minutes?** Each lists the same 1,000 things once, so every pair
   within a catalogue is separated, and the limit is 1,000. `group` took 219 s, against 3.5 s with no hints.
   With 250 things it took 4.5 s, and with 500, 29 s. README.md only says that more groups and separations
   add to the time.
2. **Should a large import of true separations leave no way to go on asking?** I had 5,000 items of five
   kinds, 100,000 random true separations, no joins, and the limit 5. `group` answered in 3.6 s, but the
   first question failed with `:gave_up` after 16 s. The curator can't tell whether anything is left to ask.
