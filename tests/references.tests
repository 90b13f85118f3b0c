// Reference items are all separate, and nearly every other item is separate from all but one of
// them.
import hinted { Distances, Hint, Hints, Options }
import random
import ./samples { limits }

// Items 0, 1 and 2 are the references, and the last two are only separate from each other.
fn with_references(count: Size) -> (Distances, Hints) {
  places = List.filled_by(count, item => item % 3 * count + item / 3)
  var hints = Hints.of(count, [:separate(count - 1, count - 2)])
  for item in 0..count - 2 {
    for reference in 0..3 {
      if reference != item % 3 { hints.add(:separate(item, reference)) }
    }
  }

  (samples.line(places), hints)
}

test "with the references away, there's no question about items that have one group left" {
  set_time_limit(120s)
  (distances, hints) = with_references(2000)
  away: List<Int> = [0, 1, 2, 1998, 1999]
  expect hinted.next_question_without(distances, hints, 3, away) == :none_at_hand
  expect hinted.next_question_in_range_without(distances, hints, limits(1, 3), away)
    == :none_at_hand
}

test "only the two items that the references don't place are left to ask about" {
  set_time_limit(120s)
  (distances, hints) = with_references(2000)
  expect hinted.next_question_without(distances, hints, 3, [1998, 1999]) == :none_at_hand
  expect hinted.next_question_without(distances, hints, 3, [0, 1, 2, 1999]) is :ask(question)
    and (question.item == 1998 or question.other == 1998)
}

// The search limit is enough for a few pairs, but not for one search for each item.
test "items that have one group left take no search each, whichever references are away" (
  seed: u32,
) {
  var rng = random.new(seed)
  (count, limit) = (rng.between(100, 140), rng.between(3, 6))

  // Each is an item's number, and position i is of kind `i % limit`. The references come first.
  var item_at = List.filled_by(count, item => item)
  rng.shuffle(edit item_at)
  (loose, busy, last) = (count - 3, count - 2, count - 1)
  has_loose = rng.chance(0.3)
  (busy_share, extra_share) = (rng.float() * 2.0 - 0.5, rng.float() * 0.1 - 0.05)
  var pairs = List<(Int, Int)>()
  for at in 0..busy {
    for other in 0..at {
      is_separate = if at == loose and has_loose {
        other < limit and other != (at + 1) % limit
      } else {
        other < limit or rng.chance(extra_share)
      }

      if is_separate and at % limit != other % limit { pairs.push((at, other)) }
    }

    // One item that's away may have as many separations as a reference does, without being one.
    if limit <= at < loose and at % limit != busy % limit and rng.chance(busy_share) {
      pairs.push((at, busy))
    }
  }

  // The first separation confirms two groups, and keeps any more from being confirmed.
  rng.shuffle(edit pairs)
  pairs.insert(0, (busy, last))
  hints = Hints.of(count, pairs.map(((a, b)) => Hint.separate(item_at[a], item_at[b])))
  away = [item_at[busy], item_at[last]] + item_at[..limit].filter(_ => rng.chance(0.8))
  distances = Distances.of_rows(samples.scattered(count, edit rng))
  options = Options { starts: 1, search_limit: 60 * count }
  turn = hinted.next_question_without(distances, hints, limit, away, options)
  if has_loose {
    expect turn is :ask(question) and [question.item, question.other].has(item_at[loose])
  } else {
    expect turn == :none_at_hand
  }
}
