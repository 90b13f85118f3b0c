import hinted { Distances, Hint, Hints, Options, Question }
import random
import ./asking
import ./model
import ./samples { Case, limits, line }

test "until a group is confirmed, items are compared with the largest set of joined items" {
  // Item 3 is the least certain, and is nearer to the smaller set.
  hints = Hints.of(7, [:join(0, 1), :join(4, 5), :join(5, 6)])
  expect hinted.next_question(line([0, 1, 2, 9, 20, 21, 22]), hints, 2)
    == Question { item: 3, other: 4 }
}

test "of sets that are equally large, the one whose place is most certain stands in" {
  expect hinted.next_question(line([0, 1, 2, 9, 20, 21, 23]), Hints.new(7), 2)
    == Question { item: 3, other: 5 }
}

test "a group that an item is separate from doesn't make its place less certain" {
  // Item 6 is halfway between the first two groups, and item 7 leans to the last of the other two.
  distances = line([0, 1, 100, 101, 200, 201, 50, 155])
  var hints = Hints.of(8, [:join(0, 1), :join(2, 3), :join(4, 5)])
  for (a, b) in [(0, 2), (0, 4), (2, 4)] { hints.add(:separate(a, b)) }
  expect hinted.next_question(distances, hints, 3) == Question { item: 6, other: 1 }
  hints.add(:separate(6, 2))
  expect hinted.next_question(distances, hints, 3) == Question { item: 7, other: 4 }
}

test "an item that has one group left rules its rivals out of that group" {
  distances = line([0, 1, 100, 101, 200, 201, 50, 155, 102])
  var hints = Hints.of(9, [:join(0, 1), :join(2, 3), :join(4, 5)])
  for (a, b) in [(0, 2), (0, 4), (2, 4), (6, 8), (8, 0)] { hints.add(:separate(a, b)) }
  expect hinted.next_question(distances, hints, 3) == Question { item: 6, other: 1 }
  hints.add(:separate(8, 4))
  expect hinted.next_question(distances, hints, 3) == Question { item: 7, other: 4 }
}

test "an item halfway between two groups is asked about first, even if it's alone in a third" {
  distances = line([0, 1, 2, 49, 98, 99, 100])
  hints = Hints.of(7, [:separate(0, 6)])
  expect hinted.group(distances, hints, 3).groups() == [[0, 1, 2], [3], [4, 5, 6]]
  expect hinted.next_question(distances, hints, 3) == Question { item: 3, other: 0 }
}

test "an item's mean distance to its own group counts the item in doubt, but not in a fit" {
  // Item 3's mean distances are 2.25 and 6, and item 4's are 2 and 6.25, as each counts itself.
  (distances, hints) = (line([0, 1, 2, 4, 8, 12]), Hints.of(6, [:separate(0, 5)]))
  expect hinted.group(distances, hints, 2).groups() == [[0, 1, 2, 3], [4, 5]]
  expect hinted.next_question(distances, hints, 2) == Question { item: 3, other: 0 }

  fits = hinted.group_in_range(distances, hints, limits(2, 2)).fits
  expect fits.find_min_by(fit => fit) == 4
  expect (fits[4] - 0.36).abs() < 1e-12 and (fits[3] - 0.5).abs() < 1e-12
}

test "a stray between two tight groups is asked about before the items of those groups" (
  seed: Int,
) {
  var rng = random.new(seed)
  low = List.filled_by(rng.between(1, 6), _ => rng.below(20))
  high = List.filled_by(rng.between(1, 6), _ => 1000 + rng.below(20))

  // The stray is one item, or several that are joined.
  stray = List.filled_by(rng.between(1, 3), _ => rng.between(450, 550))
  first_stray = low.size + high.size
  places = low + high + stray
  var hints = Hints.of(places.size, [:separate(0, low.size)])
  for item in first_stray + 1..places.size { hints.add(:join(first_stray, item)) }
  expect hinted.next_question(line(places), hints, each(2, 3)) is some(question)
    and question.item >= first_stray
}

fn expect_best_question(
  rows: [List<F64>],
  hints: Hints,
  max_groups: Int,
  options: Options,
) -> Question? {
  distances = Distances.of_rows(rows)
  group_of = hinted.group(distances, hints, max_groups, options).group_of
  asked = hinted.next_question(distances, hints, max_groups, options)
  asking.expect_best(asked, rows, hints, max_groups, group_of)
  asked
}

test "the least certain item is asked about, even among ties" (case: Case, seed: Int) {
  hints = case.hints()
  if model.groupings(hints.given, case.max_groups).is_empty() { return }
  _ = expect_best_question(case.rows(), hints, case.max_groups, Options { seed })
}

test "the least certain item is asked about, at each turn of a session" {
  var rng = random.new(each(0..300))
  rows = samples.scattered(model.item_count, edit rng)
  max_groups = rng.between(2, 4)
  truth = model.items.map(_ => rng.below(max_groups))
  var hints = Hints.new(model.item_count)
  for _ in 0..rng.below(6) {
    (a, b) = (rng.below(model.item_count), rng.below(model.item_count))
    hints.add(if truth[a] == truth[b] { :join(a, b) } else { :separate(a, b) })
  }

  options = Options { seed: rng.below(100), starts: rng.between(1, 3) }
  while expect_best_question(rows, hints, max_groups, options) is some(question) {
    hints.add(question.answer(truth[question.item] == truth[question.other]))
  }

  expect model.groupings(hints.given, max_groups).size == 1
}
