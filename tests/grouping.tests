import hinted { Distances, Hint, Hints, NotFound, Options }
import random
import ./model
import ./samples { Case, line }

test "without hints, near items go together" {
  grouping = hinted.group(line([50, 0, 1, 99, 52, 2, 98]), Hints.new(7), 3)
  expect grouping.groups() == [[0, 4], [1, 2, 5], [3, 6]]
  expect grouping.group_of == [0, 1, 1, 2, 0, 1, 2]
}

test "hints win over distances" {
  distances = line([0, 1, 2, 4, 10, 11, 12])
  hint = each(Hint.join(3, 5), Hint.separate(0, 3))
  expect hinted.group(distances, Hints.of(7, [hint]), 2).groups() == [[0, 1, 2], [3, 4, 5, 6]]
}

test "squared distances can give other groups" {
  places = [0, 1, 2, 7, 15]
  squared = Distances.by(5, (a, b) => F64((places[a] - places[b]).pow(2)))
  expect hinted.group(line(places), Hints.new(5), 2).groups() == [[0, 1, 2], [3, 4]]
  expect hinted.group(squared, Hints.new(5), 2).groups() == [[0, 1, 2, 3], [4]]
}

test "there may be no items, or more groups than items" {
  expect hinted.group(line([]), Hints.new(0), 3).groups().is_empty()
  expect hinted.group(line([7]), Hints.new(1), 1).groups() == [[0]]
  expect hinted.group(line([0, 5, 9]), Hints.new(3), Int.max_value()).groups() == [[0], [1], [2]]
}

test "identical items are only split by a hint" {
  expect hinted.group(line([3, 3, 3]), Hints.new(3), 2).groups() == [[0, 1, 2]]
  expect hinted.group(line([3, 3]), Hints.of(2, [:separate(0, 1)]), 2).groups() == [[0], [1]]
}

test "needing more groups, and giving up, are failures of their own" {
  distances = line([0, 1, 2, 3, 4])
  hints = Hints.of(5, [:separate(0, 1), :separate(1, 2), :join(2, 4), :separate(4, 0)])
  expect hinted.group(distances, hints, 2) fails :too_few_groups([0, 1, 2, 4])
  expect hinted.group(distances, hints, 2, Options { search_limit: 0 }) fails :too_few_groups([
    0, 1, 2, 4,
  ])
  expect hinted.group(distances, hints, 3) succeeds

  // Here only two groups are confirmed, so it takes a search.
  ring = Hints.of(5, List.filled_by(5, item => Hint.separate(item, (item + 1) % 5)))
  expect hinted.group(distances, ring, 2) fails :too_few_groups([0, 1, 2, 3, 4])
  expect hinted.group(distances, ring, 2, Options { search_limit: 0 }) fails :gave_up
  expect hinted.group(distances, ring, 3) succeeds
}

test "ten confirmed groups are known not to fit in nine, among thousands of other hints" {
  var rng = random.new(1), hints = Hints.new(300)
  distances = samples.clouds(300, 10, edit rng)
  for b in 0..10 {
    for a in 0..b { hints.add(:separate(a, b)) }
  }

  while hints.given.size < 5400 {
    hint = samples.true_hint(rng.below(300), rng.below(300), 10)
    if hint is :separate(_, _) { hints.add(hint) }
  }

  confirmed = hints.confirmed_groups().flat_map(items => items)
  expect confirmed == [0, 1, 2, 3, 4, 5, 6, 7, 8, 9]
  expect hinted.group(distances, hints, 9) fails NotFound.too_few_groups(confirmed)
  expect hinted.next_question(distances, hints, 9) fails NotFound.too_few_groups(confirmed)
}

test "a grouping is found just when the model has one" (case: Case, seed: Int) {
  hints = case.hints()
  possible = model.groupings(hints.given, case.max_groups)
  {
    grouping = hinted.group(case.distances(), hints, case.max_groups, Options { seed })
    expect possible.has(grouping.group_of)
  } catch NotFound(reason) {
    :too_few_groups(items) = reason else panic("six items never use up the search limit")
    about_those = hints.given.filter(hint => match hint {
      :join(a, b) | :separate(a, b) => items.has(a) and items.has(b)
    })

    expect model.groupings(about_those, case.max_groups).is_empty()
  }
}

test "many true separations help the grouping, and don't tangle it up" {
  var rng = random.new(each(1, 2, 3)), hints = Hints.new(300)
  distances = samples.clouds(300, 8, edit rng)
  unhinted = samples.mistakes(hinted.group(distances, hints, 8).group_of, 8)
  while hints.given.size < 3500 {
    hint = samples.true_hint(rng.below(300), rng.below(300), 8)
    if hint is :separate(_, _) { hints.add(hint) }
  }

  expect samples.mistakes(hinted.group(distances, hints, 8).group_of, 8) < unhinted
}

test "one start nearly always finds twenty groups that stand clear of each other" {
  distances = line(List.filled_by(100, item => item % 20 * 20 + item / 20))
  found = List.filled_by(20, seed => hinted.group(distances, Hints.new(100), 20, Options {
    seed,
    starts: 1,
  }))

  expect found.count(grouping => samples.mistakes(grouping.group_of, 20) == 0) >= 18
}
