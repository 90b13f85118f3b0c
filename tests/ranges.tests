import hinted { Choice, Distances, GroupRange, Hint, Hints, Options, Trial }
import random
import sim
import tasks
import ./model
import ./samples { Case, limits, line, the_six, three_apart }

fn rounded(number: F64) -> F64 { (number * 10_000.0).round() / 10_000.0 }

// Each limit that gave a grouping, with its number of groups and its score.
fn scored(choice: Choice) -> List<(Int, Int, F64)> {
  choice.trials.filter_map(trial => {
    :grouped(count, score) = trial.outcome else return none
    (Int(trial.limit), Int(count), rounded(score))
  })
}

test "the limit that scores best is chosen" {
  choice = hinted.group_in_range(the_six(), Hints.new(6), limits(1, 6))
  expect scored(choice)
    == [(1, 1, 0.0), (2, 2, 0.7567), (3, 3, 0.8551), (4, 4, 0.5708), (5, 5, 0.2981), (6, 6, 0.0)]
  expect choice.limit == 3 and rounded(choice.score) == 0.8551
  expect choice.grouping.groups() == [[0, 1], [2, 3], [4, 5]]
  expect choice.fits.map(rounded) == [0.9091, 0.9, 0.7895, 0.8261, 0.8421, 0.8636]
}

test "the highest limit may be the largest integer" {
  choice = hinted.group_in_range(the_six(), Hints.new(6), limits(4, Int.max_value()))
  expect choice.trials.map(trial => trial.limit) == [4, 5, 6]
  expect choice.limit == 4 and choice.grouping.groups() == [[0, 1], [2, 3], [4], [5]]
}

test "the lowest limit is tried, even if it's above the number of items" {
  range = each(limits(9, 12), limits(Int.max_value(), Int.max_value()))
  choice = hinted.group_in_range(the_six(), Hints.new(6), range)
  expect choice.trials == [Trial { limit: range.lowest, outcome: :grouped(6, 0.0) }]
  expect choice.limit == range.lowest and choice.grouping.groups().size == 6
}

test "joined items are one set for the limits, but each counts in the score" {
  choice = hinted.group_in_range(the_six(), Hints.of(6, [:join(1, 2)]), limits(1, 6))
  expect scored(choice)
    == [(1, 1, 0.0), (2, 2, 0.7567), (3, 3, 0.3314), (4, 4, 0.0040), (5, 5, -0.2778)]
  expect choice.limit == 2 and choice.grouping.groups() == [[0, 1, 2, 3], [4, 5]]
  expect choice.grouping.placements == [:free, :joined, :joined, :free, :free, :free]
}

test "a limit that's too low doesn't stop the others" {
  choice = hinted.group_in_range(the_six(), three_apart(), limits(1, 4))
  for limit in [1, 2] {
    expect choice.trials[limit - 1] == Trial { limit, outcome: :failed(:too_few_groups([0, 2, 4])) }
  }

  expect choice.limit == 3 and choice.grouping.groups() == [[0, 1], [2, 3], [4, 5]]
  expect hinted.group_in_range(the_six(), three_apart(), limits(1, 2)) fails :too_few_groups([
    0, 2, 4,
  ])
}

test "nor does a search that gives up, and if all fail, it's the last one's reason" {
  // Only two groups are confirmed, so it takes a search to learn that two are too few.
  ring = Hints.of(6, List.filled_by(5, item => Hint.separate(item, (item + 1) % 5)))
  options = Options { search_limit: 0 }
  trials = hinted.group_in_range(the_six(), ring, limits(1, 3), options).trials
  expect trials.map(trial => trial.outcome)
    is [:failed(:too_few_groups(_)), :failed(:gave_up), :grouped(3, _)]
  expect hinted.group_in_range(the_six(), ring, limits(1, 2), options) fails :gave_up
  expect hinted.group_in_range(the_six(), ring, limits(1, 2)) fails :too_few_groups([0, 1, 2, 3, 4])
}

test "placements are marked under the highest limit, and not the chosen one" {
  hints = Hints.of(4, [:join(0, 1), :separate(0, 2), :separate(0, 3)])
  highest = each(2, 3)
  choice = hinted.group_in_range(line([0, 1, 10, 12]), hints, limits(1, highest))
  expect choice.limit == 2 and rounded(choice.score) == 0.8562
  expect choice.grouping.groups() == [[0, 1], [2, 3]]

  mark: hinted.Placement = if highest == 2 { :kept_out } else { :free }
  expect choice.grouping.placements == [:joined, :joined, mark, mark]
}

test "of limits that score the same, the lowest is chosen" {
  choice = hinted.group_in_range(line([5, 5, 5, 5]), Hints.new(4), limits(2, 4))
  expect scored(choice) == [(2, 1, 0.0), (3, 1, 0.0), (4, 1, 0.0)]
  expect choice.limit == 2
}

test "the tolerance is measured from the best score, and not from one limit to the next" {
  // Items are 1 apart, but each of four pairs is nearer by `gap`. So a pair that has a group to
  // itself adds a quarter of that to the score, and limits 1 to 4 score 0, 1/3 or 2/5, 2/3 and all
  // of it.
  (gap, limit) = each((0.99e-9, 1), (1.01e-9, 2), (2.97e-9, 3), (3.03e-9, 4))
  distances = Distances.by(8, (a, b) => if a / 2 == b / 2 { 1.0 - gap } else { 1.0 })
  hints = Hints.of(8, List.filled_by(4, pair => Hint.join(2 * pair, 2 * pair + 1)))
  choice = hinted.group_in_range(distances, hints, limits(1, 4))
  expect choice.limit == limit
  expect choice.grouping.group_of == hinted.group(distances, hints, limit).group_of
  expect choice.trials[limit - 1].outcome == :grouped(limit, choice.score)
}

test "with no items or one, only the lowest limit is tried, and it scores 0" {
  count = each(0, 1)
  choice = hinted.group_in_range(line(List.filled(count, 7)), Hints.new(count), limits(1, 5))
  expect choice.trials == [Trial { limit: 1, outcome: :grouped(count, 0.0) }]
  expect choice.grouping.groups().size == count
  expect choice.score == 0.0 and choice.fits == List.filled(count, 0.0)
}

test "300 items of five clear kinds get five groups, though ten are allowed" {
  distances = line(List.filled_by(300, item => item % 5 * 300 + item / 5))
  expect hinted.group(distances, Hints.new(300), 10).groups().size == 10

  choice = hinted.group_in_range(distances, Hints.new(300), limits(1, 10))
  expect choice.limit == 5 and samples.mistakes(choice.grouping.group_of, 5) == 0
}

test "a range can't start below 1, or end below its start" {
  (lowest, highest) = each((0, 3), (-1, 3), (0, 0), (3, 2))
  sim.allow_panics(1)
  expect tasks.isolated(() => limits(lowest, highest)) fails tasks.StopReport { .. }
}

fn is_near(a: F64, b: F64) -> Bool { (a - b).abs() < 1e-12 }

// Holds the call to what `group` gives for each limit, as the model scores it.
fn expect_true_choice(rows: [List<F64>], hints: Hints, range: GroupRange, options: Options) {
  distances = Distances.of_rows(rows)
  items = List.filled_by(rows.size, item => item)
  set_count = items.count(a => items[..a].all(b => hints.relation(a, b) != :together))
  var tried: List<Int> = [range.lowest]
  for limit in range.lowest + 1..=set_count {
    if limit <= range.highest { tried.push(limit) }
  }

  choice = hinted.group_in_range(distances, hints, range, options) catch reason {
    for limit in tried {
      expect hinted.group(distances, hints, limit, options) fails _
    }

    expect hinted.group(distances, hints, tried[tried.size - 1], options) fails reason
    return
  }

  expect choice.trials.map(trial => Int(trial.limit)) == tried
  var scores = List<(Int, F64)>()
  for trial in choice.trials {
    single = hinted.group(distances, hints, trial.limit, options) catch reason {
      expect trial.outcome == :failed(reason)
      continue
    }

    expected = model.score(rows, single.group_of)
    scores.push((trial.limit, expected))
    expect trial.outcome is :grouped(count, score)
      and count == single.groups().size
      and is_near(score, expected)
  }

  best = scores.map(((_, score)) => score).max() else panic("no limit gives a grouping")
  (lowest_best, _) =
    scores.first_where(((_, score)) => best - score <= 1e-9) else panic("one is the best")
  expect choice.limit == lowest_best

  group_of = hinted.group(distances, hints, choice.limit, options).group_of
  expect choice.grouping.group_of == group_of and is_near(choice.score, model.score(rows, group_of))
  expect choice.fits.size == rows.size
  for item, fit in model.fits(rows, group_of) { expect is_near(choice.fits[item], fit) }
}

type Spread = Int where 0 <= it <= 6

test "the choice and the report agree with each single limit, even among ties" (
  case: Case,
  spread: Spread,
  seed: Int,
  may_search: Bool,
) {
  range = limits(max(1, case.max_groups - spread), case.max_groups)
  options = if may_search { Options { seed } } else { Options { seed, search_limit: 0 } }
  expect_true_choice(case.rows(), case.hints(), range, options)
}

test "they agree where the seed, the starts and the search limit all matter" (seed: Int) {
  var rng = random.new(seed), hints = Hints.new(30)
  rows = samples.scattered(30, edit rng)
  for _ in 0..rng.below(150) {
    hint = samples.true_hint(rng.below(30), rng.below(30), 4)
    if hint is :separate(_, _) or rng.chance(0.1) { hints.add(hint) }
  }

  options = Options { seed, starts: rng.between(1, 2), search_limit: rng.below(30) }
  expect_true_choice(rows, hints, limits(rng.between(1, 3), rng.between(3, 7)), options)
}

test "the largest finite distance doesn't overflow a score" {
  distances = Distances.by(4, (a, b) => if a / 2 == b / 2 { 1.0 } else { F64.max_value() })
  choice = hinted.group_in_range(distances, Hints.new(4), limits(1, 4))
  expect scored(choice) == [(1, 1, 0.0), (2, 2, 1.0), (3, 3, 0.5), (4, 4, 0.0)]
  expect choice.limit == 2 and choice.grouping.groups() == [[0, 1], [2, 3]]
  expect choice.fits == [1.0, 1.0, 1.0, 1.0]
}

test "one huge distance doesn't blur the fits of the other items" {
  places = [0.0, 1.0, 10.0, 12.0, 30.0, 33.0, 1e300]
  rows = places.map(a => places.map(b => (a - b).abs()))
  expect_true_choice(rows, Hints.new(7), limits(each(1, 3), 7), Options {})
}
