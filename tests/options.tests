import hinted { Distances, Hint, Hints, NotFound, Options }
import random
import ./asking
import ./model
import ./samples { Case }

// Scattered items in this many groups have many local optima, so the first guess matters.
const item_count = 30
const max_groups = 7
const given: List<Hint> = [:join(0, 1), :separate(1, 2), :separate(3, 4)]

fn scattered(seed: Int) -> List<List<F64>> {
  var rng = random.new(seed)
  samples.scattered(item_count, edit rng)
}

fn group_of(rows: [List<F64>], options: Options) -> List<Int> {
  hinted.group(Distances.of_rows(rows), Hints.of(item_count, given), max_groups, options).group_of
}

fn cost(rows: [List<F64>], options: Options) -> F64 { model.cost(rows, group_of(rows, options)) }

test "one more start never gives a worse grouping" (seed: Int) {
  rows = scattered(seed)
  costs = List.filled_by(6, at => cost(rows, Options { seed, starts: at + 1 }))
  for at in 1..costs.size { expect costs[at] <= costs[at - 1] * (1.0 + 1e-12) }
}

test "each further start sometimes gives a better grouping" {
  starts = each(2..=10)
  expect List.filled_by(100, seed => seed).any(seed => {
    rows = scattered(seed)
    cost(rows, Options { seed, starts }) < cost(rows, Options { seed, starts: starts - 1 }) * 0.999
  })
}

test "there are eight starts by default, from seed 0" {
  rows = scattered(each(0..40))
  expect group_of(rows, Options {}) == group_of(rows, Options { seed: 0, starts: 8 })
}

test "a seed always gives the same grouping, and other seeds give others" {
  rows = scattered(1)
  results = List.filled_by(5, seed => group_of(rows, Options { seed, starts: 1 }))
  for seed, earlier in results {
    expect group_of(rows, Options { seed, starts: 1 }) == earlier
  }

  expect Set.of(results).size > 1
}

test "a start that gives up doesn't stop the later ones" {
  var rescued = 0
  for seed in 0..40 {
    var rng = random.new(seed), hints = Hints.new(item_count)
    while hints.given.size < 80 {
      hint = samples.true_hint(rng.below(item_count), rng.below(item_count), 3)
      if hint is :separate(_, _) { hints.add(hint) }
    }

    distances = Distances.of_rows(scattered(seed))
    if not is_found_at_once(distances, hints, 1) and is_found_at_once(distances, hints, 8) {
      rescued += 1
    }

    if is_found_at_once(distances, hints, 1) { expect is_found_at_once(distances, hints, 8) }
  }

  expect rescued > 0
}

fn is_found_at_once(distances: Distances, hints: Hints, starts: Int) -> Bool {
  _ = hinted.group(distances, hints, 3, Options { starts, search_limit: 0 }) catch :gave_up {
    return false
  }

  true
}

type TinyLimit = Int where 0 <= it <= 30

test "with hardly any search, a session may give up but is never misled" (
  case: Case,
  search_limit: TinyLimit,
  seed: Int,
) {
  var hints = case.hints(), rng = random.new(seed)
  options = Options { seed, search_limit }
  {
    while hinted.next_question(case.distances(), hints, case.max_groups, options)
        is some(question) {
      asking.expect_open(question, hints, case.max_groups)
      hints.add(question.answer(rng.chance(0.4)))
    }

    expect model.groupings(hints.given, case.max_groups).size == 1
  } catch NotFound(reason) {
    expect reason == :gave_up or model.groupings(hints.given, case.max_groups).is_empty()
  }
}

// Each grouping that differs from this one, and only in where one set of joined items is.
fn one_move_away(start: [Int], hints: [Hint], limit: Int) -> List<List<Int>> {
  model.groupings(hints, limit).filter(
    way => way != start and model.items.any(moved => {
      others = model.items.filter(item => model.joins_between(hints, moved, item) is none)
      others.all(a => others.all(b => (way[a] == way[b]) == (start[a] == start[b])))
    })
  )
}

test "next_question never gives up while one move would give another grouping" {
  var rng = random.new(each(0..500))
  (distances, drawn, limit) = samples.tangled(edit rng)
  var hints = drawn
  options = Options { search_limit: each(0, 3) }
  loop {
    found = hinted.group(distances, hints, limit, options) catch _ { return }
    asked = hinted.next_question(distances, hints, limit, options) catch :gave_up {
      expect one_move_away(found.group_of, hints.given, limit).is_empty()
      return
    }

    question = asked else return
    asking.expect_open(question, hints, limit)
    hints.add(question.answer(rng.chance(0.4)))
  }
}
