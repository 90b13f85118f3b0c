import hinted { Distances, Hint, Hints, Options }
import random
import ./model
import ./samples

// Scattered items in this many groups have many local optima, so the first guess matters.
const item_count = 30
const max_groups = 7
const given: List<Hint> = [:join(0, 1), :separate(1, 2), :separate(3, 4)]

fn scattered(seed: Int) -> List<List<F64>> {
  var rng = random.new(seed)
  samples.scattered(item_count, edit rng)
}

fn group_of(rows: [List<F64>], options: Options) -> List<Int> {
  hinted.group(Distances.of_rows(rows), Hints.of(item_count, given), max_groups, options).group_of
}

fn cost(rows: [List<F64>], options: Options) -> F64 { model.cost(rows, group_of(rows, options)) }

test "one more start never gives a worse grouping" (seed: Int) {
  rows = scattered(seed)
  costs = List.filled_by(6, at => cost(rows, Options { seed, starts: at + 1 }))
  for at in 1..costs.size { expect costs[at] <= costs[at - 1] * (1.0 + 1e-12) }
}

test "each further start sometimes gives a better grouping" {
  starts = each(2..=10)
  expect List.filled_by(100, seed => seed).any(seed => {
    rows = scattered(seed)
    cost(rows, Options { seed, starts }) < cost(rows, Options { seed, starts: starts - 1 }) * 0.999
  })
}

test "there are eight starts by default, from seed 0" {
  rows = scattered(each(0..40))
  expect group_of(rows, Options {}) == group_of(rows, Options { seed: 0, starts: 8 })
}

test "a seed always gives the same grouping, and other seeds give others" {
  rows = scattered(1)
  results = List.filled_by(5, seed => group_of(rows, Options { seed, starts: 1 }))
  for seed, earlier in results {
    expect group_of(rows, Options { seed, starts: 1 }) == earlier
  }

  expect Set.of(results).size > 1
}
