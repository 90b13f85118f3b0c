import hinted { Distances, Hints }

test "duplicates whose distance rounds below zero are grouped together" {
  rows: List<List<F64>> = [
    [-2.2e-16, -2.2e-16, 0.42],
    [-2.2e-16, -2.2e-16, 0.42],
    [0.42, 0.42, 0.0],
  ]
  is_table = each(true, false)
  distances = if is_table { Distances.of_rows(rows) } else { Distances.by(3, (a, b) => rows[a][b]) }
  expect hinted.group(distances, Hints.new(3), 2).groups() == [[0, 1], [2]]
}

// The distance from 0 to 1 is 0, and this is the one back.
fn lopsided(back: F64) -> Distances {
  Distances.of_rows([[0.0, 0.0, 0.5], [back, 0.0, 0.5], [0.5, 0.5, 0.0]])
}

test "a pair's two entries may differ by a millionth of the largest distance" {
  expect lopsided(each(1e-16, 4e-7, 5e-7)) succeeds
  expect lopsided(6e-7) fails :not_symmetric(0, 1)
}

// Takes the distances between 0 and 1, 0 and 2, and 1 and 2.
fn three_items(pairs: [F64; 3]) -> Distances { Distances.by(3, (a, b) => pairs[a + b - 1]) }

test "the slack is never more than 0.000001" {
  expect three_items([each(-9e-7, -1e-6), 1000.0, 1000.0]) succeeds
  expect three_items([-2e-6, 1000.0, 1000.0]) fails :not_a_distance(0, 1)
}

test "a refusal names the bad pair, and not one that's only off by rounding" {
  expect three_items([-1e-16, 1.0, each(-0.5, F64.infinity())]) fails :not_a_distance(1, 2)
}
