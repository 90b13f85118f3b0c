import random

test "a table and a function give the same distances, whatever the unit" {
  places = [0.0, 1.0, 4.0]
  by_function = Distances.by(3, (a, b) => 1024.0 * (places[b] - places[a]))
  by_table = Distances.of_rows(places.map(a => places.map(b => (a - b).abs())))
  for a, here in places {
    for b, there in places {
      expect by_table.between(a, b) == (here - there).abs() / 4.0 * top
      expect by_function.between(a, b) == by_table.between(a, b)
    }
  }

  expect by_table.to_earlier(2) == [top, 0.75 * top]
}

test "there may be no items, or no distance between them" {
  expect Distances.of_rows([]).item_count == 0
  expect Distances.by(2, (_, _) => 0.0).between(0, 1) == 0.0
}

test "a distance can't be negative, infinite or NaN" {
  bad = each(-1.0, F64.infinity(), 0.0 / 0.0)
  expect Distances.by(3, (a, _) => if a == 1 { bad } else { 1.0 }) fails :not_a_distance(1, 2)
  expect Distances.of_rows([[0.0, bad], [1.0, 0.0]]) fails :not_a_distance(0, 1)
  expect Distances.of_rows([[0.0, 1.0], [1.0, bad]]) fails :not_zero_to_itself(1)
}

test "a table that doesn't look like distances is refused" {
  expect Distances.of_rows([[0.0, 1.0], [1.0]]) fails :wrong_row_size(1)
  expect Distances.of_rows([[0.0, 1.0], [2.0, 0.0]]) fails :not_symmetric(0, 1)
  expect Distances.of_rows([[1.0, 0.2], [0.2, 1.0]]) fails :not_zero_to_itself(0)
  expect Distances.of_rows([
    [0.0, 1.0, 1e18],
    [2.0, 0.0, 1e18],
    [1e18, 1e18, 0.0],
  ]) fails :not_symmetric(0, 1)
}

test "a table that's only off by rounding is accepted" {
  expect Distances.of_rows([[-2e-16, 0.1 + 0.2], [0.3, 2e-16]]).item_count == 2
}

test "a table may be off by one part in a million, and no more" {
  expect Distances.of_rows([[0.0009, 1000.0], [1000.0009, 0.0]]) succeeds
  expect Distances.of_rows([[0.0, 1000.0], [1000.0011, 0.0]]) fails :not_symmetric(0, 1)
  expect Distances.of_rows([
    [0.0, 1000.0],
    [1000.0, each(0.0011, -0.0011)],
  ]) fails :not_zero_to_itself(1)
}

test "a table's slack comes from both of its halves" {
  distances = Distances.of_rows([[0.0, 0.0, 0.5], [-5e-7, 0.0, 0.1], [0.4999999, 0.1, 0.0]])
  expect distances.between(0, 1) == 0.0
}

test "an infinite distance gives no slack, and nor does a table of duplicates alone" {
  far = F64.infinity()
  expect Distances.of_rows([
    [0.0, -9e-7, far],
    [0.0, 0.0, 0.5],
    [far, 0.5, 0.0],
  ]) fails :not_a_distance(0, 1)
  expect Distances.of_rows([[0.0, -1e-16], [-1e-16, 0.0]]) fails :not_a_distance(0, 1)
}

test "a short row is blamed, and not the rounding that comes before it" {
  expect Distances.of_rows([[0.0, -1e-16, 0.0], [0.0], [0.0, 1.0, 0.0]]) fails :wrong_row_size(1)
}

// The rest of this file holds drawn tables to the rules as README.md gives them.

// Up to four items on a line, often duplicates, in a unit that's anywhere from tiny to huge.
fn exact_table(edit rng: random.Rng) -> List<List<F64>> {
  unit = one_of([1e-300, 1e-9, 0.21, 0.5, 1000.0, 1e300], edit rng)
  places = List.filled_by(rng.below(5), _ => F64(rng.below(3)) * unit)
  places.map(a => places.map(b => (a - b).abs()))
}

// Some entries are off, mostly by about as much as one of the rules allows.
fn damaged_table(edit rng: random.Rng) -> List<List<F64>> {
  rows = exact_table(edit rng)
  largest = largest_among(rows, both_halves(rows.size))
  rows.map(row => row.map(distance => match rng.below(60) {
    0 => one_of([F64.nan(), F64.infinity(), -F64.infinity(), -largest], edit rng)
    1..=15 => {
      millionths = one_of([-1.1, -1.0, -0.9, -1e-10, 1e-10, 0.9, 1.0, 1.1], edit rng)
      distance + one_of([distance, largest, 1.0], edit rng) * 1e-6 * millionths
    }
    else => distance
  }))
}

fn one_of(choices: [F64], edit rng: random.Rng) -> F64 { choices[rng.below(choices.size)] }

fn both_halves(count: Size) -> List<(Int, Int)> {
  List.filled_by(count * count, at => (at / count, at % count)).filter(((a, b)) => a != b)
}

fn largest_among(rows: [List<F64>], pairs: [(Int, Int)]) -> F64 {
  pairs.map(((a, b)) => rows[a][b]).filter(entry => entry.is_finite() and entry > 0.0).max()
    else 0.0
}

fn slack_among(rows: [List<F64>], pairs: [(Int, Int)]) -> F64 {
  min(largest_among(rows, pairs) * 1e-6, 0.000001)
}

fn bad_entries(rows: [List<F64>], pairs: [(Int, Int)]) -> List<BadDistances> {
  pairs
    .filter(((a, b)) => not rows[a][b].is_finite() or -rows[a][b] > slack_among(rows, pairs))
    .map(((a, b)) => BadDistances.not_a_distance(a, b))
}

fn table_faults(rows: [List<F64>]) -> List<BadDistances> {
  pairs = both_halves(rows.size)
  var faults = bad_entries(rows, pairs)
  for (a, b) in pairs.filter(((a, b)) => a < b) {
    gap = (max(rows[a][b], 0.0) - max(rows[b][a], 0.0)).abs()
    if gap > slack_among(rows, pairs) and gap > rows[a][b] * 1e-6 {
      faults.push(:not_symmetric(a, b))
    }
  }

  for item, row in rows {
    is_zero = row[item].abs() <= largest_among(rows, pairs) * 1e-6
    if not is_zero { faults.push(:not_zero_to_itself(item)) }
  }

  faults
}

// Whether each of these entries was kept in proportion to the largest, or as 0 if it's negative.
fn keeps_entries(distances: Distances, rows: [List<F64>], pairs: [(Int, Int)]) -> Bool {
  largest = largest_among(rows, pairs)

  // A power of two changes no digit, and keeps the quotient from underflowing.
  lift = if largest > 1e100 { 2.0.powi(200) } else { 1.0 }
  pairs.all(((a, b)) => {
    kept = if rows[a][b] > 0.0 { rows[a][b] / (largest / lift) * (top / lift) } else { 0.0 }
    distances.between(a, b) == kept
  })
}

test "errors within the slack never get distances refused" (seed: Int) {
  var rng = random.new(seed)
  for _ in 0..50 {
    exact = exact_table(edit rng)
    slack = slack_among(exact, both_halves(exact.size))

    // Each entry takes under half of the slack, so that a pair's two stay within it of each other.
    rows = exact.map(row => row.map(distance => distance + slack * 0.99 * (rng.float() - 0.5)))
    expect Distances.of_rows(rows) succeeds
    expect Distances.by(rows.size, (a, b) => rows[a][b]) succeeds
  }
}

test "a table is refused just if it has a fault, which the error names" (seed: Int) {
  var rng = random.new(seed)
  for _ in 0..200 {
    rows = damaged_table(edit rng)
    distances = Distances.of_rows(rows) catch fault {
      expect table_faults(rows).has(fault)
      continue
    }

    expect table_faults(rows).is_empty()
    expect keeps_entries(distances, rows, both_halves(rows.size).filter(((a, b)) => a > b))
  }
}

test "a measure is refused just if it has a fault, and no pair is measured twice" (seed: Int) {
  var rng = random.new(seed)
  for _ in 0..200 {
    rows = damaged_table(edit rng)
    pairs = both_halves(rows.size).filter(((a, b)) => a < b)
    var measured = List<(Int, Int)>()
    distances = Distances.by(rows.size, (a, b) => {
      expect a < b and not measured.has((a, b))
      measured.push((a, b))
      rows[a][b]
    }) catch fault {
      expect bad_entries(rows, pairs).has(fault)
      continue
    }

    expect bad_entries(rows, pairs).is_empty()
    expect keeps_entries(distances, rows, pairs)
  }
}
