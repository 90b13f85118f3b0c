// How far each item is from each other.

// Each pair is kept once, and scaled so that the largest distance is `top`. So the unit makes no
// difference.
pub type Distances {
  pub readonly item_count: Size,
  triangle: List<F64>,
  // The least distance that isn't 0, or `top` if there's none.
  internal readonly least: F64,
}

pub type BadDistances =
  | wrong_row_size(Int)
  | not_a_distance(Int, Int)
  | not_symmetric(Int, Int)
  | not_zero_to_itself(Int)

BadDistances is Shown {
  fn text(self) -> Text {
    match self {
      :wrong_row_size(row) => "row {row} doesn't have one distance for each item"
      :not_a_distance(a, b) => "the distance between {a} and {b} is negative or isn't finite"
      :not_symmetric(a, b) => "the distance from {a} to {b} isn't the distance from {b} to {a}"
      :not_zero_to_itself(item) => "the distance from {item} to itself isn't 0"
    }
  }
}

// No sum of distances this large can overflow, and far smaller ones still keep all their digits. A
// float under 1e-308 would lose some, and is many times slower to work with.
const top = 2.0.powi(900)

// How far off a distance can be by rounding, even in an F32.
const rounding = 1e-6

// Without this limit, one huge distance would excuse real faults among the small ones.
const max_slack = 0.000001

// Calls `measure` at most once for each pair, with the lower item first. The distances needn't obey
// the triangle inequality.
pub fn Distances.by(item_count: Size, measure: fn(Int, Int) -> F64) -> Distances
    fails BadDistances {
  var triangle = List<F64>(), largest = 0.0, least = top
  triangle.reserve_exact(row_start(item_count))
  for b in 0..item_count {
    for a in 0..b {
      distance = measure(a, b)

      // The slack isn't known yet, so this only stops at what no slack could excuse.
      if not is_distance(distance, max_slack) { fail BadDistances.not_a_distance(a, b) }
      triangle.push(distance)
      if distance > largest { largest = distance }
    }
  }

  slack = slack_for(largest)
  for b in 0..item_count {
    for a, edit distance in triangle[row_start(b)..row_start(b) + b] {
      if not is_distance(distance, slack) { fail BadDistances.not_a_distance(a, b) }
      if largest > 0.0 { distance = scaled(at_least_zero(distance), largest) }
      if 0.0 < distance < least { least = distance }
    }
  }

  Distances { item_count, triangle, least }
}

// Reads a square table. One that isn't symmetric, or doesn't have zeros on its diagonal, is more
// likely to hold coordinates or similarities, which would give a wrong grouping and no error.
pub fn Distances.of_rows(rows: [List<F64>]) -> Distances fails BadDistances {
  largest = largest_distance(rows)
  slack = slack_for(largest)
  for a, row in rows {
    if row.size != rows.size { fail BadDistances.wrong_row_size(a) }
    for b, distance in row {
      if a != b and not is_distance(distance, slack) { fail BadDistances.not_a_distance(a, b) }
    }
  }

  for a, row in rows {
    if row[a].is_nan() or row[a].abs() > largest * rounding {
      fail BadDistances.not_zero_to_itself(a)
    }

    for b in a + 1..row.size {
      gap = (at_least_zero(row[b]) - at_least_zero(rows[b][a])).abs()
      if gap > slack and gap > row[b] * rounding { fail BadDistances.not_symmetric(a, b) }
    }
  }

  // `by` isn't shown the negatives, since one half of the table may have less slack than the whole.
  Distances.by(rows.size, (a, b) => at_least_zero(rows[b][a]))
}

// The largest finite entry that's off the diagonal, or 0 if none is positive.
fn largest_distance(rows: [List<F64>]) -> F64 {
  var largest = 0.0
  for a, row in rows {
    for b, distance in row {
      if distance > largest and a != b and distance.is_finite() { largest = distance }
    }
  }

  largest
}

internal fn Distances.between(self, a: Int, b: Int) -> F64 {
  if a == b { 0.0 } else { @triangle[row_start(max(a, b)) + min(a, b)] }
}

// The distances from an item to each of those before it.
internal fn Distances.to_earlier(self, item: Int) -> [F64] {
  @triangle[row_start(item)..row_start(item) + item]
}

// The sum of the distances between the pairs of these items. Each item's are added up by
// themselves, since one long sum would round far more.
internal fn Distances.sum_within(self, items: [Int]) -> F64 {
  var sum = 0.0
  for at, item in items { sum += items[..at].sum(earlier => @between(item, earlier)) }

  sum
}

internal fn Distances.sum_between(self, these: [Int], those: [Int]) -> F64 {
  these.sum(a => those.sum(b => @between(a, b)))
}

// For every item, the sum of its distances to these items.
internal fn Distances.sums_for_all_items(self, items: [Int]) -> List<F64> {
  var sums = List.filled(@item_count, 0.0)
  for item in items {
    for earlier, distance in @to_earlier(item) { sums[earlier] += distance }

    // A row's size is its number, so that's how far it is to the same place in the next.
    var at = row_start(item + 1) + item
    for later in item + 1..@item_count {
      sums[later] += @triangle[at]
      at += later
    }
  }

  sums
}

// The same for just the `sources`, which are in rising order. It reads each row at one go, as
// that's far quicker when there are many of both.
internal fn Distances.sums_for_some_items(self, sources: [Int], items: [Int]) -> List<F64> {
  var sums = sources.map(source => {
    row = @to_earlier(source)
    items.sum(item => if item < source { row[item] } else { 0.0 })
  })

  for item in items {
    row = @to_earlier(item)
    for at, source in sources {
      if source >= item { break }
      sums[at] += row[source]
    }
  }

  sums
}

// The order of the steps keeps each of them from underflowing.
fn scaled(distance: F64, largest: F64) -> F64 {
  if largest < 1.0 { distance / largest * top } else { distance / (largest / top) }
}

// How far a distance may be below zero, or a table's two entries for any pair from each other.
fn slack_for(largest: F64) -> F64 { min(largest * rounding, max_slack) }

fn is_distance(number: F64, slack: F64) -> Bool { number.is_finite() and number >= -slack }

fn at_least_zero(distance: F64) -> F64 {
  if distance < 0.0 { 0.0 } else { distance }
}

fn row_start(item: Int) -> Int { item * (item - 1) / 2 }
