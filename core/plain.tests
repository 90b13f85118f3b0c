// Slow, plain ways to judge a layout. They use none of its sums.
import ./bundles { Bundles }
import ./problem { Problem }

// The cost, straight from its definition.
pub fn plain_cost(problem: Problem, group_of: [Int]) -> F64 {
  var cost = 0.0
  for a, bundle in problem.bundles.of_item {
    size = problem.bundles.of_item.count(other => group_of[other] == group_of[bundle])
    for b, other in problem.bundles.of_item[..a] {
      if group_of[other] == group_of[bundle] { cost += problem.distances.between(a, b) / F64(size) }
    }
  }

  cost
}

// Whether a change lowers the cost by more than a billionth of the terms that it touches. The
// others are left out, however huge they are.
pub fn is_a_gain(problem: Problem, before: [Int], after: [Int]) -> Bool {
  of_item = problem.bundles.of_item
  (old_groups, new_groups) =
    (of_item.map(bundle => before[bundle]), of_item.map(bundle => after[bundle]))
  (old_sizes, new_sizes) = (
    old_groups.map(group => old_groups.count(other => other == group)),
    new_groups.map(group => new_groups.count(other => other == group)),
  )
  var gain = 0.0, touched = 0.0
  for a in 0..of_item.size {
    for b in 0..a {
      stays = old_groups[a] == new_groups[a] and old_groups[b] == new_groups[b]
      if stays and old_sizes[a] == new_sizes[a] { continue }
      distance = problem.distances.between(a, b)
      was = if old_groups[a] == old_groups[b] { distance / F64(old_sizes[a]) } else { 0.0 }
      now = if new_groups[a] == new_groups[b] { distance / F64(new_sizes[a]) } else { 0.0 }
      gain += was - now
      touched += was + now
    }
  }

  gain > touched * 1e-9
}

pub fn keeps_rivals_apart(bundles: Bundles, group_of: [Int]) -> Bool {
  for bundle, rivals in bundles.rivals {
    if rivals.any(rival => group_of[rival] == group_of[bundle]) { return false }
  }

  true
}

// Moves a bundle, and then sends any rival that's in the way to the other of the two groups.
pub fn moved_with_rivals(bundles: Bundles, before: [Int], bundle: Int, to: Int) -> List<Int> {
  var after = copy before
  after[bundle] = to
  while not keeps_rivals_apart(bundles, after) {
    for other, rivals in bundles.rivals {
      is_in_the_way = rivals.any(rival => after[rival] == after[other])
      if is_in_the_way and after[other] == before[other] {
        after[other] = if before[other] == to { before[bundle] } else { to }
      }
    }
  }

  after
}

pub fn is_close(found: F64, right: F64) -> Bool { (found - right).abs() <= right * 1e-11 }
