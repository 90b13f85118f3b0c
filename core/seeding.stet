// Makes a first guess at the groups from the distances and the joins, ignoring the separations.

import random
import ./problem { Problem }

// How many items compete to be each seed.
const tries_per_seed = 5

// Picks seeds that are far apart (greedy k-means++), and returns for each bundle the number of the
// seed that it's nearest to.
pub fn guess(problem: Problem, edit rng: random.Rng) -> List<Int> {
  bundles = problem.bundles
  var group_of = List.filled(bundles.count(), 0)
  if bundles.count() == 0 { return group_of }

  var nearest = distances_from(problem, rng.below(bundles.of_item.size))
  for group in 1..problem.group_count {
    farthest = nearest.max() else panic("there's a bundle")
    if farthest == 0.0 { break }

    // Squares of the distances themselves could overflow or vanish.
    weights = nearest.map(distance => (distance / farthest).powi(2))
    tries = List.filled_by(tries_per_seed, _ => {
      bundle = rng.weighted(weights) else panic("the farthest bundle weighs 1")
      distances_from(problem, bundles.members[bundle][0])
    })

    best =
      tries.min_by(tried => total_if_added(problem, nearest, tried)) else panic("there are tries")
    for bundle, distance in best {
      if distance < nearest[bundle] { (nearest[bundle], group_of[bundle]) = (distance, group) }
    }
  }

  group_of
}

// Each bundle's mean distance from a seed. The seed's own bundle counts as right on it.
fn distances_from(problem: Problem, seed: Int) -> List<F64> {
  var means = problem.bundles.members.map(items => {
    items.sum(item => problem.distances.between(seed, item)) / F64(items.size)
  })

  means[problem.bundles.of_item[seed]] = 0.0
  means
}

// How far all the items would be from their nearest seeds, with one more seed.
fn total_if_added(problem: Problem, nearest: [F64], to_seed: [F64]) -> F64 {
  var total = 0.0
  for bundle, items in problem.bundles.members {
    total += F64(items.size) * min(nearest[bundle], to_seed[bundle])
  }

  total
}
