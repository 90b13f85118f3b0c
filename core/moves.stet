// Moves one bundle at a time to a group that suits it better.

import ./layout { Layout }
import ./problem { Problem }

// Moves each bundle in turn to the group that suits it best, and returns how many moved. Sharing a
// group with a rival costs `fine`.
pub fn sweep(problem: Problem, edit layout: Layout, limit: Int, fine: F64) -> Int {
  var moves = 0
  for bundle in 0..problem.bundles.count() {
    if moves == limit { break }
    group = better_group(problem, layout, bundle, fine) else continue
    layout.move(problem, bundle, group)
    moves += 1
  }

  moves
}

fn better_group(problem: Problem, layout: Layout, bundle: Int, fine: F64) -> Int? {
  items = problem.bundles.members[bundle]
  (own, inner) = (layout.group_of[bundle], problem.inner[bundle])

  // The sum to the bundle's own group counts each of its own pairs twice.
  leaving = layout.tallies[own].gain(-items.size, layout.sum_to_group(own, items) - inner, 0.0)
  var rivals_in = List.filled(layout.tallies.size, 0)
  for rival in problem.bundles.rivals[bundle] { rivals_in[layout.group_of[rival]] += 1 }

  var best: Int? = none, best_gain = 0.0
  for group, tally in layout.tallies {
    if group == own { continue }
    more_clashes = rivals_in[group] - rivals_in[own]
    fined = if more_clashes == 0 { 0.0 } else { fine * F64(more_clashes) }

    // No group can gain more than it costs, and that's far quicker to read than a sum.
    if more_clashes > 0 and leaving.amount + tally.cost() <= fined { continue }
    var gain = leaving.plus(tally.gain(items.size, 0.0, layout.sum_to_group(group, items) + inner))
    gain.amount -= fined
    if gain.amount > best_gain and gain.is_real() { (best, best_gain) = (group, gain.amount) }
  }

  best
}

// Brings a first guess closer to keeping rivals apart, by fining each pair that shares a group and
// raising the fine by stages. So the bundles that give way are those that the distances hold least
// firmly. Some clashes may be left.
pub fn ease(problem: Problem, take guess: List<Int>) -> List<Int> {
  if problem.bundles.rivals.all(rivals => rivals.is_empty()) { return guess }

  var layout = Layout.of(problem, guess)
  for share in fines {
    fine = share * layout.cost() / F64(problem.bundles.of_item.size)
    for _ in 0..sweeps_per_fine {
      if sweep(problem, edit layout, problem.bundles.count(), fine) == 0 { break }
    }
  }

  layout.group_of
}

// Each fine is a share of what an average item costs.
const fines = [0.0, 0.03, 0.06, 0.125, 0.25, 0.5, 1.0, 2.0, 4.0]
const sweeps_per_fine = 10
