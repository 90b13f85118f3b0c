// Skips ahead of a long run of swaps. They can run back and forth along a chain of separations, and
// each has to update every item's sums.

import ./gain { Gain }
import ./layout { Layout }
import ./problem { Problem }

// Makes many rough swaps at once, and keeps them if fresh sums show that they helped.
pub fn ahead(problem: Problem, edit layout: Layout, limit: Int) -> Bool {
  group_of = roughly_swapped(problem, layout, limit)
  if group_of == layout.group_of { return false }

  swapped = Layout.of(problem, group_of)
  if not swapped.beats(layout) { return false }
  layout = swapped
  true
}

// Swaps pairs of rivals that are nearer to each other's groups, and never updates the sums.
fn roughly_swapped(problem: Problem, layout: Layout, limit: Int) -> List<Int> {
  rivals = problem.bundles.rivals[..]
  var group_of = copy layout.group_of, swaps = 0
  var waiting = List.filled_by(rivals.size, at => rivals.size - 1 - at)
  while swaps < limit and waiting.pop() is some(bundle) {
    for rival in rivals[bundle] {
      (own, other) = (group_of[bundle], group_of[rival])
      gain =
        pull(problem, layout, bundle, own, other).plus(pull(problem, layout, rival, other, own))
      if not gain.is_real() { continue }
      if rivals[bundle].any(third => third != rival and group_of[third] == other) { continue }
      if rivals[rival].any(third => third != bundle and group_of[third] == own) { continue }

      group_of.swap(bundle, rival)
      waiting.extend([bundle, rival])
      swaps += 1
    }
  }

  group_of
}

// How much nearer a bundle is to the group `to` than to `from`. Neither is empty.
fn pull(problem: Problem, layout: Layout, bundle: Int, from: Int, to: Int) -> Gain {
  items = problem.bundles.members[bundle]
  leaving = Gain.of(layout.sum_to_group(from, items)).shared_by(layout.tallies[from].size)
  leaving.plus(Gain.of(-layout.sum_to_group(to, items)).shared_by(layout.tallies[to].size))
}
