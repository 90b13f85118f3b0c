// Weighs how sure the distances are of each bundle's place.

import ./aside { Aside }
import ./hints { Hints }
import ./layout { Layout }
import ./problem { Problem }

// The bundles at hand that may or may not belong with one of the targets, least certain first. The
// targets are items that are all in different groups of the layout.
pub fn least_certain_first(
  problem: Problem,
  layout: Layout,
  known: Hints,
  targets: [Int],
  aside: Aside,
) -> List<Int> {
  claim every bundle in result { aside.leaves_some(problem.bundles, bundle) }
  claim if result.is_empty() {
    every bundle, items in problem.bundles.members {
      if aside.leaves_some(problem.bundles, bundle) { known.settle(items[0], targets) }
    }
  }

  var ranked = List<(F64, Int)>()
  for bundle, items in problem.bundles.members {
    if not aside.can_ask(problem.bundles, bundle) { continue }
    if targets.all(target => known.relation(items[0], target) != :unknown) { continue }
    ruled_out = targets
      .filter(target => known.relation(items[0], target) == :apart)
      .map(target => layout.group_of_item(problem, target))
    ranked.push((doubt(problem, layout, bundle, Set.of(ruled_out)), bundle))
  }

  ranked.sorted_by(((amount, _)) => -amount).map(((_, bundle)) => bundle)
}

// How near a bundle's nearest group is, compared with its second nearest. That's 1 for a toss-up,
// and 0 when there's no contest. Groups that aren't confirmed yet count too, but not one that has
// only this bundle.
fn doubt(problem: Problem, layout: Layout, bundle: Int, ruled_out: Set<Int>) -> F64 {
  var nearest = F64.infinity(), second = F64.infinity()
  for group in 0..problem.group_count {
    if ruled_out.has(group) { continue }
    distance = layout.mean_to_whole_group(problem, bundle, group) else continue
    if distance < nearest {
      (nearest, second) = (distance, nearest)
    } else if distance < second {
      second = distance
    }
  }

  if nearest == second { 1.0 } else { nearest / second }
}

// The targets, starting with the one that a bundle most likely belongs with. None is its own item.
pub fn likeliest_first(problem: Problem, layout: Layout, bundle: Int, targets: [Int]) -> List<Int> {
  claim every target in result { targets.has(target) }

  targets.sorted_by(target => {
    layout.mean_to_whole_group(problem, bundle, layout.group_of_item(problem, target))
      else panic("the target is another item of its group")
  })
}

// Items can only be compared with the confirmed groups that are at hand. If there are none, or if
// some bundles at hand are apart from them all, those stand in for more groups. It's given the
// anchors at hand, and adds an item of each stand-in. Those targets are all apart.
pub fn with_stand_ins(
  problem: Problem,
  layout: Layout,
  known: Hints,
  take targets: List<Int>,
  aside: Aside,
) -> List<Int> {
  proved require known.keep_apart(targets), aside.leaves_some_with_each(problem.bundles, targets)
  proved require problem.bundles.are_whole(), problem.bundles.of_item.size == known.item_count()
  claim (old targets).is_prefix_of(result) and known.keep_apart(result)
  claim aside.leaves_some_with_each(problem.bundles, result)

  // No bundle at hand is left out.
  claim every bundle, items in problem.bundles.members {
    if aside.leaves_some(problem.bundles, bundle) { known.leave_room(items[0], result) }
  }

  candidates = stand_in_order(problem, layout, known, targets, aside)
  for at, item in candidates {
    invariant (old targets).is_prefix_of(targets) and known.keep_apart(targets)
    invariant aside.leaves_some_with_each(problem.bundles, targets)
    invariant every done in candidates[..at] { known.leave_room(done, targets) }

    if known.is_apart_from_all(item, targets) { targets.push(item) }
  }

  targets
}

// The first item of each bundle at hand that's apart from all the targets. The one with the most
// rivals comes first, as it leaves the most room for others. Until a group is confirmed there are
// no rivals, so it's the largest, or of several, the one whose place is most certain.
fn stand_in_order(
  problem: Problem,
  layout: Layout,
  known: Hints,
  targets: [Int],
  aside: Aside,
) -> List<Int> {
  proved require problem.bundles.are_whole()
  claim aside.leaves_some_with_each(problem.bundles, result)
  claim every bundle, items in problem.bundles.members {
    if aside.leaves_some(problem.bundles, bundle) {
      result.has(items[0]) or known.leave_room(items[0], targets)
    }
  }

  var items = List<Int>()
  for bundle, members in problem.bundles.members {
    if aside.can_ask(problem.bundles, bundle) and known.is_apart_from_all(members[0], targets) {
      items.push(members[0])
    }
  }

  items.sorted_by(item => {
    bundle = problem.bundles.of_item[item]
    (
      -problem.bundles.rivals[bundle].size,
      -problem.bundles.members[bundle].size,
      doubt(problem, layout, bundle, Set<Int>()),
    )
  })
}
