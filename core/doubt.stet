// Weighs how sure the distances are of each bundle's place.

import ./aside { Aside }
import ./hints { Hints }
import ./layout { Layout, Problem }

// The bundles at hand that may or may not belong with one of the anchors, least certain first. The
// anchors are items that are all in different groups of the layout.
pub fn least_certain_first(
  problem: Problem,
  layout: Layout,
  known: Hints,
  anchors: [Int],
  aside: Aside,
) -> List<Int> {
  claim if result.is_empty() {
    every items in problem.bundles.members { items.is_empty() or known.settle(items[0], anchors) }
  }

  var ranked = List<(F64, Int)>()
  for bundle, items in problem.bundles.members {
    if not aside.can_ask(problem.bundles, bundle) { continue }
    if anchors.all(anchor => known.relation(items[0], anchor) != :unknown) { continue }
    ruled_out = anchors
      .filter(anchor => known.relation(items[0], anchor) == :apart)
      .map(anchor => layout.group_of_item(problem, anchor))
    ranked.push((doubt(problem, layout, bundle, Set.of(ruled_out)), bundle))
  }

  ranked.sorted_by(((amount, _)) => -amount).map(((_, bundle)) => bundle)
}

// How near a bundle's nearest group is, compared with its second nearest. That's 1 for a toss-up,
// and 0 when there's no contest. Groups that aren't confirmed yet count too, but not one that has
// only this bundle.
fn doubt(problem: Problem, layout: Layout, bundle: Int, ruled_out: Set<Int>) -> F64 {
  var nearest = F64.infinity(), second = F64.infinity()
  for group in 0..problem.group_count {
    if ruled_out.has(group) { continue }
    distance = layout.mean_distance(problem, bundle, group) else continue
    if distance < nearest {
      (nearest, second) = (distance, nearest)
    } else if distance < second {
      second = distance
    }
  }

  if nearest == second { 1.0 } else { nearest / second }
}

// The anchors, starting with the one that a bundle most likely belongs with. None is its own item.
pub fn likeliest_first(problem: Problem, layout: Layout, bundle: Int, anchors: [Int]) -> List<Int> {
  anchors.sorted_by(anchor => {
    layout.mean_distance(problem, bundle, layout.group_of_item(problem, anchor))
      else panic("the anchor is another item of its group")
  })
}

// Items can only be compared with the confirmed groups that are at hand. If there are none, or if
// some bundles at hand are apart from them all, those stand in for more groups. Returns the anchors
// and then an item of each stand-in, which are all apart.
//
// The bundle with the most rivals comes first, as it leaves the most room for others. Until a group
// is confirmed there are no rivals, so it's the largest, or of several, the most certain.
pub fn with_stand_ins(
  problem: Problem,
  layout: Layout,
  known: Hints,
  take anchors: List<Int>,
  aside: Aside,
) -> List<Int> {
  var ranked = List<((Int, Int, F64), Int)>()
  for bundle, items in problem.bundles.members {
    if aside.can_ask(problem.bundles, bundle) and known.is_apart_from_all(items[0], anchors) {
      rival_count = problem.bundles.rivals[bundle].size
      ranked.push(
        ((-rival_count, -items.size, doubt(problem, layout, bundle, Set<Int>())), items[0])
      )
    }
  }

  for (_, item) in ranked.sorted_by(((rank, _)) => rank) {
    if known.is_apart_from_all(item, anchors) { anchors.push(item) }
  }

  anchors
}
