// Weighs a swap, in which two groups trade some of their items. It goes by the layout's sums, and
// falls back on the distances themselves where a huge one may have swamped those.

import ./gain { Gain }
import ./layout { Layout }
import ./problem { Problem }

// A subtraction that leaves this share of what it takes away loses about one digit. That's safe, as
// `Gain` allows for six lost digits and a running sum may have lost three. A higher share would
// only send more swaps the slow way.
const least_remainder = 0.1

// Some items, and the sum of the distances between their pairs.
data Part { items: List<Int> = [], within: F64 = 0.0 }

fn Part.add(edit self, problem: Problem, bundle: Int) {
  @within += problem.inner[bundle] + problem.sum_to_bundle(bundle, @items)
  @items.extend(problem.bundles.members[bundle])
}

// Whether it lowers the cost if each bundle of the chain goes to the other of two groups.
pub fn helps(problem: Problem, layout: Layout, chain: [Int], own: Int, other: Int) -> Bool {
  var out = Part {}, into = Part {}, across = 0.0

  // Distances are quickest to read from each item to earlier ones, in order.
  for bundle in chain.sorted() {
    if layout.group_of[bundle] == own {
      across += problem.sum_to_bundle(bundle, into.items)
      out.add(problem, bundle)
    } else {
      across += problem.sum_to_bundle(bundle, out.items)
      into.add(problem, bundle)
    }
  }

  gain = traded(problem, layout, own, out, into, across)
    .plus(traded(problem, layout, other, into, out, across))
  if gain.is_real() { return true }

  // Weighing item by item takes far longer, so it isn't worth it for an ordinary tie.
  least = problem.distances.least / F64(problem.distances.item_count)
  out.items.size == into.items.size
    and gain.may_hide(least)
    and traded_evenly(problem, layout, own, out, into)
      .plus(traded_evenly(problem, layout, other, into, out))
      .is_real()
}

// What a group gains if one part leaves it and another comes in. `across` is the sum between the
// two.
fn traded(
  problem: Problem,
  layout: Layout,
  group: Int,
  out: Part,
  into: Part,
  across: F64,
) -> Gain {
  var to_rest = layout.sum_to_group(group, into.items) - across

  // The subtraction may lose too many digits, as it does when two rivals are hugely far apart.
  if to_rest < across * least_remainder {
    to_rest = problem.distances.sum_between(into.items, staying(layout, group, out))
  }

  lost = layout.sum_to_group(group, out.items) - out.within
  layout.tallies[group].gain(into.items.size - out.items.size, lost, to_rest + into.within)
}

// The same for two parts of one size, weighed item by item. An item that's hugely far from both
// parts then makes no difference.
fn traded_evenly(problem: Problem, layout: Layout, group: Int, out: Part, into: Part) -> Gain {
  var gain = Gain.of(out.within).plus(Gain.of(-into.within))
  for item in staying(layout, group, out) {
    for at, gone in out.items {
      nearer_by =
        problem.distances.between(item, gone) - problem.distances.between(item, into.items[at])
      gain = gain.plus(Gain.of(nearer_by))
    }
  }

  gain.shared_by(layout.tallies[group].size)
}

fn staying(layout: Layout, group: Int, out: Part) -> List<Int> {
  gone = Set.of(out.items)
  layout.items_in(group).filter(item => not gone.has(item))
}
