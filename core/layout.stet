// A way to put the bundles in groups, with running sums that make a change quick to weigh. It costs
// the sum of what its groups do.

import ./problem { Problem }
import ./sums { Sums }
import ./tally { Tally }

pub type Layout {
  // Each bundle's group.
  pub readonly group_of: List<Int>,
  pub readonly tallies: List<Tally>,
  to_group: List<Sums>,
}

pub fn Layout.of(problem: Problem, take group_of: List<Int>) -> Layout {
  item_groups = problem.bundles.of_item.map(bundle => group_of[bundle])
  var to_group = List.filled(problem.group_count, List.filled(item_groups.size, 0.0))
  var tallies = List.filled(problem.group_count, Tally { size: 0, within: 0.0 })
  var sums = List.filled(problem.group_count, 0.0)
  for item, own in item_groups {
    row = problem.distances.to_earlier(item)
    sums.fill(0.0)
    for earlier, distance in row { sums[item_groups[earlier]] += distance }
    for group, sum in sums { to_group[group][item] = sum }
    edit column = to_group[own][..item]
    for earlier, distance in row { column[earlier] += distance }
    tallies[own] = Tally { size: tallies[own].size + 1, within: tallies[own].within + sums[own] }
  }

  var items_in = List.filled(problem.group_count, List<Int>())
  for bundle, group in group_of { items_in[group].extend(problem.bundles.members[bundle]) }
  Layout {
    group_of,
    tallies,
    to_group: List.filled_by(problem.group_count, group => {
      Sums.new(items_in[group].take(), to_group[group].take())
    }),
  }
}

pub fn Layout.cost(self) -> F64 { @tallies.sum(tally => tally.cost()) }

// This counts empty groups too.
pub fn Layout.group_count(self) -> Size { @tallies.size }

pub fn Layout.items_in(self, group: Int) -> [Int] { @to_group[group].items }

pub fn Layout.group_of_item(self, problem: Problem, item: Int) -> Int {
  @group_of[problem.bundles.of_item[item]]
}

// The mean distance from a bundle's items to all of a group's, as doubt and likeliness use it. In
// the bundle's own group that counts the items themselves, each at 0 from itself. It's none if the
// group has no other items.
pub fn Layout.mean_to_whole_group(self, problem: Problem, bundle: Int, group: Int) -> F64? {
  (items, size) = (problem.bundles.members[bundle][..], @tallies[group].size)
  if size == 0 or (group == @group_of[bundle] and size == items.size) { return none }
  @sum_to_group(group, items) / F64(items.size * size)
}

// The mean distance from an item, which is in the group `own`, to the other items of a group, as a
// fit uses it. So the item itself never counts. It's none if there aren't any others.
pub fn Layout.mean_to_others(self, item: Int, own: Int, group: Int) -> F64? {
  others = @tallies[group].size - (if group == own { 1 } else { 0 })
  if others == 0 { none } else { @to_group[group].from_item[item] / F64(others) }
}

// What each group costs, with the highest last.
pub fn Layout.group_costs(self) -> List<F64> { @tallies.map(tally => tally.cost()).sorted() }

pub fn Layout.beats(self, other: Layout) -> Bool { are_lower(@group_costs(), other.group_costs()) }

// The highest costs are left out while they're the same in both, so that a huge one can't hide a
// gain among the others.
pub fn are_lower(costs: [F64], others: [F64]) -> Bool {
  var count = costs.size
  while count > 0 and costs[count - 1] == others[count - 1] { count -= 1 }
  costs[..count].sum() < others[..count].sum()
}

// The sum of the distances to a group's items from these, which may be in it.
pub fn Layout.sum_to_group(self, group: Int, items: [Int]) -> F64 {
  items.sum(item => @to_group[group].from_item[item])
}

pub fn Layout.move(edit self, problem: Problem, bundle: Int, to: Int) {
  items = problem.bundles.members[bundle]
  from = replace(edit @group_of[bundle], to)
  to_items = problem.distances.sums_for_all_items(items)
  @to_group[from].remove(problem.distances, items, to_items)
  @to_group[to].add(items, to_items)
  for group in [from, to] {
    own = @to_group[group].items
    @tallies[group] = Tally { size: own.size, within: @sum_to_group(group, own) / 2.0 }
  }
}
