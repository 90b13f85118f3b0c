// The grouping that a caller gets.

import ./bundles { Bundles }
import ./distances { Distances }
import ./group_limit { GroupLimit }
import ./hint { Hint }
import ./hints { Hints, is_allowed }
import ./placement { Placement }
import ./solve { NotFound, Options }

pub data Grouping {
  // Each item's group. The groups are numbered from 0, in order of their first items.
  group_of: List<Int>,
  // For each item, whether the hints forced it into that group.
  placements: List<Placement>,
}

// The items of each group.
pub fn Grouping.groups(self) -> List<List<Int>> {
  claim lists_items(result, @group_of, @group_of.size)

  var groups = List<List<Int>>()
  for item, group in @group_of {
    // The items so far are listed.
    invariant lists_items(groups, @group_of, item)

    groups.grow_to(group + 1, [])
    groups[group].push(item)
  }

  groups
}

// Whether the first `count` items are each listed once, in order and under their own groups, and
// the list ends at the last group that's used.
spec fn lists_items(groups: [List<Int>], group_of: [Int], count: Int) -> Bool {
  0 <= count <= group_of.size
    and (every item in 0..count {
      0 <= group_of[item] < groups.size and groups[group_of[item]].has(item)
    })
    and (every group, items in groups {
      every item in items { 0 <= item < count and group_of[item] == group }
    })
    and (every items in groups {
      every i in 1..items.size { items[i - 1] < items[i] }
    })
    and (groups.size == 0 or groups[groups.size - 1].size > 0)
}

pub fn find(
  distances: Distances,
  hints: Hints,
  max_groups: GroupLimit,
  options: Options,
) -> Grouping fails NotFound {
  claim if succeeds {
    is_allowed(result.group_of, hints, max_groups) and is_marked(result, hints, max_groups)
  }

  claim if succeeds { is_numbered_in_order(result.group_of) }

  claim if fails NotFound(:too_few_groups(items)) {
    group_limit.is_too_low(max_groups, items, hints)
  }

  claim if hints.anchors.size > max_groups { fails NotFound(:too_few_groups(_)) }

  problem = solve.prepare(distances, hints, max_groups)
  layout = solve.best_layout(problem, options)
  group_of = checked(item_groups(problem.bundles, layout.group_of), hints, max_groups)
  marked(group_of, hints, max_groups)
}

pub fn marked(take group_of: List<Int>, hints: Hints, max_groups: GroupLimit) -> Grouping {
  proved require is_allowed(group_of, hints, max_groups)
  claim result.group_of == old group_of and is_marked(result, hints, max_groups)

  placements = placement.mark(group_of, hints.given, max_groups)
  Grouping { group_of, placements }
}

// Turns each bundle's group into each item's, and numbers the groups by their first items.
pub fn item_groups(bundles: Bundles, bundle_groups: [Int]) -> List<Int> {
  claim is_numbered_in_order(result)

  var numbers = Map<Int, Int>(), group_of = List<Int>()
  for bundle in bundles.of_item {
    invariant every _, number in numbers { 0 <= number < numbers.size }
    invariant every number in 0..numbers.size { group_of.has(number) }

    next = numbers.size
    group_of.push(numbers.get_or_insert(bundle_groups[bundle], next))
  }

  group_of
}

// The groups are numbered from 0 in order of their first items, so no number is skipped.
pub spec fn is_numbered_in_order(group_of: [Int]) -> Bool {
  every item, group in group_of {
    group == 0 or (group > 0 and any earlier in 0..item { group_of[earlier] == group - 1 })
  }
}

pub spec fn exists(hints: Hints, max_groups: Int) -> Bool {
  any group_of: List<Int> { is_allowed(group_of, hints, max_groups) }
}

// An item is marked as forced just if the hints alone stop every move of it that counts.
pub spec fn is_marked(grouping: Grouping, hints: Hints, max_groups: Int) -> Bool {
  grouping.placements.size == grouping.group_of.size and every item, mark in grouping.placements {
    mark.is_forced() == placement.is_stuck(item, grouping.group_of, hints.given, max_groups)
      and mark.describes(item, grouping.group_of, hints.given, max_groups)
  }
}

// What the searches find isn't proved to be right, so it's held to the hints as they were given.
pub fn checked(take group_of: List<Int>, hints: Hints, max_groups: Int) -> List<Int> {
  claim result == old group_of and is_allowed(result, hints, max_groups)

  is_right = group_of.size == hints.item_count()
    and group_of.all(group => 0 <= group < max_groups)
    and hints.given.all(hint => is_obeyed(group_of, hint))
  if not is_right { panic("a search found a grouping that isn't allowed") }
  group_of
}

fn is_obeyed(group_of: [Int], hint: Hint) -> Bool {
  (a, b) = hint.items()
  0 <= a < group_of.size
    and 0 <= b < group_of.size
    and (group_of[a] == group_of[b]) == (hint is :join(_, _))
}
