// The limit on groups, and what it means for hints to need more. The proofs show why what the
// search learns about bundles holds for the items too.

import ./bundles { Bundles }
import ./hint { Hint, obeys }
import ./hints { Hints, is_allowed }
import ./search { is_solution_for }

// The most groups that there may be.
pub type GroupLimit = Int where it >= 1

// Whether no way to put these items in the allowed groups obeys the hints that are about them
// alone.
pub spec fn is_too_low(max_groups: Int, items: [Int], hints: Hints) -> Bool {
  (every item in items { 0 <= item < hints.item_count() })
    and every group_of: List<Int> { not suits(group_of, items, hints, max_groups) }
}

spec fn suits(group_of: [Int], items: [Int], hints: Hints, max_groups: Int) -> Bool {
  group_of.size == hints.item_count()
    and (every item in items {
      0 <= item < group_of.size and 0 <= group_of[item] < max_groups
    })
    and every hint in hints.given {
      if items.has(hint.items().0) and items.has(hint.items().1) { obeys(group_of, hint) }
    }
}

// Bundles that are all each other's rivals don't fit in fewer groups than there are bundles.
pub proof fn each_needs_a_group(blamed: List<Int>, rivals: [List<Int>], group_count: Int) {
  require 0 <= group_count < blamed.size, every bundle in blamed { 0 <= bundle < rivals.size }
  require every i, one in blamed {
    every j, other in blamed { i == j or rivals[one].has(other) }
  }

  claim search.need_more_groups(blamed, rivals, group_count)

  prove every group_of: List<Int> {
    not is_solution_for(blamed, group_of, rivals, group_count)
  } by {
    if is_solution_for(blamed, group_of, rivals, group_count) {
      pigeonhole_in_range(
        blamed.map(bundle => group_of.get(bundle) else 0),
        group => group,
        0,
        group_count,
      )
    }
  }
}

// If some bundles need more groups, so do the hints about their items.
pub proof fn blame_the_items(
  items: List<Int>,
  blamed: List<Int>,
  bundles: Bundles,
  hints: Hints,
  max_groups: Int,
) {
  require bundles.are_of(hints), bundles.have_members(blamed, items)
  require search.need_more_groups(blamed, bundles.rivals, min(max_groups, bundles.count()))
  claim is_too_low(max_groups, items, hints)

  prove every item, bundle in bundles.of_item { items.has(item) == blamed.has(bundle) }

  // A group for each bundle would have been enough, so the search had all the allowed groups.
  prove is_solution_for(blamed, range_list(0, bundles.count()), bundles.rivals, bundles.count())
  prove every group_of: List<Int> { not suits(group_of, items, hints, max_groups) } by {
    if suits(group_of, items, hints, max_groups) {
      // With each other bundle in a group of its own, below 0, all the hints would be obeyed.
      whole = filled_in(group_of, items, bundles.of_item)
      prove is_solution_for(blamed, of_bundles(whole, bundles, hints), bundles.rivals, max_groups)
    }
  }
}

spec fn filled_in(group_of: [Int], items: [Int], bundle_of: [Int]) -> [Int] {
  require group_of.size == bundle_of.size
  claim result.size == group_of.size and every item, group in result {
    group == if items.has(item) { group_of[item] } else { -1 - bundle_of[item] }
  }

  range_list(0, group_of.size).map(item => if items.has(item) {
    group_of.get(item) else 0
  } else {
    -1 - (bundle_of.get(item) else 0)
  })
}

// Each bundle's group, in a grouping of the items that obeys the hints.
spec fn of_bundles(group_of: [Int], bundles: Bundles, hints: Hints) -> [Int] {
  require bundles.are_of(hints), hints.allow(group_of)
  claim result.size == bundles.count()
    and every bundle, group in result { group == group_of[bundles.members[bundle][0]] }

  bundles.members.map(items => group_of.get(items.first() else 0) else 0)
}

// Where the search finds no room for the bundles, there's no grouping of the items.
pub proof fn rule_out(verdict: search.Verdict, bundles: Bundles, hints: Hints, group_count: Int) {
  require bundles.are_of(hints)
  require if verdict is :impossible(blamed) {
    search.need_more_groups(blamed, bundles.rivals, group_count)
  }

  claim every group_of: List<Int> {
    if is_allowed(group_of, hints, group_count) { verdict is not :impossible(_) }
  } by {
    prove if verdict is :impossible(blamed) {
      is_solution_for(blamed, of_bundles(group_of, bundles, hints), bundles.rivals, group_count)
    }
  }
}

// The searches use no more groups than there are bundles, and that loses no answer.
pub proof fn needs_no_spare_groups(hint: Hint, bundles: Bundles, hints: Hints, max_groups: Int) {
  require bundles.are_of(hints)
  require every group_of: List<Int> {
    if is_allowed(group_of, hints, min(max_groups, bundles.count())) { not obeys(group_of, hint) }
  }

  claim every group_of: List<Int> {
    if is_allowed(group_of, hints, max_groups) { not obeys(group_of, hint) }
  } by {
    if bundles.count() < max_groups {
      used = of_bundles(group_of, bundles, hints)

      packed = renumbered(group_of, used)
      prove is_allowed(packed, hints, bundles.count())
      prove obeys(packed, hint) == obeys(group_of, hint)
    }
  }
}

// The same grouping, with each group numbered by its first place in a list.
spec fn renumbered(group_of: [Int], used: [Int]) -> [Int] {
  require every group in group_of { used.has(group) }
  claim result.size == group_of.size and every item, group in result {
    0 <= group < used.size
      and every other, its in result { (group == its) == (group_of[item] == group_of[other]) }
  }

  group_of.map(group => used.find(group) else 0)
}
