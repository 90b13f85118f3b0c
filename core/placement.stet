// Marks the placements that hints forced.

import ./hint { Hint, obeys_all }

pub type Placement =
  // The item could move without breaking a hint, in a way that changes which items are together. Or
  // it has no such move to make, as it's the only item, or only one group is allowed.
  | free
  // A hint joins it to another item, which it can't leave.
  | joined
  // Every other group has an item that a hint separates it from. For an item that's alone, an empty
  // group doesn't count.
  | kept_out

pub fn Placement.is_forced(self) -> Bool { self is not :free }

// Whether putting the item in this group would change which items are together. It wouldn't if the
// group is its own, or if it's alone and the group is empty.
spec fn move_counts(item: Int, group: Int, group_of: [Int]) -> Bool {
  0 <= item < group_of.size and any other in 0..group_of.size {
    other != item and (group_of[other] == group_of[item]) != (group_of[other] == group)
  }
}

// Whether the item has a move that counts, and every such move would break a hint.
pub spec fn is_stuck(item: Int, group_of: [Int], hints: [Hint], max_groups: Int) -> Bool {
  (any group in 0..max_groups { move_counts(item, group, group_of) })
    and every group in 0..max_groups {
      if move_counts(item, group, group_of) {
        not obeys_all(group_of.with_item_at(item, group), hints)
      }
    }
}

// An item is marked as forced just if it's stuck, and as joined just if a join is a reason for
// that.
pub spec fn Placement.describes(
  self,
  item: Int,
  group_of: [Int],
  hints: [Hint],
  max_groups: Int,
) -> Bool {
  has_partner = any hint in hints { hint is :join(a, b) and a != b and (a == item or b == item) }
  if not is_stuck(item, group_of, hints, max_groups) {
    self == :free
  } else if has_partner {
    self == :joined
  } else {
    self == :kept_out
  }
}

pub fn mark(group_of: [Int], hints: [Hint], max_groups: Int) -> List<Placement> {
  proved require obeys_all(group_of, hints)
  proved require every group in group_of { 0 <= group < max_groups }
  claim result.size == group_of.size
  claim every item, mark in result { mark.describes(item, group_of, hints, max_groups) }

  var about = List.filled(group_of.size, List<Hint>())
  for at, hint in hints {
    invariant every item, own in about {
      every kept in own { hints.has(kept) and names(kept, item) }
    }

    invariant every item, own in about {
      every done in hints[..at] {
        if names(done, item) { own.has(done) }
      }
    }

    (a, b) = hint.items()
    about[a].push(hint)
    about[b].push(hint)
  }

  sizes = group_sizes(group_of)
  var placements = List<Placement>()
  for item, own in about {
    invariant placements.size == item

    placements.push(placement_of(item, group_of, sizes, own, max_groups))
  }

  placements
}

// How many items are in each group that has any.
fn group_sizes(group_of: [Int]) -> Map<Int, Int> {
  claim are_sizes(result, group_of)

  var sizes = Map<Int, Int>()
  for group in group_of { sizes.increment(group) }

  sizes
}

spec fn are_sizes(sizes: Map<Int, Int>, group_of: [Int]) -> Bool {
  (every group in group_of { sizes.has(group) })
    and every group, size in sizes { size > 0 and size == group_of.count(other => other == group) }
}

// Decides from the hints that name the item.
fn placement_of(
  item: Int,
  group_of: [Int],
  sizes: Map<Int, Int>,
  own: [Hint],
  max_groups: Int,
) -> Placement {
  proved require 0 <= item < group_of.size, obeys_all(group_of, own), are_sizes(sizes, group_of)
  proved require every group in group_of { 0 <= group < max_groups }
  proved require every hint in own { names(hint, item) }
  claim result.describes(item, group_of, own, max_groups)

  if max_groups <= 1 or group_of.size == 1 { return :free }
  proof has_a_move(item, group_of, max_groups)
  if own.any(hint => hint is :join(a, b) and a != b) { return :joined }

  // The only joins left are of the item to itself, which bar nothing but its own group.
  barred = Set.of(own.map(hint => group_of[partner(hint, item)]))

  // An item that's alone only changes the grouping by going to a group that's in use.
  if sizes.get(group_of[item]) == 1 {
    prove every other, group in group_of { other == item or group != group_of[item] }
    for group, _ in sizes {
      if group != group_of[item] and not barred.has(group) {
        prove group_of.has(group)
        prove move_counts(item, group, group_of)
        prove obeys_all(group_of.with_item_at(item, group), own)
        return :free
      }
    }

    return :kept_out
  }

  for group in 0..max_groups {
    if group != group_of[item] and not barred.has(group) {
      prove move_counts(item, group, group_of)
      prove obeys_all(group_of.with_item_at(item, group), own)
      return :free
    }
  }

  :kept_out
}

// Any other item can be left, if it's in the same group, or else gone to.
proof fn has_a_move(item: Int, group_of: [Int], max_groups: Int) {
  require 0 <= item < group_of.size, group_of.size > 1, max_groups > 1
  require every group in group_of { 0 <= group < max_groups }
  claim any group in 0..max_groups { move_counts(item, group, group_of) }

  theirs = group_of[if item == 0 { 1 } else { 0 }]
  elsewhere = if theirs == 0 { 1 } else { 0 }
  prove move_counts(item, if theirs == group_of[item] { elsewhere } else { theirs }, group_of)
}

fn partner(hint: Hint, item: Int) -> Int {
  (a, b) = hint.items()
  if a == item { b } else { a }
}

spec fn names(hint: Hint, item: Int) -> Bool { hint.items().0 == item or hint.items().1 == item }
