// Marks the placements that hints forced.

import ./hint { Hint, obeys, obeys_all }

pub type Placement =
  // The item could move to another group without breaking a hint, or only one group is allowed.
  | free
  // A hint joins it to another item, which it can't leave.
  | joined
  // Every other group has an item that a hint separates it from.
  | kept_out

pub fn Placement.is_forced(self) -> Bool { self is not :free }

// Whether there are other groups, and moving just this item to any of them would break a hint.
pub spec fn is_stuck(item: Int, group_of: [Int], hints: [Hint], max_groups: Int) -> Bool {
  0 <= item < group_of.size and max_groups > 1 and every group in 0..max_groups {
    group == group_of[item] or not obeys_all(group_of.with_item_at(item, group), hints)
  }
}

pub fn mark(group_of: [Int], hints: [Hint], max_groups: Int) -> List<Placement> {
  var is_joined = List.filled(group_of.size, false), barred = Set<(Int, Int)>()
  for hint in hints {
    match hint {
      :join(a, b) => if a != b { (is_joined[a], is_joined[b]) = (true, true) }
      :separate(a, b) => {
        barred.add((a, group_of[b]))
        barred.add((b, group_of[a]))
      }
    }
  }

  List.filled_by(group_of.size, item => {
    if max_groups <= 1 { return Placement.free }
    if is_joined[item] { return :joined }
    for group in 0..max_groups {
      if group != group_of[item] and not barred.has((item, group)) { return :free }
    }

    :kept_out
  })
}
