// The items that a person can't judge for now. The others are *at hand*.

import ./bundles { Bundles }
import ./hints { NoSuchItem }

pub data Aside { items: Set<Int> = Set() }

// Of several numbers that name no item, the lowest is refused, so that their order doesn't matter.
pub fn Aside.of(item_count: Size, items: [Int]) -> Aside fails NoSuchItem {
  claim succeeds == every item in items { 0 <= item < item_count }
  claim if succeeds {
    every item: Int { result.items.has(item) == items.has(item) }
  }

  claim if fails NoSuchItem(missing) {
    items.has(missing.item) and not 0 <= missing.item < item_count
  }

  if items.filter(item => not 0 <= item < item_count).min() is some(item) {
    fail NoSuchItem { item }
  }

  Aside { items: Set.of(items) }
}

pub fn Aside.at_hand(self, items: [Int]) -> List<Int> { items.filter(item => not @items.has(item)) }

// Whether a bundle has an item at hand.
pub fn Aside.can_ask(self, bundles: Bundles, bundle: Int) -> Bool {
  claim result == @leaves_some(bundles, bundle)

  bundles.members[bundle].any(item => not @items.has(item))
}

pub spec fn Aside.leaves_some(self, bundles: Bundles, bundle: Int) -> Bool {
  0 <= bundle < bundles.members.size
    and any item in bundles.members[bundle] { not @items.has(item) }
}

// Whether each of these items is in a bundle that has an item at hand.
pub spec fn Aside.leaves_some_with_each(self, bundles: Bundles, others: [Int]) -> Bool {
  every item in others {
    0 <= item < bundles.of_item.size and @leaves_some(bundles, bundles.of_item[item])
  }
}
