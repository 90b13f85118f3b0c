// The items that a person can't judge for now. The others are *at hand*.

import ./bundles { Bundles }
import ./hints { NoSuchItem }

pub data Aside { items: Set<Int> = Set() }

// Of several numbers that name no item, the lowest is refused, so that their order doesn't matter.
pub fn Aside.of(item_count: Size, items: [Int]) -> Aside fails NoSuchItem {
  if items.filter(item => not 0 <= item < item_count).min() is some(item) {
    fail NoSuchItem { item }
  }

  Aside { items: Set.of(items) }
}

pub fn Aside.at_hand(self, items: [Int]) -> List<Int> { items.filter(item => not @items.has(item)) }

// Whether a bundle has an item at hand.
pub fn Aside.can_ask(self, bundles: Bundles, bundle: Int) -> Bool {
  bundles.members[bundle].any(item => not @items.has(item))
}
