// The hints as the searches see them, with the bundles numbered from 0 in order of their first
// items.

import ./hints { Hints }
import ./tangles { are_mutual }

pub data Bundles { of_item: List<Int>, members: List<List<Int>>, rivals: List<List<Int>> }

// Whether the bundles are the sets of items that the hints put together, and rivals just if they're
// apart.
pub spec fn Bundles.are_of(self, hints: Hints) -> Bool {
  @of_item.size == hints.item_count()
    and @fuse_items(hints)
    and @rivals.size == @members.size
    and every bundle, others in @rivals {
      (every rival in others { 0 <= rival < @members.size }) and every other in 0..@members.size {
        others.has(other) == (hints.relation(@members[bundle][0], @members[other][0]) == :apart)
      }
    }
}

// Whether each bundle has items, and they all know it as theirs.
pub spec fn Bundles.are_whole(self) -> Bool {
  every bundle, items in @members {
    items.size > 0
      and every item in items { 0 <= item < @of_item.size and @of_item[item] == bundle }
  }
}

// Whether the items so far share a bundle just if the hints put them together.
spec fn Bundles.fuse_items(self, hints: Hints) -> Bool {
  @of_item.size <= hints.item_count()
    and (every item, bundle in @of_item {
      0 <= bundle < @members.size and @members[bundle].has(item)
    })
    and @are_whole()
    and every a, one in @of_item {
      every b, other in @of_item {
        (one == other) == (hints.bundle_name(a) == hints.bundle_name(b))
      }
    }
}

pub fn Bundles.of(hints: Hints) -> Bundles {
  claim result.are_of(hints) and are_mutual(result.rivals)

  var bundles = Bundles { of_item: [], members: [], rivals: [] }
  var number_of: List<Int?> = List.filled(hints.item_count(), none)
  for item in 0..hints.item_count() {
    invariant bundles.of_item.size == item and bundles.fuse_items(hints)
    invariant every done, bundle in bundles.of_item { number_of[hints.bundle_name(done)] == bundle }
    invariant every named, entry in number_of {
      if entry is some(bundle) {
        0 <= bundle < bundles.members.size
          and hints.bundle_name(bundles.members[bundle][0]) == named
      }
    }

    name = hints.bundle_name(item)
    number = number_of[name] else bundles.members.size
    if number == bundles.members.size {
      number_of[name] = number
      bundles.members.push([])
    }

    bundles.of_item.push(number)
    bundles.members[number].push(item)
  }

  // A bundle's name is one of its items.
  bundles.rivals = bundles.members.map(items => {
    hints.rival_names(items[0]).map(name => bundles.of_item[name])
  })

  prove bundles.are_of(hints)
  proof rivalry_is_mutual(bundles, hints)
  bundles
}

proof fn rivalry_is_mutual(bundles: Bundles, hints: Hints) {
  require bundles.are_of(hints)
  claim are_mutual(bundles.rivals)
}

pub fn Bundles.count(self) -> Size { @members.size }

pub fn Bundles.items_of(self, chosen: [Int]) -> List<Int> {
  claim @have_members(chosen, result)

  chosen.flat_map(bundle => @members[bundle]).sorted()
}

// Whether these are just the items of the chosen bundles.
pub spec fn Bundles.have_members(self, chosen: [Int], items: [Int]) -> Bool {
  (every bundle in chosen {
    0 <= bundle < @members.size and every item in @members[bundle] { items.has(item) }
  })
    and every item in items {
      any bundle in chosen { @members[bundle].has(item) }
    }
}
