// The hints as the searches see them, with the bundles numbered from 0 in order of their first
// items.

import ./hints { Hints }

pub data Bundles { of_item: List<Int>, members: List<List<Int>>, rivals: List<List<Int>> }

pub fn Bundles.of(hints: Hints) -> Bundles {
  var bundles = Bundles { of_item: [], members: [], rivals: [] }
  var number_of: List<Int?> = List.filled(hints.item_count(), none)
  for item in 0..hints.item_count() {
    name = hints.bundle_name(item)
    number = number_of[name] else bundles.members.size
    if number == bundles.members.size {
      number_of[name] = number
      bundles.members.push([])
    }

    bundles.of_item.push(number)
    bundles.members[number].push(item)
  }

  // A bundle's name is one of its items.
  bundles.rivals = bundles.members.map(items => {
    hints.rival_names(items[0]).map(name => bundles.of_item[name])
  })

  bundles
}

pub fn Bundles.count(self) -> Size { @members.size }
