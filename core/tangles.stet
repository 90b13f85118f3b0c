// Splits the bundles that are hard to place into sets that have nothing to do with each other.

import ./board { unplaced }

// Bundles that aren't easy, and are linked by rivalries. Its rivals are positions in `bundles`.
pub data Tangle { bundles: List<Int>, rivals: List<List<Int>> }

// Whether each of its rivalries is a real one.
pub spec fn Tangle.is_part_of(self, rivals: [List<Int>]) -> Bool {
  @rivals.size <= @bundles.size
    and (every bundle in @bundles { 0 <= bundle < rivals.size })
    and every at, others in @rivals {
      every other in others {
        0 <= other < @bundles.size and rivals[@bundles[at]].has(@bundles[other])
      }
    }
}

pub spec fn are_mutual(rivals: [List<Int>]) -> Bool {
  every bundle, others in rivals {
    every rival in others { 0 <= rival < rivals.size and rivals[rival].has(bundle) }
  }
}

// Each tangle is searched by itself, so that a dead end in one never undoes another. The smallest
// come first, as they're the quickest to rule out.
pub fn find(rivals: [List<Int>], easy: [Int]) -> List<Tangle> {
  proved require are_mutual(rivals)
  claim every tangle in result {
    tangle.is_part_of(rivals) and tangle.rivals.size == tangle.bundles.size
  }

  var is_easy = List.filled(rivals.size, false), position = List.filled(rivals.size, unplaced)
  for bundle in easy { is_easy[bundle] = true }

  var found = List<Tangle>()
  for first in 0..rivals.size {
    if is_easy[first] or position[first] != unplaced { continue }
    found.push(tangle_around(first, rivals, is_easy, edit position))
  }

  found.sorted_by(tangle => tangle.bundles.size)
}

// Whether each tangle has positions for all of its bundles, or for none.
spec fn has_whole_tangles(position: [Int], rivals: [List<Int>], is_easy: [Bool]) -> Bool {
  position.size == rivals.size
    and is_easy.size == rivals.size
    and are_mutual(rivals)
    and every bundle, others in rivals {
      position[bundle] == unplaced
        or every rival in others { is_easy[rival] or position[rival] != unplaced }
    }
}

// Gathers the tangle that a bundle is in, and records each member's position in it.
fn tangle_around(first: Int, rivals: [List<Int>], is_easy: [Bool], edit position: [Int]) -> Tangle {
  proved require has_whole_tangles(position, rivals, is_easy)
  proved require 0 <= first < rivals.size, not is_easy[first], position[first] == unplaced
  claim has_whole_tangles(position, rivals, is_easy)
  claim result.is_part_of(rivals) and result.rivals.size == result.bundles.size

  var tangle = Tangle { bundles: [first], rivals: [] }
  position[first] = 0
  while tangle.rivals.size < tangle.bundles.size {
    invariant every at in 0..tangle.rivals.size {
      every rival in rivals[tangle.bundles[at]] { is_easy[rival] or position[rival] != unplaced }
    }

    others = rivals[tangle.bundles[tangle.rivals.size]].filter(rival => not is_easy[rival])
    for at, rival in others {
      invariant has_gained(position, old position, tangle.bundles, is_easy)
      invariant every done in others[..at] { position[done] != unplaced }

      if position[rival] != unplaced { continue }
      position[rival] = tangle.bundles.size
      tangle.bundles.push(rival)
    }

    // Rivalry is mutual, so a rival from an earlier tangle would have drawn this bundle into it.
    prove every rival in others { (old position)[rival] == unplaced }
    tangle.rivals.push(others.map(rival => position[rival]))
  }

  tangle
}

// Whether the only new positions are those of these bundles, which aren't easy and had none before.
spec fn has_gained(position: [Int], before: [Int], bundles: [Int], is_easy: [Bool]) -> Bool {
  before.size == position.size
    and is_easy.size == position.size
    and (every bundle in bundles {
      0 <= bundle < position.size and not is_easy[bundle] and before[bundle] == unplaced
    })
    and every bundle, at in position {
      at == before[bundle] or (0 <= at < bundles.size and bundles[at] == bundle)
    }
}
