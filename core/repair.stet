// Looks for a way to keep rivals apart by mending one that doesn't. That finds answers in
// tangles that are far too large to try in full, but it can never show that there's none.

import random

// How much less likely a group is to be picked, for each further rival that's in it. Picking a
// worse group now and then is what gets the walk out of a rut.
const reluctance = 0.04

pub type Repair {
  pub readonly group_of: List<Int>,
  // For each bundle, how many of its rivals are in each group.
  rivals_in: List<List<Int>>,
  // The bundles that share a group with a rival.
  clashing: Set<Int>,
}

pub fn Repair.new(rivals: [List<Int>], group_count: Size, start: [Int]) -> Repair {
  var rivals_in = List.filled(rivals.size, List.filled(group_count, 0)), clashing = Set<Int>()
  for bundle, others in rivals {
    for rival in others { rivals_in[bundle][start[rival]] += 1 }
    if rivals_in[bundle][start[bundle]] > 0 { clashing.add(bundle) }
  }

  Repair { group_of: copy start, rivals_in, clashing }
}

pub fn Repair.is_done(self) -> Bool { @clashing.is_empty() }

// Picks a group afresh for one clashing bundle, most often one with the fewest of its rivals.
pub fn Repair.step(edit self, rivals: [List<Int>], edit rng: random.Rng) {
  require not @is_done()

  bundle = @clashing.key_at(rng.below(@clashing.size))
  counts = @rivals_in[bundle]
  fewest = counts.min() else panic("a clashing bundle is in a group")
  weights = counts.map(count => reluctance.powi(count - fewest))
  to = rng.weighted(weights) else panic("the group with the fewest rivals weighs 1")
  from = replace(edit @group_of[bundle], to)
  if from == to { return }

  @update(bundle)
  for rival in rivals[bundle] {
    @rivals_in[rival][from] -= 1
    @rivals_in[rival][to] += 1
    if @group_of[rival] == from or @group_of[rival] == to { @update(rival) }
  }
}

fn Repair.update(edit self, bundle: Int) {
  if @rivals_in[bundle][@group_of[bundle]] > 0 {
    @clashing.add(bundle)
  } else {
    @clashing.swap_remove(bundle)
  }
}
