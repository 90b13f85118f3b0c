// Swaps bundles between two groups. A bundle can't move alone to a group that has a rival of its
// own. But it can trade places with those rivals, if their rivals in its group come too, and so on.
// That's a *chain* (a Kempe chain).

import bitset { BitSet }
import ./agenda { Agenda }
import ./layout { Layout }
import ./problem { Problem }
import ./skip
import ./trade

// The chains that one pass weighs differ in length by less than this factor.
const length_ratio = 8

// Weighing a chain takes the square of its length, so longer ones wait until no shorter one helps.
// Returns how many swaps it made.
pub fn shortest_first(problem: Problem, edit layout: Layout, limit: Int) -> Int {
  var shortest = 2
  loop {
    pass = swap_chains(problem, edit layout, shortest, shortest * length_ratio, limit)
    if pass.swaps > 0 or not pass.met_longer { return pass.swaps }
    shortest *= length_ratio
  }
}

// How many swaps a pass made, and whether it left a chain that was too long for it.
data Pass { swaps: Int = 0, met_longer: Bool = false }

fn swap_chains(
  problem: Problem,
  edit layout: Layout,
  shortest: Int,
  too_long: Int,
  limit: Int,
) -> Pass {
  count = problem.bundles.count()
  var pass = Pass {}, agenda = Agenda.new(count)

  // For each bundle, the groups that its chain has been followed into.
  var followed = List.filled(count, BitSet.new())

  while agenda.next() is some(bundle) {
    if agenda.is_in_long_run() {
      if skip.ahead(problem, edit layout, limit) { return pass }
      agenda.back_off()
    }

    for rival in problem.bundles.rivals[bundle] {
      if pass.swaps == limit { return pass }
      (own, other) = (layout.group_of[bundle], layout.group_of[rival])
      if followed[bundle].has(other) { continue }

      chain = chain_from(problem, layout, bundle, other, too_long)
      for link in chain {
        followed[link].add(if layout.group_of[link] == own { other } else { own })
      }

      if chain.size >= too_long { pass.met_longer = true }
      if not shortest <= chain.size < too_long { continue }
      if not trade.helps(problem, layout, chain, own, other) { continue }

      for link in chain {
        layout.move(problem, link, if layout.group_of[link] == own { other } else { own })
        followed[link].clear()
      }

      agenda.follow_up(chain)
      pass.swaps += 1
    }
  }

  pass
}

// The bundles that rivalries link to this one, within its group and one other. It may stop once it
// has enough.
fn chain_from(problem: Problem, layout: Layout, first: Int, other: Int, enough: Int) -> List<Int> {
  var chain = Set.of([first]), done = 0
  while done < chain.size < enough {
    link = chain.key_at(done)
    opposite = if layout.group_of[link] == other { layout.group_of[first] } else { other }

    // It goes through the shorter list, since a bundle may have a rival in each of many small
    // groups.
    (rivals, items) = (problem.bundles.rivals[link][..], layout.items_in(opposite))
    if rivals.size <= items.size {
      for rival in rivals {
        if layout.group_of[rival] == opposite { chain.add(rival) }
      }
    } else {
      for item in items {
        bundle = problem.bundles.of_item[item]
        if problem.rival_sets[link].has(bundle) { chain.add(bundle) }
      }
    }

    done += 1
  }

  chain.into_list()
}
