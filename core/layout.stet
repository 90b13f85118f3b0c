// A placement of bundles in groups, and its local improvement.
//
// A group costs the sum of the distances between its pairs of items, divided by its size, and a
// layout costs the sum of its groups. For squared Euclidean distances, that's what k-means lowers.

import bitset { BitSet }
import ./gain { Gain }
import ./problem { Problem }
import ./sums { Sums }

// How many items a set has, and the sum of the distances between its pairs.
data Tally { size: Int, within: F64 }

fn Tally.cost(self) -> F64 {
  if @size == 0 { 0.0 } else { @within / F64(@size) }
}

// How much less the set costs if its size grows by this much, and its sum loses and gains these
// amounts. While the size stays the same, the rest of the sum plays no part, however huge it is.
fn Tally.gain(self, growth: Int, lost: F64, added: F64) -> Gain {
  if @size + growth == 0 { return Gain.of(@cost()) }
  diluted = @cost() * F64(growth)
  total = Gain { amount: diluted + lost - added, scale: diluted.abs() + lost + added }
  total.shared_by(@size + growth)
}

pub type Layout {
  // Each bundle's group.
  pub readonly group_of: List<Int>,
  tallies: List<Tally>,
  to_group: List<Sums>,
}

pub fn Layout.of(problem: Problem, take group_of: List<Int>) -> Layout {
  item_groups = problem.bundles.of_item.map(bundle => group_of[bundle])
  var to_group = List.filled(problem.group_count, List.filled(item_groups.size, 0.0))
  var tallies = List.filled(problem.group_count, Tally { size: 0, within: 0.0 })
  var sums = List.filled(problem.group_count, 0.0)
  for item, own in item_groups {
    row = problem.distances.to_earlier(item)
    sums.fill(0.0)
    for earlier, distance in row { sums[item_groups[earlier]] += distance }
    for group, sum in sums { to_group[group][item] = sum }
    edit column = to_group[own][..item]
    for earlier, distance in row { column[earlier] += distance }
    tallies[own] = Tally { size: tallies[own].size + 1, within: tallies[own].within + sums[own] }
  }

  var items_in = List.filled(problem.group_count, List<Int>())
  for bundle, group in group_of { items_in[group].extend(problem.bundles.members[bundle]) }
  Layout {
    group_of,
    tallies,
    to_group: List.filled_by(problem.group_count, group => {
      Sums.new(items_in[group].take(), to_group[group].take())
    }),
  }
}

pub fn Layout.cost(self) -> F64 { @tallies.sum(tally => tally.cost()) }

// This counts empty groups too.
pub fn Layout.group_count(self) -> Size { @tallies.size }

pub fn Layout.group_of_item(self, problem: Problem, item: Int) -> Int {
  @group_of[problem.bundles.of_item[item]]
}

// The mean distance from a bundle's items to all of a group's, as doubt and likeliness use it. In
// the bundle's own group that counts the items themselves, each at 0 from itself. It's none if the
// group has no other items.
pub fn Layout.mean_to_whole_group(self, problem: Problem, bundle: Int, group: Int) -> F64? {
  (items, size) = (problem.bundles.members[bundle][..], @tallies[group].size)
  if size == 0 or (group == @group_of[bundle] and size == items.size) { return none }
  @sum_to_group(group, items) / F64(items.size * size)
}

// The mean distance from an item, which is in the group `own`, to the other items of a group, as a
// fit uses it. So the item itself never counts. It's none if there aren't any others.
pub fn Layout.mean_to_others(self, item: Int, own: Int, group: Int) -> F64? {
  others = @tallies[group].size - (if group == own { 1 } else { 0 })
  if others == 0 { none } else { @to_group[group].from_item[item] / F64(others) }
}

// What each group costs, with the highest last.
fn Layout.group_costs(self) -> List<F64> { @tallies.map(tally => tally.cost()).sorted() }

pub fn Layout.beats(self, other: Layout) -> Bool { are_lower(@group_costs(), other.group_costs()) }

// The highest costs are left out while they're the same in both, so that a huge one can't hide a
// gain among the others.
fn are_lower(costs: [F64], others: [F64]) -> Bool {
  var count = costs.size
  while count > 0 and costs[count - 1] == others[count - 1] { count -= 1 }
  costs[..count].sum() < others[..count].sum()
}

// Moves and swaps bundles until that no longer lowers the cost. If the start keeps rivals apart, so
// does the result.
pub fn improve(problem: Problem, take start: List<Int>) -> Layout {
  var layout = Layout.of(problem, start)
  limit = moves_per_bundle * problem.bundles.count()
  loop {
    before = layout.group_costs()
    moves = layout.descend(problem, limit)
    if moves == 0 { return layout }

    // Running sums drift a little with each move. So a round that's cut short only leads to another
    // if fresh sums agree that it helped, which rules out going in circles.
    layout = Layout.of(problem, layout.group_of)
    if moves < limit or not are_lower(layout.group_costs(), before) { return layout }
  }
}

// Brings a first guess closer to keeping rivals apart, by fining each pair that shares a group and
// raising the fine by stages. So the bundles that give way are those that the distances hold least
// firmly. Some clashes may be left.
pub fn ease(problem: Problem, take guess: List<Int>) -> List<Int> {
  if problem.bundles.rivals.all(rivals => rivals.is_empty()) { return guess }

  var layout = Layout.of(problem, guess)
  for share in fines {
    fine = share * layout.cost() / F64(problem.bundles.of_item.size)
    for _ in 0..sweeps_per_fine {
      if layout.move_bundles(problem, problem.bundles.count(), fine) == 0 { break }
    }
  }

  layout.group_of
}

// Each fine is a share of what an average item costs.
const fines = [0.0, 0.03, 0.06, 0.125, 0.25, 0.5, 1.0, 2.0, 4.0]
const sweeps_per_fine = 10

// How long a round of moves may go on before its sums are worked out afresh.
const moves_per_bundle = 4

// The chains that one pass weighs differ in length by less than this factor.
const length_ratio = 8

// Once one swap has led to this many, it's worth trying to skip ahead.
const long_run = 16

// Makes changes that lower the cost, up to a limit, and returns how many it made. Swaps take longer
// to weigh, so they wait until no single move helps.
fn Layout.descend(edit self, problem: Problem, limit: Int) -> Int {
  var changes = 0
  while changes < limit {
    var made = @move_bundles(problem, limit - changes, F64.infinity())
    if made == 0 { made = @swap_shortest_chains(problem, limit - changes) }
    if made == 0 { break }
    changes += made
  }

  changes
}

// Moves each bundle in turn to the group that suits it best, and returns how many moved. Sharing a
// group with a rival costs `fine`.
fn Layout.move_bundles(edit self, problem: Problem, limit: Int, fine: F64) -> Int {
  var moves = 0
  for bundle in 0..problem.bundles.count() {
    if moves == limit { break }
    group = @better_group(problem, bundle, fine) else continue
    @move(problem, bundle, group)
    moves += 1
  }

  moves
}

fn Layout.better_group(self, problem: Problem, bundle: Int, fine: F64) -> Int? {
  items = problem.bundles.members[bundle]
  (own, inner) = (@group_of[bundle], problem.inner[bundle])

  // The sum to the bundle's own group counts each of its own pairs twice.
  leaving = @tallies[own].gain(-items.size, @sum_to_group(own, items) - inner, 0.0)
  var rivals_in = List.filled(@tallies.size, 0)
  for rival in problem.bundles.rivals[bundle] { rivals_in[@group_of[rival]] += 1 }

  var best: Int? = none, best_gain = 0.0
  for group, tally in @tallies {
    if group == own { continue }
    more_clashes = rivals_in[group] - rivals_in[own]
    fined = if more_clashes == 0 { 0.0 } else { fine * F64(more_clashes) }

    // No group can gain more than it costs, and that's far quicker to read than a sum.
    if more_clashes > 0 and leaving.amount + tally.cost() <= fined { continue }
    var gain = leaving.plus(tally.gain(items.size, 0.0, @sum_to_group(group, items) + inner))
    gain.amount -= fined
    if gain.amount > best_gain and gain.is_real() { (best, best_gain) = (group, gain.amount) }
  }

  best
}

// A bundle can't move alone to a group that has a rival of its own. But it can trade places with
// those rivals, if their rivals in its group come too, and so on (a Kempe chain). Weighing one
// takes the square of its length, so longer ones wait until no shorter one helps. Returns how many
// swaps it made.
fn Layout.swap_shortest_chains(edit self, problem: Problem, limit: Int) -> Int {
  var shortest = 2
  loop {
    pass = @swap_chains(problem, shortest, shortest * length_ratio, limit)
    if pass.swaps > 0 or not pass.met_longer { return pass.swaps }
    shortest *= length_ratio
  }
}

// How many swaps a pass made, and whether it left a chain that was too long for it.
data Pass { swaps: Int = 0, met_longer: Bool = false }

fn Layout.swap_chains(
  edit self,
  problem: Problem,
  shortest: Int,
  too_long: Int,
  limit: Int,
) -> Pass {
  count = problem.bundles.count()
  var pass = Pass {}, waiting = List.filled_by(count, at => count - 1 - at)

  // For each bundle, the groups that its chain has been followed into.
  var followed = List.filled(count, BitSet.new())

  // A run is the swaps that follow from one bundle's first visit.
  var unvisited = count, run = 0, patience = long_run
  while waiting.pop() is some(bundle) {
    if waiting.size < unvisited { (unvisited, run) = (waiting.size, 0) }
    if run >= patience {
      if @skip_ahead(problem, limit) { return pass }
      patience *= 4
    }

    for rival in problem.bundles.rivals[bundle] {
      if pass.swaps == limit { return pass }
      (own, other) = (@group_of[bundle], @group_of[rival])
      if followed[bundle].has(other) { continue }

      chain = @chain(problem, bundle, other, too_long)
      for link in chain {
        followed[link].add(if @group_of[link] == own { other } else { own })
      }

      if chain.size >= too_long { pass.met_longer = true }
      if not shortest <= chain.size < too_long { continue }
      if not @swap_helps(problem, chain, own, other) { continue }

      for link in chain {
        @move(problem, link, if @group_of[link] == own { other } else { own })
        followed[link].clear()
      }

      // One swap often makes way for the next, all along a run of separations. Following that up at
      // once saves a pass for each step.
      waiting.extend(chain)
      pass.swaps += 1
      run += 1
    }
  }

  pass
}

// Swaps can run back and forth along a chain of separations, and each has to update every item's
// sums. So this makes many rough ones at once, and keeps them if fresh sums show that they helped.
fn Layout.skip_ahead(edit self, problem: Problem, limit: Int) -> Bool {
  group_of = @roughly_swapped(problem, limit)
  if group_of == @group_of { return false }

  ahead = Layout.of(problem, group_of)
  if not ahead.beats(self) { return false }
  self = ahead
  true
}

// Swaps pairs of rivals that are nearer to each other's groups, and never updates the sums.
fn Layout.roughly_swapped(self, problem: Problem, limit: Int) -> List<Int> {
  rivals = problem.bundles.rivals[..]
  var group_of = copy @group_of, swaps = 0
  var waiting = List.filled_by(rivals.size, at => rivals.size - 1 - at)
  while swaps < limit and waiting.pop() is some(bundle) {
    for rival in rivals[bundle] {
      (own, other) = (group_of[bundle], group_of[rival])
      gain = @pull(problem, bundle, own, other).plus(@pull(problem, rival, other, own))
      if not gain.is_real() { continue }
      if rivals[bundle].any(third => third != rival and group_of[third] == other) { continue }
      if rivals[rival].any(third => third != bundle and group_of[third] == own) { continue }

      group_of.swap(bundle, rival)
      waiting.extend([bundle, rival])
      swaps += 1
    }
  }

  group_of
}

// How much nearer a bundle is to the group `to` than to `from`. Neither is empty.
fn Layout.pull(self, problem: Problem, bundle: Int, from: Int, to: Int) -> Gain {
  items = problem.bundles.members[bundle]
  leaving = Gain.of(@sum_to_group(from, items)).shared_by(@tallies[from].size)
  leaving.plus(Gain.of(-@sum_to_group(to, items)).shared_by(@tallies[to].size))
}

// The bundles that rivalries link to this one, within its group and one other. It may stop once it
// has enough.
fn Layout.chain(self, problem: Problem, first: Int, other: Int, enough: Int) -> List<Int> {
  var chain = Set.of([first]), done = 0
  while done < chain.size < enough {
    link = chain.key_at(done)
    opposite = if @group_of[link] == other { @group_of[first] } else { other }

    // It goes through the shorter list, since a bundle may have a rival in each of many small
    // groups.
    (rivals, items) = (problem.bundles.rivals[link][..], @to_group[opposite].items[..])
    if rivals.size <= items.size {
      for rival in rivals {
        if @group_of[rival] == opposite { chain.add(rival) }
      }
    } else {
      for item in items {
        bundle = problem.bundles.of_item[item]
        if problem.rival_sets[link].has(bundle) { chain.add(bundle) }
      }
    }

    done += 1
  }

  chain.into_list()
}

fn Layout.swap_helps(self, problem: Problem, chain: [Int], own: Int, other: Int) -> Bool {
  var out = Part {}, into = Part {}, across = 0.0

  // Distances are quickest to read from each item to earlier ones, in order.
  for bundle in chain.sorted() {
    if @group_of[bundle] == own {
      across += problem.sum_to_bundle(bundle, into.items)
      out.add(problem, bundle)
    } else {
      across += problem.sum_to_bundle(bundle, out.items)
      into.add(problem, bundle)
    }
  }

  gain = @traded(problem, own, out, into, across).plus(@traded(problem, other, into, out, across))
  if gain.is_real() { return true }

  // Weighing item by item takes far longer, so it isn't worth it for an ordinary tie.
  least = problem.distances.least / F64(problem.distances.item_count)
  out.items.size == into.items.size
    and gain.may_hide(least)
    and @traded_evenly(problem, own, out, into)
      .plus(@traded_evenly(problem, other, into, out))
      .is_real()
}

// What a group gains if one part leaves it and another comes in. `across` is the sum between the
// two.
fn Layout.traded(self, problem: Problem, group: Int, out: Part, into: Part, across: F64) -> Gain {
  var to_rest = @sum_to_group(group, into.items) - across

  // The subtraction may lose too many digits, as it does when two rivals are hugely far apart.
  if to_rest < across * 0.1 {
    to_rest = problem.distances.sum_between(into.items, @staying(group, out))
  }

  lost = @sum_to_group(group, out.items) - out.within
  @tallies[group].gain(into.items.size - out.items.size, lost, to_rest + into.within)
}

// The same for two parts of one size, weighed item by item. An item that's hugely far from both
// parts then makes no difference.
fn Layout.traded_evenly(self, problem: Problem, group: Int, out: Part, into: Part) -> Gain {
  var gain = Gain.of(out.within).plus(Gain.of(-into.within))
  for item in @staying(group, out) {
    for at, gone in out.items {
      nearer_by =
        problem.distances.between(item, gone) - problem.distances.between(item, into.items[at])
      gain = gain.plus(Gain.of(nearer_by))
    }
  }

  gain.shared_by(@tallies[group].size)
}

fn Layout.staying(self, group: Int, out: Part) -> List<Int> {
  gone = Set.of(out.items)
  @to_group[group].items.filter(item => not gone.has(item))
}

// Some items, and the sum of the distances between their pairs.
data Part { items: List<Int> = [], within: F64 = 0.0 }

fn Part.add(edit self, problem: Problem, bundle: Int) {
  @within += problem.inner[bundle] + problem.sum_to_bundle(bundle, @items)
  @items.extend(problem.bundles.members[bundle])
}

// The sum of the distances to a group's items from these, which may be in it.
fn Layout.sum_to_group(self, group: Int, items: [Int]) -> F64 {
  items.sum(item => @to_group[group].from_item[item])
}

fn Layout.move(edit self, problem: Problem, bundle: Int, to: Int) {
  items = problem.bundles.members[bundle]
  from = replace(edit @group_of[bundle], to)
  to_items = problem.distances.sums_for_all_items(items)
  @to_group[from].remove(problem.distances, items, to_items)
  @to_group[to].add(items, to_items)
  for group in [from, to] {
    own = @to_group[group].items
    @tallies[group] = Tally { size: own.size, within: @sum_to_group(group, own) / 2.0 }
  }
}
