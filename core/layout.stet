// A placement of bundles in groups, and its local improvement.
//
// A group costs the sum of the distances between its pairs of items, divided by its size, and a
// layout costs the sum of its groups. For squared Euclidean distances, that's what k-means lowers.

import ./bundles { Bundles }
import ./distances { Distances }

// What stays the same from one layout to the next.
pub type Problem {
  pub readonly distances: read Distances,
  pub readonly bundles: read Bundles,
  pub readonly group_count: Size,
  // For each bundle, the sum of the distances between its own pairs of items.
  inner: List<F64>,
}

pub fn Problem.new(distances: Distances, bundles: Bundles, group_count: Size) -> Problem {
  inner = bundles.members.map(items => sum_within(distances, items))
  Problem { distances, bundles, group_count, inner }
}

fn sum_within(distances: Distances, items: [Int]) -> F64 {
  var sum = 0.0
  for at, item in items {
    for earlier in items[..at] { sum += distances.between(item, earlier) }
  }

  sum
}

// How many items a set has, and the sum of the distances between its pairs.
data Tally { size: Int, within: F64 }

fn Tally.cost(self) -> F64 {
  if @size == 0 { 0.0 } else { @within / F64(@size) }
}

// `between` is the sum of the distances from each item of the part to each of this set.
fn Tally.plus(self, part: Tally, between: F64) -> Tally {
  Tally { size: @size + part.size, within: @within + between + part.within }
}

// The part is in this set, so `between` counts each of its own pairs twice.
fn Tally.minus(self, part: Tally, between: F64) -> Tally {
  Tally { size: @size - part.size, within: @within - between + part.within }
}

pub type Layout {
  // Each bundle's group.
  pub readonly group_of: List<Int>,
  tallies: List<Tally>,
  // For each group, the sum of the distances to its items from each item.
  to_group: List<List<F64>>,
}

pub fn Layout.of(problem: Problem, take group_of: List<Int>) -> Layout {
  item_groups = problem.bundles.of_item.map(bundle => group_of[bundle])
  var to_group = List.filled(problem.group_count, List.filled(item_groups.size, 0.0))
  var tallies = List.filled(problem.group_count, Tally { size: 0, within: 0.0 })
  var sums = List.filled(problem.group_count, 0.0)
  for item, own in item_groups {
    row = problem.distances.to_earlier(item)
    sums.fill(0.0)
    for earlier, distance in row { sums[item_groups[earlier]] += distance }
    for group, sum in sums { to_group[group][item] = sum }
    edit column = to_group[own][..item]
    for earlier, distance in row { column[earlier] += distance }
    tallies[own] = tallies[own].plus(Tally { size: 1, within: 0.0 }, sums[own])
  }

  Layout { group_of, tallies, to_group }
}

pub fn Layout.cost(self) -> F64 { @tallies.sum(tally => tally.cost()) }

// Moves bundles until no move lowers the cost. If the start keeps rivals apart, so does the result.
pub fn improve(problem: Problem, take start: List<Int>) -> Layout {
  var best = Layout.of(problem, start), limit = moves_per_bundle * problem.bundles.count()
  while limit > 0 {
    var trial = copy best
    moves = trial.move_bundles(problem, limit)
    if moves == 0 { break }

    // Running sums drift, most of all when a huge distance passes through one. So a round of moves
    // only counts if fresh sums agree that it helped, and otherwise a shorter round is tried.
    fresh = Layout.of(problem, trial.group_of)
    if fresh.cost() < best.cost() { best = fresh } else { limit = moves / 2 }
  }

  best
}

// How long a round of moves may go on before its sums are worked out afresh.
const moves_per_bundle = 4

// A gain that's a smaller part of the cost than this may be only rounding.
const least_gain = 1e-10

// Moves one bundle at a time to the group that suits it best, and returns how many moved.
fn Layout.move_bundles(edit self, problem: Problem, limit: Int) -> Int {
  var moves = 0
  loop {
    before = moves
    for bundle in 0..problem.bundles.count() {
      if moves == limit { return moves }
      group = @better_group(problem, bundle) else continue
      @move(problem, bundle, group)
      moves += 1
    }

    if moves == before { return moves }
  }
}

fn Layout.better_group(self, problem: Problem, bundle: Int) -> Int? {
  items = problem.bundles.members[bundle]
  part = Tally { size: items.size, within: problem.inner[bundle] }
  own = @group_of[bundle]
  left = @tallies[own].minus(part, @sum_to(own, items))

  var best: Int? = none, best_gain = 0.0
  for group, tally in @tallies {
    if group == own { continue }
    before = @tallies[own].cost() + tally.cost()
    gain = before - left.cost() - tally.plus(part, @sum_to(group, items)).cost()
    if gain <= best_gain or gain <= before * least_gain { continue }
    if problem.bundles.rivals[bundle].any(rival => @group_of[rival] == group) { continue }
    (best, best_gain) = (group, gain)
  }

  best
}

fn Layout.sum_to(self, group: Int, items: [Int]) -> F64 {
  items.sum(item => @to_group[group][item])
}

fn Layout.move(edit self, problem: Problem, bundle: Int, to: Int) {
  items = problem.bundles.members[bundle]
  part = Tally { size: items.size, within: problem.inner[bundle] }
  from = replace(edit @group_of[bundle], to)
  @tallies[from] = @tallies[from].minus(part, @sum_to(from, items))
  @tallies[to] = @tallies[to].plus(part, @sum_to(to, items))
  @to_group.edit_two(from, to, (edit left, edit entered) => {
    for item in items {
      for other in 0..left.size {
        distance = problem.distances.between(item, other)
        left[other] -= distance
        entered[other] += distance
      }
    }
  })
}
