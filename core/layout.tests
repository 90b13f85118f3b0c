import random
import ./hint { Hint }
import ./hints { Hints }

// The cost, straight from its definition.
fn plain_cost(problem: Problem, group_of: [Int]) -> F64 {
  var cost = 0.0
  for a, bundle in problem.bundles.of_item {
    size = problem.bundles.of_item.count(other => group_of[other] == group_of[bundle])
    for b, other in problem.bundles.of_item[..a] {
      if group_of[other] == group_of[bundle] { cost += problem.distances.between(a, b) / F64(size) }
    }
  }

  cost
}

// Whether a change lowers the cost by more than a billionth of the terms that it touches. The
// others are left out, however huge they are.
fn is_a_gain(problem: Problem, before: [Int], after: [Int]) -> Bool {
  of_item = problem.bundles.of_item
  (old_groups, new_groups) =
    (of_item.map(bundle => before[bundle]), of_item.map(bundle => after[bundle]))
  (old_sizes, new_sizes) = (
    old_groups.map(group => old_groups.count(other => other == group)),
    new_groups.map(group => new_groups.count(other => other == group)),
  )
  var gain = 0.0, touched = 0.0
  for a in 0..of_item.size {
    for b in 0..a {
      stays = old_groups[a] == new_groups[a] and old_groups[b] == new_groups[b]
      if stays and old_sizes[a] == new_sizes[a] { continue }
      distance = problem.distances.between(a, b)
      was = if old_groups[a] == old_groups[b] { distance / F64(old_sizes[a]) } else { 0.0 }
      now = if new_groups[a] == new_groups[b] { distance / F64(new_sizes[a]) } else { 0.0 }
      gain += was - now
      touched += was + now
    }
  }

  gain > touched * 1e-9
}

fn keeps_rivals_apart(bundles: Bundles, group_of: [Int]) -> Bool {
  for bundle, rivals in bundles.rivals {
    if rivals.any(rival => group_of[rival] == group_of[bundle]) { return false }
  }

  true
}

// Moves a bundle, and then sends any rival that's in the way to the other of the two groups.
fn moved_with_rivals(bundles: Bundles, before: [Int], bundle: Int, to: Int) -> List<Int> {
  var after = copy before
  after[bundle] = to
  while not keeps_rivals_apart(bundles, after) {
    for other, rivals in bundles.rivals {
      is_in_the_way = rivals.any(rival => after[rival] == after[other])
      if is_in_the_way and after[other] == before[other] {
        after[other] = if before[other] == to { before[bundle] } else { to }
      }
    }
  }

  after
}

// People write a huge number for "nothing alike", which swamps any sum that it's added to.
type Scale = even | with_huge | with_ties | with_every_size

fn random_distance(edit rng: random.Rng, scale: Scale) -> F64 {
  match scale {
    :even => rng.float()
    :with_huge => if rng.chance(0.03) { 1e30 } else { rng.float() }
    :with_ties => F64(rng.below(2))
    :with_every_size => 10.0.powi(rng.below(40)) * rng.float()
  }
}

// A sum that's wrong makes moves look helpful that aren't, and hides those that are.
test "a layout's sums stay true, whatever has passed through them" (seed: u32, scale: Scale) {
  var rng = random.new(seed)
  (count, group_count) = (rng.between(2, 40), rng.between(2, 4))
  distances = Distances.by(count, (_, _) => random_distance(edit rng, scale))
  joins = List.filled_by(rng.below(count / 2), _ => Hint.join(rng.below(count), rng.below(count)))
  bundles = Bundles.of(Hints.of(count, joins))
  problem = Problem.new(distances, bundles, group_count)
  var layout = Layout.of(problem, bundles.members.map(_ => rng.below(group_count)))
  for _ in 0..100 {
    bundle = rng.below(bundles.count())
    layout.move(
      problem,
      bundle,
      (layout.group_of[bundle] + rng.between(1, group_count - 1)) % group_count,
    )
    fresh = Layout.of(problem, layout.group_of)
    for group in 0..group_count {
      expect is_close(layout.tallies[group].cost(), fresh.tallies[group].cost())
      for item in 0..count {
        expect is_close(layout.sum_to(group, [item]), fresh.sum_to(group, [item]))
      }
    }
  }
}

fn is_close(found: F64, right: F64) -> Bool { (found - right).abs() <= right * 1e-11 }

test "no move or swap beats an improved layout" (seed: u32, scale: Scale) {
  expect_no_better_change(seed, scale)
}

test "a swap is still weighed rightly when its rivals are hugely far apart" {
  expect_no_better_change(9830114, :with_huge)
}

test "a group with a huge cost doesn't stop the others from improving" {
  expect_no_better_change(4266685278, :with_huge)
}

test "a huge distance that a swap doesn't touch never hides its gain" {
  expect_no_better_change(u32(each(0..2000)), each(Scale.with_huge, Scale.with_every_size))
}

test "no move or swap beats an improved layout that has large bundles" {
  expect_no_better_change(u32(each(0..15)), each(Scale.all), large_count: each(1, 2))
}

fn expect_no_better_change(seed: u32, scale: Scale, large_count: Size = 0) {
  var rng = random.new(seed)
  small_count = rng.between(1, 14)
  count = small_count + large_count * large_size
  group_count = rng.between(1, 4)
  distances = Distances.by(count, (_, _) => random_distance(edit rng, scale))

  // The hints are all true of the start.
  var item_groups = List.filled_by(small_count, _ => rng.below(group_count))
  var hints = Hints.new(count)
  for item in small_count..count {
    leader = (item - small_count) / large_size % small_count
    item_groups.push(item_groups[leader])
    hints.add(:join(item, leader))
  }

  for _ in 0..rng.below(small_count) {
    (a, b) = (rng.below(small_count), rng.below(small_count))
    hints.add(if item_groups[a] == item_groups[b] { :join(a, b) } else { :separate(a, b) })
  }

  expect_well_improved(distances, hints, item_groups, group_count)
}

// Its chains are of every length, and some groups are smaller than some bundles' lists of rivals.
test "no move or swap beats an improved layout that has many separations" (
  seed: u32,
  scale: Scale,
) {
  var rng = random.new(seed)
  count = rng.between(10, 40)
  group_count = if rng.chance(0.5) { rng.between(2, 4) } else { rng.between(5, count / 2) }
  distances = Distances.by(count, (_, _) => random_distance(edit rng, scale))
  item_groups = List.filled_by(count, _ => rng.below(group_count))
  (reach, share) = (rng.between(1, count), rng.float())
  var hints = Hints.new(count)
  for b in 0..count {
    for a in 0..b {
      if item_groups[a] == item_groups[b] {
        if rng.chance(0.02) { hints.add(:join(a, b)) }
      } else if b - a == 1 or (b - a <= reach and rng.chance(share)) {
        hints.add(:separate(a, b))
      }
    }
  }

  expect_well_improved(distances, hints, item_groups, group_count)
}

test "skipping ahead keeps rivals apart, and either lowers the cost or changes nothing" (
  seed: u32,
  scale: Scale,
) {
  var rng = random.new(seed)
  (count, group_count) = (rng.between(2, 40), rng.between(2, 6))
  distances = Distances.by(count, (_, _) => random_distance(edit rng, scale))
  item_groups = List.filled_by(count, _ => rng.below(group_count))
  var hints = Hints.new(count)
  for _ in 0..rng.below(2 * count) {
    (a, b) = (rng.below(count), rng.below(count))
    hints.add(if item_groups[a] == item_groups[b] { :join(a, b) } else { :separate(a, b) })
  }

  bundles = Bundles.of(hints)
  problem = Problem.new(distances, bundles, group_count)
  start = bundles.members.map(items => item_groups[items[0]])
  var layout = Layout.of(problem, start)
  if layout.skip_ahead(problem, rng.between(1, 4 * count)) {
    cost = plain_cost(problem, layout.group_of)
    expect keeps_rivals_apart(bundles, layout.group_of)
    expect is_close(layout.cost(), cost) and cost <= plain_cost(problem, start) * (1.0 + 1e-12)
  } else {
    expect layout.group_of == start
  }
}

// A strip separates each item from the next two. This one is long enough for swaps to skip ahead.
test "no move or swap beats an improved layout of a long strip" {
  var rng = random.new(each(0..3))
  count = 100
  places = List.filled_by(count, _ => rng.float()).sorted()
  distances = Distances.by(count, (a, b) => places[b] - places[a])
  var hints = Hints.new(count)
  for b in 0..count {
    for a in max(b - 2, 0)..b { hints.add(:separate(a, b)) }
  }

  expect_well_improved(distances, hints, List.filled_by(count, item => item % 4), 4)
}

fn expect_well_improved(distances: Distances, hints: Hints, item_groups: [Int], group_count: Size) {
  bundles = Bundles.of(hints)
  problem = Problem.new(distances, bundles, group_count)
  start = bundles.members.map(items => item_groups[items[0]])
  layout = improve(problem, start)
  cost = plain_cost(problem, layout.group_of)
  expect keeps_rivals_apart(bundles, layout.group_of)
  expect (layout.cost() - cost).abs() <= cost * 1e-12 and cost <= plain_cost(problem, start)
  for bundle in 0..bundles.count() {
    for group in 0..group_count {
      moved = moved_with_rivals(bundles, layout.group_of, bundle, group)
      expect plain_cost(problem, moved) >= cost * (1.0 - 1e-9)
      expect not is_a_gain(problem, layout.group_of, moved)
    }
  }
}

// Rounding in a large bundle's sums mustn't pass for a gain, as each move of it takes a long time.
test "a large bundle stays put when every place for it costs the same" {
  var rng = random.new(each(0..10))
  (size, near) = (rng.between(300, 900), rng.float() / 2.0)
  distances = Distances.by(size + 3, (_, b) => if b < size { near } else { 1.0 })
  var hints = Hints.of(size + 3, List.filled_by(size - 1, item => :join(item, item + 1)))
  if each(true, false) { hints.add(:separate(0, size)) }

  // The bundle is alone, alone with a group to spare, or with one of the three other items.
  (group_count, start) = each((4, [0, 1, 2, 3]), (5, [0, 1, 2, 3]), (3, [0, 1, 2, 0]))
  bundles = Bundles.of(hints)
  problem = Problem.new(distances, bundles, group_count)
  var layout = Layout.of(problem, copy start[..])
  _ = layout.descend(problem, 1)
  expect layout.group_of[0] == 0
}
