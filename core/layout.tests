import random
import ./bundles { Bundles }
import ./distances { Distances }
import ./hint { Hint }
import ./hints { Hints }
import ./problem { large_size }

// The cost, straight from its definition.
fn plain_cost(problem: Problem, group_of: [Int]) -> F64 {
  var cost = 0.0
  for a, bundle in problem.bundles.of_item {
    size = problem.bundles.of_item.count(other => group_of[other] == group_of[bundle])
    for b, other in problem.bundles.of_item[..a] {
      if group_of[other] == group_of[bundle] { cost += problem.distances.between(a, b) / F64(size) }
    }
  }

  cost
}

// Whether a change lowers the cost by more than a billionth of the terms that it touches. The
// others are left out, however huge they are.
fn is_a_gain(problem: Problem, before: [Int], after: [Int]) -> Bool {
  of_item = problem.bundles.of_item
  (old_groups, new_groups) =
    (of_item.map(bundle => before[bundle]), of_item.map(bundle => after[bundle]))
  (old_sizes, new_sizes) = (
    old_groups.map(group => old_groups.count(other => other == group)),
    new_groups.map(group => new_groups.count(other => other == group)),
  )
  var gain = 0.0, touched = 0.0
  for a in 0..of_item.size {
    for b in 0..a {
      stays = old_groups[a] == new_groups[a] and old_groups[b] == new_groups[b]
      if stays and old_sizes[a] == new_sizes[a] { continue }
      distance = problem.distances.between(a, b)
      was = if old_groups[a] == old_groups[b] { distance / F64(old_sizes[a]) } else { 0.0 }
      now = if new_groups[a] == new_groups[b] { distance / F64(new_sizes[a]) } else { 0.0 }
      gain += was - now
      touched += was + now
    }
  }

  gain > touched * 1e-9
}

fn keeps_rivals_apart(bundles: Bundles, group_of: [Int]) -> Bool {
  for bundle, rivals in bundles.rivals {
    if rivals.any(rival => group_of[rival] == group_of[bundle]) { return false }
  }

  true
}

// Moves a bundle, and then sends any rival that's in the way to the other of the two groups.
fn moved_with_rivals(bundles: Bundles, before: [Int], bundle: Int, to: Int) -> List<Int> {
  var after = copy before
  after[bundle] = to
  while not keeps_rivals_apart(bundles, after) {
    for other, rivals in bundles.rivals {
      is_in_the_way = rivals.any(rival => after[rival] == after[other])
      if is_in_the_way and after[other] == before[other] {
        after[other] = if before[other] == to { before[bundle] } else { to }
      }
    }
  }

  after
}

// People write a huge number for "nothing alike", which swamps any sum that it's added to.
type Scale = even | with_huge | with_ties | with_every_size

fn draw_distances(count: Size, scale: Scale, edit rng: random.Rng) -> Distances {
  Distances.by(count, (_, _) => match scale {
    :even => rng.float()
    :with_huge => if rng.chance(0.03) { 1e30 } else { rng.float() }
    :with_ties => F64(rng.below(2))
    :with_every_size => 10.0.powi(rng.below(40)) * rng.float()
  })
}

// A grouping to improve, and hints that are all true of it.
data Start { distances: Distances, hints: Hints, item_groups: List<Int>, group_count: Size }

// The first `count` items are in random groups. Each large bundle is made of further items, which
// are joined to one of those. There are no other hints yet.
fn Start.draw(
  count: Size,
  group_count: Size,
  scale: Scale,
  edit rng: random.Rng,
  large_count: Size = 0,
) -> Start {
  total = count + large_count * large_size
  distances = draw_distances(total, scale, edit rng)
  var item_groups = List.filled_by(count, _ => rng.below(group_count)), hints = Hints.new(total)
  for item in count..total {
    leader = (item - count) / large_size % count
    item_groups.push(item_groups[leader])
    hints.add(:join(item, leader))
  }

  Start { distances, hints, item_groups, group_count }
}

// Adds hints about random pairs of the first `count` items.
fn Start.draw_hints(edit self, hint_count: Int, count: Size, edit rng: random.Rng) {
  for _ in 0..hint_count {
    (a, b) = (rng.below(count), rng.below(count))
    @hints.add(if @item_groups[a] == @item_groups[b] { :join(a, b) } else { :separate(a, b) })
  }
}

fn Start.bundle_groups(self, bundles: Bundles) -> List<Int> {
  bundles.members.map(items => @item_groups[items[0]])
}

// A sum that's wrong makes moves look helpful that aren't, and hides those that are.
test "a layout's sums stay true, whatever has passed through them" (seed: u32, scale: Scale) {
  var rng = random.new(seed)
  (count, group_count) = (rng.between(2, 40), rng.between(2, 4))
  distances = draw_distances(count, scale, edit rng)
  joins = List.filled_by(rng.below(count / 2), _ => Hint.join(rng.below(count), rng.below(count)))
  bundles = Bundles.of(Hints.of(count, joins))
  problem = Problem.new(distances, bundles, group_count)
  var layout = Layout.of(problem, bundles.members.map(_ => rng.below(group_count)))
  for _ in 0..100 {
    bundle = rng.below(bundles.count())
    layout.move(
      problem,
      bundle,
      (layout.group_of[bundle] + rng.between(1, group_count - 1)) % group_count,
    )
    fresh = Layout.of(problem, layout.group_of)
    for group in 0..group_count {
      expect is_close(layout.tallies[group].cost(), fresh.tallies[group].cost())
      for item in 0..count {
        expect is_close(layout.sum_to_group(group, [item]), fresh.sum_to_group(group, [item]))
      }
    }
  }
}

fn is_close(found: F64, right: F64) -> Bool { (found - right).abs() <= right * 1e-11 }

test "no move or swap beats an improved layout" (seed: u32, scale: Scale) {
  expect_no_better_change(seed, scale)
}

test "a swap is still weighed rightly when its rivals are hugely far apart" {
  to_earlier: List<List<F64>> = [
    [],
    [0.2567782471518194],
    [0.5277612860908224, 0.35578649242320093],
    [0.30003589667640007, 0.39015290564470584, 0.08743011630310005],
    [0.8483774028740283, 0.984961399991292, 0.2719713765510261, 0.8012486240982418],
    [
      0.4360453115802231, 0.07426762564040235, 0.6392180298827251, 0.7530627501856973,
      0.9158579805055722,
    ],
    [
      0.40611213892519493, 0.7598952843846265, 0.8742444837866414, 0.2898072372970347,
      0.6551485171464354, 0.8705344497250369,
    ],
    [
      0.6398547034714245, 0.10906888888084754, 0.2073346929551907, 0.18344502899848347,
      0.8151099696928702, 0.5327230977914533, 0.3734774443903317,
    ],
    [
      0.13520305602859584, 0.46696008687957213, 0.618563244933639, 0.6275114610128747,
      0.034592912785393226, 0.03007645992639152, 0.9988832213095594, 0.5462399207484256,
    ],
    [
      1e30, 0.27918967435809894, 0.24904607201765872, 0.8028006457659865, 0.42383634775880397,
      0.5401429095496005, 0.19005528843510644, 0.18642590636945078, 0.5738279699089204,
    ],
    [
      0.9333137893239746, 0.18400772599894089, 0.3252946242970809, 1e30, 0.4621740078043224,
      0.2529229333348788, 0.2387135009752367, 0.48486034582735527, 0.4338463668928927,
      0.3445473279008294,
    ],
    [
      0.3755312011432971, 0.5654840259910563, 0.7634204773800931, 0.23213541320939157,
      0.08228665133675195, 0.37620014962533743, 0.43594887298715845, 0.07814819592887412,
      0.8442110455220792, 0.4457250078232733, 0.2186593604084267,
    ],
    [
      0.9048288122593567, 0.16432702946031463, 0.27993586071591625, 0.8269719154228675,
      0.14005392196008204, 0.859188624556208, 0.47211171088920434, 0.9057323477281229,
      0.06334139954628404, 0.6510751376577917, 0.23366155522755017, 0.5909818088966646,
    ],
  ]

  expect_well_improved(Start {
    distances: Distances.by(13, (a, b) => to_earlier[b][a]),
    hints: Hints.of(13, [
      :separate(3, 1),
      :join(4, 7),
      :separate(9, 8),
      :separate(0, 5),
      :separate(5, 0),
      :separate(4, 6),
      :separate(6, 8),
      :separate(12, 8),
      :join(12, 2),
      :separate(8, 12),
      :separate(9, 0),
      :join(3, 4),
    ]),
    item_groups: [1, 0, 2, 1, 1, 2, 0, 1, 1, 2, 1, 1, 2],
    group_count: 3,
  })
}

test "a group with a huge cost doesn't stop the others from improving" {
  to_earlier: List<List<F64>> = [
    [],
    [1e30],
    [0.39444268442923036, 0.7706333061140149],
    [0.12550293385215772, 0.6069886699202076, 0.7521069283997143],
    [0.735073314083995, 0.36120289200768874, 0.510815169434593, 0.2015264284956224],
    [1e30, 0.3346225320832882, 0.803130258677461, 0.8130027785938081, 0.9539807261597241],
  ]

  expect_well_improved(Start {
    distances: Distances.by(6, (a, b) => to_earlier[b][a]),
    hints: Hints.of(6, [
      :separate(2, 0),
      :separate(2, 5),
      :join(0, 0),
      :separate(5, 3),
      :separate(3, 0),
    ]),
    item_groups: [1, 0, 2, 2, 1, 1],
    group_count: 3,
  })
}

test "a huge distance that a swap doesn't touch never hides its gain" {
  expect_no_better_change(u32(each(0..2000)), each(Scale.with_huge, Scale.with_every_size))
}

test "no move or swap beats an improved layout that has large bundles" {
  expect_no_better_change(u32(each(0..15)), each(Scale.all), large_count: each(1, 2))
}

fn expect_no_better_change(seed: u32, scale: Scale, large_count: Size = 0) {
  var rng = random.new(seed)
  (count, group_count) = (rng.between(1, 14), rng.between(1, 4))
  var start = Start.draw(count, group_count, scale, edit rng, large_count)
  start.draw_hints(rng.below(count), count, edit rng)
  expect_well_improved(start)
}

// Its chains are of every length, and some groups are smaller than some bundles' lists of rivals.
test "no move or swap beats an improved layout that has many separations" (
  seed: u32,
  scale: Scale,
) {
  var rng = random.new(seed)
  count = rng.between(10, 40)
  group_count = if rng.chance(0.5) { rng.between(2, 4) } else { rng.between(5, count / 2) }
  var start = Start.draw(count, group_count, scale, edit rng)
  (reach, share) = (rng.between(1, count), rng.float())
  for b in 0..count {
    for a in 0..b {
      if start.item_groups[a] == start.item_groups[b] {
        if rng.chance(0.02) { start.hints.add(:join(a, b)) }
      } else if b - a == 1 or (b - a <= reach and rng.chance(share)) {
        start.hints.add(:separate(a, b))
      }
    }
  }

  expect_well_improved(start)
}

test "skipping ahead keeps rivals apart, and either lowers the cost or changes nothing" (
  seed: u32,
  scale: Scale,
) {
  var rng = random.new(seed)
  (count, group_count) = (rng.between(2, 40), rng.between(2, 6))
  var start = Start.draw(count, group_count, scale, edit rng)
  start.draw_hints(rng.below(2 * count), count, edit rng)

  bundles = Bundles.of(start.hints)
  problem = Problem.new(start.distances, bundles, group_count)
  before = start.bundle_groups(bundles)
  var layout = Layout.of(problem, before)
  if layout.skip_ahead(problem, rng.between(1, 4 * count)) {
    cost = plain_cost(problem, layout.group_of)
    expect keeps_rivals_apart(bundles, layout.group_of)
    expect is_close(layout.cost(), cost) and cost <= plain_cost(problem, before) * (1.0 + 1e-12)
  } else {
    expect layout.group_of == before
  }
}

// A strip separates each item from the next two. This one is long enough for swaps to skip ahead.
test "no move or swap beats an improved layout of a long strip" {
  var rng = random.new(each(0..3))
  count = 100
  places = List.filled_by(count, _ => rng.float()).sorted()
  distances = Distances.by(count, (a, b) => places[b] - places[a])
  var hints = Hints.new(count)
  for b in 0..count {
    for a in max(b - 2, 0)..b { hints.add(:separate(a, b)) }
  }

  item_groups = List.filled_by(count, item => item % 4)
  expect_well_improved(Start { distances, hints, item_groups, group_count: 4 })
}

fn expect_well_improved(start: Start) {
  bundles = Bundles.of(start.hints)
  problem = Problem.new(start.distances, bundles, start.group_count)
  before = start.bundle_groups(bundles)
  layout = improve(problem, before)
  cost = plain_cost(problem, layout.group_of)
  expect keeps_rivals_apart(bundles, layout.group_of)
  expect (layout.cost() - cost).abs() <= cost * 1e-12 and cost <= plain_cost(problem, before)
  for bundle in 0..bundles.count() {
    for group in 0..start.group_count {
      moved = moved_with_rivals(bundles, layout.group_of, bundle, group)
      expect plain_cost(problem, moved) >= cost * (1.0 - 1e-9)
      expect not is_a_gain(problem, layout.group_of, moved)
    }
  }
}

// Rounding in a large bundle's sums mustn't pass for a gain, as each move of it takes a long time.
test "a large bundle stays put when every place for it costs the same" {
  var rng = random.new(each(0..10))
  (size, near) = (rng.between(300, 900), rng.float() / 2.0)
  distances = Distances.by(size + 3, (_, b) => if b < size { near } else { 1.0 })
  var hints = Hints.of(size + 3, List.filled_by(size - 1, item => :join(item, item + 1)))
  if each(true, false) { hints.add(:separate(0, size)) }

  // The bundle is alone, alone with a group to spare, or with one of the three other items.
  (group_count, start) = each((4, [0, 1, 2, 3]), (5, [0, 1, 2, 3]), (3, [0, 1, 2, 0]))
  bundles = Bundles.of(hints)
  problem = Problem.new(distances, bundles, group_count)
  var layout = Layout.of(problem, copy start[..])
  _ = layout.descend(problem, 1)
  expect layout.group_of[0] == 0
}
