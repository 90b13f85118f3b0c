import random
import ./bundles { Bundles }
import ./distances { Distances }
import ./hints { Hints }
import ./plain { is_a_gain, keeps_rivals_apart, moved_with_rivals, plain_cost }
import ./problem { problem_with_groups }
import ./starts { Scale, Start }

test "no move or swap beats an improved layout" (seed: u32, scale: Scale) {
  expect_no_better_change(seed, scale)
}

test "a swap is still weighed rightly when its rivals are hugely far apart" {
  to_earlier: List<List<F64>> = [
    [],
    [0.2567782471518194],
    [0.5277612860908224, 0.35578649242320093],
    [0.30003589667640007, 0.39015290564470584, 0.08743011630310005],
    [0.8483774028740283, 0.984961399991292, 0.2719713765510261, 0.8012486240982418],
    [
      0.4360453115802231, 0.07426762564040235, 0.6392180298827251, 0.7530627501856973,
      0.9158579805055722,
    ],
    [
      0.40611213892519493, 0.7598952843846265, 0.8742444837866414, 0.2898072372970347,
      0.6551485171464354, 0.8705344497250369,
    ],
    [
      0.6398547034714245, 0.10906888888084754, 0.2073346929551907, 0.18344502899848347,
      0.8151099696928702, 0.5327230977914533, 0.3734774443903317,
    ],
    [
      0.13520305602859584, 0.46696008687957213, 0.618563244933639, 0.6275114610128747,
      0.034592912785393226, 0.03007645992639152, 0.9988832213095594, 0.5462399207484256,
    ],
    [
      1e30, 0.27918967435809894, 0.24904607201765872, 0.8028006457659865, 0.42383634775880397,
      0.5401429095496005, 0.19005528843510644, 0.18642590636945078, 0.5738279699089204,
    ],
    [
      0.9333137893239746, 0.18400772599894089, 0.3252946242970809, 1e30, 0.4621740078043224,
      0.2529229333348788, 0.2387135009752367, 0.48486034582735527, 0.4338463668928927,
      0.3445473279008294,
    ],
    [
      0.3755312011432971, 0.5654840259910563, 0.7634204773800931, 0.23213541320939157,
      0.08228665133675195, 0.37620014962533743, 0.43594887298715845, 0.07814819592887412,
      0.8442110455220792, 0.4457250078232733, 0.2186593604084267,
    ],
    [
      0.9048288122593567, 0.16432702946031463, 0.27993586071591625, 0.8269719154228675,
      0.14005392196008204, 0.859188624556208, 0.47211171088920434, 0.9057323477281229,
      0.06334139954628404, 0.6510751376577917, 0.23366155522755017, 0.5909818088966646,
    ],
  ]

  expect_well_improved(Start {
    distances: Distances.by(13, (a, b) => to_earlier[b][a]),
    hints: Hints.of(13, [
      :separate(3, 1),
      :join(4, 7),
      :separate(9, 8),
      :separate(0, 5),
      :separate(5, 0),
      :separate(4, 6),
      :separate(6, 8),
      :separate(12, 8),
      :join(12, 2),
      :separate(8, 12),
      :separate(9, 0),
      :join(3, 4),
    ]),
    item_groups: [1, 0, 2, 1, 1, 2, 0, 1, 1, 2, 1, 1, 2],
    group_count: 3,
  })
}

test "a group with a huge cost doesn't stop the others from improving" {
  to_earlier: List<List<F64>> = [
    [],
    [1e30],
    [0.39444268442923036, 0.7706333061140149],
    [0.12550293385215772, 0.6069886699202076, 0.7521069283997143],
    [0.735073314083995, 0.36120289200768874, 0.510815169434593, 0.2015264284956224],
    [1e30, 0.3346225320832882, 0.803130258677461, 0.8130027785938081, 0.9539807261597241],
  ]

  expect_well_improved(Start {
    distances: Distances.by(6, (a, b) => to_earlier[b][a]),
    hints: Hints.of(6, [
      :separate(2, 0),
      :separate(2, 5),
      :join(0, 0),
      :separate(5, 3),
      :separate(3, 0),
    ]),
    item_groups: [1, 0, 2, 2, 1, 1],
    group_count: 3,
  })
}

test "a huge distance that a swap doesn't touch never hides its gain" {
  expect_no_better_change(u32(each(0..2000)), each(Scale.with_huge, Scale.with_every_size))
}

test "no move or swap beats an improved layout that has large bundles" {
  expect_no_better_change(u32(each(0..15)), each(Scale.all), large_count: each(1, 2))
}

fn expect_no_better_change(seed: u32, scale: Scale, large_count: Size = 0) {
  var rng = random.new(seed)
  (count, group_count) = (rng.between(1, 14), rng.between(1, 4))
  var start = Start.draw(count, group_count, scale, edit rng, large_count)
  start.draw_hints(rng.below(count), count, edit rng)
  expect_well_improved(start)
}

// Its chains are of every length, and some groups are smaller than some bundles' lists of rivals.
test "no move or swap beats an improved layout that has many separations" (
  seed: u32,
  scale: Scale,
) {
  var rng = random.new(seed)
  count = rng.between(10, 40)
  group_count = if rng.chance(0.5) { rng.between(2, 4) } else { rng.between(5, count / 2) }
  var start = Start.draw(count, group_count, scale, edit rng)
  (reach, share) = (rng.between(1, count), rng.float())
  for b in 0..count {
    for a in 0..b {
      if start.item_groups[a] == start.item_groups[b] {
        if rng.chance(0.02) { start.hints.add(:join(a, b)) }
      } else if b - a == 1 or (b - a <= reach and rng.chance(share)) {
        start.hints.add(:separate(a, b))
      }
    }
  }

  expect_well_improved(start)
}

// A strip separates each item from the next two. This one is long enough for swaps to skip ahead.
test "no move or swap beats an improved layout of a long strip" {
  var rng = random.new(each(0..3))
  count = 100
  places = List.filled_by(count, _ => rng.float()).sorted()
  distances = Distances.by(count, (a, b) => places[b] - places[a])
  var hints = Hints.new(count)
  for b in 0..count {
    for a in max(b - 2, 0)..b { hints.add(:separate(a, b)) }
  }

  item_groups = List.filled_by(count, item => item % 4)
  expect_well_improved(Start { distances, hints, item_groups, group_count: 4 })
}

fn expect_well_improved(start: Start) {
  bundles = Bundles.of(start.hints)
  problem = problem_with_groups(start.distances, bundles, start.group_count)
  before = start.bundle_groups(bundles)
  layout = to_local_optimum(problem, before)
  cost = plain_cost(problem, layout.group_of)
  expect keeps_rivals_apart(bundles, layout.group_of)
  expect (layout.cost() - cost).abs() <= cost * 1e-12 and cost <= plain_cost(problem, before)
  for bundle in 0..bundles.count() {
    for group in 0..start.group_count {
      moved = moved_with_rivals(bundles, layout.group_of, bundle, group)
      expect plain_cost(problem, moved) >= cost * (1.0 - 1e-9)
      expect not is_a_gain(problem, layout.group_of, moved)
    }
  }
}

// Rounding in a large bundle's sums mustn't pass for a gain, as each move of it takes a long time.
test "a large bundle stays put when every place for it costs the same" {
  var rng = random.new(each(0..10))
  (size, near) = (rng.between(300, 900), rng.float() / 2.0)
  distances = Distances.by(size + 3, (_, b) => if b < size { near } else { 1.0 })
  var hints = Hints.of(size + 3, List.filled_by(size - 1, item => :join(item, item + 1)))
  if each(true, false) { hints.add(:separate(0, size)) }

  // The bundle is alone, alone with a group to spare, or with one of the three other items.
  (group_count, start) = each((4, [0, 1, 2, 3]), (5, [0, 1, 2, 3]), (3, [0, 1, 2, 0]))
  bundles = Bundles.of(hints)
  problem = problem_with_groups(distances, bundles, group_count)
  var layout = Layout.of(problem, copy start[..])
  _ = descend(problem, edit layout, 1)
  expect layout.group_of[0] == 0
}
