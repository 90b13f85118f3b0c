// A huge distance never hides a gain among the small ones.
import hinted { Distances, Hints, Options }
import random
import ./model
import ./samples

test "the largest number doesn't make tiny distances count as 0" {
  places = [0.0, 1.0, 10.0, 11.0, 20.0, 21.0].map(place => place * 1e-20)
  distances =
    Distances.by(7, (a, b) => if b == 6 { F64.max_value() } else { places[b] - places[a] })
  expect hinted.group(distances, Hints.new(7), 4).groups() == [[0, 1], [2, 3], [4, 5], [6]]
}

test "an item that wasn't measured doesn't spoil the matching of two catalogues" {
  // Item 10 + i is a copy of item i, and the unmeasured item's copy is the only one left for it.
  unmeasured = each(0..20)
  distances = Distances.by(20, (a, b) => {
    if a == unmeasured or b == unmeasured { 1e30 } else { F64((a % 10 - b % 10).abs()) }
  })

  var hints = Hints.new(20)
  for b in 0..20 {
    for a in b / 10 * 10..b { hints.add(:separate(a, b)) }
  }

  expect hinted.group(distances, hints, 10).group_of == List.filled_by(20, item => item % 10)
}

test "a group with a huge cost doesn't stop the best start from being kept" {
  // Items 30 and 31 are joined, and far from each other and from all the rest.
  var rng = random.new(2)
  rows = samples.scattered(30, edit rng)
  distances = Distances.by(32, (a, b) => if b >= 30 { 1e30 } else { rows[a][b] })
  costs = [1, 8].map(starts => {
    grouping = hinted.group(distances, Hints.of(32, [:join(30, 31)]), 8, Options { starts })
    model.cost(rows, grouping.group_of[..30])
  })

  expect costs[1] < costs[0]
}

test "however far off two items are, the rest are grouped as well as without them" {
  seed = each(0..40)
  var rng = random.new(seed)
  (count, limit) = (model.item_count, rng.between(2, 4))
  (unit, far) = (10.0.powi(-rng.below(200)), each(1e18, 1e30, F64.max_value()))
  rows = samples.scattered(count, edit rng)

  // The two are joined, and far from each other too, so their group's cost is huge.
  distances = Distances.by(count + 2, (a, b) => if b >= count { far } else { rows[a][b] * unit })
  hints = Hints.of(count + 2, [:join(count, count + 1)])
  group_of = hinted.group(distances, hints, limit + 1, Options { seed, starts: 200 }).group_of
  expect not group_of[..count].has(group_of[count])

  cost = model.cost(rows, group_of[..count])
  expect model.groupings([], limit).all(way => model.cost(rows, way) >= cost * (1.0 - 1e-9))
}
