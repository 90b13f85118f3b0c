fn rivals_of(count: Size, pairs: [(Int, Int)]) -> List<List<Int>> {
  var rivals = List.filled(count, List<Int>())
  for (a, b) in pairs {
    rivals[a].push(b)
    rivals[b].push(a)
  }

  rivals
}

fn ring(count: Size) -> List<(Int, Int)> { List.filled_by(count, i => (i, (i + 1) % count)) }

// Tries every group for each bundle in turn.
fn can_extend(start: [Int], count: Size, pairs: [(Int, Int)], group_count: Size) -> Bool {
  if pairs.any(((a, b)) => max(a, b) < start.size and start[a] == start[b]) { return false }
  if start.size == count { return true }
  for group in 0..group_count {
    if can_extend(start + [group], count, pairs, group_count) { return true }
  }

  false
}

test "the search agrees with trying everything" (seed: u32) {
  var rng = random.new(seed), pairs = List<(Int, Int)>(), budget = Budget.new(1_000_000, 0)
  count = rng.between(1, 9)
  group_count = rng.between(1, 4)
  density = rng.float()
  for b in 0..count {
    for a in 0..b {
      if rng.chance(density) { pairs.push((a, b)) }
    }
  }

  preferred = List.filled_by(count, _ => rng.below(group_count))

  // Mending usually finds an answer first, so backtracking is also tried by itself.
  verdict = if each(true, false) {
    place(rivals_of(count, pairs), group_count, preferred, edit budget)
  } else {
    backtrack(rivals_of(count, pairs), group_count, preferred, edit budget.steps)
  }

  match verdict {
    :found(group_of) => {
      expect group_of.size == count and group_of.all(group => 0 <= group < group_count)
      expect pairs.all(((a, b)) => group_of[a] != group_of[b])
    }
    :impossible(bundles) => {
      among = pairs.filter(((a, b)) => bundles.has(a) and bundles.has(b))
      expect not can_extend([], count, among, group_count)
    }
    :gave_up => panic("the budget is enough to try everything")
  }
}

test "preferences that keep rivals apart are kept, at no cost" {
  var budget = Budget.new(0, 0)
  preferred: List<Int> = [1, 0, 1, 0, 1, 1]
  expect place(rivals_of(6, ring(4) + [(3, 4)]), 2, preferred, edit budget) == :found(preferred)
}

test "an odd ring doesn't fit in two groups, and what hangs off it isn't blamed" {
  var budget = Budget.new(100, 0)
  verdict = place(rivals_of(7, ring(5) + [(4, 5)]), 2, List.filled(7, 0), edit budget)
  expect verdict is :impossible(bundles) and bundles.sorted() == [0, 1, 2, 3, 4]
}

test "a search that runs out of budget doesn't say that there's no way" {
  var budget = Budget.new(2, 0)
  expect place(rivals_of(5, ring(5)), 2, List.filled(5, 0), edit budget) == :gave_up
}

test "thirty mutual rivals are quickly found not to fit in 29 groups" {
  var budget = Budget.new(60, 0)
  rivals = List.filled_by(30, a => List.filled_by(29, i => (a + 1 + i) % 30))
  expect place(rivals, 29, List.filled(30, 0), edit budget) is :impossible(_)
}

test "a tangle that's too large to try in full is mended from a rough guess" {
  var rng = random.new(1), pairs = Set<(Int, Int)>(), budget = Budget.new(100_000, 0)
  while pairs.size < 4000 {
    (a, b) = (rng.below(400), rng.below(400))
    if a < b and a % 5 != b % 5 { pairs.add((a, b)) }
  }

  rough = List.filled_by(400, bundle => if rng.chance(0.7) { bundle % 5 } else { rng.below(5) })
  verdict = place(rivals_of(400, pairs.keys()), 5, rough, edit budget)
  expect verdict is :found(group_of) and pairs.all(((a, b)) => group_of[a] != group_of[b])
}

// Mycielski's graph of 23 bundles, which needs five groups although no three are mutual rivals.
fn hard_to_rule_out() -> List<(Int, Int)> {
  var pairs = ring(5)
  for count in [5, 11] {
    pairs = pairs.flat_map(((a, b)) => [(a, b), (a + count, b), (a, b + count)])
      + List.filled_by(count, at => (at + count, 2 * count))
  }

  pairs
}

test "a tangle that takes many turns is still ruled out" {
  var budget = Budget.new(100_000, 0)
  rivals = rivals_of(23, hard_to_rule_out())
  expect place(rivals, 4, List.filled(23, 0), edit budget) is :impossible(_)
  expect place(rivals, 5, List.filled(23, 0), edit budget) is :found(_)
}

test "a small tangle is ruled out before a large one uses up the budget" {
  var budget = Budget.new(100, 0), pairs = hard_to_rule_out()
  for b in 23..28 {
    for a in 23..b { pairs.push((a, b)) }
  }

  verdict = place(rivals_of(28, pairs), 4, List.filled(28, 0), edit budget)
  expect verdict is :impossible(bundles) and bundles.sorted() == [23, 24, 25, 26, 27]
}
