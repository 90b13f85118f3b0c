// The groups of the bundles that a backtracking search has placed so far.

pub const unplaced = -1

// Whether each bundle is in one of the groups, and no two rivals share one.
pub spec fn is_solution(group_of: [Int], rivals: [List<Int>], group_count: Int) -> Bool {
  group_of.size == rivals.size
    and (every group in group_of { 0 <= group < group_count })
    and every bundle, others in rivals {
      every rival in others {
        0 <= rival < rivals.size and group_of[rival] != group_of[bundle]
      }
    }
}

spec fn extends(whole: [Int], partial: [Int]) -> Bool {
  whole.size == partial.size
    and every bundle, group in partial { group == unplaced or whole[bundle] == group }
}

// Whether the unplaced bundles can be placed so as to make a solution.
pub spec fn can_finish(partial: [Int], rivals: [List<Int>], group_count: Int) -> Bool {
  any whole: List<Int> {
    is_solution(whole, rivals, group_count) and extends(whole, partial)
  }
}

pub type Board {
  pub readonly group_of: List<Int>,
  group_sizes: List<Int>,
  // For each bundle, how many of its rivals are in each group, and how many groups have any.
  rivals_in: List<List<Int>>,
  barred: List<Int>,
  // The unplaced bundles, by how many groups they're barred from.
  waiting: List<Set<Int>>,
}

// Whether the counts agree with the bundles' groups.
pub spec fn Board.is_right(self, rivals: [List<Int>], group_count: Int) -> Bool {
  @group_of.size == rivals.size
    and @rivals_in.size == rivals.size
    and @group_sizes.size == group_count
    and (every group, size in @group_sizes { size == @group_of.count_of(group) })
    and (every bundle, counts in @rivals_in {
      every group, count in counts { count == times_barred(bundle, group, @group_of, rivals) }
    })
    and @only_unplaced_wait()
}

spec fn Board.only_unplaced_wait(self) -> Bool {
  @barred.size == @group_of.size and every count, bundles in @waiting {
    every bundle in bundles {
      0 <= bundle < @group_of.size and @group_of[bundle] == unplaced and @barred[bundle] == count
    }
  }
}

// How many bundles of the group have this one as a rival.
spec fn times_barred(bundle: Int, group: Int, group_of: [Int], rivals: [List<Int>]) -> Int {
  claim result >= 0
  claim if result > 0 {
    any other, its in group_of {
      its == group and other < rivals.size and rivals[other].has(bundle)
    }
  }

  last = group_of.size - 1
  if not 0 <= last < rivals.size { return 0 }
  times_barred(bundle, group, group_of[..last], rivals)
    + if group_of[last] == group { rivals[last].count_of(bundle) } else { 0 }
}

proof fn barred_after_move(
  bundle: Int,
  group: Int,
  group_of: [Int],
  rivals: [List<Int>],
  moved: Int,
  to: Int,
) {
  require 0 <= moved < group_of.size <= rivals.size
  claim times_barred(bundle, group, group_of.with_item_at(moved, to), rivals)
    == times_barred(bundle, group, group_of, rivals)
      + (if to == group { rivals[moved].count_of(bundle) } else { 0 })
      - (if group_of[moved] == group { rivals[moved].count_of(bundle) } else { 0 })

  last = group_of.size - 1
  if moved < last {
    barred_after_move(bundle, group, group_of[..last], rivals, moved, to)
  }
}

pub fn Board.new(rivals: [List<Int>], group_count: Size) -> Board {
  claim result.is_right(rivals, group_count)
    and every group in result.group_of { group == unplaced }

  bundle_count = rivals.size
  var waiting = List.filled(group_count + 1, Set<Int>())
  for bundle in 0..bundle_count { waiting[0].add(bundle) }
  Board {
    group_of: List.filled(bundle_count, unplaced),
    group_sizes: List.filled(group_count, 0),
    rivals_in: List.filled(bundle_count, List.filled(group_count, 0)),
    barred: List.filled(bundle_count, 0),
    waiting,
  }
}

pub fn Board.most_barred(self, rivals: [List<Int>]) -> Int? {
  claim if @only_unplaced_wait() and result is some(bundle) {
    0 <= bundle < @group_of.size and @group_of[bundle] == unplaced
  }

  barred = try @waiting.find_last_where(bundles => not bundles.is_empty())
  var best = @waiting[barred].key_at(0)

  // Bundles that have no choice can be taken in any order.
  if barred >= @group_sizes.size - 1 { return best }
  for bundle in @waiting[barred] {
    if rivals[bundle].size > rivals[best].size { best = bundle }
  }

  best
}

// Empty groups are interchangeable, so only one of them is worth trying.
pub fn Board.groups_to_try(
  self,
  bundle: Int,
  preferred: Int,
  rivals: ProofOnly<[List<Int>]>,
) -> List<Int> {
  spec group_count = @group_sizes.size

  proved require @is_right(rivals, group_count), 0 <= bundle < rivals.size
  claim if can_finish(@group_of, rivals, group_count) {
    any group in result {
      can_finish(@group_of.with_item_at(bundle, group), rivals, group_count)
    }
  }

  var groups = List<Int>(), has_empty = @group_sizes[preferred] == 0

  for group, size in @group_sizes {
    invariant every tried in groups { 0 <= tried < group }
    invariant if has_empty {
      @group_sizes[preferred] == 0 or any tried in groups { @group_sizes[tried] == 0 }
    }

    invariant every done in 0..group {
      done == preferred
        or groups.has(done)
        or times_barred(bundle, done, @group_of, rivals) > 0
        or (@group_sizes[done] == 0 and has_empty)
    }

    if group == preferred or @rivals_in[bundle][group] > 0 or (size == 0 and has_empty) { continue }
    if size == 0 { has_empty = true }
    groups.push(group)
  }

  if @rivals_in[bundle][preferred] == 0 { groups.push(preferred) }
  prove every whole: List<Int> {
    if is_solution(whole, rivals, group_count) and extends(whole, @group_of) {
      any group in groups {
        can_finish(@group_of.with_item_at(bundle, group), rivals, group_count)
      }
    }
  } by {
    prove times_barred(bundle, whole[bundle], @group_of, rivals) == 0
    if groups.first_where(group => stands_for(group, whole[bundle], @group_of, group_count))
        is some(tried) {
      finish_by_swapping(whole, @group_of, rivals, group_count, bundle, tried)
    }
  }

  groups
}

// Whether trying one group for a bundle is as good as trying another.
spec fn stands_for(tried: Int, group: Int, partial: [Int], group_count: Int) -> Bool {
  0 <= tried < group_count
    and (tried == group or (not partial.has(tried) and not partial.has(group)))
}

// Swapping two groups turns one way to finish into another.
proof fn finish_by_swapping(
  whole: List<Int>,
  partial: [Int],
  rivals: [List<Int>],
  group_count: Size,
  bundle: Int,
  tried: Int,
) {
  require is_solution(whole, rivals, group_count),
    extends(whole, partial),
    0 <= bundle < whole.size <= 1 << 48
  require stands_for(tried, whole[bundle], partial, group_count)
  claim can_finish(partial.with_item_at(bundle, tried), rivals, group_count)

  own = whole[bundle]
  swapped =
    whole.map(group => if group == own { tried } else if group == tried { own } else { group })
  prove is_solution(swapped, rivals, group_count)
    and extends(swapped, partial.with_item_at(bundle, tried))
}

pub fn Board.put(edit self, bundle: Int, group: Int, rivals: [List<Int>]) {
  proved require @is_right(rivals, @group_sizes.size),
    0 <= bundle < rivals.size,
    @group_of[bundle] == unplaced
  claim @is_right(rivals, old @group_sizes.size)
    and @group_of == (old @group_of).with_item_at(bundle, group)

  @waiting[@barred[bundle]].swap_remove(bundle)
  @group_of[bundle] = group
  @group_sizes[group] += 1
  for at, rival in rivals[bundle] {
    invariant has_added(@rivals_in, old @rivals_in, rivals[bundle][..at], group, 1)

    @rivals_in[rival][group] += 1
    if @rivals_in[rival][group] == 1 { @set_barred(rival, @barred[rival] + 1) }
  }

  prove every other, counts in @rivals_in {
    every each_group, count in counts {
      count == times_barred(other, each_group, @group_of, rivals)
    }
  } by {
    barred_after_move(other, each_group, old @group_of, rivals, bundle, group)
  }
}

pub fn Board.lift(edit self, bundle: Int, rivals: [List<Int>]) {
  proved require @is_right(rivals, @group_sizes.size), 0 <= bundle < rivals.size
  claim @is_right(rivals, old @group_sizes.size)
    and @group_of == (old @group_of).with_item_at(bundle, unplaced)

  group = replace(edit @group_of[bundle], unplaced)
  @group_sizes[group] -= 1
  @waiting[@barred[bundle]].add(bundle)
  for at, rival in rivals[bundle] {
    invariant has_added(@rivals_in, old @rivals_in, rivals[bundle][..at], group, -1)

    @rivals_in[rival][group] -= 1
    if @rivals_in[rival][group] == 0 { @set_barred(rival, @barred[rival] - 1) }
  }

  prove every other, counts in @rivals_in {
    every each_group, count in counts {
      count == times_barred(other, each_group, @group_of, rivals)
    }
  } by {
    barred_after_move(other, each_group, old @group_of, rivals, bundle, unplaced)
  }
}

// Whether the only change is that each of the bundles has had an amount added to its count for a
// group.
spec fn has_added(
  now: [List<Int>],
  before: [List<Int>],
  bundles: [Int],
  group: Int,
  amount: Int,
) -> Bool {
  now.size == before.size and every bundle, counts in now {
    counts.size == before[bundle].size and every at, count in counts {
      count == before[bundle][at] + if at == group { amount * bundles.count_of(bundle) } else { 0 }
    }
  }
}

fn Board.set_barred(edit self, bundle: Int, count: Int) {
  proved require @only_unplaced_wait()
  claim @only_unplaced_wait()

  if @group_of[bundle] == unplaced {
    @waiting[@barred[bundle]].swap_remove(bundle)
    @waiting[count].add(bundle)
  }

  @barred[bundle] = count
}
