// Finds a way to put bundles in groups so that no two rivals share one. That's graph coloring,
// which can take exponential time, so the search has a budget.

import random
import ./board { Board, can_finish, is_solution, unplaced }
import ./repair { Repair }
import ./tangles { are_mutual }

pub type Verdict =
  // Each bundle's group.
  | found(List<Int>)
  // The rivalries among these bundles alone need more groups.
  | impossible(List<Int>)
  | gave_up

// Several searches can share one budget. A step mends one clash, or goes back from one dead end.
pub data Budget { steps: Int, rng: random.Rng }

pub fn Budget.new(steps: Size, seed: Int) -> Budget { Budget { steps, rng: random.new(seed) } }

// Whether these bundles are each in one of the groups, and no two rivals among them share one.
pub spec fn is_solution_for(
  bundles: [Int],
  group_of: [Int],
  rivals: [List<Int>],
  group_count: Int,
) -> Bool {
  group_of.size == rivals.size
    and (every bundle in bundles {
      0 <= bundle < rivals.size and 0 <= group_of[bundle] < group_count
    })
    and every one in bundles {
      every other in bundles {
        if rivals[one].has(other) { group_of[one] != group_of[other] }
      }
    }
}

pub spec fn need_more_groups(bundles: [Int], rivals: [List<Int>], group_count: Int) -> Bool {
  (every bundle in bundles { 0 <= bundle < rivals.size })
    and every group_of: List<Int> { not is_solution_for(bundles, group_of, rivals, group_count) }
}

// A bundle gets its preferred group where that's easy.
pub fn place(
  rivals: [List<Int>],
  group_count: Size,
  preferred: [Int],
  edit budget: Budget,
) -> Verdict {
  require preferred.size == rivals.size
  proved require are_mutual(rivals)
  claim if result is :impossible(bundles) { need_more_groups(bundles, rivals, group_count) }
  claim if result is :gave_up { budget.steps == 0 }

  easy = easy_bundles(rivals, group_count)
  var group_of = List.filled(rivals.size, unplaced)
  for tangle in tangles.find(rivals, easy) {
    match untangle(tangle.rivals, group_count, tangle.bundles.map(b => preferred[b]), edit budget) {
      :found(groups) => for at, bundle in tangle.bundles { group_of[bundle] = groups[at] }
      :impossible(_) => {
        prove every way: List<Int> {
          not is_solution_for(tangle.bundles, way, rivals, group_count)
        } by {
          if is_solution_for(tangle.bundles, way, rivals, group_count) {
            prove is_solution(
              tangle.bundles.map(bundle => way.get(bundle) else 0),
              tangle.rivals,
              group_count,
            )
          }
        }

        return :impossible(tangle.bundles)
      }
      :gave_up => return :gave_up
    }
  }

  for bundle in reverse easy {
    group_of[bundle] = free_group(rivals[bundle], group_of, preferred[bundle])
  }

  :found(group_of)
}

// A bundle with fewer rivals than there are groups always has room, so it can wait, and
// that may make its rivals easy too. They have to be placed last, in the opposite order.
fn easy_bundles(rivals: [List<Int>], group_count: Size) -> List<Int> {
  var rivals_left = rivals.map(others => Int(others.size)), easy = List<Int>(), done = 0
  for bundle, count in rivals_left {
    if count < group_count { easy.push(bundle) }
  }

  while done < easy.size {
    for rival in rivals[easy[done]] {
      rivals_left[rival] -= 1
      if rivals_left[rival] == group_count - 1 { easy.push(rival) }
    }

    done += 1
  }

  easy
}

// The preferred group if no rival is in it, or else the first that has no rival.
fn free_group(rivals: [Int], group_of: [Int], preferred: Int) -> Int {
  if rivals.all(rival => group_of[rival] != preferred) { return preferred }
  taken = Set.of(rivals.map(rival => group_of[rival]))
  var group = 0
  while taken.has(group) { group += 1 }
  group
}

spec fn has_solution(rivals: [List<Int>], group_count: Int) -> Bool {
  any group_of: List<Int> { is_solution(group_of, rivals, group_count) }
}

// Mending stays close to the preferred groups, and only backtracking can rule a tangle out. There's
// no telling which is needed, so they take ever longer turns.
fn untangle(
  rivals: [List<Int>],
  group_count: Size,
  preferred: [Int],
  edit budget: Budget,
) -> Verdict {
  claim if result is :impossible(_) { not has_solution(rivals, group_count) }
  claim if result is :gave_up { budget.steps == 0 }

  var repair = Repair.new(rivals, group_count, preferred), turn = 4 * rivals.size
  loop {
    for _ in 0..min(turn, budget.steps / 2) {
      if repair.is_done() { break }
      repair.step(rivals, edit budget.rng)
      budget.steps -= 1
    }

    if repair.is_done() { return :found(repair.group_of) }

    allowed = min(turn, budget.steps)
    var left = allowed
    verdict = backtrack(rivals, group_count, preferred, edit left)
    budget.steps -= allowed - left
    if verdict is not :gave_up or budget.steps == 0 { return verdict }
    turn *= 2
  }
}

// A bundle that the search has reached, and the groups left to try for it, with the best last.
data Fork { bundle: Int, untried: List<Int> }

// Tries every way, taking next the bundle that's barred from the most groups (DSATUR).
fn backtrack(rivals: [List<Int>], group_count: Size, preferred: [Int], edit steps: Int) -> Verdict {
  claim if result is :impossible(_) { not has_solution(rivals, group_count) }

  var board = Board.new(rivals, group_count), trail = List<Fork>()
  while board.most_barred(rivals) is some(bundle) {
    invariant every made in trail { 0 <= made.bundle < rivals.size }

    // If there's a solution, the search hasn't yet passed the last one.
    invariant if has_solution(rivals, group_count) {
      can_finish(board.group_of, rivals, group_count)
        or can_recover(board.group_of, trail, rivals, group_count)
    }

    var fork = Fork {
      bundle,
      untried: board.groups_to_try(bundle, preferred[bundle], proof_only(rivals)),
    }

    while fork.untried.is_empty() {
      invariant if has_solution(rivals, group_count) {
        has_way_out(board.group_of, fork, rivals, group_count)
          or can_recover(board.group_of, trail, rivals, group_count)
      }

      fork = trail.pop() else return :impossible(List.filled_by(rivals.size, at => at))
      if steps == 0 { return :gave_up }
      steps -= 1
      board.lift(fork.bundle, rivals)
    }

    group = fork.untried.remove(fork.untried.size - 1)
    board.put(fork.bundle, group, rivals)
    trail.push(fork)
  }

  :found(board.group_of)
}

// Whether one of the fork's untried groups leads to a solution.
spec fn has_way_out(partial: [Int], fork: Fork, rivals: [List<Int>], group_count: Int) -> Bool {
  0 <= fork.bundle < partial.size and any group in fork.untried {
    can_finish(partial.with_item_at(fork.bundle, group), rivals, group_count)
  }
}

// Whether going back along the trail comes to a fork that has a way out.
spec fn can_recover(partial: [Int], trail: [Fork], rivals: [List<Int>], group_count: Int) -> Bool {
  last = trail.last() else return false
  if not 0 <= last.bundle < partial.size { return false }
  before = partial.with_item_at(last.bundle, unplaced)
  has_way_out(before, last, rivals, group_count)
    or can_recover(before, trail[..trail.size - 1], rivals, group_count)
}
