// Chooses how many groups there are, by trying each limit in a range.

import ./bundles { Bundles }
import ./distances { Distances }
import ./group_limit { GroupLimit }
import ./grouping { Grouping }
import ./hints { Hints, is_allowed }
import ./problem { Problem }
import ./silhouette { Score }
import ./solve { NotFound, Options }
import ./tangles { are_mutual }
import ./trial { Trial }

// The limits to choose from, including both ends.
pub data GroupRange { lowest: GroupLimit, highest: GroupLimit } where lowest <= highest

pub data Choice {
  // Its placements are marked under the range's highest limit.
  grouping: Grouping,
  // The limit that gave this grouping, which may have fewer groups.
  limit: GroupLimit,
  // The mean of the fits.
  score: Score,
  // How much nearer each item is to its own group than to the nearest other one, from -1 to 1.
  fits: List<F64>,
  // Every limit that was tried, in rising order.
  trials: List<Trial>,
}

// The grouping that one limit gave. It leaves out the layout's sums, which take far more memory.
pub data Candidate {
  limit: GroupLimit,
  // Each bundle's group, as the layout numbered them.
  bundle_groups: List<Int>,
  group_of: List<Int>,
  score: Score,
  fits: List<F64>,
}

pub fn find(distances: Distances, hints: Hints, range: GroupRange, options: Options) -> Choice
    fails NotFound {
  claim if succeeds {
    range.lowest <= result.limit <= range.highest
      and is_allowed(result.grouping.group_of, hints, result.limit)
  }

  claim if succeeds { grouping.is_marked(result.grouping, hints, range.highest) }
  claim if succeeds { grouping.is_numbered_in_order(result.grouping.group_of) }
  claim if succeeds { trial.is_first_of_the_best(result.limit, result.trials) }
  claim if succeeds { range.is_tried_in(result.trials, Bundles.of(hints).count()) }
  claim if succeeds { result.is_true(distances, hints, options) }
  claim if fails NotFound(why) {
    range.fails_throughout(why, Bundles.of(hints).count(), distances, hints, options)
  }

  claim if fails NotFound(:too_few_groups(items)) {
    group_limit.is_too_low(range.highest, items, hints)
  }

  claim if hints.anchors.size > range.highest { fails NotFound(:too_few_groups(_)) }

  var problem = solve.prepare(distances, hints, range.highest)
  (chosen, trials) = try_each(edit problem, hints, range, options)
  Choice {
    grouping: grouping.marked(chosen.group_of, hints, range.highest),
    limit: chosen.limit,
    score: chosen.score,
    fits: chosen.fits,
    trials,
  }
}

// Returns the chosen limit's grouping, and the report on all the limits.
pub fn try_each(
  edit problem: Problem,
  hints: Hints,
  range: GroupRange,
  options: Options,
) -> (Candidate, List<Trial>) fails NotFound {
  proved require problem.bundles.are_of(hints), are_mutual(problem.bundles.rivals)
  proved require problem.is_made_from(hints)
  claim problem.has_same_items(old problem)
  claim if succeeds and result is (chosen, trials) {
    range.is_tried_in(trials, problem.bundles.count())
      and (every tried in trials { is_true_of(tried, problem.distances, hints, options) })
      and trial.is_first_of_the_best(chosen.limit, trials)
      and chosen.is_right(problem.distances, hints, options)
  }

  claim if fails NotFound(why) {
    range.fails_throughout(why, problem.bundles.count(), problem.distances, hints, options)
  }

  claim if fails NotFound(:too_few_groups(items)) {
    group_limit.is_too_low(range.highest, items, hints)
  }

  last = max(range.lowest, min(range.highest, problem.bundles.count()))
  var trials = List<Trial>(), leader: Candidate? = none
  for done in 0..last - range.lowest + 1 {
    invariant problem.has_same_items(old problem)
    invariant trials.size == done and every at, tried in trials { tried.limit == range.lowest + at }
    invariant every tried in trials { is_true_of(tried, problem.distances, hints, options) }
    invariant if leader is some(kept) { kept.is_right(problem.distances, hints, options) }

    limit = range.lowest + done
    found = try_limit(edit problem, hints, limit, options) catch reason {
      trials.push(Trial { limit, outcome: :failed(reason) })
      continue
    }

    trials.push(Trial { limit, outcome: :grouped(group_count(found.group_of), found.score) })
    if leader is some(kept) and not trial.beats(found.score, kept.score) { continue }
    leader = found
  }

  prove is_allowed(problem.bundles.of_item, hints, problem.bundles.count())
  prove every wanted in range.lowest..=last { trials[wanted - range.lowest].limit == wanted }
  limit = trial.choose(trials)
  if leader is some(kept) and kept.limit == limit { return (kept, trials) }

  // Scores that creep up by less than the tolerance can favor a limit that never led. That's rare,
  // so it's grouped again, which saves keeping every limit's grouping.
  (try_limit(edit problem, hints, limit, options), trials)
}

fn try_limit(edit problem: Problem, hints: Hints, limit: GroupLimit, options: Options) -> Candidate
    fails NotFound {
  proved require problem.bundles.are_of(hints), are_mutual(problem.bundles.rivals)
  proved require problem.is_made_from(hints)
  claim problem.has_same_items(old problem)
  claim if succeeds {
    result.limit == limit and result.is_right(problem.distances, hints, options)
  }

  claim if fails NotFound(why) {
    is_true_of(Trial { limit, outcome: :failed(why) }, problem.distances, hints, options)
  }

  solve.check_room(hints, problem.bundles, limit)
  problem.set_limit(limit)
  Candidate.of(problem, hints, limit, options)
}

fn Candidate.of(problem: Problem, hints: Hints, limit: GroupLimit, options: Options) -> Candidate
    fails NotFound {
  proved require problem.is_for(hints, limit), are_mutual(problem.bundles.rivals)

  layout = solve.best_layout(problem, options)
  group_of = grouping.checked(grouping.item_groups(problem.bundles, layout.group_of), hints, limit)
  fits = silhouette.item_fits(problem.bundles, layout)
  Candidate { limit, bundle_groups: layout.group_of, group_of, score: silhouette.score(fits), fits }
}

// The groups are numbered from 0, and no number is skipped.
fn group_count(group_of: [Int]) -> Size {
  if group_of.max() is some(last) { last + 1 } else { 0 }
}

// What a limit gives when it's the only one, and shares nothing with others. Only claims call this.
// It takes its own first steps, and not `solve.prepare`'s, so that a slip there can't change both.
fn alone(distances: Distances, hints: Hints, limit: GroupLimit, options: Options) -> Candidate
    fails NotFound {
  bundles = Bundles.of(hints)
  solve.check_room(hints, bundles, limit)
  Candidate.of(Problem.new(distances, bundles, limit), hints, limit, options)
}

// That's just the grouping, or the failure, that a caller gets with the single limit.
pub proof fn alone_is_as_a_single_limit(
  distances: Distances,
  hints: Hints,
  limit: GroupLimit,
  options: Options,
) {
  claim if grouping.find(distances, hints, limit, options) returns single {
    if alone(distances, hints, limit, options) returns found { found.group_of == single.group_of }
  }

  claim if grouping.find(distances, hints, limit, options) fails reason {
    alone(distances, hints, limit, options) fails reason
  }

  claim if alone(distances, hints, limit, options) fails reason {
    grouping.find(distances, hints, limit, options) fails reason
  }
}

// The last limit to try, given how many sets of joined items there are.
spec fn GroupRange.last(self, set_count: Int) -> Int {
  if set_count <= @lowest { @lowest } else if set_count <= @highest { set_count } else { @highest }
}

// Whether the report has just the limits that are to be tried, in rising order.
pub spec fn GroupRange.is_tried_in(self, trials: [Trial], set_count: Int) -> Bool {
  trials.size == @last(set_count) - @lowest + 1
    and every at, tried in trials { tried.limit == @lowest + at }
}

// Whether each limit that's to be tried fails alone, and the last one for this reason.
pub spec fn GroupRange.fails_throughout(
  self,
  reason: NotFound,
  set_count: Int,
  distances: Distances,
  hints: Hints,
  options: Options,
) -> Bool {
  (alone(distances, hints, @last(set_count), options) fails reason)
    and every limit in @lowest..@last(set_count) { alone(distances, hints, limit, options) fails _ }
}

// Whether the grouping, its score and fits, and the report are what each limit gives alone.
pub spec fn Choice.is_true(self, distances: Distances, hints: Hints, options: Options) -> Bool {
  (alone(distances, hints, @limit, options) returns found
      and found.group_of == @grouping.group_of
      and identical(found.score, @score)
      and identical(found.fits, @fits))
    and every tried in @trials { is_true_of(tried, distances, hints, options) }
}

// Whether the limit alone gives that many groups and that score, or fails for that reason.
spec fn is_true_of(tried: Trial, distances: Distances, hints: Hints, options: Options) -> Bool {
  match tried.outcome {
    :grouped(count, score) => alone(distances, hints, tried.limit, options) returns found
      and has_groups(found.group_of, count)
      and identical(found.score, score)
    :failed(reason) => (alone(distances, hints, tried.limit, options) fails reason)
      and if reason is :too_few_groups(items) { group_limit.is_too_low(tried.limit, items, hints) }
  }
}

// Whether the groups, which are numbered in order, come to this many.
spec fn has_groups(group_of: [Int], count: Int) -> Bool {
  (every group in group_of { 0 <= group < count }) and (count == 0 or group_of.has(count - 1))
}

spec fn Candidate.is_right(self, distances: Distances, hints: Hints, options: Options) -> Bool {
  (alone(distances, hints, @limit, options) returns found and identical(found, self))
    and is_allowed(@group_of, hints, @limit)
    and grouping.is_numbered_in_order(@group_of)
}
