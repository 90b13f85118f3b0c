// Chooses how many groups there are, by trying each limit in a range.

import ./bundles { Bundles }
import ./distances { Distances }
import ./grouping { Grouping }
import ./hints { Hints }
import ./layout { Problem }
import ./silhouette { Score }
import ./solve { GroupLimit, NotFound, Options }
import ./tangles { are_mutual }
import ./trial { Trial }

// The limits to choose from, including both ends.
pub data GroupRange { lowest: GroupLimit, highest: GroupLimit } where lowest <= highest

pub data Choice {
  // Its placements are marked under the range's highest limit.
  grouping: Grouping,
  // The limit that gave this grouping, which may have fewer groups.
  limit: GroupLimit,
  // The mean of the fits.
  score: Score,
  // How much nearer each item is to its own group than to the nearest other one, from -1 to 1.
  fits: List<F64>,
  // Every limit that was tried, in rising order.
  trials: List<Trial>,
}

// The grouping that one limit gave. It leaves out the layout's sums, which take far more memory.
pub data Candidate {
  limit: GroupLimit,
  // Each bundle's group, as the layout numbered them.
  bundle_groups: List<Int>,
  group_of: List<Int>,
  score: Score,
  fits: List<F64>,
}

pub fn find(distances: Distances, hints: Hints, range: GroupRange, options: Options) -> Choice
    fails NotFound {
  bundles = Bundles.of(hints)
  solve.check_room(hints, bundles, range.highest)
  var problem = Problem.new(distances, bundles, min(range.highest, bundles.count()))
  (chosen, trials) = try_each(edit problem, hints, range, options)
  Choice {
    grouping: grouping.marked(chosen.group_of, hints, range.highest),
    limit: chosen.limit,
    score: chosen.score,
    fits: chosen.fits,
    trials,
  }
}

// Returns the chosen limit's grouping, and the report on all the limits.
pub fn try_each(
  edit problem: Problem,
  hints: Hints,
  range: GroupRange,
  options: Options,
) -> (Candidate, List<Trial>) fails NotFound {
  proved require problem.bundles.are_of(hints), are_mutual(problem.bundles.rivals)

  last = max(range.lowest, min(range.highest, problem.bundles.count()))
  var trials = List<Trial>(), leader: Candidate? = none
  for limit in range.lowest..=last {
    found = try_limit(edit problem, hints, limit, options) catch reason {
      trials.push(Trial { limit, outcome: :failed(reason) })
      continue
    }

    trials.push(Trial { limit, outcome: :grouped(group_count(found.group_of), found.score) })
    if leader is some(kept) and not trial.beats(found.score, kept.score) { continue }
    leader = found
  }

  limit = trial.choose(trials)
  if leader is some(kept) and kept.limit == limit { return (kept, trials) }

  // Scores that creep up by less than the tolerance can favor a limit that never led. That's rare,
  // so it's grouped again, which saves keeping every limit's grouping.
  (try_limit(edit problem, hints, limit, options), trials)
}

fn try_limit(edit problem: Problem, hints: Hints, limit: GroupLimit, options: Options) -> Candidate
    fails NotFound {
  proved require problem.bundles.are_of(hints), are_mutual(problem.bundles.rivals)

  solve.check_room(hints, problem.bundles, limit)
  problem.set_limit(limit)
  layout = solve.best_layout(problem, options)
  group_of = grouping.checked(grouping.item_groups(problem.bundles, layout.group_of), hints, limit)
  fits = silhouette.item_fits(problem.bundles, layout)
  Candidate { limit, bundle_groups: layout.group_of, group_of, score: silhouette.score(fits), fits }
}

// The groups are numbered from 0, and no number is skipped.
fn group_count(group_of: [Int]) -> Size {
  if group_of.max() is some(last) { last + 1 } else { 0 }
}
