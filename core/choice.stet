// Chooses how many groups there are, by trying each limit in a range.

import ./bundles { Bundles }
import ./distances { Distances }
import ./grouping { Grouping }
import ./hints { Hints }
import ./silhouette { Score }
import ./solve { GroupLimit, NotFound, Options }
import ./tangles { are_mutual }
import ./trial { Trial }

// The limits to choose from, including both ends.
pub data GroupRange { lowest: GroupLimit, highest: GroupLimit } where lowest <= highest

pub data Choice {
  // Its placements are marked under the range's highest limit.
  grouping: Grouping,
  // The limit that gave this grouping, which may have fewer groups.
  limit: GroupLimit,
  // The mean of the fits.
  score: Score,
  // How much nearer each item is to its own group than to the nearest other one, from -1 to 1.
  fits: List<F64>,
  // Every limit that was tried, in rising order.
  trials: List<Trial>,
}

// The grouping that one limit gave. It leaves out the layout's sums, which take far more memory.
pub data Candidate {
  limit: GroupLimit,
  // Each bundle's group, as the layout numbered them.
  bundle_groups: List<Int>,
  group_of: List<Int>,
  score: Score,
  fits: List<F64>,
}

pub fn find(distances: Distances, hints: Hints, range: GroupRange, options: Options) -> Choice
    fails NotFound {
  (chosen, trials) = try_each(distances, hints, Bundles.of(hints), range, options)
  Choice {
    grouping: grouping.marked(chosen.group_of, hints, range.highest),
    limit: chosen.limit,
    score: chosen.score,
    fits: chosen.fits,
    trials,
  }
}

// Returns the chosen limit's grouping, and the report on all the limits.
pub fn try_each(
  distances: Distances,
  hints: Hints,
  bundles: Bundles,
  range: GroupRange,
  options: Options,
) -> (Candidate, List<Trial>) fails NotFound {
  proved require bundles.are_of(hints), are_mutual(bundles.rivals)

  last = max(range.lowest, min(range.highest, bundles.count()))
  var trials = List<Trial>(), leader: Candidate? = none
  for limit in range.lowest..=last {
    found = try_limit(distances, hints, bundles, limit, options) catch reason {
      trials.push(Trial { limit, outcome: :failed(reason) })
      continue
    }

    trials.push(Trial { limit, outcome: :grouped(group_count(found.group_of), found.score) })
    if leader is some(kept) and not trial.beats(found.score, kept.score) { continue }
    leader = found
  }

  limit = trial.choose(trials)
  if leader is some(kept) and kept.limit == limit { return (kept, trials) }

  // Scores that creep up by less than the tolerance can favor a limit that never led. That's rare,
  // so it's grouped again, which saves keeping every limit's grouping.
  (try_limit(distances, hints, bundles, limit, options), trials)
}

fn try_limit(
  distances: Distances,
  hints: Hints,
  bundles: Bundles,
  limit: GroupLimit,
  options: Options,
) -> Candidate fails NotFound {
  proved require bundles.are_of(hints), are_mutual(bundles.rivals)

  (layout, group_of) = grouping.arrange(distances, hints, bundles, limit, options)
  fits = silhouette.item_fits(bundles, layout)
  Candidate { limit, bundle_groups: layout.group_of, group_of, score: silhouette.score(fits), fits }
}

// The groups are numbered from 0, and no number is skipped.
fn group_count(group_of: [Int]) -> Size {
  if group_of.max() is some(last) { last + 1 } else { 0 }
}
