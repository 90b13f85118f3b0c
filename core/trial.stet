// The report on the limits that were tried, and the rule that chooses among them.

import ./group_limit { GroupLimit }
import ./silhouette { Score }
import ./solve { NotFound }

// What came of grouping with one limit.
pub data Trial { limit: GroupLimit, outcome: Outcome }

pub type Outcome =
  // How many groups there were, which may be fewer than the limit, and their score.
  | grouped(Size, Score)
  | failed(NotFound)

// Scores that are no further apart than this count as equal.
const tolerance = 0.000000001

pub fn beats(score: Score, other: Score) -> Bool { score - other > tolerance }

// The first limit that the best score doesn't beat. If none has a score, this fails as the last
// did.
pub fn choose(trials: [Trial]) -> GroupLimit fails NotFound {
  claim if succeeds { is_first_of_the_best(result, trials) }
  claim if fails NotFound(why) {
    trials[trials.size - 1].outcome == :failed(why)
      and every trial in trials { trial.outcome is :failed(_) }
  }

  best = trials.filter_map(trial => trial.score()).max() else {
    :failed(reason) = trials[trials.size - 1].outcome else panic("a grouping has a score")
    fail reason
  }

  prove any top in trials { top.outcome is :grouped(_, score) and identical(score, best) }
  prove every other in trials {
    if other.outcome is :grouped(_, score) { score <= best }
  }

  chosen = trials.first_where(trial => trial.score() is some(score) and not beats(best, score))
    else panic("the best score doesn't beat itself")
  prove chosen.is_near(best)
  chosen.limit
}

// Whether this is the first limit whose score is within the tolerance of the best.
pub spec fn is_first_of_the_best(limit: Int, trials: [Trial]) -> Bool {
  any top in trials {
    top.outcome is :grouped(_, best)
      and (every other in trials {
        if other.outcome is :grouped(_, score) { score <= best }
      })
      and any at, chosen in trials {
        chosen.limit == limit
          and chosen.is_near(best)
          and every earlier in 0..at { not trials[earlier].is_near(best) }
      }
  }
}

spec fn Trial.is_near(self, best: F64) -> Bool {
  @outcome is :grouped(_, score) and best - score <= 1e-9
}

fn Trial.score(self) -> Score? {
  if @outcome is :grouped(_, score) { score } else { none }
}
