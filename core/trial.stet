// The report on the limits that were tried, and the rule that chooses among them.

import ./silhouette { Score }
import ./solve { GroupLimit, NotFound }

// What came of grouping with one limit.
pub data Trial { limit: GroupLimit, outcome: Outcome }

pub type Outcome =
  // How many groups there were, which may be fewer than the limit, and their score.
  | grouped(Size, Score)
  | failed(NotFound)

// Scores that are no further apart than this count as equal.
const tolerance = 0.000000001

pub fn beats(score: Score, other: Score) -> Bool { score - other > tolerance }

// The first limit that the best score doesn't beat. If none has a score, this fails as the last
// did.
pub fn choose(trials: [Trial]) -> GroupLimit fails NotFound {
  best = trials.filter_map(trial => trial.score()).max() else {
    :failed(reason) = trials[trials.size - 1].outcome else panic("a grouping has a score")
    fail reason
  }

  chosen = trials.first_where(trial => trial.score() is some(score) and not beats(best, score))
    else panic("the best score doesn't beat itself")
  chosen.limit
}

fn Trial.score(self) -> Score? {
  if @outcome is :grouped(_, score) { score } else { none }
}
