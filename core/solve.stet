// Finds a good layout that keeps rivals apart, or says why it found none.

import random
import ./bundles { Bundles }
import ./distances { Distances }
import ./group_limit { GroupLimit }
import ./hints { Hints }
import ./improve
import ./layout { Layout }
import ./moves
import ./problem { Problem }
import ./search
import ./seeding
import ./tangles { are_mutual }

pub data Options {
  // The same input and seed always give the same result.
  seed: Int = 0,
  // How many first guesses are improved. The best result is kept.
  starts: Int where it >= 1 = 8,
  // How many steps may go into looking for a way to keep separated items apart.
  search_limit: Size = 5_000_000,
}

// The hints don't contradict each other, and yet there's no answer.
pub type NotFound =
  // It's certain that the hints about these items need more groups than were allowed.
  | too_few_groups(List<Int>)
  // The search reached its limit, so there may or may not be an answer.
  | gave_up

NotFound is Shown {
  fn text(self) -> Text {
    match self {
      :too_few_groups(items) => "the hints about {items.size} items need more groups than allowed"
      :gave_up => "the search gave up, and a higher search_limit may find an answer"
    }
  }
}

// The first step of every call that groups or asks. With a range, the limit is the highest.
pub fn prepare(distances: Distances, hints: Hints, max_groups: GroupLimit) -> Problem
    fails NotFound {
  claim if succeeds {
    result.is_for(hints, max_groups)
      and result.is_made_from(hints)
      and are_mutual(result.bundles.rivals)
  }

  claim succeeds == (hints.anchors.size <= max_groups)
  claim never fails NotFound(:gave_up)
  claim if fails NotFound(:too_few_groups(items)) {
    group_limit.is_too_low(max_groups, items, hints)
  }

  bundles = Bundles.of(hints)
  check_room(hints, bundles, max_groups)
  Problem.new(distances, bundles, max_groups)
}

// Confirmed groups are all separate, so it takes no search to see that there are too many. A search
// might never come across them among the other hints.
pub fn check_room(hints: Hints, bundles: Bundles, max_groups: GroupLimit) fails NotFound {
  proved require bundles.are_of(hints)
  claim succeeds == (hints.anchors.size <= max_groups)
  claim never fails NotFound(:gave_up)
  claim if fails NotFound(:too_few_groups(items)) {
    group_limit.is_too_low(max_groups, items, hints)
  }

  if hints.anchors.size <= max_groups { return }

  confirmed = hints.anchors.map(anchor => bundles.of_item[anchor])
  items = bundles.items_of(confirmed)
  proof group_limit.each_needs_a_group(confirmed, bundles.rivals, min(max_groups, bundles.count()))
  proof group_limit.blame_the_items(items, confirmed, bundles, hints, max_groups)
  fail NotFound.too_few_groups(items)
}

pub fn best_layout(problem: Problem, options: Options) -> Layout fails NotFound {
  proved require are_mutual(problem.bundles.rivals)
  claim if fails NotFound(:too_few_groups(items)) {
    every hints: Hints {
      every max_groups: Int {
        if problem.is_for(hints, max_groups) { group_limit.is_too_low(max_groups, items, hints) }
      }
    }
  }

  var rng = random.new(options.seed), best: Layout? = none
  var budget = search.Budget.new(options.search_limit, options.seed)
  for _ in 0..options.starts {
    guess = moves.ease(problem, seeding.guess(problem, edit rng))
    match search.place(problem.bundles.rivals, problem.group_count, guess, edit budget) {
      :found(start) => {
        improved = improve.to_local_optimum(problem, start)
        if best is some(kept) and not improved.beats(kept) { continue }
        best = improved
      }
      :impossible(bundles) => {
        items = problem.bundles.items_of(bundles)
        prove every hints: Hints {
          every max_groups: Int {
            if problem.is_for(hints, max_groups) {
              group_limit.is_too_low(max_groups, items, hints)
            }
          }
        } by {
          group_limit.blame_the_items(items, bundles, problem.bundles, hints, max_groups)
        }

        fail NotFound.too_few_groups(items)
      }
      // Another guess may need no budget.
      :gave_up => {}
    }
  }

  best else fail NotFound.gave_up
}
