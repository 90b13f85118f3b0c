// Groups items by their distances, under a person's hints about which belong together and which
// don't. Items are numbered from 0.

pub module

import ./core/aside { Aside }
import ./core/bundles { Bundles }
import ./core/choice
import ./core/distances
import ./core/group_limit
import ./core/grouping
import ./core/hint
import ./core/hints { is_allowed }
import ./core/links
import ./core/placement
import ./core/question
import ./core/silhouette
import ./core/solve
import ./core/trial

pub type Distances = distances.Distances
pub type BadDistances = distances.BadDistances
pub type Hint = hint.Hint
pub type Hints = hints.Hints
pub type Relation = links.Relation
pub type Contradiction = hint.Contradiction
pub type NoSuchItem = hints.NoSuchItem
pub type Grouping = grouping.Grouping
pub type Placement = placement.Placement
pub type Question = question.Question
pub type Turn = question.Turn
pub type GroupLimit = group_limit.GroupLimit
pub type GroupRange = choice.GroupRange
pub type Choice = choice.Choice
pub type Trial = trial.Trial
pub type Outcome = trial.Outcome
pub type Score = silhouette.Score
pub type Options = solve.Options
pub type NotFound = solve.NotFound

// Puts the items in at most `max_groups` groups, so that every hint is obeyed and the items of each
// group are close. No small change improves the result, but it may not be the best there is.
pub fn group(
  distances: Distances,
  hints: Hints,
  max_groups: GroupLimit,
  options: Options = Options {},
) -> Grouping fails NotFound {
  require distances.item_count == hints.item_count()
  claim if succeeds { is_allowed(result.group_of, hints, max_groups) }
  claim if succeeds { grouping.is_marked(result, hints, max_groups) }
  claim if succeeds { grouping.is_numbered_in_order(result.group_of) }
  claim if fails NotFound(:too_few_groups(items)) {
    group_limit.is_too_low(max_groups, items, hints) and not grouping.exists(hints, max_groups)
  }

  claim if hints.confirmed_groups().size > max_groups { fails NotFound(:too_few_groups(_)) }

  grouping.find(distances, hints, max_groups, options)
}

// Groups the items under each limit in a range, and chooses the lowest limit that scores best. That
// choice isn't a hint, so placements are marked under the highest limit.
pub fn group_in_range(
  distances: Distances,
  hints: Hints,
  range: GroupRange,
  options: Options = Options {},
) -> Choice fails NotFound {
  require distances.item_count == hints.item_count()

  claim if succeeds {
    range.lowest <= result.limit <= range.highest
      and is_allowed(result.grouping.group_of, hints, result.limit)
  }

  claim if succeeds { grouping.is_marked(result.grouping, hints, range.highest) }
  claim if succeeds { grouping.is_numbered_in_order(result.grouping.group_of) }
  claim if succeeds { trial.is_first_of_the_best(result.limit, result.trials) }
  claim if succeeds { range.is_tried_in(result.trials, Bundles.of(hints).count()) }
  claim if succeeds { result.is_true(distances, hints, options) }
  claim if fails NotFound(why) {
    range.fails_throughout(why, Bundles.of(hints).count(), distances, hints, options)
  }

  claim if fails NotFound(:too_few_groups(items)) {
    group_limit.is_too_low(range.highest, items, hints)
      and not grouping.exists(hints, range.highest)
  }

  claim if hints.confirmed_groups().size > range.highest { fails NotFound(:too_few_groups(_)) }

  choice.find(distances, hints, range, options)
}

// Picks the item whose place is least certain, and an item of the confirmed group that it most
// likely belongs to. Either answer leaves a grouping possible. Returns none once the hints settle
// every pair.
pub fn next_question(
  distances: Distances,
  hints: Hints,
  max_groups: GroupLimit,
  options: Options = Options {},
) -> Question? fails NotFound {
  require distances.item_count == hints.item_count()
  claim if succeeds and result is some(asked) { asked.is_open(hints, max_groups) }
  claim if succeeds and result is none {
    grouping.exists(hints, max_groups) and question.are_all_settled(hints, max_groups)
  }

  claim if fails NotFound(:too_few_groups(items)) {
    group_limit.is_too_low(max_groups, items, hints) and not grouping.exists(hints, max_groups)
  }

  claim if hints.confirmed_groups().size > max_groups { fails NotFound(:too_few_groups(_)) }

  question.question_of(question.next(distances, hints, max_groups, Aside {}, options))
}

// Picks a question as `next_question` does, but weighs the items' places in the grouping that
// `group_in_range` chooses. Only the hints and the highest limit decide what's settled.
pub fn next_question_in_range(
  distances: Distances,
  hints: Hints,
  range: GroupRange,
  options: Options = Options {},
) -> Question? fails NotFound {
  require distances.item_count == hints.item_count()

  claim if succeeds and result is some(asked) { asked.is_open(hints, range.highest) }
  claim if succeeds and result is none {
    grouping.exists(hints, range.highest) and question.are_all_settled(hints, range.highest)
  }

  claim if fails NotFound(:too_few_groups(items)) {
    group_limit.is_too_low(range.highest, items, hints)
      and not grouping.exists(hints, range.highest)
  }

  claim if hints.confirmed_groups().size > range.highest { fails NotFound(:too_few_groups(_)) }

  question.question_of(question.next_in_range(distances, hints, range, Aside {}, options))
}

// Picks a question as `next_question` does, but names no item that's set aside. Those items are
// still grouped and weighed, and hints about them still hold.
pub fn next_question_without(
  distances: Distances,
  hints: Hints,
  max_groups: GroupLimit,
  set_aside: [Int],
  options: Options = Options {},
) -> Turn fails NotFound | NoSuchItem {
  require distances.item_count == hints.item_count()
  claim if succeeds { tells_the_truth(result, hints, max_groups, set_aside) }
  claim (fails NoSuchItem) == any item in set_aside { not 0 <= item < hints.item_count() }
  claim if fails NoSuchItem(missing) {
    set_aside.has(missing.item) and not 0 <= missing.item < hints.item_count()
  }

  claim if fails NotFound(:too_few_groups(items)) {
    group_limit.is_too_low(max_groups, items, hints) and not grouping.exists(hints, max_groups)
  }

  claim if hints.confirmed_groups().size > max_groups {
    fails NotFound(:too_few_groups(_)) or fails NoSuchItem
  }

  question.next(distances, hints, max_groups, Aside.of(hints.item_count(), set_aside), options)
}

// Picks a question as `next_question_in_range` does, but names no item that's set aside.
pub fn next_question_in_range_without(
  distances: Distances,
  hints: Hints,
  range: GroupRange,
  set_aside: [Int],
  options: Options = Options {},
) -> Turn fails NotFound | NoSuchItem {
  require distances.item_count == hints.item_count()
  claim if succeeds { tells_the_truth(result, hints, range.highest, set_aside) }
  claim (fails NoSuchItem) == any item in set_aside { not 0 <= item < hints.item_count() }
  claim if fails NoSuchItem(missing) {
    set_aside.has(missing.item) and not 0 <= missing.item < hints.item_count()
  }

  claim if fails NotFound(:too_few_groups(items)) {
    group_limit.is_too_low(range.highest, items, hints)
      and not grouping.exists(hints, range.highest)
  }

  claim if hints.confirmed_groups().size > range.highest {
    fails NotFound(:too_few_groups(_)) or fails NoSuchItem
  }

  question.next_in_range(distances, hints, range, Aside.of(hints.item_count(), set_aside), options)
}

// A question is open and at hand. There's only said to be none, at hand or at all, if that's so.
spec fn tells_the_truth(turn: Turn, hints: Hints, max_groups: Int, set_aside: [Int]) -> Bool {
  grouping.exists(hints, max_groups) and match turn {
    :ask(asked) => asked.is_open(hints, max_groups)
      and not set_aside.has(asked.item)
      and not set_aside.has(asked.other)
    :none_at_hand => set_aside.size > 0 and every pair: Question {
      if pair.is_open(hints, max_groups) { set_aside.has(pair.item) or set_aside.has(pair.other) }
    }
    :all_settled => question.are_all_settled(hints, max_groups)
  }
}
