// Picks the next pair of items to ask a person about.
//
// With a limit on groups, answers can settle a pair in roundabout ways, and no short list of rules
// finds them all. So a pair is only asked about once there's a grouping for each of the two
// answers. inquiry.stet looks for such a pair.

import ./aside { Aside }
import ./choice { GroupRange }
import ./distances { Distances }
import ./group_limit { GroupLimit }
import ./grouping
import ./hint { Hint, obeys }
import ./hints { Hints, is_allowed }
import ./inquiry { Inquiry }
import ./layout { Layout }
import ./problem { Problem }
import ./solve { NotFound, Options }

// Does `item`, whose place is in doubt, belong with `other`?
pub data Question { item: Int, other: Int }

// What comes next, when some items may be set aside.
pub type Turn =
  | ask(Question)
  // Every pair at hand is settled. One with an item that's set aside is open, or too hard to
  // decide.
  | none_at_hand
  // Every pair is settled, so bringing items back would raise no question.
  | all_settled

// With nothing set aside, there's a question unless every pair is settled.
pub fn question_of(turn: Turn) -> Question? {
  if turn is :ask(question) { question } else { none }
}

// The hint to add, given the person's answer.
pub fn Question.answer(self, is_together: Bool) -> Hint {
  claim result.items() == (@item, @other)

  // The hint allows just the groupings that agree with the person.
  claim every group_of: List<Int> {
    if 0 <= @item < group_of.size and 0 <= @other < group_of.size {
      obeys(group_of, result) == ((group_of[@item] == group_of[@other]) == is_together)
    }
  }

  if is_together { :join(@item, @other) } else { :separate(@item, @other) }
}

// Whether an allowed grouping obeys one more hint too.
pub spec fn is_possible(hint: Hint, hints: Hints, max_groups: Int) -> Bool {
  any group_of: List<Int> {
    is_allowed(group_of, hints, max_groups) and obeys(group_of, hint)
  }
}

// Whether the hints and the limit on groups leave both answers possible.
pub spec fn Question.is_open(self, hints: Hints, max_groups: Int) -> Bool {
  is_possible(:join(@item, @other), hints, max_groups)
    and is_possible(:separate(@item, @other), hints, max_groups)
}

// Whether all the allowed groupings agree about every pair.
pub spec fn are_all_settled(hints: Hints, max_groups: Int) -> Bool {
  every question: Question { not question.is_open(hints, max_groups) }
}

internal spec fn Question.is_at_hand(self, aside: Aside) -> Bool {
  not aside.items.has(@item) and not aside.items.has(@other)
}

// Whether they all agree about every pair at hand.
internal spec fn are_settled_at_hand(hints: Hints, max_groups: Int, aside: Aside) -> Bool {
  every question: Question {
    if question.is_at_hand(aside) { not question.is_open(hints, max_groups) }
  }
}

// Whether a turn tells the truth about what's open.
internal spec fn Turn.is_true(self, hints: Hints, max_groups: Int, aside: Aside) -> Bool {
  grouping.exists(hints, max_groups) and match self {
    :ask(question) => question.is_open(hints, max_groups) and question.is_at_hand(aside)
    :none_at_hand => not aside.items.is_empty() and are_settled_at_hand(hints, max_groups, aside)
    :all_settled => are_all_settled(hints, max_groups)
  }
}

pub fn next(
  distances: Distances,
  hints: Hints,
  max_groups: GroupLimit,
  aside: Aside,
  options: Options,
) -> Turn fails NotFound {
  claim if succeeds { result.is_true(hints, max_groups, aside) }
  claim if fails NotFound(:too_few_groups(items)) {
    group_limit.is_too_low(max_groups, items, hints)
  }

  claim if hints.anchors.size > max_groups { fails NotFound(:too_few_groups(_)) }

  problem = solve.prepare(distances, hints, max_groups)
  pick(problem, solve.best_layout(problem, options), hints, max_groups, aside, options)
}

pub fn next_in_range(
  distances: Distances,
  hints: Hints,
  range: GroupRange,
  aside: Aside,
  options: Options,
) -> Turn fails NotFound {
  claim if succeeds { result.is_true(hints, range.highest, aside) }
  claim if fails NotFound(:too_few_groups(items)) {
    group_limit.is_too_low(range.highest, items, hints)
  }

  claim if hints.anchors.size > range.highest { fails NotFound(:too_few_groups(_)) }

  var problem = solve.prepare(distances, hints, range.highest)
  (chosen, _) = choice.try_each(edit problem, hints, range, options)

  // The chosen limit mustn't settle anything, so the layout gets empty groups up to the highest.
  problem.set_limit(range.highest)
  pick(problem, Layout.of(problem, chosen.bundle_groups), hints, range.highest, aside, options)
}

// The layout decides which open pair is asked about, but not which pairs are open.
fn pick(
  problem: Problem,
  layout: Layout,
  hints: Hints,
  max_groups: GroupLimit,
  aside: Aside,
  options: Options,
) -> Turn fails NotFound {
  proved require problem.is_for(hints, max_groups)
  claim if succeeds { result.is_true(hints, max_groups, aside) }
  claim never fails NotFound(:too_few_groups(_))

  one = grouping.checked(grouping.item_groups(problem.bundles, layout.group_of), hints, max_groups)
  if max_groups == 1 { return :all_settled }

  var inquiry = Inquiry.new(problem, layout, hints, max_groups, options)
  finding = inquiry.open_pair(aside)
  if finding is :gave_up { fail NotFound.gave_up }

  :open(question, other_way) = finding else {
    if aside.items.is_empty() { return :all_settled }

    // A person is only told that they've finished if the items that they set aside are settled too.
    return if inquiry.open_pair(Aside {}) is :settled { :all_settled } else { :none_at_hand }
  }

  another = grouping.checked(other_way, hints, max_groups)
  Question { item, other } = question
  if (one[item] == one[other]) == (another[item] == another[other]) {
    panic("the two groupings give the same answer")
  }

  :ask(question)
}
