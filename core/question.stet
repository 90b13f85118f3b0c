// Picks the next pair of items to ask a person about.
//
// With a limit on groups, answers can settle a pair in roundabout ways, and no short list of rules
// finds them all. So a pair is only asked about once there's a grouping for each of the two
// answers.

import ./bundles { Bundles }
import ./choice { GroupRange }
import ./distances { Distances }
import ./doubt
import ./group_limit
import ./grouping
import ./hint { Hint, obeys }
import ./hints { Hints, is_allowed, placed_items_are_known }
import ./layout { Layout, Problem }
import ./search { Budget }
import ./solve { GroupLimit, NotFound, Options }

// Does `item`, whose place is in doubt, belong with `other`?
pub data Question { item: Int, other: Int }

// The hint to add, given the person's answer.
pub fn Question.answer(self, is_together: Bool) -> Hint {
  claim result.items() == (@item, @other)

  // The hint allows just the groupings that agree with the person.
  claim every group_of: List<Int> {
    if 0 <= @item < group_of.size and 0 <= @other < group_of.size {
      obeys(group_of, result) == ((group_of[@item] == group_of[@other]) == is_together)
    }
  }

  if is_together { :join(@item, @other) } else { :separate(@item, @other) }
}

// Whether an allowed grouping obeys one more hint too.
pub spec fn is_possible(hint: Hint, hints: Hints, max_groups: Int) -> Bool {
  any group_of: List<Int> {
    is_allowed(group_of, hints, max_groups) and obeys(group_of, hint)
  }
}

// Whether the hints and the limit on groups leave both answers possible.
pub spec fn Question.is_open(self, hints: Hints, max_groups: Int) -> Bool {
  is_possible(:join(@item, @other), hints, max_groups)
    and is_possible(:separate(@item, @other), hints, max_groups)
}

// Whether all the allowed groupings agree about every pair.
pub spec fn are_all_settled(hints: Hints, max_groups: Int) -> Bool {
  every question: Question { not question.is_open(hints, max_groups) }
}

pub fn next(
  distances: Distances,
  hints: Hints,
  max_groups: GroupLimit,
  options: Options,
) -> Question? fails NotFound {
  claim if succeeds and result is some(asked) { asked.is_open(hints, max_groups) }
  claim if succeeds and result is none {
    grouping.exists(hints, max_groups) and are_all_settled(hints, max_groups)
  }

  claim if fails NotFound(:too_few_groups(items)) {
    group_limit.is_too_low(max_groups, items, hints)
  }

  claim if hints.anchors.size > max_groups { fails NotFound(:too_few_groups(_)) }

  bundles = Bundles.of(hints)
  solve.check_room(hints, bundles, max_groups)
  problem = Problem.new(distances, bundles, min(max_groups, bundles.count()))
  pick(problem, solve.best_layout(problem, options), hints, max_groups, options)
}

pub fn next_in_range(
  distances: Distances,
  hints: Hints,
  range: GroupRange,
  options: Options,
) -> Question? fails NotFound {
  claim if succeeds and result is some(asked) { asked.is_open(hints, range.highest) }
  claim if succeeds and result is none {
    grouping.exists(hints, range.highest) and are_all_settled(hints, range.highest)
  }

  claim if fails NotFound(:too_few_groups(items)) {
    group_limit.is_too_low(range.highest, items, hints)
  }

  claim if hints.anchors.size > range.highest { fails NotFound(:too_few_groups(_)) }

  bundles = Bundles.of(hints)
  solve.check_room(hints, bundles, range.highest)
  var problem = Problem.new(distances, bundles, min(range.highest, bundles.count()))
  (chosen, _) = choice.try_each(edit problem, hints, range, options)

  // The chosen limit mustn't settle anything, so the layout gets empty groups up to the highest.
  problem.set_limit(range.highest)
  pick(problem, Layout.of(problem, chosen.bundle_groups), hints, range.highest, options)
}

// The layout decides which open pair is asked about, but not which pairs are open.
fn pick(
  problem: Problem,
  layout: Layout,
  hints: Hints,
  max_groups: GroupLimit,
  options: Options,
) -> Question? fails NotFound {
  proved require problem.is_for(hints, max_groups)
  claim if succeeds and result is some(asked) { asked.is_open(hints, max_groups) }
  claim if succeeds and result is none {
    grouping.exists(hints, max_groups) and are_all_settled(hints, max_groups)
  }

  claim never fails NotFound(:too_few_groups(_))

  one = grouping.checked(grouping.item_groups(problem.bundles, layout.group_of), hints, max_groups)
  if max_groups == 1 { return none }

  (question, other_way) = try open_pair(problem, layout, hints, max_groups, options)
  another = grouping.checked(other_way, hints, max_groups)
  Question { item, other } = question
  if (one[item] == one[other]) == (another[item] == another[other]) {
    panic("the two groupings give the same answer")
  }

  question
}

// Returns a question, and a grouping that answers it the other way than the layout does.
fn open_pair(
  problem: Problem,
  layout: Layout,
  hints: Hints,
  max_groups: GroupLimit,
  options: Options,
) -> (Question, List<Int>)? fails NotFound {
  proved require problem.is_for(hints, max_groups)
  claim if succeeds and result is none { are_all_settled(hints, max_groups) }
  claim never fails NotFound(:too_few_groups(_))

  // These are the hints, and what has been found to follow from them.
  var known = copy hints, budget = Budget.new(options.search_limit, options.seed)

  // What's learned in one pass may confirm more groups, and so raise new questions.
  loop {
    invariant known.follow_from(hints, max_groups)

    known.eliminate(max_groups)
    anchors: List<Int> = if known.anchors.is_empty() {
      [try doubt.stand_in_anchor(problem, layout)]
    } else {
      copy known.anchors
    }

    doubtful = doubt.least_certain_first(problem, layout, known, anchors)
    if doubtful.is_empty() {
      proof nothing_is_open(hints, known, max_groups, problem.bundles, anchors)
      return none
    }

    match first_open(
      problem,
      layout,
      doubtful,
      anchors,
      hints,
      max_groups,
      edit known,
      edit budget,
    ) {
      :open(question, group_of) => return (question, group_of)
      :settled => {}
      :gave_up => return easy_pair(problem, layout, known) else fail NotFound.gave_up
    }
  }
}

type Finding =
  // A question, and a grouping that answers it the other way than the layout does.
  | open(Question, List<Int>)
  | settled
  // No pair was found to be open, but some were too hard to decide.
  | gave_up

// Compares each bundle in turn with the anchors, likeliest first, until a pair is open. The answer
// for each pair that turns out to be settled is added to what's known.
fn first_open(
  problem: Problem,
  layout: Layout,
  doubtful: [Int],
  anchors: [Int],
  hints: Hints,
  max_groups: GroupLimit,
  edit known: Hints,
  edit budget: Budget,
) -> Finding {
  proved require problem.is_for(hints, max_groups), known.follow_from(hints, max_groups)
  claim known.follow_from(hints, max_groups)

  var has_given_up = false
  for bundle in doubtful {
    for anchor in doubt.likeliest_first(problem, layout, bundle, anchors) {
      if known.relation(problem.bundles.members[bundle][0], anchor) != :unknown { continue }
      question = closest_pair(problem, bundle, problem.bundles.of_item[anchor])
      is_together = layout.group_of[bundle] == layout.group_of_item(problem, anchor)
      if nudge(problem, layout, bundle, anchor) is some(group_of) {
        return :open(question, group_of)
      }

      outcome: search.Outcome = if budget.steps == 0 {
        :gave_up
      } else {
        suppose(problem, layout, known, question.answer(not is_together), edit budget)
      }

      match outcome {
        :found(group_of) => return :open(question, group_of)
        :impossible(_) => {
          proof group_limit.needs_no_spare_groups(
            question.answer(not is_together),
            problem.bundles,
            hints,
            max_groups,
          )
          known.add(question.answer(is_together)) catch _ { panic("the layout obeys it") }
          known.eliminate(max_groups)
        }
        :gave_up => has_given_up = true
      }
    }
  }

  if has_given_up { :gave_up } else { :settled }
}

// Finds an open pair with no search, by comparing each bundle with an item of every group, whether
// or not it's confirmed. There's one if moving any bundle would give another grouping.
fn easy_pair(problem: Problem, layout: Layout, known: Hints) -> (Question, List<Int>)? {
  var first_items = Map<Int, Int>()
  for bundle, group in layout.group_of {
    _ = first_items.get_or_insert(group, problem.bundles.members[bundle][0])
  }

  anchors = first_items.values()
  for bundle in doubt.least_certain_first(problem, layout, known, anchors) {
    item = problem.bundles.members[bundle][0]
    unknown = anchors.filter(anchor => known.relation(item, anchor) == :unknown)
    for anchor in doubt.likeliest_first(problem, layout, bundle, unknown) {
      group_of = nudge(problem, layout, bundle, anchor) else continue
      return (closest_pair(problem, bundle, problem.bundles.of_item[anchor]), group_of)
    }
  }

  none
}

// Once no bundle is in doubt about any anchor, no pair of items is in doubt either.
proof fn nothing_is_open(
  hints: Hints,
  known: Hints,
  max_groups: Int,
  bundles: Bundles,
  anchors: List<Int>,
) {
  require bundles.are_of(hints), known.follow_from(hints, max_groups)
  require anchors.size > 0, known.anchors.is_empty() or anchors == known.anchors
  require every items in bundles.members { known.settle(items[0], anchors) }
  claim are_all_settled(hints, max_groups)

  prove every question: Question { not question.is_open(hints, max_groups) } by {
    if question.is_open(hints, max_groups) {
      a = bundles.members[bundles.of_item[question.item]][0]
      b = bundles.members[bundles.of_item[question.other]][0]
      placed_items_are_known(known, anchors, a, b)
    }
  }
}

// The two items that a person should find easiest to compare.
fn closest_pair(problem: Problem, bundle: Int, confirmed: Int) -> Question {
  (items, others) = (problem.bundles.members[bundle][..], problem.bundles.members[confirmed][..])
  var best = Question { item: items[0], other: others[0] }, least = F64.infinity()
  for item in items {
    for other in others {
      distance = problem.distances.between(item, other)
      if distance < least { (best, least) = (Question { item, other }, distance) }
    }
  }

  best
}

// Most often, the other answer only takes moving the bundle into the anchor's group or out of it.
// That needs no search, so it still works once the budget is spent. Returns each item's group.
fn nudge(problem: Problem, layout: Layout, bundle: Int, anchor: Int) -> List<Int>? {
  (own, target) = (layout.group_of[bundle], layout.group_of_item(problem, anchor))
  barred = Set.of(problem.bundles.rivals[bundle].map(rival => layout.group_of[rival]))
  for group in 0..problem.group_count {
    if barred.has(group) or (group == target) == (own == target) { continue }
    var moved = copy layout.group_of
    moved[bundle] = group
    return grouping.item_groups(problem.bundles, moved)
  }

  none
}

// Looks for each item's group, given one more hint about a pair whose relation is unknown. It only
// spends a part of the budget, so that one hard pair doesn't keep easy ones from being asked.
fn suppose(
  problem: Problem,
  layout: Layout,
  known: Hints,
  hint: Hint,
  edit budget: Budget,
) -> search.Outcome {
  claim if result is :impossible(_) { not is_possible(hint, known, problem.group_count) }

  var supposed = copy known
  supposed.add(hint) catch _ { panic("a hint about an unknown pair is accepted") }
  bundles = Bundles.of(supposed)
  preferred = bundles.members.map(items => layout.group_of_item(problem, items[0]))

  held_back = budget.steps - budget.steps.ceil_div(4)
  budget.steps -= held_back
  outcome = search.place(bundles.rivals, problem.group_count, preferred, edit budget)
  budget.steps += held_back
  proof group_limit.rule_out(outcome, bundles, supposed, problem.group_count)
  if outcome is :found(groups) { :found(grouping.item_groups(bundles, groups)) } else { outcome }
}
