// Picks the next pair of items to ask a person about.
//
// With a limit on groups, answers can settle a pair in roundabout ways, and no short list of rules
// finds them all. So a pair is only asked about once there's a grouping for each of the two
// answers.

import ./aside { Aside }
import ./bundles { Bundles }
import ./choice { GroupRange }
import ./distances { Distances }
import ./doubt
import ./group_limit { GroupLimit }
import ./grouping
import ./hint { Hint, obeys }
import ./hints { Hints, is_allowed, placed_items_are_known }
import ./layout { Layout }
import ./problem { Problem }
import ./search { Budget }
import ./solve { NotFound, Options }

// Does `item`, whose place is in doubt, belong with `other`?
pub data Question { item: Int, other: Int }

// What comes next, when some items may be set aside.
pub type Turn =
  | ask(Question)
  // Every pair at hand is settled. One with an item that's set aside is open, or too hard to
  // decide.
  | none_at_hand
  // Every pair is settled, so bringing items back would raise no question.
  | all_settled

// With nothing set aside, there's a question unless every pair is settled.
pub fn question_of(turn: Turn) -> Question? {
  if turn is :ask(question) { question } else { none }
}

// The hint to add, given the person's answer.
pub fn Question.answer(self, is_together: Bool) -> Hint {
  claim result.items() == (@item, @other)

  // The hint allows just the groupings that agree with the person.
  claim every group_of: List<Int> {
    if 0 <= @item < group_of.size and 0 <= @other < group_of.size {
      obeys(group_of, result) == ((group_of[@item] == group_of[@other]) == is_together)
    }
  }

  if is_together { :join(@item, @other) } else { :separate(@item, @other) }
}

// Whether an allowed grouping obeys one more hint too.
pub spec fn is_possible(hint: Hint, hints: Hints, max_groups: Int) -> Bool {
  any group_of: List<Int> {
    is_allowed(group_of, hints, max_groups) and obeys(group_of, hint)
  }
}

// Whether the hints and the limit on groups leave both answers possible.
pub spec fn Question.is_open(self, hints: Hints, max_groups: Int) -> Bool {
  is_possible(:join(@item, @other), hints, max_groups)
    and is_possible(:separate(@item, @other), hints, max_groups)
}

// Whether all the allowed groupings agree about every pair.
pub spec fn are_all_settled(hints: Hints, max_groups: Int) -> Bool {
  every question: Question { not question.is_open(hints, max_groups) }
}

spec fn Question.is_at_hand(self, aside: Aside) -> Bool {
  not aside.items.has(@item) and not aside.items.has(@other)
}

// Whether they all agree about every pair at hand.
spec fn are_settled_at_hand(hints: Hints, max_groups: Int, aside: Aside) -> Bool {
  every question: Question {
    if question.is_at_hand(aside) { not question.is_open(hints, max_groups) }
  }
}

// Whether a turn tells the truth about what's open.
internal spec fn Turn.is_true(self, hints: Hints, max_groups: Int, aside: Aside) -> Bool {
  grouping.exists(hints, max_groups) and match self {
    :ask(question) => question.is_open(hints, max_groups) and question.is_at_hand(aside)
    :none_at_hand => not aside.items.is_empty() and are_settled_at_hand(hints, max_groups, aside)
    :all_settled => are_all_settled(hints, max_groups)
  }
}

pub fn next(
  distances: Distances,
  hints: Hints,
  max_groups: GroupLimit,
  aside: Aside,
  options: Options,
) -> Turn fails NotFound {
  claim if succeeds { result.is_true(hints, max_groups, aside) }
  claim if fails NotFound(:too_few_groups(items)) {
    group_limit.is_too_low(max_groups, items, hints)
  }

  claim if hints.anchors.size > max_groups { fails NotFound(:too_few_groups(_)) }

  problem = solve.prepare(distances, hints, max_groups)
  pick(problem, solve.best_layout(problem, options), hints, max_groups, aside, options)
}

pub fn next_in_range(
  distances: Distances,
  hints: Hints,
  range: GroupRange,
  aside: Aside,
  options: Options,
) -> Turn fails NotFound {
  claim if succeeds { result.is_true(hints, range.highest, aside) }
  claim if fails NotFound(:too_few_groups(items)) {
    group_limit.is_too_low(range.highest, items, hints)
  }

  claim if hints.anchors.size > range.highest { fails NotFound(:too_few_groups(_)) }

  var problem = solve.prepare(distances, hints, range.highest)
  (chosen, _) = choice.try_each(edit problem, hints, range, options)

  // The chosen limit mustn't settle anything, so the layout gets empty groups up to the highest.
  problem.set_limit(range.highest)
  pick(problem, Layout.of(problem, chosen.bundle_groups), hints, range.highest, aside, options)
}

// The layout decides which open pair is asked about, but not which pairs are open.
fn pick(
  problem: Problem,
  layout: Layout,
  hints: Hints,
  max_groups: GroupLimit,
  aside: Aside,
  options: Options,
) -> Turn fails NotFound {
  proved require problem.is_for(hints, max_groups)
  claim if succeeds { result.is_true(hints, max_groups, aside) }
  claim never fails NotFound(:too_few_groups(_))

  one = grouping.checked(grouping.item_groups(problem.bundles, layout.group_of), hints, max_groups)
  if max_groups == 1 { return :all_settled }

  // These are the hints, and what has been found to follow from them.
  var known = copy hints, budget = Budget.new(options.search_limit, options.seed)
  finding = open_pair(problem, layout, hints, max_groups, aside, edit known, edit budget)
  if finding is :gave_up { fail NotFound.gave_up }

  :open(question, other_way) = finding else {
    if aside.items.is_empty() { return :all_settled }

    // A person is only told that they've finished if the items that they set aside are settled too.
    rest = open_pair(problem, layout, hints, max_groups, Aside {}, edit known, edit budget)
    return if rest is :settled { :all_settled } else { :none_at_hand }
  }

  another = grouping.checked(other_way, hints, max_groups)
  Question { item, other } = question
  if (one[item] == one[other]) == (another[item] == another[other]) {
    panic("the two groupings give the same answer")
  }

  :ask(question)
}

type Finding =
  // A question, and a grouping that answers it the other way than the layout does.
  | open(Question, List<Int>)
  | settled
  // No pair was found to be open, but some were too hard to decide.
  | gave_up

// Looks for an open pair of items at hand.
fn open_pair(
  problem: Problem,
  layout: Layout,
  hints: Hints,
  max_groups: GroupLimit,
  aside: Aside,
  edit known: Hints,
  edit budget: Budget,
) -> Finding {
  proved require problem.is_for(hints, max_groups), known.follow_from(hints, max_groups)
  claim known.follow_from(hints, max_groups)
  claim if result is :open(question, _) { question.is_at_hand(aside) }
  claim if result is :settled { are_settled_at_hand(hints, max_groups, aside) }

  // What's learned in one pass may confirm more groups, and so raise new questions.
  loop {
    invariant known.follow_from(hints, max_groups)

    known.eliminate(known.anchors, max_groups)
    confirmed = known.anchors.filter(anchor => {
      aside.can_ask(problem.bundles, problem.bundles.of_item[anchor])
    })

    anchors = doubt.with_stand_ins(problem, layout, known, confirmed, aside)
    unplaced = doubt.least_certain_first(problem, layout, known, anchors, aside)
    if unplaced.is_empty() {
      proof nothing_is_open(hints, known, max_groups, problem.bundles, anchors, aside)
      return :settled
    }

    // The confirmed groups come first, and those that are set aside still count in doubt.
    doubtful = doubt.least_certain_first(problem, layout, known, known.anchors, aside)

    // A confirmed group that's set aside can keep others from being confirmed. The stand-ins then
    // save a search for each item that has only one group left.
    if anchors.size > confirmed.size { known.eliminate(anchors, max_groups) }

    var has_given_up = false
    for (bundles, targets) in [
      (doubtful[..], confirmed[..]),
      (unplaced[..], anchors[confirmed.size..]),
    ] {
      finding = first_open(
        problem,
        layout,
        bundles,
        targets,
        hints,
        max_groups,
        aside,
        edit known,
        edit budget,
      )
      if finding is :open(_, _) { return finding }
      if finding is :gave_up { has_given_up = true }
    }

    if has_given_up { return easy_pair(problem, layout, known, aside) }
  }
}

// Compares each bundle in turn with the anchors, likeliest first, until a pair is open. The answer
// for each pair that turns out to be settled is added to what's known.
fn first_open(
  problem: Problem,
  layout: Layout,
  doubtful: [Int],
  anchors: [Int],
  hints: Hints,
  max_groups: GroupLimit,
  aside: Aside,
  edit known: Hints,
  edit budget: Budget,
) -> Finding {
  proved require problem.is_for(hints, max_groups), known.follow_from(hints, max_groups)
  proved require every bundle in doubtful { aside.leaves_some(problem.bundles, bundle) }
  proved require aside.leaves_some_with_each(problem.bundles, anchors)
  claim known.follow_from(hints, max_groups)
  claim if result is :open(question, _) { question.is_at_hand(aside) }

  var has_given_up = false
  for bundle in doubtful {
    for anchor in doubt.likeliest_first(problem, layout, bundle, anchors) {
      if known.relation(problem.bundles.members[bundle][0], anchor) != :unknown { continue }
      question = closest_pair(problem, bundle, problem.bundles.of_item[anchor], aside)
      is_together = layout.group_of[bundle] == layout.group_of_item(problem, anchor)
      if nudge(problem, layout, bundle, anchor) is some(group_of) {
        return :open(question, group_of)
      }

      verdict: search.Verdict = if budget.steps == 0 {
        :gave_up
      } else {
        suppose(problem, layout, known, question.answer(not is_together), edit budget)
      }

      match verdict {
        :found(group_of) => return :open(question, group_of)
        :impossible(_) => {
          proof group_limit.needs_no_spare_groups(
            question.answer(not is_together),
            problem.bundles,
            hints,
            max_groups,
          )
          known.add(question.answer(is_together)) catch _ { panic("the layout obeys it") }
          known.eliminate(known.anchors, max_groups)

          // What settled this item often settles many more, though it's neither confirmed nor at
          // hand. That saves a search for each of them.
          known.eliminate(known.apart_around(question.item), max_groups)
        }
        :gave_up => has_given_up = true
      }
    }
  }

  if has_given_up { :gave_up } else { :settled }
}

// Finds an open pair with no search, by comparing each bundle with an item of every group, whether
// or not it's confirmed. There's one if moving any bundle would change which items at hand are
// together.
fn easy_pair(problem: Problem, layout: Layout, known: Hints, aside: Aside) -> Finding {
  proved require problem.bundles.are_whole()
  claim result is not :settled
  claim if result is :open(question, _) { question.is_at_hand(aside) }

  var first_items = Map<Int, Int>(), last_items = Map<Int, Int>()
  for bundle, group in layout.group_of {
    if not aside.can_ask(problem.bundles, bundle) { continue }
    _ = first_items.get_or_insert(group, problem.bundles.members[bundle][0])
    last_items[group] = problem.bundles.members[bundle][0]
  }

  // If a group's first bundle can only move to one that's all set aside, that shows only against
  // another bundle of its own group.
  for anchors in [first_items.values(), last_items.values()] {
    for bundle in doubt.least_certain_first(problem, layout, known, anchors, aside) {
      item = problem.bundles.members[bundle][0]
      unknown = anchors.filter(anchor => known.relation(item, anchor) == :unknown)
      for anchor in doubt.likeliest_first(problem, layout, bundle, unknown) {
        group_of = nudge(problem, layout, bundle, anchor) else continue
        return :open(
          closest_pair(problem, bundle, problem.bundles.of_item[anchor], aside),
          group_of,
        )
      }
    }
  }

  :gave_up
}

// Once no bundle at hand is in doubt about any anchor, no pair at hand is in doubt either.
proof fn nothing_is_open(
  hints: Hints,
  known: Hints,
  max_groups: Int,
  bundles: Bundles,
  anchors: List<Int>,
  aside: Aside,
) {
  require bundles.are_of(hints), known.follow_from(hints, max_groups), known.keep_apart(anchors)
  require every bundle, items in bundles.members {
    if aside.leaves_some(bundles, bundle) {
      known.settle(items[0], anchors) and known.leave_room(items[0], anchors)
    }
  }

  claim are_settled_at_hand(hints, max_groups, aside)

  prove every question: Question {
    if question.is_at_hand(aside) { not question.is_open(hints, max_groups) }
  } by {
    if question.is_at_hand(aside) and question.is_open(hints, max_groups) {
      a = bundles.members[bundles.of_item[question.item]][0]
      b = bundles.members[bundles.of_item[question.other]][0]
      placed_items_are_known(known, anchors, a, b)
    }
  }
}

// The two items at hand that a person should find easiest to compare.
fn closest_pair(problem: Problem, bundle: Int, confirmed: Int, aside: Aside) -> Question {
  claim result.is_at_hand(aside)

  items = aside.at_hand(problem.bundles.members[bundle])
  others = aside.at_hand(problem.bundles.members[confirmed])
  var best = Question { item: items[0], other: others[0] }, least = F64.infinity()
  for item in items {
    for other in others {
      distance = problem.distances.between(item, other)
      if distance < least { (best, least) = (Question { item, other }, distance) }
    }
  }

  best
}

// Most often, the other answer only takes moving the bundle into the anchor's group or out of it.
// That needs no search, so it still works once the budget is spent. Returns each item's group.
fn nudge(problem: Problem, layout: Layout, bundle: Int, anchor: Int) -> List<Int>? {
  (own, target) = (layout.group_of[bundle], layout.group_of_item(problem, anchor))
  barred = Set.of(problem.bundles.rivals[bundle].map(rival => layout.group_of[rival]))
  for group in 0..problem.group_count {
    if barred.has(group) or (group == target) == (own == target) { continue }
    var moved = copy layout.group_of
    moved[bundle] = group
    return grouping.item_groups(problem.bundles, moved)
  }

  none
}

// Looks for each item's group, given one more hint about a pair whose relation is unknown. It only
// spends a part of the budget, so that one hard pair doesn't keep easy ones from being asked.
fn suppose(
  problem: Problem,
  layout: Layout,
  known: Hints,
  hint: Hint,
  edit budget: Budget,
) -> search.Verdict {
  claim if result is :impossible(_) { not is_possible(hint, known, problem.group_count) }

  var supposed = copy known
  supposed.add(hint) catch _ { panic("a hint about an unknown pair is accepted") }
  bundles = Bundles.of(supposed)
  preferred = bundles.members.map(items => layout.group_of_item(problem, items[0]))

  held_back = budget.steps - budget.steps.ceil_div(4)
  budget.steps -= held_back
  verdict = search.place(bundles.rivals, problem.group_count, preferred, edit budget)
  budget.steps += held_back
  proof group_limit.rule_out(verdict, bundles, supposed, problem.group_count)
  if verdict is :found(groups) { :found(grouping.item_groups(bundles, groups)) } else { verdict }
}
