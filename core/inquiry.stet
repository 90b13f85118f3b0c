// Looks for an open pair of items at hand, by comparing bundles with *targets*. Those are items
// that each stand for a different group. It works in rounds:
//
// 1. `plan_round` picks the targets, and ranks the bundles that aren't known to be with or apart
//    from each of them. If there are no such bundles, every pair at hand is settled.
// 2. `first_open` compares bundles with the confirmed groups' anchors, and then with the stand-ins.
//    A pair is open if some grouping answers it the other way than the layout does. `nudge` tries
//    to get one by a single move, and then `suppose` by a search. The first open pair is the
//    question.
// 3. If the search shows that there's no such grouping, `learn` records the pair's answer. That may
//    confirm more groups and so raise new questions, which is why there may be another round.
// 4. If a round finds no open pair, but some were too hard to decide, `easy_pair` has the last
//    word.
//
// A search is slow, so steps 1 and 3 use `Hints.eliminate` to place the items that have only one
// group left. That needs a target for every group. Each step tries the anchors, and since those may
// be too few, one other set: step 1 adds the stand-ins, and step 3 takes the settled item and its
// rivals.

import ./aside { Aside }
import ./bundles { Bundles }
import ./doubt
import ./group_limit { GroupLimit }
import ./grouping
import ./hint { Hint }
import ./hints { Hints, placed_items_are_known }
import ./layout { Layout }
import ./problem { Problem }
import ./question { Question, are_settled_at_hand, is_possible }
import ./search { Budget, Verdict }
import ./solve { Options }

pub type Inquiry {
  problem: read Problem,
  layout: read Layout,
  pub readonly hints: read Hints,
  pub readonly max_groups: GroupLimit,
  // The hints, and what has been found to follow from them and the limit.
  known: Hints,
  budget: Budget,
}
  claim @problem.is_for(@hints, @max_groups) and @known.follow_from(@hints, @max_groups)

pub fn Inquiry.new(
  problem: Problem,
  layout: Layout,
  hints: Hints,
  max_groups: GroupLimit,
  options: Options,
) -> Inquiry {
  proved require problem.is_for(hints, max_groups)
  claim identical(result.hints, hints) and result.max_groups == max_groups

  budget = Budget.new(options.search_limit, options.seed)
  Inquiry { problem, layout, hints, max_groups, known: copy hints, budget }
}

pub type Finding =
  // A question, and a grouping that answers it the other way than the layout does.
  | open(Question, List<Int>)
  | settled
  // No pair was found to be open, but some were too hard to decide.
  | gave_up

// A second call keeps what the first one learned, and has what's left of its budget.
pub fn Inquiry.open_pair(edit self, aside: Aside) -> Finding {
  claim if result is :open(asked, _) { asked.is_at_hand(aside) }
  claim if result is :settled { are_settled_at_hand(@hints, @max_groups, aside) }

  while @plan_round(aside) is some(round) {
    var has_given_up = false
    for comparisons in round {
      finding = @first_open(comparisons, aside)
      if finding is :open(_, _) { return finding }
      if finding is :gave_up { has_given_up = true }
    }

    if has_given_up { return easy_pair(@problem, @layout, @known, aside) }
  }

  :settled
}

// Some bundles, least certain first, and the targets to compare each of them with.
data Comparisons { bundles: List<Int>, targets: List<Int> }

spec fn Comparisons.are_at_hand(self, all: Bundles, aside: Aside) -> Bool {
  (every bundle in @bundles { aside.leaves_some(all, bundle) })
    and aside.leaves_some_with_each(all, @targets)
}

// Returns the comparisons with the anchors and those with the stand-ins, or none if every pair at
// hand is settled.
fn Inquiry.plan_round(edit self, aside: Aside) -> [Comparisons; 2]? {
  claim if result is some(round) {
    every comparisons in round { comparisons.are_at_hand(@problem.bundles, aside) }
  }

  claim if result is none { are_settled_at_hand(@hints, @max_groups, aside) }

  @known.eliminate(@known.anchors, @max_groups)
  anchors = @known.anchors.filter(anchor => {
    aside.can_ask(@problem.bundles, @problem.bundles.of_item[anchor])
  })

  targets = doubt.with_stand_ins(@problem, @layout, @known, anchors, aside)
  unplaced = doubt.least_certain_first(@problem, @layout, @known, targets, aside)
  if unplaced.is_empty() {
    proof nothing_is_open(@hints, @known, @max_groups, @problem.bundles, targets, aside)
    return none
  }

  // Confirmed groups that are set aside aren't asked about, but they still count in doubt.
  doubtful = doubt.least_certain_first(@problem, @layout, @known, @known.anchors, aside)

  // Such a group can also keep others from being confirmed, so that it takes the stand-ins to have
  // a target for every group.
  stand_ins = copy targets[anchors.size..]
  if not stand_ins.is_empty() { @known.eliminate(targets, @max_groups) }

  [
    Comparisons { bundles: doubtful, targets: anchors },
    Comparisons { bundles: unplaced, targets: stand_ins },
  ]
}

// Compares each bundle in turn with the targets, likeliest first, until a pair is open.
fn Inquiry.first_open(edit self, comparisons: Comparisons, aside: Aside) -> Finding {
  proved require comparisons.are_at_hand(@problem.bundles, aside)
  claim if result is :open(asked, _) { asked.is_at_hand(aside) }

  var has_given_up = false
  for bundle in comparisons.bundles {
    for target in doubt.likeliest_first(@problem, @layout, bundle, comparisons.targets) {
      if @known.relation(@problem.bundles.members[bundle][0], target) != :unknown { continue }
      pair = closest_pair(@problem, bundle, target, aside)
      if nudge(@problem, @layout, bundle, target) is some(group_of) { return :open(pair, group_of) }

      is_together = @layout.group_of[bundle] == @layout.group_of_item(@problem, target)
      match @suppose(pair.answer(not is_together)) {
        :found(group_of) => return :open(pair, group_of)
        :impossible(_) => @learn(pair, is_together)
        :gave_up => has_given_up = true
      }
    }
  }

  if has_given_up { :gave_up } else { :settled }
}

// The two items at hand that a person should find easiest to compare, one from the bundle and one
// from the target's.
fn closest_pair(problem: Problem, bundle: Int, target: Int, aside: Aside) -> Question {
  claim result.is_at_hand(aside)

  items = aside.at_hand(problem.bundles.members[bundle])
  others = aside.at_hand(problem.bundles.members[problem.bundles.of_item[target]])
  var best = Question { item: items[0], other: others[0] }, least = F64.infinity()
  for item in items {
    for other in others {
      distance = problem.distances.between(item, other)
      if distance < least { (best, least) = (Question { item, other }, distance) }
    }
  }

  best
}

// Most often, the other answer only takes moving the bundle into the target's group or out of it.
// That needs no search, so it still works once the budget is spent. Returns each item's group.
fn nudge(problem: Problem, layout: Layout, bundle: Int, target: Int) -> List<Int>? {
  (own, theirs) = (layout.group_of[bundle], layout.group_of_item(problem, target))
  barred = Set.of(problem.bundles.rivals[bundle].map(rival => layout.group_of[rival]))
  for group in 0..problem.group_count {
    if barred.has(group) or (group == theirs) == (own == theirs) { continue }
    var moved = copy layout.group_of
    moved[bundle] = group
    return grouping.item_groups(problem.bundles, moved)
  }

  none
}

// Looks for each item's group, given one more hint about a pair whose relation is unknown. It only
// spends a part of the budget, so that one hard pair doesn't keep easy ones from being asked.
fn Inquiry.suppose(edit self, hint: Hint) -> Verdict {
  claim if result is :impossible(_) { not is_possible(hint, @known, @problem.group_count) }

  if @budget.steps == 0 { return :gave_up }

  var supposed = copy @known
  supposed.add(hint) catch _ { panic("a hint about an unknown pair is accepted") }
  bundles = Bundles.of(supposed)
  preferred = bundles.members.map(items => @layout.group_of_item(@problem, items[0]))

  held_back = @budget.steps - @budget.steps.ceil_div(4)
  @budget.steps -= held_back
  verdict = search.place(bundles.rivals, @problem.group_count, preferred, edit @budget)
  @budget.steps += held_back
  proof group_limit.rule_out(verdict, bundles, supposed, @problem.group_count)
  if verdict is :found(groups) { :found(grouping.item_groups(bundles, groups)) } else { verdict }
}

// Records the only answer that a pair can have, and what follows from it.
fn Inquiry.learn(edit self, pair: Question, is_together: Bool) {
  proved require not is_possible(pair.answer(not is_together), @known, @problem.group_count)

  proof group_limit.needs_no_spare_groups(
    pair.answer(not is_together),
    @problem.bundles,
    @hints,
    @max_groups,
  )
  @known.add(pair.answer(is_together)) catch _ { panic("the layout obeys it") }
  @known.eliminate(@known.anchors, @max_groups)

  // What settled this item often settles many more, though it's neither confirmed nor at hand.
  @known.eliminate(@known.apart_around(pair.item), @max_groups)
}

// Finds an open pair with no search, by comparing each bundle with an item of every group, whether
// or not it's confirmed. There's one if moving any bundle would change which items at hand are
// together.
fn easy_pair(problem: Problem, layout: Layout, known: Hints, aside: Aside) -> Finding {
  proved require problem.bundles.are_whole()
  claim result is not :settled
  claim if result is :open(asked, _) { asked.is_at_hand(aside) }

  var first_items = Map<Int, Int>(), last_items = Map<Int, Int>()
  for bundle, group in layout.group_of {
    if not aside.can_ask(problem.bundles, bundle) { continue }
    _ = first_items.get_or_insert(group, problem.bundles.members[bundle][0])
    last_items[group] = problem.bundles.members[bundle][0]
  }

  // If a group's first bundle can only move to one that's all set aside, that shows only against
  // another bundle of its own group.
  for targets in [first_items.values(), last_items.values()] {
    for bundle in doubt.least_certain_first(problem, layout, known, targets, aside) {
      item = problem.bundles.members[bundle][0]
      unknown = targets.filter(target => known.relation(item, target) == :unknown)
      for target in doubt.likeliest_first(problem, layout, bundle, unknown) {
        group_of = nudge(problem, layout, bundle, target) else continue
        return :open(closest_pair(problem, bundle, target, aside), group_of)
      }
    }
  }

  :gave_up
}

// Once no bundle at hand is in doubt about any target, no pair at hand is in doubt either.
proof fn nothing_is_open(
  hints: Hints,
  known: Hints,
  max_groups: Int,
  bundles: Bundles,
  targets: List<Int>,
  aside: Aside,
) {
  require bundles.are_of(hints), known.follow_from(hints, max_groups), known.keep_apart(targets)
  require every bundle, items in bundles.members {
    if aside.leaves_some(bundles, bundle) {
      known.settle(items[0], targets) and known.leave_room(items[0], targets)
    }
  }

  claim are_settled_at_hand(hints, max_groups, aside)

  prove every question: Question {
    if question.is_at_hand(aside) { not question.is_open(hints, max_groups) }
  } by {
    if question.is_at_hand(aside) and question.is_open(hints, max_groups) {
      a = bundles.members[bundles.of_item[question.item]][0]
      b = bundles.members[bundles.of_item[question.other]][0]
      placed_items_are_known(known, targets, a, b)
    }
  }
}
