// Holds whole sessions to the slow models, with other items set aside at each turn.
import hinted { Distances, GroupRange, Hints, NotFound, Options }
import random
import ./asking
import ./model
import ./samples { Case, limits }

// Any number of the items, in any order and with repeats.
fn draw_items(edit rng: random.Rng) -> List<Int> {
  List.filled_by(rng.below(model.item_count + 2), _ => rng.below(model.item_count))
}

fn are_settled(possible: [List<Int>], items: [Int]) -> Bool {
  items.all(a => items.all(b => model.is_settled(possible, a, b)))
}

// Answers at random until every pair is settled. A range of one limit stands for that single limit.
fn expect_best_turns(rows: [List<F64>], take hints: Hints, range: GroupRange, seed: Int) {
  (distances, options) = (Distances.of_rows(rows), Options { seed, starts: 1 })
  var rng = random.new(seed)
  loop {
    set_aside = draw_items(edit rng)
    at_hand = model.items.filter(item => not set_aside.has(item))
    possible = model.groupings(hints.given, range.highest)
    turn = if range.lowest == range.highest {
      hinted.next_question_without(distances, hints, range.highest, set_aside, options)
    } else {
      hinted.next_question_in_range_without(distances, hints, range, set_aside, options)
    }

    expect (turn == :all_settled) == (possible.size == 1)
    expect (turn is :ask(_)) == not are_settled(possible, at_hand)
    if turn == :all_settled { return }

    :ask(question) = turn else continue
    group_of = hinted.group_in_range(distances, hints, range, options).grouping.group_of
    asking.expect_best(question, rows, hints, range.highest, group_of, set_aside)
    hints.add(question.answer(rng.chance(0.3)))
  }
}

test "the least certain item at hand is asked about, until no pair at hand is open" {
  seed = each(0..300)
  var rng = random.new(seed)
  rows = samples.scattered(model.item_count, edit rng)
  highest = rng.between(2, 5)
  expect_best_turns(
    rows,
    Hints.new(model.item_count),
    limits(rng.between(1, highest), highest),
    seed,
  )
}

test "that holds among ties, and from any hints" (case: Case, seed: Int) {
  hints = case.hints()
  if model.groupings(hints.given, case.max_groups).is_empty() { return }
  expect_best_turns(case.rows(), hints, limits(each(1, case.max_groups), case.max_groups), seed)
}

test "that holds where separations and the limit settle pairs in roundabout ways" {
  seed = each(0..500)
  var rng = random.new(seed), hints = Hints.new(model.item_count)
  limit = rng.between(2, 4)
  truth = model.items.map(_ => rng.below(limit))
  for _ in 0..rng.between(5, 25) {
    (a, b) = (rng.below(model.item_count), rng.below(model.item_count))
    if truth[a] != truth[b] { hints.add(:separate(a, b)) }
  }

  expect_best_turns(
    samples.scattered(model.item_count, edit rng),
    hints,
    limits(limit, limit),
    seed,
  )
}

test "with nothing set aside, it asks and fails just as next_question does" (
  case: Case,
  seed: Int,
) {
  (distances, hints, limit) = (case.distances(), case.hints(), case.max_groups)
  options = Options { seed, search_limit: each(0, 4, 1000) }
  asked = hinted.next_question(distances, hints, limit, options) catch reason {
    expect hinted.next_question_without(distances, hints, limit, [], options) fails NotFound(reason)
    return
  }

  expect hinted.next_question_without(distances, hints, limit, [], options)
    == if asked is some(question) { :ask(question) } else { :all_settled }
}

// Whether moving one set of joined items could change which items at hand are together.
fn can_move(start: [Int], hints: Hints, limit: Int, at_hand: [Int]) -> Bool {
  model.items.any(moved => {
    staying = model.items.filter(item => model.joins_between(hints.given, moved, item) is none)
    model.groupings(hints.given, limit).any(way => {
      are_settled([way, copy start], staying) and not are_settled([way, copy start], at_hand)
    })
  })
}

test "with hardly any search, it's never misled, and only gives up if no item at hand can move" {
  var rng = random.new(each(0..1500))
  (distances, drawn, limit) = samples.tangled(edit rng)
  var hints = drawn
  options = Options { search_limit: each(0, 3) }
  set_aside = draw_items(edit rng)
  at_hand = model.items.filter(item => not set_aside.has(item))
  loop {
    found = hinted.group(distances, hints, limit, options) catch _ { return }
    turn = hinted.next_question_without(
      distances, hints, limit, set_aside, options,
    ) catch :gave_up {
      expect not can_move(found.group_of, hints, limit, at_hand)
      return
    }

    possible = model.groupings(hints.given, limit)
    :ask(question) = turn else {
      expect are_settled(possible, if turn == :all_settled { model.items[..] } else { at_hand[..] })
      return
    }

    asking.expect_open(question, hints, limit, set_aside)
    hints.add(question.answer(rng.chance(0.4)))
  }
}

test "order and repeats don't even break a tie" (case: Case, seed: Int) {
  var rng = random.new(seed)
  (distances, hints, limit) = (case.distances(), case.hints(), case.max_groups)
  set_aside = draw_items(edit rng)
  if model.groupings(hints.given, limit).is_empty() { return }
  expect hinted.next_question_without(distances, hints, limit, set_aside)
    == hinted.next_question_without(distances, hints, limit, Set.of(set_aside).keys().sorted())
}

test "a curator who can't judge 15 items of 300 sorts the rest, and then those once they're back" {
  var rng = random.new(1), hints = Hints.new(300), set_aside = List<Int>()
  (distances, options) = (samples.clouds(300, 3, edit rng), Options { starts: 1 })
  while hinted.next_question_without(distances, hints, 3, set_aside, options) is :ask(question) {
    if [question.item, question.other].first_where(item => item % 20 == 0) is some(damaged) {
      expect not set_aside.has(damaged)
      set_aside.push(damaged)
    } else {
      hints.add(samples.true_hint(question.item, question.other, 3))
    }
  }

  expect set_aside.size == 15 and hints.given.size < 2 * 285
  expect hinted.next_question_without(distances, hints, 3, set_aside, options) == :none_at_hand
  while hinted.next_question(distances, hints, 3, options) is some(question) {
    expect set_aside.has(question.item)
    hints.add(samples.true_hint(question.item, question.other, 3))
  }

  expect samples.mistakes(hinted.group(distances, hints, 3, options).group_of, 3) == 0
}
