import hinted { Distances, GroupRange, Hints, Options, Question }
import random
import ./asking
import ./model
import ./samples { Case, limits, line, the_six, three_apart }

test "doubt is weighed in the chosen grouping" {
  expect hinted.next_question_in_range(the_six(), three_apart(), limits(1, 4))
    == Question { item: 3, other: 2 }
  expect hinted.next_question(the_six(), three_apart(), 4) == Question { item: 5, other: 4 }
}

test "with no grouping to choose, asking fails as grouping does" {
  expect hinted.next_question_in_range(
    the_six(),
    three_apart(),
    limits(1, 2),
  ) fails :too_few_groups([0, 2, 4])
}

test "an item with one confirmed group left is asked about while there's room for a new kind" {
  distances = line([0, 1, 10, 12])
  hints = Hints.of(4, [:join(0, 1), :separate(0, 2), :separate(0, 3)])
  expect hinted.next_question_in_range(distances, hints, limits(1, 2)) is none
  expect hinted.next_question_in_range(distances, hints, limits(1, each(3, Int.max_value())))
    == Question { item: 3, other: 2 }
}

test "choosing one group settles nothing" {
  (distances, hints) = (line([5, 5, 5]), Hints.new(3))
  expect hinted.group_in_range(distances, hints, limits(1, 2)).limit == 1
  expect hinted.next_question_in_range(distances, hints, limits(1, 2)) is not none
  expect hinted.next_question_in_range(distances, hints, limits(1, 1)) is none
}

test "there's nothing to ask about no items, or one" {
  expect hinted.next_question_in_range(line([]), Hints.new(0), limits(1, 5)) is none
  expect hinted.next_question_in_range(line([7]), Hints.new(1), limits(1, 5)) is none
}

// Answers at random until nothing is left, and holds each question to the model.
fn expect_best_questions(rows: [List<F64>], take hints: Hints, range: GroupRange, seed: Int) {
  (distances, options) = (Distances.of_rows(rows), Options { seed, starts: 1 })
  var rng = random.new(seed)
  while hinted.next_question_in_range(distances, hints, range, options) is some(question) {
    group_of = hinted.group_in_range(distances, hints, range, options).grouping.group_of
    asking.expect_best(question, rows, hints, range.highest, group_of)
    hints.add(question.answer(rng.chance(0.4)))
  }

  expect model.groupings(hints.given, range.highest).size == 1
}

test "the least certain item is asked about, until the highest limit leaves nothing open" {
  seed = each(0..100)
  var rng = random.new(seed)
  rows = samples.scattered(model.item_count, edit rng)
  range = limits(rng.between(1, 2), rng.between(2, 7))
  expect_best_questions(rows, Hints.new(model.item_count), range, seed)
}

test "that holds among ties, and from any hints" (case: Case, seed: Int) {
  hints = case.hints()
  if model.groupings(hints.given, case.max_groups).is_empty() { return }
  expect_best_questions(case.rows(), hints, limits(1, case.max_groups), seed)
}

test "a range of one limit asks just what that limit does, even with hardly any search" (
  case: Case,
  seed: Int,
) {
  (distances, hints, limit) = (case.distances(), case.hints(), case.max_groups)
  options = Options { seed, search_limit: each(0, 4, 1000) }
  asked = hinted.next_question_in_range(
    distances,
    hints,
    limits(limit, limit),
    options,
  ) catch reason {
    expect hinted.next_question(distances, hints, limit, options) fails reason
    return
  }

  expect asked == hinted.next_question(distances, hints, limit, options)
}
