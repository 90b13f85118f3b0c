// Holds the package's questions to the slow models, for the tests that play whole sessions.
import hinted { Hints, Question }
import ./model
import ./question_model { Session }

// A question has to be open and at hand.
pub fn expect_open(question: Question, hints: Hints, max_groups: Int, set_aside: [Int] = []) {
  Question { item, other } = question
  expect not set_aside.has(item) and not set_aside.has(other)
  expect not model.is_settled(model.groupings(hints.given, max_groups), item, other)
}

// It also has to be one that comes first, when it's weighed in the grouping `group_of`. If the
// model puts none first, any that's left is about a group that only the limit sets apart.
pub fn expect_best(
  asked: Question?,
  rows: [List<F64>],
  hints: Hints,
  max_groups: Int,
  group_of: [Int],
  set_aside: [Int] = [],
) {
  best = Session {
    rows,
    given: hints.given,
    max_groups,
    confirmed: hints.confirmed_groups(),
    group_of,
    set_aside,
  }.best_questions()

  if asked is some(question) { expect_open(question, hints, max_groups, set_aside) }
  expect best.is_empty() or (asked is some(question) and best.has((question.item, question.other)))
}
