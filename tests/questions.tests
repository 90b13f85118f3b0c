import hinted { Hint, Hints, Options, Question }
import random
import ./asking
import ./model
import ./samples { Case, line }

test "it asks about the item between two groups, and the nearest item of the likelier one" {
  hints = Hints.of(7, [:separate(0, 6), :join(0, 1)])
  distances = line([0, 2, 3, 9, 20, 21, 22])
  expect hinted.next_question(distances, hints, 2) == Question { item: 3, other: 1 }
}

test "an item that's ruled out of one group is asked about the next" {
  distances = line([0, 1, 9, 20, 21, -1, -2])
  var hints = Hints.of(7, [:join(0, 1), :join(3, 4), :join(5, 6)])
  for (a, b) in [(0, 3), (0, 6), (3, 6), (2, 0)] { hints.add(:separate(a, b)) }
  expect hinted.next_question(distances, hints, 3) == Question { item: 2, other: 5 }
}

test "the last group isn't asked about, unless there's room for another" {
  hints = Hints.of(3, [:separate(0, 1), :separate(1, 2)])
  expect hinted.next_question(line([0, 5, 1]), hints, 2) is none
  expect hinted.next_question(line([0, 5, 1]), hints, 3) == Question { item: 2, other: 0 }
}

test "a pair that only the limit settles is neither asked about nor confirmed" {
  (distances, hints) = (line([0, 10, 9]), Hints.of(3, [:separate(0, 1), :separate(1, 2)]))
  grouping = hinted.group(distances, hints, 2)
  expect grouping.groups() == [[0, 2], [1]]
  expect grouping.placements == [:kept_out, :kept_out, :kept_out]
  expect hinted.next_question(distances, hints, 2) is none
  expect hints.confirmed_groups() == [[0], [1]] and hints.relation(0, 2) == :unknown
}

test "items that have one group left are settled without a search" {
  hints = Hints.of(6, List.filled_by(5, item => Hint.separate(item, item + 1)))
  expect hinted.next_question(line([0, 1, 2, 3, 4, 5]), hints, 2, Options { search_limit: 0 })
    is none
}

// With three groups, 0 and 3 have to be together, since both are separate from 1 and 2.
const diamond: List<Hint> = [
  :separate(4, 0),
  :separate(0, 1),
  :separate(0, 2),
  :separate(1, 2),
  :separate(3, 1),
  :separate(3, 2),
]

test "a pair that's settled in a roundabout way isn't asked about" {
  var hints = Hints.of(5, diamond)
  distances = line([0, 10, 20, each(0..30), 30])
  while hinted.next_question(distances, hints, 3) is some(question) {
    expect question.item != 3 and question.other != 3
    hints.add(question.answer(each(true, false)))
  }

  expect hints.given.size == diamond.size + 1
}

test "giving up isn't passed off as having nothing to ask" {
  // These have just one grouping, but it takes a search to rule out the others.
  hints = Hints.of(6, diamond + [Hint.separate(5, 3), Hint.separate(5, 2), Hint.separate(4, 5)])
  distances = line([0, 100, 200, 1, 201, 101])
  options = Options { search_limit: each(0, 4) }
  expect hinted.group(distances, hints, 3, options) succeeds
  expect hinted.next_question(distances, hints, 3, options) fails :gave_up
  expect hinted.next_question(distances, hints, 3) is none
}

test "a pair that's too hard to decide doesn't keep an easy one from being asked" {
  // Item 3 is the least certain, and it takes a search to learn whether it could be apart from 0.
  places = [0, 100, 200, 66, 100, 0]
  expect hinted.next_question(line(places[..5]), Hints.of(5, diamond), 3, Options {
    search_limit: 4,
  }) == Question { item: 1, other: 4 }

  // With no search at all, it can still ask about an item that's free to move.
  expect hinted.next_question(line(places), Hints.of(6, diamond), 3, Options { search_limit: 0 })
    == Question { item: 5, other: 0 }
}

test "an item that's free to move is asked about, even if no confirmed group can take it" {
  // Only items 4 and 0 are confirmed. Item 4 could go with 1 or 2, and no other item can move.
  (distances, hints) = (line([0, 100, 200, 1, 101]), Hints.of(5, diamond))
  options = Options { search_limit: 0 }
  expect hinted.group(distances, hints, 3, options).placements[4] == :free
  expect hinted.next_question(distances, hints, 3, options) == Question { item: 4, other: 1 }
}

test "there's nothing to ask about fewer than two items, or one group" {
  expect hinted.next_question(line([]), Hints.new(0), 2) is none
  expect hinted.next_question(line([1]), Hints.new(1), 2) is none
  expect hinted.next_question(line([1, 2, 3]), Hints.new(3), 1) is none
}

test "however a person answers, only open pairs are asked, until none is left" (
  case: Case,
  seed: Int,
) {
  var hints = case.hints(), rng = random.new(seed)
  if model.groupings(hints.given, case.max_groups).is_empty() {
    expect hinted.next_question(case.distances(), hints, case.max_groups) fails :too_few_groups(_)
    return
  }

  while hinted.next_question(case.distances(), hints, case.max_groups) is some(question) {
    asking.expect_open(question, hints, case.max_groups)
    hints.add(question.answer(rng.chance(0.4)))
  }

  expect model.groupings(hints.given, case.max_groups).size == 1
}

test "the questions teach it far more than as many random pairs do" {
  var rng = random.new(1), after_questions = 0, after_random = 0
  for _ in 0..5 {
    distances = samples.clouds(90, 3, edit rng)
    var asked = Hints.new(90), at_random = Hints.new(90)
    for _ in 0..40 {
      question = hinted.next_question(distances, asked, 3) else panic("90 items take more answers")
      asked.add(samples.true_hint(question.item, question.other, 3))
      at_random.add(samples.true_hint(rng.below(90), rng.below(90), 3))
    }

    after_questions += samples.mistakes(hinted.group(distances, asked, 3).group_of, 3)
    after_random += samples.mistakes(hinted.group(distances, at_random, 3).group_of, 3)
  }

  expect 2 * after_questions < after_random
}
