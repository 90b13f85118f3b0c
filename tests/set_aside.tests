import hinted { Distances, Hint, Hints, NoSuchItem, Options, Question, Turn }
import ./samples { limits, line, the_six, three_apart }

fn the_seven() -> Distances { line([0, 3, 9, 11, 17, 20, 24]) }

const usual: List<Hint> = [:join(0, 1), :join(4, 5), :separate(0, 5)]

fn ask_the_seven(given: [Hint], set_aside: [Int]) -> Turn {
  hinted.next_question_without(the_seven(), Hints.of(7, given), 2, set_aside)
}

fn asks(item: Int, other: Int) -> Turn { :ask(Question { item, other }) }

test "an item that's set aside is passed over, and is asked about once it's back" {
  (distances, hints) = (the_seven(), Hints.of(7, usual))
  turns: List<(List<Int>, Turn)> = [
    ([], asks(3, 1)),
    ([6], asks(3, 1)),
    ([3], asks(2, 1)),
    ([2, 3], asks(6, 5)),
    ([], asks(3, 1)),
  ]
  for (set_aside, turn) in turns {
    expect hinted.next_question_without(distances, hints, 2, set_aside) == turn
    expect hinted.group(distances, hints, 2).groups() == [[0, 1, 2, 3], [4, 5, 6]]
    expect hints.confirmed_groups() == [[0, 1], [4, 5]]
  }
}

test "a confirmed group is asked about through its items at hand, or else passed over" {
  expect ask_the_seven(usual, [1]) == asks(3, 0)
  expect ask_the_seven(usual, [0, 1]) == asks(3, 4)
}

test "order and repeats don't matter" {
  expect ask_the_seven(usual, [3, 2, 3]) == ask_the_seven(usual, [2, 3])
}

test "a number that names no item is refused" {
  item = each(7, -1, Int.min_value(), Int.max_value())
  expect ask_the_seven(usual, [item]) fails NoSuchItem { item }
  expect ask_the_seven(usual, [3, 9, 8, 10]) fails NoSuchItem { item: 8 }

  // That comes first, even if there's no grouping.
  expect hinted.next_question_in_range_without(the_six(), three_apart(), limits(1, 2), [
    item,
  ]) fails NoSuchItem { item }
}

test "joined items are asked about through those at hand" {
  given = usual + [Hint.join(2, 3)]
  expect ask_the_seven(given, []) == asks(2, 1)
  expect ask_the_seven(given, [2]) == asks(3, 1)
  expect ask_the_seven(given, [2, 3]) == asks(6, 5)
}

test "the set that stands in for a confirmed group has an item at hand" {
  expect ask_the_seven([:join(0, 1)], [1]) == asks(3, 0)
  expect ask_the_seven([:join(0, 1)], [0, 1]) == asks(3, 5)
}

test "items can be set aside with a range" {
  (distances, hints, range) = (the_six(), three_apart(), limits(1, 4))
  expect hinted.next_question_in_range_without(distances, hints, range, []) == asks(3, 2)
  expect hinted.next_question_in_range_without(distances, hints, range, [3]) == asks(5, 4)
  expect hinted.next_question_in_range_without(distances, hints, range, [2]) == asks(3, 0)
}

test "with no confirmed group at hand, another open pair is asked" {
  turn = hinted.next_question_without(the_six(), three_apart(), 3, [0, 1, 2, 4])
  expect turn == asks(3, 5) or turn == asks(5, 3)
}

test "having nothing at hand to ask isn't passed off as having finished" {
  given = usual + [Hint.join(2, 1), Hint.join(6, 5)]
  expect ask_the_seven(given, [3]) == :none_at_hand
  expect ask_the_seven(given, [0, 1, 2, 3, 4, 5, 6]) == :none_at_hand
  expect ask_the_seven([], [0, 1, 2, 3, 4, 5]) == :none_at_hand

  // The limit leaves item 3 one group, so it needn't come back.
  finished = given + [Hint.separate(3, 5)]
  expect ask_the_seven(finished, [3]) == :all_settled
  expect ask_the_seven(finished, [0, 1, 2, 3, 4, 5, 6]) == :all_settled
}

test "there's nothing to ask about no items, one item or one group" {
  expect hinted.next_question_without(line([]), Hints.new(0), 2, []) == :all_settled
  expect hinted.next_question_without(line([1]), Hints.new(1), 2, [0]) == :all_settled
  expect hinted.next_question_without(line([1, 2, 3]), Hints.new(3), 1, [0]) == :all_settled
}

test "a confirmed group isn't asked about through an item that only the limit puts in it" {
  // Item 2 can only go with 0 and 1, and item 3 is nearer to them than to 4 and 5.
  expect ask_the_seven(usual + [Hint.separate(2, 4)], [0, 1]) == asks(3, 4)
}

test "giving up on the items that are set aside isn't passed off as having finished" {
  // These have just one grouping, but only among items 0, 1 and 2 does that take no search to see.
  pairs = [(4, 0), (0, 1), (0, 2), (1, 2), (3, 1), (3, 2), (5, 3), (5, 2), (4, 5)]
  hints = Hints.of(6, pairs.map(((a, b)) => Hint.separate(a, b)))
  (distances, options) = (line([0, 100, 200, 1, 201, 101]), Options { search_limit: 0 })
  expect hinted.next_question_without(distances, hints, 3, [3, 4, 5], options) == :none_at_hand
  expect hinted.next_question_without(distances, hints, 3, [3, 4, 5]) == :all_settled

  // Nor is giving up on those at hand passed off as there being no question about them.
  expect hinted.next_question_without(distances, hints, 3, [5], options) fails :gave_up
}
