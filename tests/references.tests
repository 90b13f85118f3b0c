// Reference items are all separate, and nearly every other item is separate from all but one of
// them.
import hinted { Distances, Hint, Hints }
import ./samples { limits }

// Items 0, 1 and 2 are the references, and the last two are only separate from each other.
fn with_references(count: Size) -> (Distances, Hints) {
  places = List.filled_by(count, item => item % 3 * count + item / 3)
  var hints = Hints.of(count, [:separate(count - 1, count - 2)])
  for item in 0..count - 2 {
    for reference in 0..3 {
      if reference != item % 3 { hints.add(:separate(item, reference)) }
    }
  }

  (samples.line(places), hints)
}

test "with the references away, there's no question about items that have one group left" {
  set_time_limit(120s)
  (distances, hints) = with_references(2000)
  away: List<Int> = [0, 1, 2, 1998, 1999]
  expect hinted.next_question_without(distances, hints, 3, away) == :none_at_hand
  expect hinted.next_question_in_range_without(distances, hints, limits(1, 3), away)
    == :none_at_hand
}

test "only the two items that the references don't place are left to ask about" {
  set_time_limit(120s)
  (distances, hints) = with_references(2000)
  expect hinted.next_question_without(distances, hints, 3, [1998, 1999]) == :none_at_hand
  expect hinted.next_question_without(distances, hints, 3, [0, 1, 2, 1999]) is :ask(question)
    and (question.item == 1998 or question.other == 1998)
}
