import hinted { BadDistances, NoSuchItem, NotFound }

test "each failure says what went wrong" {
  expect "{NotFound.too_few_groups([1, 4, 7])}"
    == "the hints about 3 items need more groups than allowed"
  expect "{NotFound.gave_up}" == "the search gave up, and a higher search_limit may find an answer"
  expect "{NoSuchItem { item: 9 }}" == "there's no item 9"
  expect "{BadDistances.wrong_row_size(2)}" == "row 2 doesn't have one distance for each item"
  expect "{BadDistances.not_a_distance(1, 2)}"
    == "the distance between 1 and 2 is negative or isn't finite"
  expect "{BadDistances.not_symmetric(1, 2)}"
    == "the distance from 1 to 2 isn't the distance from 2 to 1"
  expect "{BadDistances.not_zero_to_itself(1)}" == "the distance from 1 to itself isn't 0"
}
