import hinted { Hints }
import ./model
import ./samples { Case, line }

test "a placement says how it was forced" {
  hints = Hints.of(6, [:join(0, 1), :separate(2, 3), :join(5, 5)])
  grouping = hinted.group(line([0, 1, 2, 10, 11, 12]), hints, 2)
  expect grouping.placements == [:joined, :joined, :kept_out, :kept_out, :free, :free]
}

test "a spare group doesn't free an item that's alone" {
  grouping = hinted.group(line([0, 1]), Hints.of(2, [:separate(0, 1)]), each(2, 3, Int.max_value()))
  expect grouping.placements == [:kept_out, :kept_out]
}

test "an item that's alone can be kept out by a joined pair" {
  grouping = hinted.group(line([0, 1, 2]), Hints.of(3, [:join(0, 1), :separate(1, 2)]), 5)
  expect grouping.groups() == [[0, 1], [2]]
  expect grouping.placements == [:joined, :joined, :kept_out]
}

test "an item that's alone is free if it could go with another" {
  grouping = hinted.group(line([0, 10, 20]), Hints.of(3, [:separate(0, 1), :separate(0, 2)]), 4)
  expect grouping.groups() == [[0], [1], [2]]
  expect grouping.placements == [:kept_out, :free, :free]
}

test "an item that has company is free to leave for a spare group" {
  grouping = hinted.group(
    line([0, 0, 9]),
    Hints.of(3, [:separate(0, 2), :separate(1, 2)]),
    each(3, Int.max_value()),
  )
  expect grouping.groups() == [[0, 1], [2]]
  expect grouping.placements == [:free, :free, :kept_out]
}

test "with one item, it isn't the hints that decide" {
  expect hinted.group(line([0]), Hints.new(1), 3).placements == [:free]
}

test "with one group, it isn't the hints that decide" {
  expect hinted.group(line([0, 1]), Hints.of(2, [:join(0, 1)]), 1).placements == [:free, :free]
}

test "an item is forced just when every move of it breaks a hint" (case: Case) {
  hints = case.hints()
  if case.max_groups == 1 or model.groupings(hints.given, case.max_groups).is_empty() { return }
  grouping = hinted.group(case.distances(), hints, case.max_groups)
  for item in 0..model.item_count {
    var moved = copy grouping.group_of, places = 0
    for group in 0..case.max_groups {
      moved[item] = group
      if model.is_obeyed(moved, hints.given) { places += 1 }
    }

    expect grouping.placements[item].is_forced() == (places == 1)
  }
}
