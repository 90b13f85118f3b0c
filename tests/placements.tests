import hinted { Hint, Hints, Placement }
import ./model
import ./samples { Case, line }

test "a placement says how it was forced" {
  hints = Hints.of(6, [:join(0, 1), :separate(2, 3), :join(5, 5)])
  grouping = hinted.group(line([0, 1, 2, 10, 11, 12]), hints, 2)
  expect grouping.placements == [:joined, :joined, :kept_out, :kept_out, :free, :free]
}

test "a spare group doesn't free an item that's alone" {
  grouping = hinted.group(line([0, 1]), Hints.of(2, [:separate(0, 1)]), each(2, 3, Int.max_value()))
  expect grouping.placements == [:kept_out, :kept_out]
}

test "an item that's alone can be kept out by a joined pair" {
  grouping = hinted.group(line([0, 1, 2]), Hints.of(3, [:join(0, 1), :separate(1, 2)]), 5)
  expect grouping.groups() == [[0, 1], [2]]
  expect grouping.placements == [:joined, :joined, :kept_out]
}

test "an item that's alone is free if it could go with another" {
  grouping = hinted.group(line([0, 10, 20]), Hints.of(3, [:separate(0, 1), :separate(0, 2)]), 4)
  expect grouping.groups() == [[0], [1], [2]]
  expect grouping.placements == [:kept_out, :free, :free]
}

test "an item that has company is free to leave for a spare group" {
  grouping = hinted.group(
    line([0, 0, 9]),
    Hints.of(3, [:separate(0, 2), :separate(1, 2)]),
    each(3, Int.max_value()),
  )
  expect grouping.groups() == [[0, 1], [2]]
  expect grouping.placements == [:free, :free, :kept_out]
}

test "in matching catalogues, only the items of one that's short are free" {
  // The catalogues hold items 0 to 2, items 3 to 5, and items 6 and 7.
  distances = line([0, 10, 20, 1, 11, 21, 13, 22])
  pairs = [(0, 1), (0, 2), (1, 2), (3, 4), (3, 5), (4, 5), (6, 7)]
  hints = Hints.of(8, pairs.map(((a, b)) => Hint.separate(a, b)))
  grouping = hinted.group(distances, hints, 3)
  expect grouping.groups() == [[0, 3], [1, 4, 6], [2, 5, 7]]
  expect grouping.placements == List.filled(6, Placement.kept_out) + [Placement.free, :free]
  expect hinted.group(distances, hints, 2) fails :too_few_groups([0, 1, 2])
}

test "with one item, it isn't the hints that decide" {
  expect hinted.group(line([0]), Hints.new(1), 3).placements == [:free]
}

test "with one group, it isn't the hints that decide" {
  expect hinted.group(line([0, 1]), Hints.of(2, [:join(0, 1)]), 1).placements == [:free, :free]
}

// Whether two groupings have the same items together, leaving one item aside.
fn agree_without(item: Int, first: [Int], second: [Int]) -> Bool {
  others = model.items.filter(other => other != item)
  others.all(a => others.all(b => (first[a] == first[b]) == (second[a] == second[b])))
}

test "an item is forced just when hints stop every move of it that changes the grouping" (
  case: Case,
) {
  hints = case.hints()
  if model.groupings(hints.given, case.max_groups).is_empty() { return }
  grouping = hinted.group(case.distances(), hints, case.max_groups)

  // The model has each grouping once, so none of these is the same one under other numbers.
  others = model.groupings([], case.max_groups).filter(other => other != grouping.group_of)
  for item in model.items {
    moves = others.filter(other => agree_without(item, other, grouping.group_of))
    is_stuck = not moves.is_empty() and not moves.any(moved => model.is_obeyed(moved, hints.given))
    expect grouping.placements[item].is_forced() == is_stuck
  }
}
