import ./distances { Distances }
import ./hint { Hint }
import ./hints { Hints }
import ./problem { problem_with_groups }

// The items lie on a line, and `group_of` puts each bundle in one of four groups.
fn fits_of(places: [Int], group_of: [Int], given: [Hint] = []) -> List<F64> {
  distances = Distances.by(places.size, (a, b) => F64((places[a] - places[b]).abs()))
  bundles = Bundles.of(Hints.of(places.size, given))
  item_fits(bundles, Layout.of(problem_with_groups(distances, bundles, 4), copy group_of))
}

test "a fit compares an item's own group with the nearest other one, and is 0 if it's alone" {
  expect fits_of([0, 2, 4, 16], [0, 0, 1, 3]) == [0.5, 0.0, 0.0, 0.0]
  expect fits_of([0, 4, 5, 16], [0, 0, 1, 3]) == [0.2, -0.75, 0.0, 0.0]
}

test "joined items each have a fit of their own" {
  expect fits_of([0, 4, 5, 16], [0, 1, 3], [:join(0, 1)]) == [0.2, -0.75, 0.0, 0.0]
}

test "a fit is 0 if only one group is in use" {
  expect fits_of([0, 1, 4], [2, 2, 2]) == [0.0, 0.0, 0.0]
}

test "a fit is 0 if both means are, and 1 if only the item's own is" {
  expect fits_of([3, 3, 3, 8, 8], [0, 0, 1, 2, 2]) == [0.0, 0.0, 0.0, 1.0, 1.0]
}

test "the score is the mean fit, or 0 with no items" {
  expect score([0.5, -0.25, 0.0, 1.0]) == 0.3125
  expect score([]) == 0.0
}
