test "a table and a function give the same distances, whatever the unit" {
  places = [0.0, 1.0, 4.0]
  by_function = Distances.by(3, (a, b) => 1024.0 * (places[b] - places[a]))
  by_table = Distances.of_rows(places.map(a => places.map(b => (a - b).abs())))
  for a, here in places {
    for b, there in places {
      expect by_table.between(a, b) == (here - there).abs() / 4.0
      expect by_function.between(a, b) == by_table.between(a, b)
    }
  }

  expect by_table.to_earlier(2) == [1.0, 0.75]
}

test "there may be no items, or no distance between them" {
  expect Distances.of_rows([]).item_count == 0
  expect Distances.by(2, (_, _) => 0.0).between(0, 1) == 0.0
}

test "a distance can't be negative, infinite or NaN" {
  bad = each(-1.0, F64.infinity(), 0.0 / 0.0)
  expect Distances.by(3, (a, _) => if a == 1 { bad } else { 1.0 }) fails :not_a_distance(1, 2)
  expect Distances.of_rows([[0.0, bad], [1.0, 0.0]]) fails :not_a_distance(0, 1)
  expect Distances.of_rows([[0.0, 1.0], [1.0, bad]]) fails :not_zero_to_itself(1)
}

test "a table that doesn't look like distances is refused" {
  expect Distances.of_rows([[0.0, 1.0], [1.0]]) fails :wrong_row_size(1)
  expect Distances.of_rows([[0.0, 1.0], [2.0, 0.0]]) fails :not_symmetric(0, 1)
  expect Distances.of_rows([[1.0, 0.2], [0.2, 1.0]]) fails :not_zero_to_itself(0)
  expect Distances.of_rows([
    [0.0, 1.0, 1e18],
    [2.0, 0.0, 1e18],
    [1e18, 1e18, 0.0],
  ]) fails :not_symmetric(0, 1)
}

test "a table that's only off by rounding is accepted" {
  expect Distances.of_rows([[-2e-16, 0.1 + 0.2], [0.3, 2e-16]]).item_count == 2
}

test "a table may be off by one part in a million, and no more" {
  expect Distances.of_rows([[0.0009, 1000.0], [1000.0009, 0.0]]) succeeds
  expect Distances.of_rows([[0.0, 1000.0], [1000.0011, 0.0]]) fails :not_symmetric(0, 1)
  expect Distances.of_rows([
    [0.0, 1000.0],
    [1000.0, each(0.0011, -0.0011)],
  ]) fails :not_zero_to_itself(1)
}
