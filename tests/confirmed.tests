import hinted { Hint, Hints }
import ./model { Draw }

test "nothing is confirmed until something is separated" {
  var hints = Hints.of(4, [:join(0, 1)])
  expect hints.confirmed_groups().is_empty()
  hints.add(:separate(2, 1))
  expect hints.confirmed_groups() == [[2], [0, 1]]
}

test "a join confirms a group that it doesn't name" {
  var hints = Hints.of(4, [:separate(0, 1), :separate(2, 0), :separate(2, 3)])
  expect hints.confirmed_groups() == [[0], [1]]
  hints.add(each(Hint.join(3, 1), Hint.join(1, 3)))
  expect hints.confirmed_groups() == [[0], [1, 3], [2]]
}

test "two items that are each separate from half the groups are confirmed by joining them" {
  hints = Hints.of(4, [:separate(0, 1), :separate(2, 0), :separate(3, 1), :join(2, 3)])
  expect hints.confirmed_groups() == [[0], [1], [2, 3]]
}

test "a separation that's taken back and given again comes last, so other groups are confirmed" {
  var hints = Hints.of(4, [:separate(0, 1), :separate(2, 3)])
  expect hints.confirmed_groups() == [[0], [1]]
  expect hints.retract(:separate(1, 0))
  expect hints.confirmed_groups() == [[2], [3]]
  hints.add(:separate(0, 1))
  expect hints.confirmed_groups() == [[2], [3]]
}

test "confirmed groups are separate, only grow, and leave none out" (draws: List<Draw>) {
  var hints = Hints.new(model.item_count)
  for draw in draws {
    before = hints.confirmed_groups()
    hints.add(draw.hint()) catch _ { continue }
    groups = hints.confirmed_groups()
    for at, group in before { expect group.all(item => groups[at].has(item)) }

    possible = model.groupings(hints.given)
    for item in 0..model.item_count {
      with_item = groups.filter(group => possible.all(way => way[item] == way[group[0]]))
      without_item = groups.count(group => possible.all(way => way[item] != way[group[0]]))
      expect with_item == groups.filter(group => group.has(item))
      if with_item.is_empty() {
        expect groups.is_empty() or without_item < groups.size
      } else {
        expect without_item == groups.size - 1
      }
    }
  }
}
