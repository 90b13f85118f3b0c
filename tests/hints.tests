import hinted { Contradiction, Hint, Hints, NoSuchItem, Relation }
import random
import ./model { Draw }

test "joins and separations carry along a chain" {
  hints = Hints.of(5, [:join(0, 1), :separate(1, 2), :join(3, 2)])
  expect hints.relation(1, 0) == :together
  expect hints.relation(0, 3) == :apart
  expect hints.relation(0, 4) == :unknown
}

test "a separation is refused with the shortest chain of joins" {
  var hints = Hints.of(5, [:join(0, 1), :join(1, 2), :join(2, 3), :join(3, 4), :join(3, 1)])
  expect hints.add(:separate(0, 4)) fails Contradiction {
    refused: :separate(0, 4),
    chain: [0, 1, 3, 4],
  }
}

test "a join is refused with a chain that runs through it" {
  var hints = Hints.of(4, [:join(0, 1), :separate(0, 3), :join(2, 3)])
  expect hints.add(:join(2, 1)) fails Contradiction { refused: :join(2, 1), chain: [0, 1, 2, 3] }
}

test "a contradiction names its hints" {
  expect "{Contradiction { refused: :join(2, 1), chain: [0, 1, 2] }}"
    == "can't join 2 and 1, as these hints conflict: join 0 and 1, join 1 and 2, separate 0 and 2"
}

test "an item can be joined to itself, but not separated from itself" {
  var hints = Hints.of(2, [:join(1, 1)])
  expect hints.add(:separate(1, 1)) fails Contradiction { refused: :separate(1, 1), chain: [1] }
}

test "a hint about an item that doesn't exist is refused" {
  item = each(-1, 2, Int.max_value())
  expect Hints.of(2, [each(Hint.join(0, item), Hint.separate(item, 0))]) fails NoSuchItem { item }
}

test "taking back a link of the chain lets the refused hint in" {
  var hints = Hints.of(3, [:join(0, 1), :join(1, 2), :join(1, 0)])
  expect not hints.retract(:separate(0, 1))
  expect hints.retract(:join(0, 1))
  hints.add(:separate(0, 2))
  expect hints.given == [:join(1, 2), :separate(0, 2)]
}

test "a join that added nothing still holds once another is taken back" {
  var hints = Hints.of(3, [:join(0, 1), :join(1, 2), :join(0, 2)])
  expect hints.retract(:join(1, 2))
  expect hints.relation(1, 2) == :together
  expect hints.add(:separate(1, 2)) fails Contradiction {
    refused: :separate(1, 2),
    chain: [1, 0, 2],
  }

  expect hints.retract(:join(0, 2))
  expect hints.add(:separate(1, 2)) succeeds
}

fn was_given(hint: Hint, given: [Hint]) -> Bool {
  match hint {
    :join(a, b) => given.has(hint) or given.has(:join(b, a))
    :separate(a, b) => given.has(hint) or given.has(:separate(b, a))
  }
}

test "a hint is refused just when no grouping could obey it" (draws: List<Draw>) {
  var hints = Hints.new(model.item_count), accepted = List<Hint>()
  for draw in draws {
    hint = draw.hint()
    is_possible = not model.groupings(accepted + [hint]).is_empty()
    {
      hints.add(hint)
      expect is_possible
      accepted.push(hint)
    } catch Contradiction(conflict) {
      expect not is_possible and conflict.refused == hint
      expect conflict.hints().all(link => was_given(link, accepted + [hint]))
      expect model.groupings(conflict.hints()).is_empty()
    }

    expect hints.given == accepted
  }

  possible = model.groupings(accepted)
  for a in 0..model.item_count {
    for b in 0..model.item_count {
      expected: Relation = if not model.is_settled(possible, a, b) {
        :unknown
      } else if possible[0][a] == possible[0][b] {
        :together
      } else {
        :apart
      }

      expect hints.relation(a, b) == expected
    }
  }
}

test "of two separations that a join conflicts with, the earlier one explains it" {
  var hints = Hints.of(3, [:separate(2, 0), :separate(1, 2), :join(0, 1)])
  expect hints.add(:join(1, 2)) fails Contradiction { refused: :join(1, 2), chain: [2, 1, 0] }
}

fn expect_best_explanations(offered: [Hint]) {
  var hints = Hints.new(model.item_count)
  for hint in offered {
    all = hints.given + [hint]
    hints.add(hint) catch Contradiction(conflict) {
      broken =
        all.filter(other => other is :separate(a, b) and model.joins_between(all, a, b) is not none)
      links = conflict.hints()
      expect links[links.size - 1] == broken[0] and was_given(hint, links)
      expect broken[0] is :separate(a, b) and model.joins_between(all, a, b) == links.size - 1
    }
  }
}

test "a refusal shows the earliest separation that would break, by the fewest joins" (
  draws: List<Draw>,
) {
  expect_best_explanations(draws.map(draw => draw.hint()))
}

test "a refusal shows the fewest joins where there are many ways around" {
  var rng = random.new(each(0..100))
  expect_best_explanations(List.filled_by(20, _ => {
    (a, b) = (rng.below(model.item_count), rng.below(model.item_count))
    if rng.chance(0.7) { Hint.join(a, b) } else { Hint.separate(a, b) }
  }))
}
