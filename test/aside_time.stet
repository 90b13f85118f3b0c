// Times the built package's questions with items set aside, against the same hints with none.
import hinted { Distances, GroupRange, Hint, Hints, Turn }
import ./timing

const item_count = 3000
const kind_count = 3

// Item i is of kind `i % kind_count`, and the kinds stand clear of each other.
fn place(item: Int) -> F64 { F64(item % kind_count * item_count + item / kind_count) }

fn items_where(is_chosen: fn(Int) -> Bool) -> List<Int> {
  List.filled_by(item_count, item => item).filter(item => is_chosen(item))
}

fn compare(title: Str, distances: Distances, given: [Hint], set_aside: [Int]) -> Turn {
  hints = Hints.of(item_count, given)
  timing.within_ratio(
    "{title}, with {set_aside.size} set aside",
    ratio: 1.5,
    easy: () => { _ = hinted.next_question(distances, hints, kind_count) },
    hard: () => hinted.next_question_without(distances, hints, kind_count, set_aside),
  )
}

// Nearly every item is separate from two of the first three, which are set aside with the last two.
fn ask_without_references(count: Size) {
  places = List.filled_by(count, item => F64(item % 3 * count + item / 3))
  distances = Distances.by(count, (a, b) => (places[a] - places[b]).abs())
  var hints = Hints.of(count, [:separate(count - 1, count - 2)])
  for item in 0..count - 2 {
    for reference in 0..3 {
      if reference != item % 3 { hints.add(:separate(item, reference)) }
    }
  }

  (away, range) = ([0, 1, 2, count - 2, count - 1], GroupRange { lowest: 1, highest: 3 })
  taken = timing.time(() => {
    if hinted.next_question_without(distances, hints, 3, away) != :none_at_hand
        or hinted.next_question_in_range_without(distances, hints, range, away) != :none_at_hand {
      panic("it's wrong about what's left")
    }
  })

  Console.print("twice without the references: {taken}")
}

fn main() {
  distances = Distances.by(item_count, (a, b) => (place(a) - place(b)).abs())
  if compare("no hints", distances, [], items_where(item => item % 20 == 0)) is not :ask(_) {
    panic("nothing was asked")
  }

  if compare("nothing at hand", distances, [], items_where(_ => true)) != :none_at_hand {
    panic("it's wrong about what's left")
  }

  // All but the last 30 items are joined by kind.
  joins = List.filled_by(item_count - 30 - kind_count, item => Hint.join(item, item + kind_count))
  confirmed = joins + [Hint.separate(0, 1), Hint.separate(0, 2), Hint.separate(1, 2)]
  if compare(
    "no confirmed group at hand",
    distances,
    confirmed,
    items_where(item => item < item_count - 30),
  ) is not :ask(_) {
    panic("nothing was asked")
  }

  // Each item is separate from the two before it, which leaves it one group. But the first
  // separation is with the last item, and so no third group is ever confirmed.
  last = item_count - 1
  var strip: List<Hint> = [:separate(0, last), :separate(0, 1)]
  for item in 2..last {
    strip.extend([Hint.separate(item, item - 1), Hint.separate(item, item - 2)])
  }

  if compare("only the limit settles those at hand", distances, strip, [last]) != :none_at_hand {
    panic("it's wrong about what's left")
  }

  // Now the last two items are separate from the first alone, and one of them is at hand.
  loose = strip.filter(hint => hint.items().0 != last - 1) + [Hint.separate(0, last - 1)]
  if compare("one item at hand is loose", distances, loose, [last]) is not :ask(_) {
    panic("nothing was asked")
  }

  ask_without_references(6000)
}
