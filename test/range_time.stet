// Times the built package's calls with a range, against one grouping for each of its limits.
import hinted { Distances, GroupRange, Hint, Hints }
import ./timing

const item_count = 2000
const kind_count = 5

// Item i is of kind `i % kind_count`, and the kinds stand clear of each other.
fn place(item: Int) -> F64 { F64(item % kind_count * item_count + item / kind_count) }

const ratio = 1.5

fn group_singly(distances: Distances, hints: Hints, range: GroupRange) {
  for limit in range.lowest..=range.highest { _ = hinted.group(distances, hints, limit) }
}

fn compare(title: Str, distances: Distances, given: [Hint], range: GroupRange) {
  hints = Hints.of(item_count, given)
  choice = timing.within_ratio(
    title,
    ratio,
    easy: () => group_singly(distances, hints, range),
    hard: () => hinted.group_in_range(distances, hints, range),
  )

  if choice.limit != kind_count { panic("it didn't choose the number of kinds") }

  asked = timing.within_ratio(
    "{title}, asking",
    ratio,
    easy: () => group_singly(distances, hints, range),
    hard: () => hinted.next_question_in_range(distances, hints, range),
  )

  if asked is none { panic("nothing was asked") }
}

fn main() {
  distances = Distances.by(item_count, (a, b) => (place(a) - place(b)).abs())
  compare("no hints", distances, [], GroupRange { lowest: 1, highest: 10 })

  joins = List.filled_by(item_count - 20, item => Hint.join(item, item + kind_count))
  compare("nearly all joined", distances, joins, GroupRange { lowest: 4, highest: 5 })
}
