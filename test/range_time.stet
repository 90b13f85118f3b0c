// Times the built package's calls with a range, against one grouping for each of its limits.
import hinted { Distances, GroupRange, Hint, Hints }

const item_count = 2000
const kind_count = 5

// Item i is of kind `i % kind_count`, and the kinds stand clear of each other.
fn place(item: Int) -> F64 { F64(item % kind_count * item_count + item / kind_count) }

fn time(run: fn() fails hinted.NotFound) -> Duration {
  start = Clock.monotonic()
  run()
  Clock.monotonic() - start
}

// It has five tries, in case the machine is busy.
fn compare(title: Str, distances: Distances, given: [Hint], range: GroupRange) {
  hints = Hints.of(item_count, given)
  for _ in 0..5 {
    singly = time(() => {
      for limit in range.lowest..=range.highest { _ = hinted.group(distances, hints, limit) }
    })

    to_group = time(() => {
      if hinted.group_in_range(distances, hints, range).limit != kind_count {
        panic("it didn't choose the number of kinds")
      }
    })

    to_ask = time(() => {
      if hinted.next_question_in_range(distances, hints, range) is none {
        panic("nothing was asked")
      }
    })

    Console.print("{title}: {singly} a limit at a time, {to_group} to group, and {to_ask} to ask")
    if max(to_group, to_ask) * 2 <= singly * 3 { return }
  }

  panic("a range took much longer than its limits do")
}

fn main() {
  distances = Distances.by(item_count, (a, b) => (place(a) - place(b)).abs())
  compare("no hints", distances, [], GroupRange { lowest: 1, highest: 10 })

  joins = List.filled_by(item_count - 20, item => Hint.join(item, item + kind_count))
  compare("nearly all joined", distances, joins, GroupRange { lowest: 4, highest: 5 })
}
