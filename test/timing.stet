// What the scripts that time groupings share.
import hinted { Distances, Grouping, Hint, Hints, NotFound }

pub data Input { distances: Distances, hints: Hints, max_groups: Int }

// The input with no hints, and then with these.
pub fn without_and_with(distances: Distances, given: [Hint], max_groups: Int) -> (Input, Input) {
  count = distances.item_count
  (
    Input { distances, hints: Hints.new(count), max_groups },
    Input { distances, hints: Hints.of(count, given), max_groups },
  )
}

// The sum of each item's mean distance to its group. `measure` gets the lower item first.
pub fn cost(grouping: Grouping, measure: fn(Int, Int) -> F64) -> F64 {
  var sum = 0.0
  for items in grouping.groups() {
    for at, b in items {
      sum += items[..at].sum(a => measure(a, b)) / F64(items.size) * 2.0
    }
  }

  sum
}

// Groups the hard input, and panics if that takes over ten times as long as the easy one.
pub fn group_in_time(title: Str, easy: Input, hard: Input) -> Grouping {
  in_time(title, easy, hard, input => hinted.group(input.distances, input.hints, input.max_groups))
}

pub fn ask_in_time(title: Str, easy: Input, hard: Input) {
  asked = in_time("{title}, asking", easy, hard, input => {
    hinted.next_question(input.distances, input.hints, input.max_groups)
  })

  if asked is none { panic("nothing was asked") }
}

// It has five tries, in case the machine is busy.
fn in_time<T: Owned>(
  title: Str,
  easy: Input,
  hard: Input,
  run: fn(Input) -> T fails NotFound,
) -> T {
  for _ in 0..5 {
    start = Clock.monotonic()
    _ = run(easy)
    middle = Clock.monotonic()
    answer = run(hard)
    (before, after) = (middle - start, Clock.monotonic() - middle)

    Console.print("{title}: {after}, against {before}")
    if after <= before * 10 { return answer }
  }

  panic("it took over ten times as long as the easy input")
}
