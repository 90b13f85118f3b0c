// How the scripts time the package. Each check compares two runs, so the machine's speed makes no
// difference.
import hinted { Distances, Grouping, Hint, Hints, Question }

// A run can be held up by a busy machine, so a check only fails if this many tries all do.
const tries = 5

pub fn time<E>(run: fn() fails E) -> Duration {
  start = Clock.monotonic()
  run()
  Clock.monotonic() - start
}

// Returns what `hard` does, and panics if that takes over `ratio` times as long as `easy`.
pub fn within_ratio<T: Owned, E>(
  title: Str,
  ratio: F64,
  easy: fn() fails E,
  hard: fn() -> T fails E,
) -> T {
  for _ in 0..tries {
    before = time(easy)
    start = Clock.monotonic()
    answer = hard()
    after = Clock.monotonic() - start

    Console.print("{title}: {after}, against {before}")
    if after.float_seconds() <= before.float_seconds() * ratio { return answer }
  }

  panic("{title}: it took over {ratio} times as long as the easy run")
}

pub data Input { distances: Distances, hints: Hints, max_groups: Int }

// The input with no hints, and then with these.
pub fn without_and_with(distances: Distances, given: [Hint], max_groups: Int) -> (Input, Input) {
  count = distances.item_count
  (
    Input { distances, hints: Hints.new(count), max_groups },
    Input { distances, hints: Hints.of(count, given), max_groups },
  )
}

// The sum of each item's mean distance to its group. `measure` gets the lower item first.
pub fn cost(grouping: Grouping, measure: fn(Int, Int) -> F64) -> F64 {
  var sum = 0.0
  for items in grouping.groups() {
    for at, b in items {
      sum += items[..at].sum(a => measure(a, b)) / F64(items.size) * 2.0
    }
  }

  sum
}

// How many times as long a hard input may take as an easy one of the same size.
const hard_ratio = 10.0

// Returns the hard input's grouping.
pub fn group_in_time(title: Str, easy: Input, hard: Input) -> Grouping {
  within_ratio(title, hard_ratio, () => { _ = easy.group() }, () => hard.group())
}

pub fn ask_in_time(title: Str, easy: Input, hard: Input) {
  asked = within_ratio("{title}, asking", hard_ratio, () => { _ = easy.ask() }, () => hard.ask())
  if asked is none { panic("nothing was asked") }
}

fn Input.group(self) -> Grouping { hinted.group(@distances, @hints, @max_groups) }

fn Input.ask(self) -> Question? { hinted.next_question(@distances, @hints, @max_groups) }
