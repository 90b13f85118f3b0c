// Times the built package on hints that name large sets of joined items. It compares two runs, so
// the machine's speed makes no difference.
import hinted { Distances, Hint, Hints, Options }

// Most items are in a crowd, and the rest are each far from all others.
const crowd_size = 2700
const stray_count = 300
const item_count = crowd_size + stray_count

fn place(item: Int) -> F64 {
  if item < crowd_size { F64(item) / F64(crowd_size) } else { 10.0 * F64(item - crowd_size + 1) }
}

// The quickest of three runs, in case the machine is busy.
fn time_to_group(distances: Distances, given: [Hint]) -> Duration {
  hints = Hints.of(item_count, given)
  times = List.filled_by(3, _ => {
    start = Clock.monotonic()
    grouping = hinted.group(distances, hints, stray_count + 1, Options { starts: 1 })
    if grouping.groups().size != stray_count + 1 { panic("a group was left empty") }
    Clock.monotonic() - start
  })

  times.min() else panic("there were three runs")
}

// The crowd is joined into some sets, and each set is separated from every stray.
fn compare(distances: Distances, set_count: Size) {
  joins = List.filled_by(crowd_size - set_count, item => Hint.join(item, item + set_count))
  separations = List.filled_by(set_count * stray_count, at => {
    Hint.separate(at % set_count, crowd_size + at / set_count)
  })

  (before, after) = (time_to_group(distances, joins), time_to_group(distances, joins + separations))
  Console.print("{set_count.with_noun("set", "sets")}: {before}, and {after} with separations")
  if after > before * 8 {
    panic("separations that the grouping already obeys slowed it down")
  }
}

fn main() {
  spread = Distances.by(item_count, (a, b) => place(b) - place(a))
  tied = Distances.by(item_count, (_, b) => if b < crowd_size { 0.1 } else { 1.0 })
  for set_count in [1, 2, 3, 20] {
    compare(spread, set_count)
    compare(tied, set_count)
  }
}
