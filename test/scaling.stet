// Times the built package on large sets of joined items, with separations that the grouping already
// obeys, against the same input without them.
import hinted { Distances, Hint, Hints, Options }
import ./timing

// Most items are in a crowd, and the rest are each far from all others.
const crowd_size = 2700
const stray_count = 300
const item_count = crowd_size + stray_count

fn place(item: Int) -> F64 {
  if item < crowd_size { F64(item) / F64(crowd_size) } else { 10.0 * F64(item - crowd_size + 1) }
}

fn fill_every_group(distances: Distances, hints: Hints) {
  grouping = hinted.group(distances, hints, stray_count + 1, Options { starts: 1 })
  if grouping.groups().size != stray_count + 1 { panic("a group was left empty") }
}

// The crowd is joined into some sets, and each set is separated from every stray.
fn compare(distances: Distances, set_count: Size) {
  joins = List.filled_by(crowd_size - set_count, item => Hint.join(item, item + set_count))
  separations = List.filled_by(set_count * stray_count, at => {
    Hint.separate(at % set_count, crowd_size + at / set_count)
  })

  (joined, separated) = (Hints.of(item_count, joins), Hints.of(item_count, joins + separations))
  timing.within_ratio(
    "{set_count.with_noun("set", "sets")}, with separations",
    ratio: 8.0,
    easy: () => fill_every_group(distances, joined),
    hard: () => fill_every_group(distances, separated),
  )
}

fn main() {
  spread = Distances.by(item_count, (a, b) => place(b) - place(a))
  tied = Distances.by(item_count, (_, b) => if b < crowd_size { 0.1 } else { 1.0 })
  for set_count in [1, 2, 3, 20] {
    compare(spread, set_count)
    compare(tied, set_count)
  }
}
