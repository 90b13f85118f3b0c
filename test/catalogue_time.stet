// Times the built package as it matches catalogues, against the same input with no hints.
import hinted { Distances, Hint }
import ./timing

// Separates every pair within each catalogue. Item i is in catalogue `i / size`.
fn separations(item_count: Size, size: Int) -> List<Hint> {
  var given = List<Hint>()
  for b in 0..item_count {
    for a in b / size * size..b { given.push(:separate(a, b)) }
  }

  given
}

fn place(item: Int) -> F64 { F64(item % 1000 * 10 + item / 1000) }

fn main() {
  distances = Distances.by(2000, (a, b) => (place(a) - place(b)).abs())
  (easy, hard) = timing.without_and_with(distances, separations(2000, 1000), 1000)
  grouping = timing.group_in_time("two catalogues", easy, hard)
  if grouping.group_of != List.filled_by(2000, item => item % 1000) {
    panic("a thing wasn't matched with its copy")
  }
}
