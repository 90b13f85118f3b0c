// Times the built package as it matches catalogues, against the same input with no hints.
import hinted { Distances, Hint }
import random
import ./timing

// Separates every pair within each catalogue. Item i is in catalogue `i / size`.
fn separations(item_count: Size, size: Int) -> List<Hint> {
  var given = List<Hint>()
  for b in 0..item_count {
    for a in b / size * size..b { given.push(:separate(a, b)) }
  }

  given
}

// Draws how many things there are, how alike their copies are, how many of those the last catalogue
// lacks, and how many groups there are to spare.
fn check_drawn(catalogue_count: Int, edit rng: random.Rng) {
  size = rng.between(350, 450)
  item_count = catalogue_count * size - rng.below(size / 4)
  noise = 0.01 * rng.float()
  things = List.filled_by(size, _ => (rng.float(), rng.float()))
  points = List.filled_by(item_count, item => {
    (x, y) = things[item % size]
    (x + rng.normal() * noise, y + rng.normal() * noise)
  })

  distances =
    Distances.by(item_count, (a, b) => (points[a].0 - points[b].0).hypot(points[a].1 - points[b].1))
  (easy, hard) =
    timing.without_and_with(distances, separations(item_count, size), size + rng.below(20))
  _ = timing.group_in_time("drawn, {catalogue_count} catalogues of {size}", easy, hard)
}

fn place(item: Int) -> F64 { F64(item % 1000 * 10 + item / 1000) }

fn main() {
  var rng = random.new(1)
  for catalogue_count in [2, 2, 3] { check_drawn(catalogue_count, edit rng) }

  distances = Distances.by(2000, (a, b) => (place(a) - place(b)).abs())
  (easy, hard) = timing.without_and_with(distances, separations(2000, 1000), 1000)
  grouping = timing.group_in_time("two catalogues", easy, hard)
  if grouping.group_of != List.filled_by(2000, item => item % 1000) {
    panic("a thing wasn't matched with its copy")
  }
}
