// Inputs that several files of tests share.
import hinted { Distances, GroupRange, Hint, Hints }
import random
import ./model { Draw }

// Items that lie along a line.
pub fn line(places: [Int]) -> Distances {
  Distances.by(places.size, (a, b) => F64((places[a] - places[b]).abs()))
}

// Three pairs, of which the last is the farthest off.
pub fn the_six() -> Distances { line([0, 1, 10, 12, 30, 33]) }

// Separates the first items of those pairs from each other.
pub fn three_apart() -> Hints {
  Hints.of(6, [:separate(0, 2), :separate(0, 4), :separate(2, 4)])
}

pub fn limits(lowest: Int, highest: Int) -> GroupRange { GroupRange { lowest, highest } }

// A table of the distances between points that are scattered over a square, in no clear groups.
pub fn scattered(item_count: Size, edit rng: random.Rng) -> List<List<F64>> {
  points = List.filled_by(item_count, _ => (rng.float(), rng.float()))
  points.map(a => points.map(b => (a.0 - b.0).hypot(a.1 - b.1)))
}

// The model's items, scattered, with hints and a limit. Nearly all the hints separate, so they
// often take a search, and may need more groups than the limit allows.
pub fn tangled(edit rng: random.Rng) -> (Distances, Hints, Int) {
  distances = Distances.of_rows(scattered(model.item_count, edit rng))
  limit = rng.between(2, 4)
  var hints = Hints.new(model.item_count)
  for _ in 0..rng.below(20) {
    (a, b) = (rng.below(model.item_count), rng.below(model.item_count))
    hints.add(if rng.chance(0.05) { :join(a, b) } else { :separate(a, b) }) catch _ {}
  }

  (distances, hints, limit)
}

pub type Place = Int where 0 <= it < 20

// A small case for the model. Its places often tie.
pub data Case {
  places: [Place; model.item_count],
  draws: List<Draw>,
  max_groups: Int where 1 <= it <= 7,
}

pub fn Case.distances(self) -> Distances { line(@places.map(place => Int(place))) }

pub fn Case.rows(self) -> List<List<F64>> { @places.map(a => @places.map(b => F64((a - b).abs()))) }

// The hints that are drawn, less those that are refused.
pub fn Case.hints(self) -> Hints {
  var hints = Hints.new(model.item_count)
  for draw in @draws {
    hints.add(draw.hint()) catch _ {}
  }

  hints
}

// Overlapping clouds of points in six dimensions. Item i really belongs to cloud `i % cloud_count`.
pub fn clouds(item_count: Size, cloud_count: Size, edit rng: random.Rng) -> Distances {
  centers = List.filled_by(cloud_count, _ => List.filled_by(6, _ => rng.normal()))
  points =
    List.filled_by(item_count, item => centers[item % cloud_count].map(x => x + rng.normal()))
  Distances.by(item_count, (a, b) => {
    var sum = 0.0
    for axis, x in points[a] { sum += (x - points[b][axis]).powi(2) }
    sum.sqrt()
  })
}

// What someone who knows the clouds would say.
pub fn true_hint(a: Int, b: Int, cloud_count: Size) -> Hint {
  if a % cloud_count == b % cloud_count { :join(a, b) } else { :separate(a, b) }
}

// How many pairs a grouping gets wrong.
pub fn mistakes(group_of: [Int], cloud_count: Size) -> Int {
  var count = 0
  for b, group in group_of {
    for a in 0..b {
      if (group_of[a] == group) != (a % cloud_count == b % cloud_count) { count += 1 }
    }
  }

  count
}
