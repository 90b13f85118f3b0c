// Inputs that several files of tests share.
import hinted { Distances, Hints }
import ./model { Draw }

// Items that lie along a line.
pub fn line(places: [Int]) -> Distances {
  Distances.by(places.size, (a, b) => F64((places[a] - places[b]).abs()))
}

pub type Place = Int where 0 <= it < 20

// A small case for the model. Its places often tie.
pub data Case {
  places: [Place; model.item_count],
  draws: List<Draw>,
  max_groups: Int where 1 <= it <= 7,
}

pub fn Case.distances(self) -> Distances { line(@places.map(place => Int(place))) }

// The hints that are drawn, less those that are refused.
pub fn Case.hints(self) -> Hints {
  var hints = Hints.new(model.item_count)
  for draw in @draws {
    hints.add(draw.hint()) catch _ {}
  }

  hints
}
