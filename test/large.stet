// Runs the built package on thousands of items, with hints that make its searches work hard.
import hinted { Contradiction, Distances, Hint, Hints }
import random
import ./timing

const item_count = 3000
const kind_count = 10

// Item i is of kind `i % kind_count`, and the kinds overlap.
fn make_distances(edit rng: random.Rng) -> Distances {
  centers = List.filled_by(kind_count, _ => List.filled_by(6, _ => rng.normal()))
  points = List.filled_by(item_count, item => centers[item % kind_count].map(x => x + rng.normal()))
  Distances.by(item_count, (a, b) => {
    var sum = 0.0
    for axis, x in points[a] { sum += (x - points[b][axis]).powi(2) }
    sum.sqrt()
  })
}

fn true_hints(count: Size, edit rng: random.Rng) -> List<Hint> {
  List.filled_by(count, _ => {
    (a, b) = (rng.below(item_count), rng.below(item_count))
    if a % kind_count == b % kind_count { Hint.join(a, b) } else { Hint.separate(a, b) }
  })
}

fn run(title: Str, distances: Distances, given: [Hint], max_groups: Int, has_question: Bool) {
  taken = timing.time(() => {
    hints = Hints.of(item_count, given)
    if hinted.group(distances, hints, max_groups).groups().size != max_groups {
      panic("a group was left empty")
    }

    if (hinted.next_question(distances, hints, max_groups) is not none) != has_question {
      panic("it's wrong about whether anything is left to ask")
    }
  })

  Console.print("{title}: {taken}")
}

fn main() {
  var rng = random.new(1)
  distances = make_distances(edit rng)
  run("no hints", distances, [], kind_count, true)
  run("mixed hints", distances, true_hints(5 * item_count, edit rng), kind_count, true)

  separations = true_hints(30 * item_count, edit rng).filter(hint => hint is :separate(_, _))
  run("only separations", distances, separations, kind_count, true)

  alternating = List.filled_by(item_count - 1, item => Hint.separate(item, item + 1))
  run("a chain that settles everything", distances, alternating, 2, false)

  var joined = Hints.of(item_count, List.filled_by(item_count - 1, item => :join(item, item + 1)))
  joined.add(:separate(0, item_count - 1)) catch Contradiction(conflict) {
    if conflict.chain.size == item_count { return }
  }

  panic("the longest chain wasn't reported")
}
