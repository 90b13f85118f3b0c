// Times the built package on chains of separations, against the same input with no hints.
import hinted { Distances, Hint }
import random
import ./timing

fn check_chain(limit: Int, most_cost: F64) {
  chain = List.filled_by(3999, item => Hint.separate(item, item + 1))
  (easy, hard) = timing.without_and_with(Distances.by(4000, (a, b) => F64(b - a)), chain, limit)
  title = "a chain in {limit} groups"
  cost = timing.cost(timing.group_in_time(title, easy, hard), (a, b) => F64(b - a))
  if cost >= most_cost { panic("the grouping costs {cost}") }
  timing.ask_in_time(title, easy, hard)
}

// A strip separates each item from the next two, and turns are runs of joined items.
type Pattern = chain | ring | strip | turns

const drawn_size = 2000

fn hints_of(pattern: Pattern, edit rng: random.Rng) -> List<Hint> {
  chain = List.filled_by(drawn_size - 1, item => {
    if pattern == :turns and rng.chance(0.5) {
      Hint.join(item, item + 1)
    } else {
      Hint.separate(item, item + 1)
    }
  })

  match pattern {
    :chain | :turns => chain
    :ring => chain + [Hint.separate(0, drawn_size - 1)]
    :strip => chain + List.filled_by(drawn_size - 2, item => Hint.separate(item, item + 2))
  }
}

// Draws the items' places, whether distances are squared, the limit, and the order of the hints.
fn check_drawn(pattern: Pattern, edit rng: random.Rng) {
  places = List.filled_by(drawn_size, _ => rng.float()).sorted()
  power = rng.between(1, 2)
  distances = Distances.by(drawn_size, (a, b) => (places[b] - places[a]).powi(power))
  limit = rng.between(3, 7) + Int(pattern == :strip)
  var given = hints_of(pattern, edit rng)
  rng.shuffle(edit given)
  (easy, hard) = timing.without_and_with(distances, given, limit)
  _ = timing.group_in_time("drawn, {pattern.name} in {limit} groups", easy, hard)
}

fn main() {
  var rng = random.new(1)
  for pattern in Pattern.all {
    for _ in 0..2 { check_drawn(pattern, edit rng) }
  }

  check_chain(3, 4_040_000.0)
  check_chain(5, 2_245_000.0)
}
