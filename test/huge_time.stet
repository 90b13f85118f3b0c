// Times the built package with huge distances, against the same input with 1e6 in their place.
import hinted { Distances, Hint, Hints }
import random
import ./timing { Input }

fn unhinted(measure: fn(Int, Int) -> F64) -> Input {
  Input { distances: Distances.by(2000, measure), hints: Hints.new(2000), max_groups: 10 }
}

// `measure` is given the number to use for a far pair. A group with one would cost far too much.
fn check(title: Str, far: F64, most_cost: F64, measure: fn(Int, Int, F64) -> F64) {
  (easy, hard) = (unhinted((a, b) => measure(a, b, 1e6)), unhinted((a, b) => measure(a, b, far)))
  cost = timing.cost(timing.group_in_time(title, easy, hard), (a, b) => measure(a, b, far))
  if cost >= most_cost { panic("the grouping costs {cost}") }
  timing.ask_in_time(title, easy, hard)
}

fn in_tens(item: Int) -> F64 { F64(item % 10 * 1000 + item / 10) }

type FarPairs = out_of_reach | scattered | with_strays

const drawn_size = 1000

// Draws points in a square, which pairs are far, how far, the limit, and perhaps some separations.
fn check_drawn(far_pairs: FarPairs, edit rng: random.Rng) {
  points = List.filled_by(drawn_size, _ => (rng.float(), rng.float()))
  (limit, seed) = (rng.between(8, 40), rng.below(1000))
  (reach, share) = (0.4 + rng.float() / 4.0, 10.0.pow(-2.0 - 2.0 * rng.float()))
  huge = 10.0.powi(rng.between(18, 300))
  is_varied = rng.chance(0.5)
  separations = List.filled_by(if rng.chance(0.5) { drawn_size } else { 0 }, item => {
    Hint.separate(item, (item + rng.between(1, drawn_size - 1)) % drawn_size)
  })

  inputs = [1e6, huge].map(far => {
    var pair_rng = random.new(seed)
    distances = Distances.by(drawn_size, (a, b) => {
      near = (points[a].0 - points[b].0).hypot(points[a].1 - points[b].1)
      is_far = match far_pairs {
        :out_of_reach => near > reach
        :scattered => pair_rng.chance(share)
        :with_strays => a < 5 or pair_rng.chance(share)
      }

      if not is_far { near } else if is_varied { far * (1.0 + pair_rng.float()) } else { far }
    })

    Input { distances, hints: Hints.of(drawn_size, separations), max_groups: limit }
  })

  _ = timing.group_in_time("drawn, {far_pairs.name}", inputs[0], inputs[1])
}

fn main() {
  var rng = random.new(1)
  for far_pairs in FarPairs.all {
    for _ in 0..4 { check_drawn(far_pairs, edit rng) }
  }

  for huge in [1e18, 1e30, F64.max_value()] {
    check("out of reach", huge, 134_700.0, (a, b, far) => if b - a > 250 {
      far
    } else {
      F64(b - a)
    })
  }

  check("scattered", 1e30, 1_200_000.0, (a, b, far) => {
    if (a * a + a * b + b * b) % 503 == 1 { far } else { (in_tens(a) - in_tens(b)).abs() }
  })
}
