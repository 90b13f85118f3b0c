// Times the built package with huge distances, against the same input with 1e6 in their place.
import hinted { Distances, Hints }
import ./timing { Input }

fn unhinted(measure: fn(Int, Int) -> F64) -> Input {
  Input { distances: Distances.by(2000, measure), hints: Hints.new(2000), max_groups: 10 }
}

// `measure` is given the number to use for a far pair. A group with one would cost far too much.
fn check(title: Str, far: F64, most_cost: F64, measure: fn(Int, Int, F64) -> F64) {
  (easy, hard) = (unhinted((a, b) => measure(a, b, 1e6)), unhinted((a, b) => measure(a, b, far)))
  cost = timing.cost(timing.group_in_time(title, easy, hard), (a, b) => measure(a, b, far))
  if cost >= most_cost { panic("the grouping costs {cost}") }
  timing.ask_in_time(title, easy, hard)
}

fn in_tens(item: Int) -> F64 { F64(item % 10 * 1000 + item / 10) }

fn main() {
  for huge in [1e18, 1e30, F64.max_value()] {
    check("out of reach", huge, 134_700.0, (a, b, far) => if b - a > 250 {
      far
    } else {
      F64(b - a)
    })
  }

  check("scattered", 1e30, 1_200_000.0, (a, b, far) => {
    if (a * a + a * b + b * b) % 503 == 1 { far } else { (in_tens(a) - in_tens(b)).abs() }
  })
}
