// Times the built package on chains of separations, against the same input with no hints.
import hinted { Distances, Hint }
import ./timing

fn check_chain(limit: Int, most_cost: F64) {
  chain = List.filled_by(3999, item => Hint.separate(item, item + 1))
  (easy, hard) = timing.without_and_with(Distances.by(4000, (a, b) => F64(b - a)), chain, limit)
  title = "a chain in {limit} groups"
  cost = timing.cost(timing.group_in_time(title, easy, hard), (a, b) => F64(b - a))
  if cost >= most_cost { panic("the grouping costs {cost}") }
  timing.ask_in_time(title, easy, hard)
}

fn main() {
  check_chain(3, 4_040_000.0)
  check_chain(5, 2_245_000.0)
}
