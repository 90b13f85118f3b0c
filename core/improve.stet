// Lowers a layout's cost by small changes, until it's a local optimum.

import ./layout { Layout, are_lower }
import ./moves
import ./problem { Problem }
import ./swaps

// How long a round of moves may go on before its sums are worked out afresh.
const moves_per_bundle = 4

// Moves and swaps bundles until that no longer lowers the cost. If the start keeps rivals apart, so
// does the result.
pub fn to_local_optimum(problem: Problem, take start: List<Int>) -> Layout {
  var layout = Layout.of(problem, start)
  limit = moves_per_bundle * problem.bundles.count()
  loop {
    before = layout.group_costs()
    changes = descend(problem, edit layout, limit)
    if changes == 0 { return layout }

    // Running sums drift a little with each move. So a round that's cut short only leads to another
    // if fresh sums agree that it helped, which rules out going in circles.
    layout = Layout.of(problem, layout.group_of)
    if changes < limit or not are_lower(layout.group_costs(), before) { return layout }
  }
}

// Makes changes that lower the cost, up to a limit, and returns how many it made. Swaps take longer
// to weigh, so they wait until no single move helps.
fn descend(problem: Problem, edit layout: Layout, limit: Int) -> Int {
  var changes = 0
  while changes < limit {
    var made = moves.sweep(problem, edit layout, limit - changes, F64.infinity())
    if made == 0 {
      made = swaps.shortest_first(problem, edit layout, limit - changes)
    }

    if made == 0 { break }
    changes += made
  }

  changes
}
