// Finds the chain of hints that shows a contradiction.

import graph
import ./hint { Hint, is_conflict }

// Returns a shortest chain of joins between two items, which the hints both join and separate.
pub fn chain(item_count: Size, hints: [Hint], ends: (Int, Int)) -> List<Int> {
  claim is_conflict(result, hints) and (result[0], result[result.size - 1]) == ends

  var partners = List.filled(item_count, List<Int>())
  for hint in hints {
    :join(a, b) = hint else continue
    partners[a].push(b)
    partners[b].push(a)
  }

  (first, last) = ends
  path: List<Int>? = if first == last {
    [first]
  } else {
    graph.Graph.of_lists(partners).shortest_path(first, item => item == last)
  }

  found = path else panic("the items of a bundle are linked by joins")
  if not shows_conflict(found, Set.of(hints)) { panic("a chain has a link that no hint gave") }
  if (found[0], found[found.size - 1]) != ends { panic("a chain has the wrong ends") }
  found
}

fn shows_conflict(items: [Int], hints: Set<Hint>) -> Bool {
  first = items.first() else return false
  last = items[items.size - 1]
  for i in 1..items.size {
    if not hints.has(:join(items[i - 1], items[i]))
        and not hints.has(:join(items[i], items[i - 1])) {
      return false
    }
  }

  hints.has(:separate(first, last)) or hints.has(:separate(last, first))
}
