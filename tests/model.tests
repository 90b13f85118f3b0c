// A slow model, which answers by trying every way to group a few items. It's written from the
// spec's words, and calls nothing of the package's.
import hinted { Hint }

// With so few items, generated hints often run into each other.
pub const item_count = 6

pub const items: List<Int> = List.filled_by(item_count, item => item)

pub type Item = Int where 0 <= it < item_count

// Two hints in three separate, since a few joins would leave nothing to decide.
pub data Draw { a: Item, b: Item, kind: Int where 0 <= it < 3 }

pub fn Draw.hint(self) -> Hint {
  if @kind == 0 { :join(@a, @b) } else { :separate(@a, @b) }
}

pub fn is_obeyed(group_of: [Int], hints: [Hint]) -> Bool {
  hints.all(hint => match hint {
    :join(a, b) => group_of[a] == group_of[b]
    :separate(a, b) => group_of[a] != group_of[b]
  })
}

// Every grouping that obeys the hints, with its groups numbered in order of their first items.
pub fn groupings(hints: [Hint], max_groups: Int = item_count) -> List<List<Int>> {
  var partial: List<List<Int>> = [[]]
  for _ in 0..item_count {
    partial = partial.flat_map(start => {
      in_use = (start.max() else -1) + 1
      List.filled_by(min(in_use + 1, max_groups), group => start + [group])
    })
  }

  partial.filter(group_of => is_obeyed(group_of, hints))
}

// Whether all of these groupings agree about two items.
pub fn is_settled(possible: [List<Int>], a: Int, b: Int) -> Bool {
  possible.all(group_of => group_of[a] == group_of[b])
    or possible.all(group_of => group_of[a] != group_of[b])
}

// The sum of each item's mean distance to its group.
pub fn cost(rows: [List<F64>], group_of: [Int]) -> F64 {
  List
    .filled_by(rows.size, item => mean_distance(rows, [item], items_in(group_of, group_of[item])))
    .sum()
}

// Each item's silhouette.
pub fn fits(rows: [List<F64>], group_of: [Int]) -> List<F64> {
  List.filled_by(rows.size, item => {
    company = items_in(group_of, group_of[item]).filter(other => other != item)
    others = Set.of(group_of).keys().filter(group => group != group_of[item])
    if company.is_empty() { return 0.0 }

    a = mean_distance(rows, [item], company)
    b = others.map(group => mean_distance(rows, [item], items_in(group_of, group))).min()
      else return 0.0
    if a == 0.0 and b == 0.0 { 0.0 } else { (b - a) / max(a, b) }
  })
}

pub fn score(rows: [List<F64>], group_of: [Int]) -> F64 {
  fits(rows, group_of).sum(fit => fit / F64(rows.size))
}

pub fn items_in(group_of: [Int], group: Int) -> List<Int> {
  List.filled_by(group_of.size, item => item).filter(item => group_of[item] == group)
}

pub fn mean_distance(rows: [List<F64>], these: [Int], those: [Int]) -> F64 {
  these.sum(a => those.sum(b => rows[a][b])) / F64(these.size * those.size)
}

// The fewest joins that lead from one item to another, or none if none do.
pub fn joins_between(hints: [Hint], first: Int, last: Int) -> Int? {
  var reached: List<Int> = [first]
  for steps in 0..item_count {
    if reached.has(last) { return steps }
    reached = items.filter(a => reached.any(b => hints.has(:join(a, b)) or hints.has(:join(b, a))))
  }

  none
}
