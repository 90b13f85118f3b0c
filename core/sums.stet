// A group's items, and the sum of the distances to them from each item, as items come and go.
//
// A huge distance swamps the rest of a sum, and subtracting it doesn't bring them back. So a sum
// that falls far below its peak is added up afresh.

import ./distances { Distances }

pub type Sums {
  pub readonly items: List<Int>,
  pub readonly from_item: List<F64>,
  // The most that each sum has been since it was fresh. This is empty until some items leave.
  peaks: List<F64>,
}

// A sum's error is a share of its peak, so a fall this far costs it three of its sixteen digits.
const max_fall = 1000.0

pub fn Sums.new(take items: List<Int>, take from_item: List<F64>) -> Sums {
  Sums { items, from_item, peaks: [] }
}

// `to_items` has the sum of the distances to these items from each item.
pub fn Sums.add(edit self, items: [Int], to_items: [F64]) {
  @items.extend(items)
  add_each(edit @from_item, to_items)
}

// These items have to be next to each other in `@items`, as a bundle's are.
pub fn Sums.remove(edit self, distances: Distances, items: [Int], to_items: [F64]) {
  first = @items.find(items[0]) else panic("the items are in the group")
  @items.remove_range(first, first + items.size)
  @peaks.grow_to(@from_item.size, 0.0)
  if subtract_each(edit @from_item, edit @peaks, to_items) == 0 { return }

  var fallen = List<Int>()
  for item, sum in @from_item {
    if has_fallen(sum, @peaks[item]) { fallen.push(item) }
  }

  for at, sum in distances.sums_for_some_items(fallen, @items) {
    (@from_item[fallen[at]], @peaks[fallen[at]]) = (sum, 0.0)
  }
}

inline fn has_fallen(sum: F64, peak: F64) -> Bool { sum * max_fall < peak }

simd fn add_each(edit sums: [F64], amounts: [F64]) {
  require sums.size == amounts.size

  for at, amount in amounts { sums[at] += amount }
}

// Returns how many of the sums have fallen too far.
simd fn subtract_each(edit sums: [F64], edit peaks: [F64], amounts: [F64]) -> Int {
  require sums.size == amounts.size, peaks.size == amounts.size

  var fallen = 0
  for at, amount in amounts {
    peaks[at] = if sums[at] > peaks[at] { sums[at] } else { peaks[at] }
    sums[at] -= amount
    fallen += Int(has_fallen(sums[at], peaks[at]))
  }

  fallen
}
