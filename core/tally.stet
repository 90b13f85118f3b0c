// What a group costs: the sum of the distances between its pairs of items, divided by its size. For
// squared Euclidean distances, that's what k-means lowers.

import ./gain { Gain }

// How many items a set has, and the sum of the distances between its pairs.
pub data Tally { size: Int, within: F64 }

pub fn Tally.cost(self) -> F64 {
  if @size == 0 { 0.0 } else { @within / F64(@size) }
}

// How much less the set costs if its size grows by this much, and its sum loses and gains these
// amounts. While the size stays the same, the rest of the sum plays no part, however huge it is.
pub fn Tally.gain(self, growth: Int, lost: F64, added: F64) -> Gain {
  if @size + growth == 0 { return Gain.of(@cost()) }
  diluted = @cost() * F64(growth)
  total = Gain { amount: diluted + lost - added, scale: diluted.abs() + lost + added }
  total.shared_by(@size + growth)
}
