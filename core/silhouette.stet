// Scores how well a layout suits the distances. Unlike its cost, that can be compared between
// layouts with different numbers of groups.

import ./bundles { Bundles }
import ./layout { Layout }

pub type Score = F64 where -1.0 <= it <= 1.0

// The mean of the items' fits.
pub fn score(fits: [F64]) -> Score {
  if fits.is_empty() { 0.0 } else { fits.sum() / F64(fits.size) }
}

// How much nearer each item is to its own group than to the nearest other one, from -1 to 1. The
// layout has all the sums, so this takes no pass over the distances.
pub fn item_fits(bundles: Bundles, layout: Layout) -> List<F64> {
  List.filled_by(bundles.of_item.size, item => {
    fit(layout, item, layout.group_of[bundles.of_item[item]])
  })
}

fn fit(layout: Layout, item: Int, own: Int) -> F64 {
  to_own = layout.mean_to_others(item, own, own) else return 0.0
  to_other = to_nearest_other(layout, item, own) else return 0.0
  larger = max(to_own, to_other)
  if larger == 0.0 { 0.0 } else { (to_other - to_own) / larger }
}

// The least of an item's mean distances to the other groups, or none if they're all empty.
fn to_nearest_other(layout: Layout, item: Int, own: Int) -> F64? {
  var least: F64? = none
  for group in 0..layout.group_count() {
    if group == own { continue }
    distance = layout.mean_to_others(item, own, group) else continue
    least = min(least else distance, distance)
  }

  least
}
