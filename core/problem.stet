// What stays the same from one layout to the next: the distances, the bundles, how many groups
// there may be, and some sums that are worth working out just once.

import bitset { BitSet }
import ./bundles { Bundles }
import ./distances { Distances }
import ./group_limit { GroupLimit }
import ./hints { Hints }

pub type Problem {
  pub readonly distances: read Distances,
  pub readonly bundles: Bundles,
  pub readonly group_count: Size,
  // For each bundle, the sum of the distances between its own pairs of items.
  pub readonly inner: List<F64>,
  // For each large bundle, the sum of the distances to its items from each item. A swap with every
  // other group may have to weigh it.
  to_large: Map<Int, List<F64>>,
  // Each bundle's rivals again, for looking one up.
  pub readonly rival_sets: List<BitSet>,
}

// From this size on, those sums take no more than a sixteenth of the distances' memory.
pub const large_size = 32

pub fn Problem.new(distances: Distances, take bundles: Bundles, max_groups: GroupLimit) -> Problem {
  Problem {
    distances,
    group_count: usable_groups(bundles, max_groups),
    inner: sums_within(distances, bundles),
    to_large: sums_to_large(distances, bundles),
    rival_sets: rival_sets(bundles),
    bundles,
  }
}

// A limit may be huge, but no more groups can be in use than there are bundles.
fn usable_groups(bundles: Bundles, max_groups: GroupLimit) -> Size {
  min(max_groups, bundles.count())
}

fn rival_sets(bundles: Bundles) -> List<BitSet> {
  bundles.rivals.map(rivals => BitSet.of(rivals.map(rival => Size(rival))))
}

fn sums_within(distances: Distances, bundles: Bundles) -> List<F64> {
  bundles.members.map(items => distances.sum_within(items))
}

fn sums_to_large(distances: Distances, bundles: Bundles) -> Map<Int, List<F64>> {
  var to_large = Map<Int, List<F64>>()
  for bundle, items in bundles.members {
    if items.size < large_size { continue }
    to_large[bundle] =
      List.filled_by(bundles.of_item.size, item => distances.sum_between([item], items))
  }

  to_large
}

// The sums don't depend on the limit, so one problem serves a whole range of limits.
pub fn Problem.set_limit(edit self, max_groups: GroupLimit) {
  @group_count = usable_groups(@bundles, max_groups)
}

// The sum of the distances to a bundle's items from some others.
pub fn Problem.sum_to_bundle(self, bundle: Int, others: [Int]) -> F64 {
  sums = @to_large.get(bundle) else return @distances.sum_between(@bundles.members[bundle], others)
  others.sum(other => sums[other])
}

pub spec fn Problem.is_for(self, hints: Hints, max_groups: Int) -> Bool {
  @bundles.are_of(hints) and @group_count == min(max_groups, @bundles.count())
}

// Whether this is the problem that the hints give, whatever the limit.
pub spec fn Problem.is_made_from(self, hints: Hints) -> Bool {
  (Bundles.of(hints) returns _)
    and (Problem.new(@distances, Bundles.of(hints), 1) returns _)
    and @has_same_items(Problem.new(@distances, Bundles.of(hints), 1))
}

// Whether the two differ in nothing but the limit.
pub spec fn Problem.has_same_items(self, other: Problem) -> Bool {
  identical(self, Problem { ..other, group_count: @group_count })
}
