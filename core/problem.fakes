// Has just this many groups, even if that's more than there are bundles, so that tests can try
// layouts with any number to spare.
pub fn problem_with_groups(
  distances: Distances,
  take bundles: Bundles,
  group_count: Size,
) -> Problem {
  Problem { ..Problem.new(distances, bundles, 1), group_count }
}
