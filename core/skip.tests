import random
import ./bundles { Bundles }
import ./plain { is_close, keeps_rivals_apart, plain_cost }
import ./problem { problem_with_groups }
import ./starts { Scale, Start }

test "skipping ahead keeps rivals apart, and either lowers the cost or changes nothing" (
  seed: u32,
  scale: Scale,
) {
  var rng = random.new(seed)
  (count, group_count) = (rng.between(2, 40), rng.between(2, 6))
  var start = Start.draw(count, group_count, scale, edit rng)
  start.draw_hints(rng.below(2 * count), count, edit rng)

  bundles = Bundles.of(start.hints)
  problem = problem_with_groups(start.distances, bundles, group_count)
  before = start.bundle_groups(bundles)
  var layout = Layout.of(problem, before)
  if ahead(problem, edit layout, rng.between(1, 4 * count)) {
    cost = plain_cost(problem, layout.group_of)
    expect keeps_rivals_apart(bundles, layout.group_of)
    expect is_close(layout.cost(), cost) and cost <= plain_cost(problem, before) * (1.0 + 1e-12)
  } else {
    expect layout.group_of == before
  }
}
