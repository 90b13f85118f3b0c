import random
import ./bundles { Bundles }
import ./hint { Hint }
import ./hints { Hints }
import ./plain { is_close }
import ./problem { problem_with_groups }
import ./starts { Scale, draw_distances }

// A sum that's wrong makes moves look helpful that aren't, and hides those that are.
test "a layout's sums stay true, whatever has passed through them" (seed: u32, scale: Scale) {
  var rng = random.new(seed)
  (count, group_count) = (rng.between(2, 40), rng.between(2, 4))
  distances = draw_distances(count, scale, edit rng)
  joins = List.filled_by(rng.below(count / 2), _ => Hint.join(rng.below(count), rng.below(count)))
  bundles = Bundles.of(Hints.of(count, joins))
  problem = problem_with_groups(distances, bundles, group_count)
  var layout = Layout.of(problem, bundles.members.map(_ => rng.below(group_count)))
  for _ in 0..100 {
    bundle = rng.below(bundles.count())
    layout.move(
      problem,
      bundle,
      (layout.group_of[bundle] + rng.between(1, group_count - 1)) % group_count,
    )
    fresh = Layout.of(problem, layout.group_of)
    for group in 0..group_count {
      expect is_close(layout.tallies[group].cost(), fresh.tallies[group].cost())
      for item in 0..count {
        expect is_close(layout.sum_to_group(group, [item]), fresh.sum_to_group(group, [item]))
      }
    }
  }
}
