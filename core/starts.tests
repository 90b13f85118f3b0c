// Draws the inputs that the tests of layouts share.
import random
import ./bundles { Bundles }
import ./distances { Distances }
import ./hints { Hints }
import ./problem { large_size }

// People write a huge number for "nothing alike", which swamps any sum that it's added to.
pub type Scale = even | with_huge | with_ties | with_every_size

pub fn draw_distances(count: Size, scale: Scale, edit rng: random.Rng) -> Distances {
  Distances.by(count, (_, _) => match scale {
    :even => rng.float()
    :with_huge => if rng.chance(0.03) { 1e30 } else { rng.float() }
    :with_ties => F64(rng.below(2))
    :with_every_size => 10.0.powi(rng.below(40)) * rng.float()
  })
}

// A grouping to improve, and hints that are all true of it.
pub data Start { distances: Distances, hints: Hints, item_groups: List<Int>, group_count: Size }

// The first `count` items are in random groups. Each large bundle is made of further items, which
// are joined to one of those. There are no other hints yet.
pub fn Start.draw(
  count: Size,
  group_count: Size,
  scale: Scale,
  edit rng: random.Rng,
  large_count: Size = 0,
) -> Start {
  total = count + large_count * large_size
  distances = draw_distances(total, scale, edit rng)
  var item_groups = List.filled_by(count, _ => rng.below(group_count)), hints = Hints.new(total)
  for item in count..total {
    leader = (item - count) / large_size % count
    item_groups.push(item_groups[leader])
    hints.add(:join(item, leader))
  }

  Start { distances, hints, item_groups, group_count }
}

// Adds hints about random pairs of the first `count` items.
pub fn Start.draw_hints(edit self, hint_count: Int, count: Size, edit rng: random.Rng) {
  for _ in 0..hint_count {
    (a, b) = (rng.below(count), rng.below(count))
    @hints.add(if @item_groups[a] == @item_groups[b] { :join(a, b) } else { :separate(a, b) })
  }
}

pub fn Start.bundle_groups(self, bundles: Bundles) -> List<Int> {
  bundles.members.map(items => @item_groups[items[0]])
}
