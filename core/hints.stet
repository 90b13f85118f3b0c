// The hints that a person has given, which never contradict each other.

import ./hint { Contradiction, Hint, is_among, is_conflict, obeys, obeys_all }
import ./confirmed
import ./explain
import ./links { Links, Relation }

pub type Hints {
  // Every hint that was accepted, in order.
  pub readonly given: List<Hint>,
  links: Links,
  // An item of each confirmed group. Those are bundles that are all each other's rivals.
  internal readonly anchors: List<Int>,
}
  // The links say all that the hints do, and no more.
  claim every hint in @given { is_recorded(@links, hint) }
  claim every group_of: List<Int> {
    if group_of.size == @links.bundle_of.size and obeys_all(group_of, @given) {
      @links.agrees_with(group_of)
    }
  }
  claim confirmed.are_right(@anchors, @links)

spec fn is_recorded(links: Links, hint: Hint) -> Bool {
  match hint {
    :join(a, b) => links.are_together(a, b)
    :separate(a, b) => links.are_apart(a, b)
  }
}

// Whether a grouping has each item, and obeys every hint.
pub spec fn Hints.allow(self, group_of: [Int]) -> Bool {
  group_of.size == @item_count() and obeys_all(group_of, @given)
}

// Every item is in one of the allowed groups, and every hint is obeyed.
pub spec fn is_allowed(group_of: [Int], hints: Hints, max_groups: Int) -> Bool {
  hints.allow(group_of) and every group in group_of { 0 <= group < max_groups }
}

// Whether these hints rule out no grouping that the others allow, within a limit on groups.
pub spec fn Hints.follow_from(self, others: Hints, max_groups: Int) -> Bool {
  @item_count() == others.item_count() and every group_of: List<Int> {
    if is_allowed(group_of, others, max_groups) { @allow(group_of) }
  }
}

// The hints that were accepted never contradict each other, as a group for each bundle obeys them.
pub proof fn can_be_obeyed(hints: Hints) {
  claim any group_of: List<Int> { hints.allow(group_of) }
}

// `relation` misses nothing: where it says unknown, the hints allow a grouping either way.
pub proof fn unknown_is_open(hints: Hints, a: Int, b: Int) {
  require 0 <= a < hints.item_count(), 0 <= b < hints.item_count(), hints.relation(a, b) == :unknown
  claim any group_of: List<Int> { hints.allow(group_of) and group_of[a] != group_of[b] }
  claim any group_of: List<Int> { hints.allow(group_of) and group_of[a] == group_of[b] }

  apart = hints.links.bundle_of
  together = apart.map(name => if name == apart[a] { apart[b] } else { name })
  prove hints.allow(apart) and hints.allow(together)
}

// Whether the item is known to be together with or apart from each of the others.
pub spec fn Hints.settle(self, item: Int, others: [Int]) -> Bool {
  every other in others {
    @links.are_together(item, other) or @links.are_apart(item, other)
  }
}

internal spec fn Hints.keep_apart(self, targets: [Int]) -> Bool {
  confirmed.are_all_apart(targets, @links)
}

// Whether one of the targets isn't known to be apart from the item.
internal spec fn Hints.leave_room(self, item: Int, targets: [Int]) -> Bool {
  any target in targets { not @links.are_apart(item, target) }
}

// An item that the targets all settle, and that isn't apart from them all, is together with one.
pub proof fn placed_items_are_known(hints: Hints, targets: [Int], a: Int, b: Int) {
  require hints.keep_apart(targets), hints.leave_room(a, targets), hints.leave_room(b, targets)
  require hints.settle(a, targets), hints.settle(b, targets)
  claim hints.relation(a, b) != :unknown

  // Their targets are then the same, or else apart.
  prove every item in [a, b] {
    any target in targets { hints.links.are_together(item, target) }
  }
}

pub data NoSuchItem { item: Int }

NoSuchItem is Shown {
  fn text(self) -> Text { "there's no item {@item}" }
}

// Whether the hint names this item, and it really doesn't exist.
spec fn NoSuchItem.is_in(self, hint: Hint, item_count: Int) -> Bool {
  (@item == hint.items().0 or @item == hint.items().1) and not 0 <= @item < item_count
}

pub fn Hints.new(item_count: Size) -> Hints {
  claim result.item_count() == item_count and result.given.is_empty()

  Hints { given: [], links: Links.new(item_count), anchors: [] }
}

// Adds the hints in order, and fails at the first that's refused.
pub fn Hints.of(item_count: Size, given: [Hint]) -> Hints fails Contradiction | NoSuchItem {
  claim if succeeds { result.item_count() == item_count and result.given == given }
  claim if fails Contradiction(conflict) {
    given.has(conflict.refused) and is_conflict(conflict.chain, given)
  }

  claim if fails NoSuchItem(missing) {
    any hint in given { missing.is_in(hint, item_count) }
  }

  var hints = Hints.new(item_count)
  for hint in given { hints.add(hint) }
  hints
}

pub fn Hints.item_count(self) -> Size { @links.bundle_of.size }

pub fn Hints.relation(self, a: Int, b: Int) -> Relation {
  require 0 <= a < @item_count(), 0 <= b < @item_count()
  claim every group_of: List<Int> {
    if @allow(group_of) and result != :unknown {
      (group_of[a] == group_of[b]) == (result == :together)
    }
  }

  claim if @given.has(:join(a, b)) { result == :together }
  claim if @given.has(:separate(a, b)) { result == :apart }

  @links.relation(a, b)
}

// The groups that the hints keep separate from each other, in the order they were confirmed. The
// first separation confirms two, and a bundle is added once it's separate from all the others.
pub fn Hints.confirmed_groups(self) -> List<List<Int>> {
  claim result.size == @anchors.size and every i, anchor in @anchors { result[i].has(anchor) }
  claim every i, these in result {
    every j, those in result {
      every a in these {
        every b in those {
          0 <= a < @item_count()
            and 0 <= b < @item_count()
            and @relation(a, b) == if i == j { :together } else { :apart }
        }
      }
    }
  }

  // A group has every item that's together with it.
  claim every group in result {
    every member in group {
      every item in 0..@item_count() {
        if @links.are_together(item, member) { group.has(item) }
      }
    }
  }

  // No item is left out that's separate from all of them.
  claim if result.is_empty() {
    every hint in @given { hint is :join(_, _) }
  }

  claim result.is_empty() or every item in 0..@item_count() {
    any group in result {
      every other in group { @relation(item, other) != :apart }
    }
  }

  groups = @anchors.map(anchor => @links.members[@bundle_name(anchor)].sorted())
  prove every i, items in groups {
    every item in items { @links.are_together(item, @anchors[i]) }
  }

  groups
}

// Records a hint, unless it names an item that doesn't exist or contradicts the earlier hints.
pub fn Hints.add(edit self, hint: Hint) fails Contradiction | NoSuchItem {
  claim if succeeds { @given == old @given + [hint] } else { identical(self, old self) }
  claim @item_count() == (old self).item_count() and (old @anchors).is_prefix_of(@anchors)
  claim (fails NoSuchItem)
    == not (0 <= hint.items().0 < @item_count() and 0 <= hint.items().1 < @item_count())
  claim if fails NoSuchItem(missing) { missing.is_in(hint, @item_count()) }
  claim if fails Contradiction(conflict) { @is_explained(hint, conflict) }

  (a, b) = hint.items()
  if not 0 <= a < @item_count() { fail NoSuchItem { item: a } }
  if not 0 <= b < @item_count() { fail NoSuchItem { item: b } }

  var candidates = List<Int>()
  match (hint, @relation(a, b)) {
    (:join(_, _), :apart) | (:separate(_, _), :together) => fail @contradiction(hint)
    (:join(_, _), :together) | (:separate(_, _), :apart) => {}
    (:join(_, _), :unknown) => {
      candidates = confirmed.candidates_after_join(@anchors, @links, a, b)
      @links.join(a, b)
    }
    (:separate(_, _), :unknown) => {
      candidates = [a, b]
      @links.separate(a, b)
      prove confirmed.are_enough(candidates, @anchors, @links)
    }
  }

  @given.push(hint)
  confirmed.extend(edit @anchors, @links, candidates)
}

// Whether the chain is real, and its ends are the items of the right separation. For a refused
// join, that's the earliest one that stands in its way.
spec fn Hints.is_explained(self, refused: Hint, conflict: Contradiction) -> Bool {
  ends = Hint.separate(conflict.chain[0], conflict.chain[conflict.chain.size - 1])
  conflict.refused == refused
    and is_conflict(conflict.chain, @given + [refused])
    and match refused {
      :separate(_, _) => ends == refused
      :join(a, b) => @is_earliest_between(ends, a, b)
    }
}

spec fn Hints.is_earliest_between(self, separation: Hint, a: Int, b: Int) -> Bool {
  @stands_between(separation, a, b) and any at, hint in @given {
    hint == separation and every earlier in @given[..at] { not @stands_between(earlier, a, b) }
  }
}

// Whether a hint separates an item that's together with a from one that's together with b.
spec fn Hints.stands_between(self, hint: Hint, a: Int, b: Int) -> Bool {
  hint is :separate(c, d)
    and ((@links.are_together(a, c) and @links.are_together(b, d))
      or (@links.are_together(a, d) and @links.are_together(b, c)))
}

// Takes back a hint, however often and whichever way around it was given. Returns false if it
// wasn't given. This replays all the other hints.
pub fn Hints.retract(edit self, hint: Hint) -> Bool {
  claim @given == (old @given).filter(other => other != hint and other != hint.mirrored())
  claim result == is_among(hint, old @given)
  claim @item_count() == (old self).item_count()
  claim result or identical(self, old self)

  kept = @given.filter(other => other != hint and other != hint.mirrored())
  if kept.size == @given.size { return false }
  self = Hints.of(@item_count(), kept) catch _ { panic("fewer hints can't conflict") }
  true
}

// The targets are items that are all apart. Once there's one for each group that there can be, an
// item that's separate from all but one of them belongs with that one. This adds those joins, and
// any that they lead to in the same way.
internal fn Hints.eliminate(edit self, targets: [Int], max_groups: Int) {
  proved require @keep_apart(targets)
  claim @follow_from(old self, max_groups)

  if targets.size != max_groups { return }

  var waiting = List.filled_by(@item_count(), item => item)
  while waiting.pop() is some(item) {
    invariant @follow_from(old self, max_groups)

    if @rival_names(item).size < max_groups - 1 or @links.is_with_any(item, targets) { continue }

    [target] = targets.filter(other => @relation(item, other) == :unknown) else continue
    prove every group_of: List<Int> {
      if is_allowed(group_of, old self, max_groups) { obeys(group_of, :join(item, target)) }
    } by {
      has_a_target(old self, targets, group_of, max_groups, item)
    }

    waiting.extend(@rival_names(item).keys())
    @add(:join(item, target)) catch _ { panic("a hint about an unknown pair is accepted") }
  }
}

// With as many targets as groups, each item's group has one.
proof fn has_a_target(
  hints: Hints,
  targets: [Int],
  group_of: List<Int>,
  max_groups: Int,
  item: Int,
) {
  require is_allowed(group_of, hints, max_groups),
    hints.keep_apart(targets),
    targets.size >= max_groups,
    0 <= item < group_of.size
  claim any target in targets { group_of[target] == group_of[item] }

  groups = targets.map(target => group_of.get(target) else 0)
  if not groups.has(group_of[item]) {
    pigeonhole_in_range(groups + [group_of[item]], group => group, 0, max_groups)
  }
}

// This item and some of its rivals, which are all apart. Those that are apart from the most others
// of them are tried first, so it's usually as many as there can be.
internal fn Hints.apart_around(self, item: Int) -> List<Int> {
  require 0 <= item < @item_count()
  claim @keep_apart(result)

  rivals = @rival_names(item)
  ranked = rivals.map(rival => (-@rival_names(rival).count(other => rivals.has(other)), rival))
  var apart: List<Int> = [item]
  for (_, rival) in ranked.sorted() {
    invariant @keep_apart(apart)

    if @is_apart_from_all(rival, apart) { apart.push(rival) }
  }

  apart
}

internal fn Hints.is_apart_from_all(self, item: Int, others: [Int]) -> Bool {
  claim result == not @leave_room(item, others)

  others.all(other => @relation(item, other) == :apart)
}

internal fn Hints.bundle_name(self, item: Int) -> Int { @links.bundle_of[item] }

internal fn Hints.rival_names(self, item: Int) -> read Set<Int> {
  @links.rivals[@bundle_name(item)]
}

fn Hints.contradiction(self, refused: Hint) -> Contradiction {
  claim @is_explained(refused, result)

  (a, b) = refused.items()
  ends = match refused {
    :separate(_, _) => (a, b)
    :join(_, _) => @separation_between(a, b)
  }

  Contradiction { refused, chain: explain.chain(@item_count(), @given + [refused], ends) }
}

// The items of the earliest hint that makes two items' bundles rivals.
fn Hints.separation_between(self, item: Int, rival: Int) -> (Int, Int) {
  claim @is_earliest_between(:separate(result.0, result.1), item, rival)

  (one, other) = (@bundle_name(item), @bundle_name(rival))
  for hint in @given {
    :separate(a, b) = hint else continue
    bundles = (@bundle_name(a), @bundle_name(b))
    if bundles == (one, other) or bundles == (other, one) { return (a, b) }
  }

  panic("only a hint makes two bundles rivals")
}
