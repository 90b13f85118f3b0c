// The hints that a person has given, which never contradict each other.

import ./hint { Contradiction, Hint, is_among, is_conflict, obeys_all }
import ./explain
import ./links { Links, Relation }

pub type Hints {
  // Every hint that was accepted, in order.
  pub readonly given: List<Hint>,
  links: Links,
  // An item of each confirmed group. Those are bundles that are all each other's rivals.
  internal readonly anchors: List<Int>,
}
  // The links say all that the hints do, and no more.
  claim every hint in @given { is_recorded(@links, hint) }
  claim every group_of: List<Int> {
    if group_of.size == @links.bundle_of.size and obeys_all(group_of, @given) {
      @links.agrees_with(group_of)
    }
  }
  claim every anchor in @anchors { 0 <= anchor < @links.bundle_of.size }
  claim every i in 0..@anchors.size {
    every j in 0..i { @links.relation(@anchors[i], @anchors[j]) == :apart }
  }

spec fn is_recorded(links: Links, hint: Hint) -> Bool {
  count = links.bundle_of.size
  match hint {
    :join(a, b) => 0 <= a < count and 0 <= b < count and links.relation(a, b) == :together
    :separate(a, b) => 0 <= a < count and 0 <= b < count and links.relation(a, b) == :apart
  }
}

// Whether a grouping has each item, and obeys every hint.
pub spec fn Hints.allow(self, group_of: [Int]) -> Bool {
  group_of.size == @item_count() and obeys_all(group_of, @given)
}

// The hints that were accepted never contradict each other, as a group for each bundle obeys them.
pub proof fn can_be_obeyed(hints: Hints) {
  claim any group_of: List<Int> { hints.allow(group_of) }
}

pub data NoSuchItem { item: Int }

NoSuchItem is Shown {
  fn text(self) -> Text { "there's no item {@item}" }
}

pub fn Hints.new(item_count: Size) -> Hints {
  claim result.item_count() == item_count and result.given.is_empty()

  Hints { given: [], links: Links.new(item_count), anchors: [] }
}

// Adds the hints in order, and fails at the first that's refused.
pub fn Hints.of(item_count: Size, given: [Hint]) -> Hints fails Contradiction | NoSuchItem {
  claim if succeeds { result.item_count() == item_count and result.given == given }

  var hints = Hints.new(item_count)
  for hint in given { hints.add(hint) }
  hints
}

pub fn Hints.item_count(self) -> Size { @links.bundle_of.size }

pub fn Hints.relation(self, a: Int, b: Int) -> Relation {
  require 0 <= a < @item_count(), 0 <= b < @item_count()
  claim every group_of: List<Int> {
    if @allow(group_of) and result != :unknown {
      (group_of[a] == group_of[b]) == (result == :together)
    }
  }

  claim if @given.has(:join(a, b)) { result == :together }
  claim if @given.has(:separate(a, b)) { result == :apart }

  @links.relation(a, b)
}

// The groups that the hints keep separate from each other, in the order they were confirmed. The
// first separation confirms two, and a bundle is added once it's separate from all the others.
pub fn Hints.confirmed_groups(self) -> List<List<Int>> {
  claim result.size == @anchors.size and every i, anchor in @anchors { result[i].has(anchor) }
  claim every i, these in result {
    every j, those in result {
      every a in these {
        every b in those {
          0 <= a < @item_count()
            and 0 <= b < @item_count()
            and @relation(a, b) == if i == j { :together } else { :apart }
        }
      }
    }
  }

  @anchors.map(anchor => @links.members[@bundle_name(anchor)].sorted())
}

// Records a hint, unless it names an item that doesn't exist or contradicts the earlier hints.
pub fn Hints.add(edit self, hint: Hint) fails Contradiction | NoSuchItem {
  claim if succeeds { @given == old @given + [hint] } else { identical(self, old self) }
  claim @item_count() == (old self).item_count() and (old @anchors).is_prefix_of(@anchors)
  claim (fails NoSuchItem)
    == not (0 <= hint.items().0 < @item_count() and 0 <= hint.items().1 < @item_count())
  claim if fails Contradiction(conflict) { @is_explained(hint, conflict) }

  (a, b) = hint.items()
  if not 0 <= a < @item_count() { fail NoSuchItem { item: a } }
  if not 0 <= b < @item_count() { fail NoSuchItem { item: b } }

  var candidates = List<Int>()
  match (hint, @relation(a, b)) {
    (:join(_, _), :apart) | (:separate(_, _), :together) => fail @contradiction(hint)
    (:join(_, _), :together) | (:separate(_, _), :apart) => {}
    (:join(_, _), :unknown) => {
      candidates = @candidates_after_join(a, b)
      @links.join(a, b)
    }
    (:separate(_, _), :unknown) => {
      candidates = [a, b]
      @links.separate(a, b)
    }
  }

  @given.push(hint)
  for item in candidates { @try_to_confirm(item) }
}

// Whether the chain is real, and its ends are the items of the right separation. For a refused
// join, that's the earliest one that stands in its way.
spec fn Hints.is_explained(self, refused: Hint, conflict: Contradiction) -> Bool {
  ends = Hint.separate(conflict.chain[0], conflict.chain[conflict.chain.size - 1])
  conflict.refused == refused
    and is_conflict(conflict.chain, @given + [refused])
    and match refused {
      :separate(_, _) => ends == refused
      :join(a, b) => @is_earliest_between(ends, a, b)
    }
}

spec fn Hints.is_earliest_between(self, separation: Hint, a: Int, b: Int) -> Bool {
  @stands_between(separation, a, b) and any at, hint in @given {
    hint == separation and every earlier in @given[..at] { not @stands_between(earlier, a, b) }
  }
}

// Whether a hint separates an item that's together with a from one that's together with b.
spec fn Hints.stands_between(self, hint: Hint, a: Int, b: Int) -> Bool {
  hint is :separate(c, d)
    and ((is_recorded(@links, :join(a, c)) and is_recorded(@links, :join(b, d)))
      or (is_recorded(@links, :join(a, d)) and is_recorded(@links, :join(b, c))))
}

// Takes back a hint, however often and whichever way around it was given. Returns false if it
// wasn't given. This replays all the other hints.
pub fn Hints.retract(edit self, hint: Hint) -> Bool {
  claim @given == (old @given).filter(other => other != hint and other != hint.mirrored())
  claim result == is_among(hint, old @given)
  claim @item_count() == (old self).item_count()
  claim result or identical(self, old self)

  kept = @given.filter(other => other != hint and other != hint.mirrored())
  if kept.size == @given.size { return false }
  self = Hints.of(@item_count(), kept) catch _ { panic("fewer hints can't conflict") }
  true
}

// Once all the groups that there can be are confirmed, an item that's separate from all but one of
// them belongs to that one. This adds those joins, and any that they lead to in the same way.
internal fn Hints.eliminate(edit self, max_groups: Int) {
  if @anchors.size != max_groups { return }

  var waiting = List.filled_by(@item_count(), item => item)
  while waiting.pop() is some(item) {
    if @rival_names(item).size < max_groups - 1 or @is_confirmed(item) { continue }
    [anchor] = @anchors.filter(other => @relation(item, other) == :unknown) else continue
    waiting.extend(@rival_names(item).keys())
    @add(:join(item, anchor)) catch _ { panic("a hint about an unknown pair is accepted") }
  }
}

internal fn Hints.bundle_name(self, item: Int) -> Int { @links.bundle_of[item] }

internal fn Hints.rival_names(self, item: Int) -> read Set<Int> {
  @links.rivals[@bundle_name(item)]
}

// An item of each bundle that may become separate from every confirmed group when a joins b.
fn Hints.candidates_after_join(self, a: Int, b: Int) -> List<Int> {
  if @anchors.is_empty() { return [] }
  if @is_confirmed(a) { return @rival_names(b).keys() }
  if @is_confirmed(b) { return @rival_names(a).keys() }
  [a]
}

fn Hints.is_confirmed(self, item: Int) -> Bool {
  @anchors.any(anchor => @bundle_name(anchor) == @bundle_name(item))
}

fn Hints.try_to_confirm(edit self, item: Int) {
  require 0 <= item < @item_count()

  if @anchors.all(anchor => @relation(item, anchor) == :apart) { @anchors.push(item) }
}

fn Hints.contradiction(self, refused: Hint) -> Contradiction {
  claim @is_explained(refused, result)

  (a, b) = refused.items()
  ends = match refused {
    :separate(_, _) => (a, b)
    :join(_, _) => @separation_between(a, b)
  }

  Contradiction { refused, chain: explain.chain(@item_count(), @given + [refused], ends) }
}

// The items of the earliest hint that makes two items' bundles rivals.
fn Hints.separation_between(self, item: Int, rival: Int) -> (Int, Int) {
  claim @is_earliest_between(:separate(result.0, result.1), item, rival)

  (one, other) = (@bundle_name(item), @bundle_name(rival))
  for hint in @given {
    :separate(a, b) = hint else continue
    bundles = (@bundle_name(a), @bundle_name(b))
    if bundles == (one, other) or bundles == (other, one) { return (a, b) }
  }

  panic("only a hint makes two bundles rivals")
}
