// The hints that a person has given, which never contradict each other.
//
// Items that are joined, directly or through others, are fused into a *bundle*, which is named
// after one of them. Two bundles are *rivals* if a hint separates an item of one from an item of
// the other.

import ./hint { Contradiction, Hint, is_conflict, obeys_all }
import ./explain

pub type Hints {
  // Every hint that was accepted, in order.
  pub readonly given: List<Hint>,
  bundle_of: List<Int>,
  // These two are indexed by a bundle's name, and are empty where no bundle has that name.
  members: List<List<Int>>,
  rivals: List<Set<Int>>,
  // An item of each confirmed group. Those are bundles that are all each other's rivals.
  internal readonly anchors: List<Int>,
}

pub data NoSuchItem { item: Int }

NoSuchItem is Shown {
  fn text(self) -> Text { "there's no item {@item}" }
}

// What the hints say about two items, directly or through a chain of joins.
pub type Relation = together | apart | unknown

pub fn Hints.new(item_count: Size) -> Hints {
  Hints {
    given: [],
    bundle_of: List.filled_by(item_count, item => item),
    members: List.filled_by(item_count, item => [item]),
    rivals: List.filled(item_count, Set<Int>()),
    anchors: [],
  }
}

// Adds the hints in order, and fails at the first that's refused.
pub fn Hints.of(item_count: Size, given: [Hint]) -> Hints fails Contradiction | NoSuchItem {
  var hints = Hints.new(item_count)
  for hint in given { hints.add(hint) }
  hints
}

pub fn Hints.item_count(self) -> Size { @bundle_of.size }

pub fn Hints.relation(self, a: Int, b: Int) -> Relation {
  require 0 <= a < @item_count(), 0 <= b < @item_count()

  if @bundle_of[a] == @bundle_of[b] { return :together }
  if @rivals[@bundle_of[a]].has(@bundle_of[b]) { :apart } else { :unknown }
}

// The groups that the hints keep separate from each other, in the order they were confirmed. The
// first separation confirms two, and a bundle is added once it's separate from all the others.
pub fn Hints.confirmed_groups(self) -> List<List<Int>> {
  @anchors.map(anchor => @members[@bundle_of[anchor]].sorted())
}

// Records a hint, unless it names an item that doesn't exist or contradicts the earlier hints.
pub fn Hints.add(edit self, hint: Hint) fails Contradiction | NoSuchItem {
  (a, b) = hint.items()
  if not 0 <= a < @item_count() { fail NoSuchItem { item: a } }
  if not 0 <= b < @item_count() { fail NoSuchItem { item: b } }

  match (hint, @relation(a, b)) {
    (:join(_, _), :apart) | (:separate(_, _), :together) => fail @contradiction(hint)
    (:join(_, _), :together) | (:separate(_, _), :apart) => {}
    (:join(_, _), :unknown) => {
      candidates = @candidates_after_join(a, b)
      @fuse(@bundle_of[a], @bundle_of[b])
      for item in candidates { @try_to_confirm(item) }
    }
    (:separate(_, _), :unknown) => {
      @rivals[@bundle_of[a]].add(@bundle_of[b])
      @rivals[@bundle_of[b]].add(@bundle_of[a])
      @try_to_confirm(a)
      @try_to_confirm(b)
    }
  }

  @given.push(hint)
}

// Takes back a hint, however often and whichever way around it was given. Returns false if it
// wasn't given. This replays all the other hints.
pub fn Hints.retract(edit self, hint: Hint) -> Bool {
  kept = @given.filter(other => other != hint and other != hint.mirrored())
  if kept.size == @given.size { return false }
  self = Hints.of(@item_count(), kept) catch _ { panic("fewer hints can't conflict") }
  true
}

// Once all the groups that there can be are confirmed, an item that's separate from all but one of
// them belongs to that one. This adds those joins, and any that they lead to in the same way.
internal fn Hints.eliminate(edit self, max_groups: Int) {
  if @anchors.size != max_groups { return }

  var waiting = List.filled_by(@item_count(), item => item)
  while waiting.pop() is some(item) {
    if @rival_names(item).size < max_groups - 1 or @is_confirmed(item) { continue }
    [anchor] = @anchors.filter(other => @relation(item, other) == :unknown) else continue
    waiting.extend(@rival_names(item).keys())
    @add(:join(item, anchor)) catch _ { panic("a hint about an unknown pair is accepted") }
  }
}

internal fn Hints.bundle_name(self, item: Int) -> Int { @bundle_of[item] }

internal fn Hints.rival_names(self, item: Int) -> read Set<Int> { @rivals[@bundle_of[item]] }

// The lighter bundle is the one that's renamed, so nothing is moved more than log n times.
fn Hints.fuse(edit self, one: Int, other: Int) {
  is_lighter = @members[one].size + @rivals[one].size < @members[other].size + @rivals[other].size
  (gone, kept) = if is_lighter { (one, other) } else { (other, one) }

  moved = @members[gone].take()
  for item in moved { @bundle_of[item] = kept }
  @members[kept].append(moved)

  for rival in replace(edit @rivals[gone], Set<Int>()) {
    @rivals[rival].swap_remove(gone)
    @rivals[rival].add(kept)
    @rivals[kept].add(rival)
  }
}

// An item of each bundle that may become separate from every confirmed group when a joins b.
fn Hints.candidates_after_join(self, a: Int, b: Int) -> List<Int> {
  if @anchors.is_empty() { return [] }
  if @is_confirmed(a) { return @rivals[@bundle_of[b]].keys() }
  if @is_confirmed(b) { return @rivals[@bundle_of[a]].keys() }
  [a]
}

fn Hints.is_confirmed(self, item: Int) -> Bool {
  @anchors.any(anchor => @bundle_of[anchor] == @bundle_of[item])
}

fn Hints.try_to_confirm(edit self, item: Int) {
  if @anchors.all(anchor => @relation(item, anchor) == :apart) { @anchors.push(item) }
}

fn Hints.contradiction(self, refused: Hint) -> Contradiction {
  (a, b) = refused.items()
  ends = match refused {
    :separate(_, _) => (a, b)
    :join(_, _) => @separation_between(@bundle_of[a], @bundle_of[b])
  }

  Contradiction { refused, chain: explain.chain(@item_count(), @given + [refused], ends) }
}

// The items of the earliest hint that makes two bundles rivals.
fn Hints.separation_between(self, one: Int, other: Int) -> (Int, Int) {
  for hint in @given {
    :separate(a, b) = hint else continue
    bundles = (@bundle_of[a], @bundle_of[b])
    if bundles == (one, other) or bundles == (other, one) { return (a, b) }
  }

  panic("only a hint makes two bundles rivals")
}
