// Which items are known to be together, and which apart.
//
// Items that are joined, directly or through others, are fused into a *bundle*, which is named
// after one of them. Two bundles are *rivals* if a hint separates an item of one from an item of
// the other.

// What the hints say about two items, directly or through a chain of joins.
pub type Relation = together | apart | unknown

pub type Links {
  pub readonly bundle_of: List<Int>,
  // These two are indexed by a bundle's name, and are empty where no bundle has that name.
  pub readonly members: List<List<Int>>,
  pub readonly rivals: List<Set<Int>>,
}

pub fn Links.new(item_count: Size) -> Links {
  Links {
    bundle_of: List.filled_by(item_count, item => item),
    members: List.filled_by(item_count, item => [item]),
    rivals: List.filled(item_count, Set<Int>()),
  }
}

pub fn Links.relation(self, a: Int, b: Int) -> Relation {
  require 0 <= a < @bundle_of.size, 0 <= b < @bundle_of.size

  if @bundle_of[a] == @bundle_of[b] { return :together }
  if @rivals[@bundle_of[a]].has(@bundle_of[b]) { :apart } else { :unknown }
}

pub fn Links.separate(edit self, a: Int, b: Int) {
  require 0 <= a < @bundle_of.size, 0 <= b < @bundle_of.size, @relation(a, b) == :unknown

  @rivals[@bundle_of[a]].add(@bundle_of[b])
  @rivals[@bundle_of[b]].add(@bundle_of[a])
}

// The lighter bundle is the one that's renamed, so that little is moved.
pub fn Links.join(edit self, a: Int, b: Int) {
  require 0 <= a < @bundle_of.size, 0 <= b < @bundle_of.size, @relation(a, b) == :unknown

  (one, other) = (@bundle_of[a], @bundle_of[b])
  (gone, kept) = if @weight(one) < @weight(other) { (one, other) } else { (other, one) }

  moved = @members[gone].take()
  for item in moved { @bundle_of[item] = kept }
  @members[kept].append(moved)

  for rival in replace(edit @rivals[gone], Set<Int>()) {
    @rivals[rival].swap_remove(gone)
    @rivals[rival].add(kept)
    @rivals[kept].add(rival)
  }
}

fn Links.weight(self, bundle: Int) -> Int { @members[bundle].size + @rivals[bundle].size }
