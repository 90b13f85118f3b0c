// Which items are known to be together, and which apart.
//
// Items that are joined, directly or through others, are fused into a *bundle*, which is named
// after one of them. Two bundles are *rivals* if a hint separates an item of one from an item of
// the other.

// What the hints say about two items, directly or through a chain of joins.
pub type Relation = together | apart | unknown

pub type Links {
  pub readonly bundle_of: List<Int>,
  // These two are indexed by a bundle's name, and are empty where no bundle has that name.
  pub readonly members: List<List<Int>>,
  pub readonly rivals: List<Set<Int>>,
}
  claim @members.size == @bundle_of.size and @rivals.size == @bundle_of.size
  claim every item, bundle in @bundle_of {
    0 <= bundle < @members.size and @members[bundle].has(item) and @bundle_of[bundle] == bundle
  }
  claim every bundle, items in @members {
    every item in items { 0 <= item < @bundle_of.size and @bundle_of[item] == bundle }
  }
  claim every bundle, others in @rivals {
    every rival in others {
      0 <= rival < @rivals.size
        and rival != bundle
        and @rivals[rival].has(bundle)
        and @bundle_of[rival] == rival
    }
  }

// Whether a grouping puts each item with its bundle's name, and no two rivals together.
pub spec fn Links.agrees_with(self, group_of: [Int]) -> Bool {
  group_of.size == @bundle_of.size
    and (every item, bundle in @bundle_of { group_of[item] == group_of[bundle] })
    and every bundle, others in @rivals {
      every rival in others { group_of[bundle] != group_of[rival] }
    }
}

// Whether all that was known earlier is still known.
pub spec fn Links.keeps(self, earlier: Links) -> Bool {
  @bundle_of.size == earlier.bundle_of.size and every a in 0..@bundle_of.size {
    every b in 0..@bundle_of.size {
      earlier.relation(a, b) == :unknown or @relation(a, b) == earlier.relation(a, b)
    }
  }
}

pub spec fn Links.are_together(self, a: Int, b: Int) -> Bool {
  0 <= a < @bundle_of.size and 0 <= b < @bundle_of.size and @relation(a, b) == :together
}

pub spec fn Links.are_apart(self, a: Int, b: Int) -> Bool {
  0 <= a < @bundle_of.size and 0 <= b < @bundle_of.size and @relation(a, b) == :apart
}

// Whether the bundles of a and b have become one, and no items have come apart except by that.
pub spec fn Links.only_joins(self, earlier: Links, a: Int, b: Int) -> Bool {
  (every c in 0..@bundle_of.size {
    @are_together(c, a) == (earlier.are_together(c, a) or earlier.are_together(c, b))
  })
    and every c in 0..@bundle_of.size {
      every d in 0..@bundle_of.size {
        if @are_apart(c, d) and not earlier.are_apart(c, d) {
          (@are_together(c, a) and (earlier.are_apart(a, d) or earlier.are_apart(b, d)))
            or (@are_together(d, a) and (earlier.are_apart(c, a) or earlier.are_apart(c, b)))
        }
      }
    }
}

pub fn Links.new(item_count: Size) -> Links {
  claim result.bundle_of.size == item_count
  claim every group_of: List<Int> {
    if group_of.size == item_count { result.agrees_with(group_of) }
  }

  Links {
    bundle_of: List.filled_by(item_count, item => item),
    members: List.filled_by(item_count, item => [item]),
    rivals: List.filled(item_count, Set<Int>()),
  }
}

pub fn Links.relation(self, a: Int, b: Int) -> Relation {
  require 0 <= a < @bundle_of.size, 0 <= b < @bundle_of.size

  if @bundle_of[a] == @bundle_of[b] { return :together }
  if @rivals[@bundle_of[a]].has(@bundle_of[b]) { :apart } else { :unknown }
}

pub fn Links.is_with_any(self, item: Int, others: [Int]) -> Bool {
  others.any(other => @bundle_of[other] == @bundle_of[item])
}

pub fn Links.separate(edit self, a: Int, b: Int) {
  require 0 <= a < @bundle_of.size, 0 <= b < @bundle_of.size, @relation(a, b) == :unknown
  claim @keeps(old self) and @relation(a, b) == :apart
  claim every c in 0..@bundle_of.size {
    every d in 0..@bundle_of.size {
      if @are_apart(c, d) and not (old self).are_apart(c, d) {
        @are_together(c, a) or @are_together(c, b)
      }
    }
  }

  claim every group_of: List<Int> {
    if (old self).agrees_with(group_of) and group_of[a] != group_of[b] { @agrees_with(group_of) }
  }

  @rivals[@bundle_of[a]].add(@bundle_of[b])
  @rivals[@bundle_of[b]].add(@bundle_of[a])
}

// The lighter bundle is the one that's renamed, so that little is moved.
pub fn Links.join(edit self, a: Int, b: Int) {
  require 0 <= a < @bundle_of.size, 0 <= b < @bundle_of.size, @relation(a, b) == :unknown
  claim @keeps(old self) and @only_joins(old self, a, b)
  claim every group_of: List<Int> {
    if (old self).agrees_with(group_of) and group_of[a] == group_of[b] { @agrees_with(group_of) }
  }

  (one, other) = (@bundle_of[a], @bundle_of[b])
  (gone, kept) = if @weight(one) < @weight(other) { (one, other) } else { (other, one) }

  moved = @members[gone].take()
  rename(edit @bundle_of, moved, kept)
  @members[kept].append(moved)
  hand_over(edit @rivals, gone, kept)
  prove every item, bundle in old @bundle_of {
    @bundle_of[item] == if bundle == gone { kept } else { bundle }
  }

  prove every item, bundle in old @bundle_of {
    if bundle != gone and bundle != kept {
      @are_apart(item, a) == ((old self).are_apart(item, a) or (old self).are_apart(item, b))
    }
  }
}

fn rename(edit bundle_of: [Int], items: [Int], name: Int) {
  claim every item, bundle in bundle_of {
    bundle == if items.has(item) { name } else { (old bundle_of)[item] }
  }

  for item in items { bundle_of[item] = name }
}

// Makes the rivals of one bundle the rivals of another instead.
fn hand_over(edit rivals: [Set<Int>], gone: Int, kept: Int) {
  proved require 0 <= gone < rivals.size, 0 <= kept < rivals.size, gone != kept
  proved require not rivals[gone].has(gone), not rivals[gone].has(kept)
  claim rivals[gone].is_empty()
  claim every name: Int {
    rivals[kept].has(name) == ((old rivals)[kept].has(name) or (old rivals)[gone].has(name))
  }

  claim every bundle in 0..rivals.size {
    every name: Int {
      if bundle != gone and bundle != kept {
        rivals[bundle].has(name)
          == if (old rivals)[gone].has(bundle) {
            name == kept or (name != gone and (old rivals)[bundle].has(name))
          } else {
            (old rivals)[bundle].has(name)
          }
      }
    }
  }

  moved = replace(edit rivals[gone], Set<Int>())
  spec start = rivals
  for rival in moved {
    invariant every bundle in 0..rivals.size {
      every name: Int {
        rivals[bundle].has(name)
          == if moved.has(bundle) and not _rest.has(bundle) {
            name == kept or (name != gone and start[bundle].has(name))
          } else {
            start[bundle].has(name)
          }
      }
    }

    rivals[rival].swap_remove(gone)
    rivals[rival].add(kept)
  }

  rivals[kept].add_all(moved)
}

fn Links.weight(self, bundle: Int) -> Int { @members[bundle].size + @rivals[bundle].size }
