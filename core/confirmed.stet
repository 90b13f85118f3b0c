// Keeps up the confirmed groups as links are added. Each group is known by one item, its *anchor*.

import ./links { Links }

// The anchors are all apart. There are some as soon as any two items are apart, and from then on no
// item is left out that could be one.
pub spec fn are_right(anchors: [Int], links: Links) -> Bool {
  are_all_apart(anchors, links)
    and every item in 0..links.bundle_of.size { not is_left_out(item, anchors, links) }
}

pub spec fn are_all_apart(items: [Int], links: Links) -> Bool {
  (every item in items { 0 <= item < links.bundle_of.size }) and every i, one in items {
    every j, other in items { i == j or links.are_apart(one, other) }
  }
}

pub spec fn is_left_out(item: Int, anchors: [Int], links: Links) -> Bool {
  if anchors.is_empty() {
    any other in 0..links.bundle_of.size { links.are_apart(item, other) }
  } else {
    every anchor in anchors { links.are_apart(item, anchor) }
  }
}

// An item of each bundle that may become separate from every confirmed group when a joins b.
pub fn candidates_after_join(anchors: [Int], links: Links, a: Int, b: Int) -> List<Int> {
  proved require are_right(anchors, links)
  proved require 0 <= a < links.bundle_of.size,
    0 <= b < links.bundle_of.size,
    links.relation(a, b) == :unknown
  claim every item in result { 0 <= item < links.bundle_of.size }
  claim every later: Links {
    if later.keeps(links) and later.only_joins(links, a, b) { are_enough(result, anchors, later) }
  }

  if anchors.is_empty() { return [] }
  if links.is_with_any(a, anchors) { return rivals_of(links, b) }
  if links.is_with_any(b, anchors) { return rivals_of(links, a) }
  [a]
}

// An item of each bundle that's apart from this item.
fn rivals_of(links: Links, item: Int) -> List<Int> {
  claim every rival in result { links.are_apart(rival, item) }
  claim every other in 0..links.bundle_of.size {
    if links.are_apart(other, item) {
      any rival in result { links.are_together(other, rival) }
    }
  }

  links.rivals[links.bundle_of[item]].keys()
}

// Whether each item that's left out is in a candidate's bundle.
pub spec fn are_enough(candidates: [Int], anchors: [Int], links: Links) -> Bool {
  every item in 0..links.bundle_of.size {
    if is_left_out(item, anchors, links) {
      any candidate in candidates { links.are_together(item, candidate) }
    }
  }
}

// Adds each candidate that's apart from all the anchors so far.
pub fn extend(edit anchors: List<Int>, links: Links, candidates: [Int]) {
  proved require are_all_apart(anchors, links), are_enough(candidates, anchors, links)
  proved require every item in candidates { 0 <= item < links.bundle_of.size }
  claim are_right(anchors, links) and (old anchors).is_prefix_of(anchors)

  for at, item in candidates {
    invariant are_all_apart(anchors, links) and (old anchors).is_prefix_of(anchors)
    invariant every done in candidates[..at] {
      any anchor in anchors { not links.are_apart(done, anchor) }
    }

    if anchors.all(anchor => links.relation(item, anchor) == :apart) { anchors.push(item) }
  }
}
