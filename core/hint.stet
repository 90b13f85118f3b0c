// What a person can say about two items, and what it means for a grouping to obey that.
//
// Items are numbered from 0. A grouping is a list that has each item's group.

pub type Hint = join(Int, Int) | separate(Int, Int)

Hint is Shown {
  fn text(self) -> Text {
    match self {
      :join(a, b) => "join {a} and {b}"
      :separate(a, b) => "separate {a} and {b}"
    }
  }
}

pub fn Hint.items(self) -> (Int, Int) {
  claim self == :join(result.0, result.1) or self == :separate(result.0, result.1)

  match self {
    :join(a, b) | :separate(a, b) => (a, b)
  }
}

// The same hint, with its items the other way around.
pub fn Hint.mirrored(self) -> Hint {
  claim result.items() == (@items().1, @items().0)
  claim (result is :join(_, _)) == (self is :join(_, _))

  match self {
    :join(a, b) => :join(b, a)
    :separate(a, b) => :separate(b, a)
  }
}

// Hints that can't all be true. Each item of the chain is joined to the next by a hint, and another
// hint separates the first from the last. The refused hint is one of those.
pub data Contradiction { refused: Hint, chain: List<Int> } where chain.size > 0

// The hints that make up the chain, with the one that separates its ends last.
pub fn Contradiction.hints(self) -> List<Hint> {
  claim result.size == @chain.size
  claim every i in 1..@chain.size { result[i - 1] == :join(@chain[i - 1], @chain[i]) }
  claim result[result.size - 1] == :separate(@chain[0], @chain[@chain.size - 1])

  // Nobody is shown hints that could all be true, or one that they didn't give.
  claim every group_of: List<Int> { not obeys_all(group_of, result) } by {
    a_conflict_rules_out(@chain, result, group_of)
  }

  claim every given: List<Hint> {
    if is_conflict(@chain, given) {
      every link in result { is_among(link, given) }
    }
  }

  last = @chain.size - 1
  List.filled_by(last, i => Hint.join(@chain[i], @chain[i + 1]))
    + [Hint.separate(@chain[0], @chain[last])]
}

Contradiction is Shown {
  fn text(self) -> Text {
    "can't {@refused}, as these hints conflict: {@hints().map(hint => "{hint}").join(", ")}"
  }
}

// The claims are written in terms of these definitions.

pub spec fn obeys(group_of: [Int], hint: Hint) -> Bool {
  match hint {
    :join(a, b) => 0 <= a < group_of.size and 0 <= b < group_of.size and group_of[a] == group_of[b]
    :separate(a, b) =>
      0 <= a < group_of.size and 0 <= b < group_of.size and group_of[a] != group_of[b]
  }
}

pub spec fn obeys_all(group_of: [Int], hints: [Hint]) -> Bool {
  every hint in hints { obeys(group_of, hint) }
}

// Whether the list has the hint, either way around.
pub spec fn is_among(hint: Hint, hints: [Hint]) -> Bool {
  hints.has(hint) or hints.has(hint.mirrored())
}

pub spec fn is_conflict(chain: [Int], hints: [Hint]) -> Bool {
  chain.size > 0
    and (hints.has(:separate(chain[0], chain[chain.size - 1]))
      or hints.has(:separate(chain[chain.size - 1], chain[0])))
    and every i in 1..chain.size {
      hints.has(:join(chain[i - 1], chain[i])) or hints.has(:join(chain[i], chain[i - 1]))
    }
}

// A refusal never costs anyone a grouping: where there's such a chain, nothing obeys the hints.
pub proof fn a_conflict_rules_out(chain: [Int], hints: [Hint], group_of: [Int]) {
  require is_conflict(chain, hints)
  claim not obeys_all(group_of, hints)

  if obeys_all(group_of, hints) { stays_in_one_group(chain, hints, group_of, chain.size - 1) }
}

proof fn stays_in_one_group(chain: [Int], hints: [Hint], group_of: [Int], at: Int) {
  require is_conflict(chain, hints), obeys_all(group_of, hints), 0 <= at < chain.size
  claim group_of.get(chain[at]) == group_of.get(chain[0])

  if at > 0 { stays_in_one_group(chain, hints, group_of, at - 1) }
}
