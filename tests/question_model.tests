// A slow model of which question comes next. It's written from README.md and NOTES.md, and calls
// nothing of the package's. Where they leave a tie open, it allows each choice.
import hinted { Hint }
import ./model

pub data Session {
  rows: List<List<F64>>,
  given: List<Hint>,
  max_groups: Int,
  confirmed: List<List<Int>>,
  // The grouping that these distances and hints lead to.
  group_of: List<Int>,
  set_aside: List<Int> = [],
}

// Each pair that may be asked about next. There are none if every item at hand is settled against
// every confirmed group that has one.
pub fn Session.best_questions(self) -> List<(Int, Int)> {
  unlimited = model.groupings(@given)
  var joined_sets = List<List<Int>>()
  for item in model.items {
    joined_sets.push_unique(
      model.items.filter(other => unlimited.all(way => way[item] == way[other]))
    )
  }

  joined_sets.retain(items => not @at_hand(items).is_empty())
  if not @confirmed.is_empty() { return @questions_about(joined_sets, @confirmed) }

  largest = least(joined_sets, items => -F64(items.size))
  least(largest, items => @doubt(items, []))
    .flat_map(stand_in => @questions_about(joined_sets, [stand_in]))
}

fn Session.questions_about(
  self,
  joined_sets: [List<Int>],
  targets: [List<Int>],
) -> List<(Int, Int)> {
  possible = model.groupings(@given, @max_groups)
  known = @after_elimination()
  in_reach = targets.filter(target => not @at_hand(target).is_empty())
  askable = joined_sets.filter(items => not open_targets(possible, items[0], in_reach).is_empty())
  least_certain = least(askable, items => {
    -@doubt(items, targets.filter(target => is_apart(known, items[0], target[0])))
  })

  least_certain.flat_map(items => {
    likeliest = least(
      open_targets(possible, items[0], in_reach),
      target => @distance_to(items, @group_of[target[0]]),
    )
    likeliest.flat_map(target => {
      least(
        @at_hand(items).flat_map(a => @at_hand(target).map(b => (a, b))),
        ((a, b)) => @rows[a][b],
      )
    })
  })
}

fn Session.at_hand(self, items: [Int]) -> List<Int> {
  items.filter(item => not @set_aside.has(item))
}

// The groupings that obey the hints, and put each item that has only one group left in that one.
fn Session.after_elimination(self) -> List<List<Int>> {
  var ways = model.groupings(@given)
  if @confirmed.size < @max_groups { return ways }
  for _ in model.items {
    for item in model.items {
      [only] = @confirmed.filter(group => not is_apart(ways, item, group[0])) else continue
      ways.retain(way => way[item] == way[only[0]])
    }
  }

  ways
}

// How nearly the two nearest groups are tied, from 0 to 1. Being near itself is no reason to be
// sure of an item, so a group only counts if it has others.
fn Session.doubt(self, items: [Int], ruled_out: [List<Int>]) -> F64 {
  with_others = model.items.filter(other => not items.has(other)).map(other => @group_of[other])
  groups = Set.of(with_others)
    .keys()
    .filter(group => ruled_out.all(others => @group_of[others[0]] != group))
  [nearest, second, ..] = groups.map(group => @distance_to(items, group)).sorted() else return 0.0
  if second == 0.0 { 1.0 } else { nearest / second }
}

fn Session.distance_to(self, items: [Int], group: Int) -> F64 {
  model.mean_distance(@rows, items, model.items_in(@group_of, group))
}

fn open_targets(possible: [List<Int>], item: Int, targets: [List<Int>]) -> List<List<Int>> {
  targets.filter(target => not model.is_settled(possible, item, target[0]))
}

fn is_apart(ways: [List<Int>], a: Int, b: Int) -> Bool { ways.all(way => way[a] != way[b]) }

// The choices with the lowest score, or one that only rounding could tell from it.
fn least<T: Copy>(choices: [T], score: fn(T) -> F64) -> List<T> {
  lowest = choices.map(choice => score(choice)).min() else return []
  choices.filter(choice => score(choice) <= lowest + 1e-9)
}
