// A curator sorts pots into three kinds, knowing only the height and width of each. The package
// asks about the pots that it's least sure of, and the curator, who is played here by a list,
// answers.
import hinted { Contradiction, Distances, Hints }

data Pot { name: Text, height: F64, width: F64, kind: Text }

const kind_count = 3

const pots: List<Pot> = [
  Pot { name: "tea cup", height: 7.0, width: 8.0, kind: "cup" },
  Pot { name: "mug", height: 10.0, width: 9.0, kind: "cup" },
  Pot { name: "beaker", height: 13.0, width: 8.0, kind: "cup" },
  Pot { name: "rice bowl", height: 6.0, width: 13.0, kind: "bowl" },
  Pot { name: "soup bowl", height: 7.0, width: 19.0, kind: "bowl" },
  Pot { name: "salad bowl", height: 10.0, width: 25.0, kind: "bowl" },
  Pot { name: "fruit bowl", height: 8.0, width: 27.0, kind: "bowl" },
  Pot { name: "bud vase", height: 17.0, width: 6.0, kind: "vase" },
  Pot { name: "tulip vase", height: 26.0, width: 11.0, kind: "vase" },
  Pot { name: "lily vase", height: 30.0, width: 12.0, kind: "vase" },
]

fn print_groups(title: Str, distances: Distances, hints: Hints) {
  grouping = hinted.group(distances, hints, kind_count)
  Console.print(title)
  for items in grouping.groups() {
    names = items.map(item => {
      "{pots[item].name}{if grouping.placements[item].is_forced() { "*" } else { "" }}"
    })

    Console.print("  {names.join(", ")}")
  }
}

fn main() {
  distances = Distances.by(pots.size, (a, b) => {
    (pots[a].height - pots[b].height).hypot(pots[a].width - pots[b].width)
  })

  var hints = Hints.of(pots.size, [:join(0, 1), :separate(1, 5)])
  print_groups("At first (* is forced by hints):", distances, hints)

  for _ in 0..6 {
    question = hinted.next_question(distances, hints, kind_count) else break
    (pot, other) = (pots[question.item], pots[question.other])
    is_alike = pot.kind == other.kind
    Console.print(
      "Does the {pot.name} go with the {other.name}? {if is_alike { "Yes" } else { "No" }}"
    )
    hints.add(question.answer(is_alike))
  }

  print_groups("After those answers:", distances, hints)

  hints.add(:join(0, 5)) catch Contradiction(conflict) {
    Console.print("The {pots[0].name} can't join the {pots[5].name}, as these can't all hold:")
    for hint in conflict.hints() {
      (a, b) = hint.items()
      verb = if hint is :join(_, _) { "goes" } else { "doesn't go" }
      Console.print("  the {pots[a].name} {verb} with the {pots[b].name}")
    }
  }
}
