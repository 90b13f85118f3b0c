// README.md's way to save hints and load them again.
import hinted { Hint, Hints }
import json { Json }
import ./model { Draw }
import ./samples { Case }

data SavedHint { a: Int, b: Int, is_join: Bool }
data Session { item_count: Size, hints: List<SavedHint> }
Session is Json

fn save(hints: Hints) -> Text {
  saved = hints.given.map(hint => match hint {
    :join(a, b) => SavedHint { a, b, is_join: true }
    :separate(a, b) => SavedHint { a, b, is_join: false }
  })

  json.encode(Session { item_count: hints.item_count(), hints: saved })
}

fn load(text: Str) -> Hints {
  session = json.decode<Session>(text)
  Hints.of(session.item_count, session.hints.map(saved => {
    if saved.is_join { Hint.join(saved.a, saved.b) } else { Hint.separate(saved.a, saved.b) }
  }))
}

test "hints that are saved and loaded are the same, and confirm the same groups" (
  case: Case,
  taken_back: Draw,
) {
  var hints = case.hints()
  _ = hints.retract(taken_back.hint())
  loaded = load(save(hints))
  expect loaded.item_count() == hints.item_count()
  expect loaded.given == hints.given
  expect loaded.confirmed_groups() == hints.confirmed_groups()
}
