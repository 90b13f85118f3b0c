test "bundles are visited in turn, but swapped ones come first" {
  var agenda = Agenda.new(3)
  expect agenda.next() == 0
  agenda.follow_up([0, 2])
  expect List.filled_by(5, _ => agenda.next()) == [2, 0, 1, 2, none]
}

// Swaps bundle 0 again and again, and returns how many swaps it took to make a long run.
fn swaps_until_long(edit agenda: Agenda) -> Int {
  var swaps = 0
  while not agenda.is_in_long_run() {
    agenda.follow_up([0])
    expect agenda.next() == 0
    swaps += 1
  }

  swaps
}

test "a run ends at the next first visit, and has to be longer after each back-off" {
  var agenda = Agenda.new(2)
  expect agenda.next() == 0 and swaps_until_long(edit agenda) == 16
  agenda.back_off()
  expect swaps_until_long(edit agenda) == 64 - 16
  expect agenda.next() == 1 and swaps_until_long(edit agenda) == 64
}
