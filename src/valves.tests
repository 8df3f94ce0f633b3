import ./sketch { sketch }

test "one closed valve closes a pipe" {
  town = sketch("S-A A-B B-C", valves: "A-B@A A-B@B:closed B-C@B")
  expect open_pipes(town, starting_setting(town)).items == [true, false, true]
}

test "the turns reach the new setting, opening first and wasting none" (
  changes: List<(Position, Position)>,
) {
  before = Setting { items: changes.map(change => change.0) }
  after = Setting { items: changes.map(change => change.1) }
  turns = turns_between(before, after)

  var setting = copy before
  for turn in turns { setting[turn.valve] = turn.to }
  expect setting == after
  expect turns.size == changes.count(change => change.0 != change.1)
  expect turns.map(turn => turn.to == :closed).is_sorted()
}
