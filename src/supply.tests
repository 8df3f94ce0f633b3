import ./sketch { sketch, valve }

fn supplied_at_start(town: Network) -> List<Bool> {
  supplied_pipes(town, valves.starting_setting(town)).items
}

test "a closed valve cuts off its own pipe only if it's at the end that the water comes from" {
  expect supplied_at_start(sketch("S-A A-B B-C", valves: "A-B@A:closed")) == [true, false, false]
  expect supplied_at_start(sketch("S-A A-B B-C", valves: "A-B@B:closed")) == [true, true, false]
}

test "water comes from any source, and not from nowhere" {
  expect supplied_at_start(sketch("S-A A-T B-C", valves: "A-T@A:closed")) == [true, true, false]
}

test "a loop can be closed in one place, but not in two" {
  town = sketch("S-A A-B B-S X-Y", valves: "A-B@A A-B@B")
  var setting = valves.starting_setting(town)
  had_water = supplied_pipes(town, setting)

  setting[valve(town, "A-B@A")] = :closed
  expect keeps_supply(town, setting, had_water)

  setting[valve(town, "A-B@B")] = :closed
  expect not keeps_supply(town, setting, had_water)
}
