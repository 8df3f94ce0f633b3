import ./sketch { route, sketch }

test "a dead end rules out the stretches that begin with it, unless they can do with less width" {
  town = sketch("S-A A-B B-C C-D B-E A-F")
  var dead_ends = DeadEnds.new()
  dead_ends.add(route(town, "S A B C D"), 4, stretch => stretch.pipes.size < 2)
  expect dead_ends.rules_out(route(town, each("S A B", "S A B C D", "S A B E")), each(4, 6))
  expect not dead_ends.rules_out(route(town, each("S A", "S A F")), 4)
  expect not dead_ends.rules_out(route(town, "S A B E"), 3.99)
}

test "a stretch is its own dead end if every shorter one has a feed" {
  town = sketch("S-A A-B B-C B-E")
  var dead_ends = DeadEnds.new()
  dead_ends.add(route(town, "S A B C"), 4, _ => true)
  expect dead_ends.rules_out(route(town, "S A B C"), 4)
  expect not dead_ends.rules_out(route(town, "S A B E"), 4)
}
