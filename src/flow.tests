import ./sketch { junction, route, sketch }
import ./valves

fn passes(pipes: Str, stretch: Str, closed: Str = "") -> Bool {
  town = sketch(pipes, valves: closed.words().map(name => "{name}:closed").join(" "))
  is_open = valves.open_pipes(town, valves.starting_setting(town))
  is_clean = town.flushed_at_start()
  is_single_path(town, is_open, is_clean, route(town, stretch))
}

test "a branch hangs from the junction where it leaves the route" {
  town = sketch("S-A A-B A-C C-D D-A B-E X-Y")
  anchors = find_anchors(town, PipeFlags.filled(town.pipes, true), junction(town, "B"))
  names =
    anchors.items.map(anchor => if anchor is some(id) { town.junctions[id].name } else { "-" })
  expect names.join("") == "SABAAB--"
}

test "the feed has to be clean" {
  expect passes("S-A A-B", "S A B")
  expect passes("S-A* A-B", "A B")
  expect not passes("S-A A-B", "A B")
}

test "water may divide among clean pipes, but not into a dirty one beside them" {
  expect passes("S-A* S-B* B-A* A-C", "A C")
  expect not passes("S-A* S-B* B-A A-C", "A C")
  expect passes("S-A* S-B* B-A A-C", "A C", closed: "B-A@A")
}

test "there can be no way around any of the stretch, even a clean one" {
  expect not passes("S-A A-B S-B*", "S A B")
  expect not passes("S-A A-B B-C A-D D-B", "S A B C")
  expect passes("S-A A-B S-B*", "S A B", closed: "S-B@S")
}

test "dirty branches and loops that lead nowhere do no harm" {
  expect passes("S-A* A-B S-C A-D D-E E-A B-F", "A B")
}

test "a second source may join the feed through clean pipes, and nowhere else" {
  expect passes("S-A* T-A* A-B", "A B")
  expect not passes("S-A* T-A A-B", "A B")
  expect not passes("S-A A-B T-B*", "S A B")
  expect not passes("S-T", "S T")
}
