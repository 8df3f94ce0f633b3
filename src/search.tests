import ./sketch { route, sketch }

// Every route that's found, as its junctions' names. A pipe costs its diameter.
fn routes(town: Network, trunk: Str) -> List<Text> {
  segments = Segments.new(town)
  var search = Search.new(town, segments, route(town, trunk)), found = List<Text>()
  while search.next() is some(trail) {
    found.push(search.route(trail).junctions.map(id => town.junctions[id].name).join(""))
    search.extend(town, segments, trail, (pipe, _) => town.pipes[pipe].diameter.units)
  }

  found
}

test "routes come cheapest first, and don't cross their trunk" {
  town = sketch("S-A A-B/8 A-C/1 C-B/2 B-S", valves: "S-A@A A-B@A A-C@A C-B@B B-S@B")
  expect routes(town, "S A") == ["SA", "SAC", "SACB", "SAB", "SABC"]
}

test "a route doesn't come back to a segment" {
  town = sketch("S-A A-B B-C C-A", valves: "S-A@A A-B@A B-C@C")
  expect routes(town, "S A B") == ["SAB"]
  expect routes(town, "S A C") == ["SAC", "SACB"]
  expect routes(sketch("S-A A-B B-C C-A", valves: "C-A@A"), "S A") == ["SA", "SAB", "SABC"]
}

test "a mesh with countless routes is searched quickly" {
  var pipes = List<Text>()
  for a in 0..20 {
    for b in 0..a { pipes.push("J{a}-J{b}") }
  }

  found = routes(sketch("S-J0 {pipes.join(" ")}"), "S J0")
  expect found.size == 1 + 19 * routes_per_junction
}
