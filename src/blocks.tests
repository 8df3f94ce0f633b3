import ./generators { random_mesh }
import ./model { pipe_ids, routes_to, ways_from }
import ./sketch { junction, sketch }

test "a dirty pipe spoils its whole loop and what lies beyond, but not the way to it" {
  town = sketch("S-A* A-B* B-C C-A* B-D* A-E* E-F* F-A* X-Y*")
  groups = clean_groups(town, PipeFlags.filled(town.pipes, true), town.flushed_at_start())
  fed = "S A B C D E F X".words().filter(name => groups[junction(town, name)] == fed_group)
  expect fed == ["S", "A", "E", "F"]
  expect groups[junction(town, "B")] == groups[junction(town, "D")]
  expect groups[junction(town, "B")] != groups[junction(town, "C")]
}

test "the groups agree with a list of every route" (seed: Int) {
  town = random_mesh(seed)
  is_clean = town.flushed_at_start()
  are_valves_open = each(true, false)
  is_open = PipeFlags.filled_by(town.pipes, pipe => are_valves_open or pipe.valves.is_empty())
  shut = pipe_ids(town).filter(pipe => not is_open[pipe])
  groups = clean_groups(town, is_open, is_clean)
  for id: JunctionId, _ in town.junctions {
    routes = routes_to(town, shut, id)
    is_fed = routes.size > 0 and routes.all(route => route.all(pipe => is_clean[pipe]))
    expect (groups[id] == fed_group) == is_fed

    // A route by way of two sources isn't in this list.
    if town.sources().size > 1 { continue }
    for other: JunctionId, _ in town.junctions {
      ways = ways_from(town, shut, id).filter(way => way.end == other)
      is_joined = ways.size > 0 and ways.all(way => way.pipes.all(pipe => is_clean[pipe]))
      expect (groups[id] == groups[other]) == is_joined
    }
  }
}
