import ./generators { random_mesh }
import ./model { pipe_ids, routes_to, ways_from }
import ./sketch { route, sketch }

fn fewest(town: Network, way: Route) -> Int {
  fewest_closers(town, PipeFlags.filled(town.pipes, true), town.flushed_at_start(), way)
}

test "each dirty loop beside the route counts, even if clean pipes lead to it" {
  expect fewest_for("S-A* A-B* B-H S-C A-D B-E C-D D-E") == 2
  expect fewest_for("S-A* A-B* B-H S-C* A-D* B-E* C-D D-E") == 2
  expect fewest_for("S-A* A-B* B-H S-C* A-D* B-E* C-D* D-E*") == 0
}

fn fewest_for(pipes: Str) -> Int {
  town = sketch(pipes)
  fewest(town, route(town, "S A B H"))
}

test "closing fewer pipes than that always lets water into a dirty one" (seed: Int) {
  town = random_mesh(seed)
  for way in ways_from(town, [], JunctionId(0)).first_items(8) {
    count = fewest(town, Route { junctions: way.junctions(town), pipes: way.pipes })
    var choices: List<List<PipeId>> = [[]]
    for pipe in pipe_ids(town).filter(pipe => not way.pipes.has(pipe)) {
      choices += choices.map(shut => shut + [pipe]).filter(shut => shut.size < count)
    }

    expect count == 0 or choices.all(shut => {
      routes_to(town, shut, way.end).any(
        other => other.any(pipe => not town.pipes[pipe].starts_flushed and not way.pipes.has(pipe))
      )
    })
  }
}
