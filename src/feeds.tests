import ./district { Targets }
import ./generators { random_mesh }
import ./model { pipe_ids, routes_to, ways_from }
import ./network { Network }
import ./sketch { pipe_names, route, sketch }

fn feed_for(town: Network, stretch: Route) -> Route? {
  is_clean = town.flushed_at_start()
  district = District.new(town, Targets {})
  FeedSearch { district, is_clean, stretch, width: 0 }.by_backtracking()
}

// A-B is dirty and has no valve, so a feed can't go through both its ends.
test "a feed keeps to one side of a dirty pipe that can't be closed" {
  pipes = "S-A* A-C* C-B* B-D* D-H A-B"
  valves = "S-A@S A-C@A C-B@C B-D@B D-H@D"
  blocked = sketch(pipes, valves)
  expect feed_for(blocked, route(blocked, "D H")) is none

  town = sketch("{pipes} C-E* E-F* F-D*", "{valves} C-E@C E-F@E F-D@F")
  expect feed_for(town, route(town, "D H")).map(found => pipe_names(town, found.pipes))
    == "S-A A-C C-E E-F F-D D-H"
}

// Whether the stretch is the single path, with every valve closed that isn't on the feed or on it.
fn is_fed_by(town: Network, feed: [PipeId], stretch: model.Way) -> Bool {
  shut = pipe_ids(town).filter(pipe => {
    not town.pipes[pipe].valves.is_empty() and not feed.has(pipe) and not stretch.pipes.has(pipe)
  })

  routes = routes_to(town, shut, stretch.end)
  model.is_single_path(routes, stretch.pipes, pipe => town.pipes[pipe].starts_flushed)
}

test "a feed that works is found whenever there is one" {
  for seed in 0..1_000 {
    town = random_mesh(seed)
    for way in ways_from(town, [], JunctionId(5)).filter(each => 1 <= each.pipes.size <= 2) {
      if town.pipes[way.pipes[0]].starts_flushed { continue }
      if not routes_to(town, [], way.start).any(feed => is_fed_by(town, feed, way)) { continue }
      found = feed_for(town, Route { junctions: way.junctions(town), pipes: way.pipes })
      expect found is some(whole) and is_fed_by(town, whole.pipes, way)
    }
  }
}
