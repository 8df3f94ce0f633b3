// Chooses the valve setting for one flush, changing the last one as little as it can.
import graph { UnionFind }
import ./district { District }
import ./feeds
import ./flow { Anchors, Route }
import ./network { JunctionId, Network, PipeFlags, PipeId }
import ./plan { Flush }
import ./segments { Segments }
import ./valves { Setting }

// Returns a setting in which the flush's stretch is the water's single path, and has a route that's
// wide enough, if one is found.
pub fn isolate(
  district: District,
  setting: Setting,
  is_clean: PipeFlags,
  flush: Flush,
) -> Setting? {
  route = try feeds.for_flush(district, is_clean, flush).cheapest(setting)
  isolate_route(district.network, district.segments, setting, route)
}

fn isolate_route(network: Network, segments: Segments, setting: Setting, route: Route) -> Setting {
  must_be_open = segments.stuck_open_or(route.pipes)
  anchors = flow.find_anchors(network, must_be_open, route.outlet())
  closers = loop_closers(network, valves.open_pipes(network, setting), must_be_open, anchors)
  setting_for(network, setting, route, closers)
}

// The open pipes that have to be closed to make the route's stretch the single path. Unlike
// `isolate`, this lets the water divide among clean pipes, so nearly all of them are needed.
pub fn closers_for(
  network: Network,
  segments: Segments,
  setting: Setting,
  is_clean: PipeFlags,
  stretch: Route,
  route: Route,
) -> List<PipeId> {
  is_open = valves.open_pipes(network, setting)
  var keeps_clear = List.filled(segments.count(), false)
  for junction in stretch.junctions[1..] { keeps_clear[segments.number[junction]] = true }
  loop {
    var may_flow = segments.stuck_open_or(route.pipes)
    for id: PipeId, pipe in network.pipes {
      is_clear =
        not keeps_clear[segments.number[pipe.from]] and not keeps_clear[segments.number[pipe.to]]
      if is_open[id] and is_clean[id] and is_clear { may_flow[id] = true }
    }

    // A dirty pipe that can't be closed has to be kept still by closing its whole segment off.
    anchors = flow.find_anchors(network, may_flow, route.outlet())
    var is_settled = true
    for id: PipeId, pipe in network.pipes {
      segment = segments.number[pipe.from]
      is_stirred = may_flow[id] and not is_clean[id] and anchors[pipe.from] != anchors[pipe.to]
      if is_stirred and segments.control[id] == :stuck_open and not keeps_clear[segment] {
        keeps_clear[segment] = true
        is_settled = false
      }
    }

    if is_settled { return loop_closers(network, is_open, may_flow, anchors) }
  }
}

// Returns the open pipes that have to be closed, so that each part of the network hangs from only
// one place where water flows. Pipes are kept open in turn, unless they'd join two parts that
// already hang from different places. So both ends of a pipe that's closed still have water.
pub fn loop_closers(
  network: Network,
  is_open: PipeFlags,
  must_be_open: PipeFlags,
  anchors: Anchors,
) -> List<PipeId> {
  var parts = Parts.new(network, anchors), optional = List<PipeId>()
  for id: PipeId, pipe in network.pipes {
    if must_be_open[id] {
      _ = parts.try_join(pipe.from, pipe.to)
    } else if is_open[id] {
      optional.push(id)
    }
  }

  // The last pipes are the ones that get closed. Best is one that has to be closed again anyway,
  // and next best is one beside the route, where the crew already is.
  optional.sort_by_int(pipe => {
    if valves.is_normally_closed(network, pipe) {
      Int.max_value()
    } else {
      nearness(anchors, pipe.from) + nearness(anchors, pipe.to)
    }
  })

  var closers = List<PipeId>()
  for pipe in optional {
    if not parts.try_join(pipe.from, pipe.to) { closers.push(pipe) }
  }

  closers
}

// 2 on the route, 1 if pipes that can't be closed lead to it, and otherwise 0.
fn nearness(anchors: Anchors, junction: JunctionId) -> Int {
  anchor = anchors[junction] else return 0
  if anchor == junction { 2 } else { 1 }
}

// Sets of junctions that open pipes join. Each anchor has a member of its own, and one more stands
// for the sources that are off the route. Those are numbered first, so a set that has one has it as
// its root.
type Parts { sets: UnionFind, anchor_count: Size }

fn Parts.new(network: Network, anchors: Anchors) -> Parts {
  other_sources = network.junctions.size
  var parts = Parts { sets: UnionFind.new(), anchor_count: other_sources + 1 }
  for id: JunctionId, junction in network.junctions {
    if anchors[id] is some(anchor) {
      _ = parts.sets.union(parts.member(id), Int(anchor))
    } else if junction.is_source {
      _ = parts.sets.union(parts.member(id), other_sources)
    }
  }

  parts
}

fn Parts.member(self, junction: JunctionId) -> Size { @anchor_count + Int(junction) }

// Joins two junctions' parts, unless they have different anchors.
fn Parts.try_join(edit self, a: JunctionId, b: JunctionId) -> Bool {
  root_a = @sets.find(@member(a))
  root_b = @sets.find(@member(b))
  if root_a != root_b and max(root_a, root_b) < @anchor_count { return false }
  _ = @sets.union(root_a, root_b)
  true
}

pub fn setting_for(
  network: Network,
  take setting: Setting,
  route: Route,
  closers: [PipeId],
) -> Setting {
  for pipe in route.pipes {
    for valve in pipe.valves { setting[valve] = :open }
  }

  for pipe in closers {
    // A valve on the route's side keeps the pipe's customers away from the stirred-up water.
    valve = pipe.valves
        .filter(each => not each.is_broken)
        .max_by(each => (each.start == :closed, route.junctions.has(each.at)))
      else panic("a pipe that may be closed has a valve that works")
    setting[valve] = :closed
  }

  setting
}
