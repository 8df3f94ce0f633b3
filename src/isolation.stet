// Chooses the valve setting for one flush, changing the last one as little as it can.
import graph { UnionFind }
import ./feeds
import ./flow { Anchors, Route }
import ./hydraulics { Hundredths }
import ./network { Depths, JunctionFlags, JunctionId, Network, PipeFlags, PipeId }
import ./search { Search }
import ./segments { Segments, source_segment }
import ./valves { Setting }

// What it costs to feed a stretch through a pipe, against 1 for one that's open. A valve that's
// normally closed may be closed for a reason, so it's the last resort.
const cost_to_reopen = 1 << 20
const cost_to_open = 1 << 40

// Returns a setting in which the stretch is the water's single path, and some route along it has
// no pipe narrower than `width`, if one is found.
pub fn isolate(
  network: Network,
  segments: Segments,
  setting: Setting,
  is_clean: PipeFlags,
  stretch: Route,
  width: Hundredths,
) -> Setting? {
  route = try cheapest_route(network, segments, setting, is_clean, stretch, width)
  must_be_open = open_for(segments, route)
  anchors = flow.find_anchors(network, must_be_open, route.junctions[0])
  closers = loop_closers(network, valves.open_pipes(network, setting), must_be_open, anchors)
  setting_for(network, setting, route, closers)
}

// The open pipes that have to be closed to make the route's stretch the single path. Unlike
// `isolate`, this lets the water divide among clean pipes, so nearly all of them are needed.
pub fn closers_for(
  network: Network,
  segments: Segments,
  setting: Setting,
  is_clean: PipeFlags,
  stretch: Route,
  route: Route,
) -> List<PipeId> {
  is_open = valves.open_pipes(network, setting)
  var keeps_clear = List.filled(segments.count(), false)
  for junction in stretch.junctions[1..] { keeps_clear[segments.number[junction]] = true }
  loop {
    var may_flow = open_for(segments, route)
    for id: PipeId, pipe in network.pipes {
      is_clear =
        not keeps_clear[segments.number[pipe.from]] and not keeps_clear[segments.number[pipe.to]]
      if is_open[id] and is_clean[id] and is_clear { may_flow[id] = true }
    }

    // A dirty pipe that can't be closed has to be kept still by closing its whole segment off.
    anchors = flow.find_anchors(network, may_flow, route.junctions[0])
    var is_settled = true
    for id: PipeId, pipe in network.pipes {
      segment = segments.number[pipe.from]
      is_stirred = may_flow[id] and not is_clean[id] and anchors[pipe.from] != anchors[pipe.to]
      if is_stirred and segments.control[id] == :stuck_open and not keeps_clear[segment] {
        keeps_clear[segment] = true
        is_settled = false
      }
    }

    if is_settled { return loop_closers(network, is_open, may_flow, anchors) }
  }
}

// A route that valves could make the single path, with no pipe narrower than `width`. It runs
// against the water, from the stretch's end to a source. Given the junctions' `depths`, the search
// heads for the sources, which is quicker but may break a tie another way.
pub fn cheapest_route(
  network: Network,
  segments: Segments,
  setting: Setting,
  is_clean: PipeFlags,
  stretch: Route,
  width: Hundredths,
  depths: Depths? = none,
) -> Route? {
  if not may_have_route(network, segments, is_clean, stretch, width) { return none }

  // Water may divide among clean pipes. So a feed can go around one that's too narrow and can't be
  // closed, though that brings it back to the same segment.
  wide = segments.split_at(network, pipe => is_clean[pipe] and pipe.diameter < width)
  is_open = valves.open_pipes(network, setting)
  is_downstream = downstream_segments(segments, stretch)
  var search = Search.new(network, wide, stretch.reversed())
  while search.next() is some(trail) {
    end = search.end(trail)
    if end.is_source {
      route = search.route(trail)
      if flow.is_single_path(network, open_for(segments, route), is_clean, stretch) { return route }
      continue
    }

    // Water from a source's segment would get past a route that went on to another source.
    is_near_source = wide.number[end] == source_segment
    search.extend(network, wide, trail, (pipe, next) => {
      if not may_feed(network, segments, is_clean, pipe, width)
          or is_downstream[segments.number[next]] {
        return none
      }

      if is_near_source and wide.number[next] != source_segment { return none }
      detour = if depths is some(depth) { depth[next] - depth[end] } else { 0 }
      if is_normally_closed(network, pipe) { return detour + cost_to_open }
      detour + if is_open[pipe] { 1 } else { cost_to_reopen }
    })
  }

  // The few routes that were kept may all have been through a segment that they need again.
  route = try any_route(network, segments, is_clean, stretch, width)
  if flow.is_single_path(network, open_for(segments, route), is_clean, stretch) {
    route
  } else {
    none
  }
}

// Whether there's a route at any cost. This is quicker than `cheapest_route`.
pub fn has_route(
  network: Network,
  segments: Segments,
  is_clean: PipeFlags,
  stretch: Route,
  width: Hundredths,
) -> Bool {
  may_have_route(network, segments, is_clean, stretch, width)
    and any_route(network, segments, is_clean, stretch, width) is not none
}

fn any_route(
  network: Network,
  segments: Segments,
  is_clean: PipeFlags,
  stretch: Route,
  width: Hundredths,
) -> Route? {
  feeds.find(
    network,
    segments,
    is_clean,
    stretch,
    pipe => may_feed(network, segments, is_clean, pipe, width),
  )
}

fn may_feed(
  network: Network,
  segments: Segments,
  is_clean: PipeFlags,
  pipe: PipeId,
  width: Hundredths,
) -> Bool {
  is_clean[pipe] and segments.control[pipe] != :stuck_closed and pipe.diameter >= width
}

// The segments that the stretch leads into, which its feed has to keep out of.
fn downstream_segments(segments: Segments, stretch: Route) -> List<Bool> {
  var is_downstream = List.filled(segments.count(), false)
  for junction in stretch.junctions { is_downstream[segments.number[junction]] = true }
  is_downstream[segments.number[stretch.junctions[0]]] = false
  is_downstream
}

// A quick test that spares most hopeless stretches the search.
pub fn may_have_route(
  network: Network,
  segments: Segments,
  is_clean: PipeFlags,
  stretch: Route,
  width: Hundredths,
) -> Bool {
  if stretch.pipes.any(pipe => pipe.diameter < width) { return false }
  is_downstream = downstream_segments(segments, stretch)
  var is_seen = JunctionFlags.filled(network.junctions, false)
  for junction in stretch.junctions { is_seen[junction] = true }
  var waiting: List<JunctionId> = [stretch.junctions[0]]
  while waiting.pop() is some(junction) {
    if junction.is_source { return true }
    for pipe in junction.pipes {
      next = network.pipes[pipe].other_end(junction)
      if is_seen[next]
          or is_downstream[segments.number[next]]
          or not may_feed(network, segments, is_clean, pipe, width) {
        continue
      }

      is_seen[next] = true
      waiting.push(next)
    }
  }

  false
}

// The route's pipes, and those that can't be closed.
fn open_for(segments: Segments, route: Route) -> PipeFlags {
  var is_open = segments.stuck_open()
  for pipe in route.pipes { is_open[pipe] = true }
  is_open
}

fn is_normally_closed(network: Network, pipe: PipeId) -> Bool {
  pipe.valves.any(valve => valve.start == :closed)
}

// Returns the open pipes that have to be closed, so that each part of the network hangs from only
// one place where water flows. Pipes are kept open in turn, unless they'd join two parts that
// already hang from different places. So both ends of a pipe that's closed still have water.
pub fn loop_closers(
  network: Network,
  is_open: PipeFlags,
  must_be_open: PipeFlags,
  anchors: Anchors,
) -> List<PipeId> {
  var parts = Parts.new(network, anchors), optional = List<PipeId>()
  for id: PipeId, pipe in network.pipes {
    if must_be_open[id] {
      _ = parts.try_join(pipe.from, pipe.to)
    } else if is_open[id] {
      optional.push(id)
    }
  }

  // The last pipes are the ones that get closed. Best is one that has to be closed again anyway,
  // and next best is one beside the route, where the crew already is.
  optional.sort_by_int(pipe => {
    if is_normally_closed(network, pipe) {
      Int.max_value()
    } else {
      nearness(anchors, pipe.from) + nearness(anchors, pipe.to)
    }
  })

  var closers = List<PipeId>()
  for pipe in optional {
    if not parts.try_join(pipe.from, pipe.to) { closers.push(pipe) }
  }

  closers
}

// 2 on the route, 1 if pipes that can't be closed lead to it, and otherwise 0.
fn nearness(anchors: Anchors, junction: JunctionId) -> Int {
  anchor = anchors[junction] else return 0
  if anchor == junction { 2 } else { 1 }
}

// Sets of junctions that open pipes join. Each anchor has a member of its own, and one more stands
// for the sources that are off the route. Those are numbered first, so a set that has one has it as
// its root.
type Parts { sets: UnionFind, anchor_count: Size }

fn Parts.new(network: Network, anchors: Anchors) -> Parts {
  other_sources = network.junctions.size
  var parts = Parts { sets: UnionFind.new(), anchor_count: other_sources + 1 }
  for id: JunctionId, junction in network.junctions {
    if anchors[id] is some(anchor) {
      _ = parts.sets.union(parts.member(id), Int(anchor))
    } else if junction.is_source {
      _ = parts.sets.union(parts.member(id), other_sources)
    }
  }

  parts
}

fn Parts.member(self, junction: JunctionId) -> Size { @anchor_count + Int(junction) }

// Joins two junctions' parts, unless they have different anchors.
fn Parts.try_join(edit self, a: JunctionId, b: JunctionId) -> Bool {
  root_a = @sets.find(@member(a))
  root_b = @sets.find(@member(b))
  if root_a != root_b and max(root_a, root_b) < @anchor_count { return false }
  _ = @sets.union(root_a, root_b)
  true
}

pub fn setting_for(
  network: Network,
  take setting: Setting,
  route: Route,
  closers: [PipeId],
) -> Setting {
  for pipe in route.pipes {
    for valve in pipe.valves { setting[valve] = :open }
  }

  for pipe in closers {
    // A valve on the route's side keeps the pipe's customers away from the stirred-up water.
    valve = pipe.valves
        .filter(each => not each.is_broken)
        .max_by(each => (each.start == :closed, route.junctions.has(each.at)))
      else panic("a pipe that may be closed has a valve that works")
    setting[valve] = :closed
  }

  setting
}
