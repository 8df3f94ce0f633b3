// Moves a flush's closed valves to where fewer will do.
//
// Around the water's way lie pockets of still water, each hanging from one junction. A pocket can
// take in more of the network, so long as it's closed off from the rest. The best place to close it
// off is a minimum cut.
import graph
import ./flow { Anchors, Route }
import ./isolation
import ./min_cut { Links }
import ./network { JunctionId, Network, PipeFlags, PipeId }
import ./segments { Segments }

// The pockets with the most closed pipes have most to gain, so only this many are tried at a time.
const pockets_tried = 3

// Some pipes to close, with the pipes that are then open and the junctions' anchors.
type Cut { closers: List<PipeId>, is_open: PipeFlags, anchors: Anchors }

// Closing `closers` has to make the route's stretch the single path, and then so does the result.
pub fn shrunk(
  network: Network,
  segments: Segments,
  is_open: PipeFlags,
  route: Route,
  closers: [PipeId],
) -> List<PipeId> {
  if closers.size <= 1 { return copy closers }
  var cut = Cut.new(network, is_open, route, closers)
  loop {
    count_before = cut.closers.size
    for anchor in cut.promising_anchors(network) {
      if anchor is some(at) and cut.anchors[at] != at { continue }
      moved = cut.around_best_pocket(network, segments, route, anchor)
      if moved == cut.closers { continue }
      next = Cut.new(network, is_open, route, moved)
      if next.closers.size < cut.closers.size { cut = next }
    }

    if cut.closers.size == count_before { return cut.closers }
  }
}

// A pipe is left open after all if it only leads within a pocket, or to one that would be dry.
fn Cut.new(network: Network, was_open: PipeFlags, route: Route, closers: [PipeId]) -> Cut {
  var is_open = copy was_open
  for pipe in route.pipes { is_open[pipe] = true }
  for pipe in closers { is_open[pipe] = false }
  var anchors = flow.find_anchors(network, is_open, route.outlet())
  needed = isolation.loop_closers(network, was_open, is_open, anchors)
  if needed.size < closers.size {
    for pipe in closers { is_open[pipe] = not needed.has(pipe) }
    anchors = flow.find_anchors(network, is_open, route.outlet())
  }

  Cut { closers: needed.sorted(), is_open, anchors }
}

// None stands for a pocket that may hang from anywhere. The others have several closed pipes.
fn Cut.promising_anchors(self, network: Network) -> List<JunctionId?> {
  var counts = Map<JunctionId, Int>()
  for pipe in @closers {
    for end in [pipe.from, pipe.to] {
      if @anchors[end] is some(anchor) { counts.increment(anchor) }
    }
  }

  var anchors: List<JunctionId?> = [none]
  for entry in counts.entry_list().sorted_by(entry => -entry.value).first_items(pockets_tried) {
    if entry.value > 1 { anchors.push(entry.key) }
  }

  anchors
}

// The fewest pipes to close, if the pocket that hangs from `anchor` grows as it likes. It can't
// take in the route or a source.
fn Cut.around_best_pocket(
  self,
  network: Network,
  segments: Segments,
  route: Route,
  anchor: JunctionId?,
) -> List<PipeId> {
  var links = Links.filled(network.pipes, :absent)
  for id: PipeId, pipe in network.pipes {
    flows_at_anchor =
      (pipe.from == anchor or pipe.to == anchor) and @anchors[pipe.from] != @anchors[pipe.to]
    if not @is_open[id] or flows_at_anchor { continue }
    links[id] = if segments.control[id] == :operable { :closable } else { :stuck_open }
  }

  // A closed pipe has to stay closed unless both its ends are inside the pocket.
  for pipe in @closers { links[pipe] = :closed }
  sources = if anchor is none { [] } else { network.sources() }
  starts = (route.junctions + sources).filter(at => at != anchor)
  is_outside = min_cut.near_side(network, links, starts)
  var closers = List<PipeId>()
  for id: PipeId, pipe in network.pipes {
    is_cut = match links[id] {
      :absent => false
      :closed => is_outside[pipe.from] or is_outside[pipe.to]
      :closable | :stuck_open => is_outside[pipe.from] != is_outside[pipe.to]
    }

    if is_cut { closers.push(id) }
  }

  closers
}

// No setting that leaves the route open, and only lets water flow in clean pipes beside it, closes
// fewer of the open pipes than this. It's much quicker than finding one.
//
// Each junction of the route is given a part of the network: whatever is nearest to it by clean
// pipes. Dirty pipes then join the parts. Water would flow through those, so if they join n of the
// route's junctions, it takes n - 1 closed pipes to keep them all apart.
pub fn fewest_closers(
  network: Network,
  take is_open: PipeFlags,
  is_clean: PipeFlags,
  route: Route,
) -> Int {
  for pipe in route.pipes { is_open[pipe] = false }

  // The route's parts are numbered first, so a set that has one has it as its root.
  count = route.junctions.size
  var parts = SideTable<JunctionId, Size> {
    items: List.filled_by(network.junctions.size, index => count + index),
  }

  // A tie goes to the junction that's nearer the outlet.
  var waiting = Deque<JunctionId>()
  for index, junction in reverse route.junctions {
    parts[junction] = index
    waiting.push_back(junction)
  }

  while waiting.pop_front() is some(junction) {
    for pipe in junction.pipes {
      next = network.pipes[pipe].other_end(junction)
      if is_open[pipe] and is_clean[pipe] and parts[next] >= count {
        parts[next] = parts[junction]
        waiting.push_back(next)
      }
    }
  }

  var sets = graph.UnionFind.new(), closers = 0
  for id: PipeId, pipe in network.pipes {
    if not is_open[id] or (is_clean[id] and parts[pipe.from] < count) { continue }
    (one, other) = (sets.find(parts[pipe.from]), sets.find(parts[pipe.to]))
    if sets.union(one, other) and max(one, other) < count { closers += 1 }
  }

  closers
}
