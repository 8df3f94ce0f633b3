// Which way water can go when a hydrant is opened.
//
// Water can take any route from a source to the hydrant, so it flows in every pipe that's on one.
// The rest of the network hangs off those routes, each part by a single junction, and stands still.
part proofs/flow

import graph { Graph }
import ./network { JunctionId, Network, PipeFlags, PipeId }

// A way through the network, in the direction of the water. `pipes[i]` joins `junctions[i]` to
// `junctions[i + 1]`. Code that works upstream turns its route around before it returns it.
pub data Route { junctions: List<JunctionId>, pipes: List<PipeId> }

pub fn Route.outlet(self) -> JunctionId { @junctions[@junctions.size - 1] }

pub fn Route.reversed(self) -> Route {
  Route { junctions: @junctions.reversed(), pipes: @pipes.reversed() }
}

// Whether water could take this route, if its pipes were open. It starts at a source, ends at the
// outlet and has no junction twice.
pub spec fn Route.leads_to(self, network: Network, outlet: JunctionId) -> Bool {
  @junctions.size == @pipes.size + 1
    and network.junctions.get(Int(@junctions[0])) is some(first)
    and first.is_source
    and @junctions[@pipes.size] == outlet
    and (every i in 0..@pipes.size { joins(network, @pipes[i], @junctions[i], @junctions[i + 1]) })
    and (every j in 0..@junctions.size {
      every i in 0..j { @junctions[i] != @junctions[j] }
    })
}

pub spec fn joins(network: Network, id: PipeId, a: JunctionId, b: JunctionId) -> Bool {
  network.pipes.get(Int(id)) is some(pipe)
    and ((pipe.from == a and pipe.to == b) or (pipe.from == b and pipe.to == a))
}

pub spec fn is_marked(flags: PipeFlags, pipe: PipeId) -> Bool { flags.items.get(Int(pipe)) == true }

// Whether the pipes are some clean ones, followed by exactly the stretch.
pub spec fn is_clean_then(pipes: [PipeId], is_clean: PipeFlags, stretch: [PipeId]) -> Bool {
  feed_size = pipes.size - stretch.size
  feed_size >= 0
    and pipes[feed_size..] == stretch
    and (every i in 0..feed_size { is_marked(is_clean, pipes[i]) })
}

// Where water flows, a junction is its own anchor. Elsewhere, its anchor is the junction that its
// part of the network hangs from, or none if no open pipes lead from it to the hydrant.
pub type Anchors = SideTable<JunctionId, JunctionId?>

// A junction is on a route if it has separate ways to the outlet and to a source. So in a graph
// whose root leads to the outlet and to the supply, those are the junctions that only the root
// dominates.
pub fn find_anchors(network: Network, is_open: PipeFlags, outlet: JunctionId) -> Anchors {
  var links = Graph.new()
  for id: JunctionId, junction in network.junctions {
    for pipe in junction.pipes {
      if is_open[pipe] { links.add(Int(network.pipes[pipe].other_end(id))) }
    }

    links.end_node()
  }

  supply = network.junctions.size
  links.add_all(network.sources().map(source => Int(source)))
  links.end_node()

  root = supply + 1
  links.add_all([supply, Int(outlet)])
  links.end_node()

  tree = links.dominators(root).tree
  var anchors = Anchors.filled(network.junctions, none)
  var waiting = tree.successors(root).filter(node => node != supply).map(node => (node, node))
  while waiting.pop() is some((node, anchor)) {
    anchors[JunctionId(node)] = JunctionId(anchor)
    for below in tree.successors(node) { waiting.push((below, anchor)) }
  }

  anchors
}

// Whether all the water that leaves the stretch's last junction comes through clean pipes and then
// along the whole stretch.
pub fn is_single_path(
  network: Network,
  is_open: PipeFlags,
  is_clean: PipeFlags,
  stretch: Route,
) -> Bool {
  claim every route: Route {
    if result
        and stretch.junctions.last() is some(end)
        and route.leads_to(network, end)
        and route.pipes.all(pipe => is_marked(is_open, pipe)) {
      is_clean_then(route.pipes, is_clean, stretch.pipes)
    }
  }

  outlet = stretch.junctions.last() else return false
  var progress = SideTable<JunctionId, Int>.filled(network.junctions, 0)
  for index, junction in stretch.junctions { progress[junction] = index }

  survey = Survey { anchors: find_anchors(network, is_open, outlet), progress }
  if not survey.confirms(network, is_open, is_clean, stretch.pipes, outlet) { return false }

  prove every route: Route {
    if route.leads_to(network, outlet) and route.pipes.all(pipe => is_marked(is_open, pipe)) {
      is_clean_then(route.pipes, is_clean, stretch.pipes)
    }
  } by {
    routes_follow_the_survey(survey, network, is_open, is_clean, stretch.pipes, outlet, route)
  }

  true
}

// What's believed about each junction. `progress` is how many of the stretch's pipes the water has
// been through when it gets there.
type Survey { anchors: Anchors, progress: SideTable<JunctionId, Int> }

fn Survey.is_flowing(self, junction: JunctionId) -> Bool { @anchors[junction] == junction }

// Tests the survey against each source and open pipe. A wrong survey can't make a bad setting pass.
fn Survey.confirms(
  self,
  network: Network,
  is_open: PipeFlags,
  is_clean: PipeFlags,
  stretch: [PipeId],
  outlet: JunctionId,
) -> Bool {
  claim if result { @fits(network, is_open, is_clean, stretch, outlet) }

  if not @is_flowing(outlet) or @progress[outlet] != stretch.size { return false }
  for id: JunctionId, junction in network.junctions {
    if junction.is_source and not @allows_source(id) { return false }
  }

  for id: PipeId, pipe in network.pipes {
    if is_open[id] and not @allows_pipe(id, pipe.from, pipe.to, is_clean[id], stretch) {
      return false
    }
  }

  true
}

fn Survey.allows_source(self, source: JunctionId) -> Bool {
  @anchors[source] is none or (@is_flowing(source) and @progress[source] == 0)
}

// An open pipe has to stand still, be a clean part of the feed, or be in its place in the stretch.
fn Survey.allows_pipe(
  self,
  pipe: PipeId,
  a: JunctionId,
  b: JunctionId,
  is_clean: Bool,
  stretch: [PipeId],
) -> Bool {
  if @anchors[a] == @anchors[b] { return true }
  if not @is_flowing(a) or not @is_flowing(b) { return false }

  earlier = min(@progress[a], @progress[b])
  later = max(@progress[a], @progress[b])
  if later == 0 {
    earlier == 0 and is_clean
  } else {
    stretch.get(earlier) == pipe and later == earlier + 1
  }
}
