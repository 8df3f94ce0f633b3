// A minimum cut, for moving closed valves. It's found by sending as many units as the pipes can
// carry, from some junctions to the closed pipes.
//
// The graph library's `max_flow` takes several times as long, since it has to be given a new graph
// each time and searches all of it. Most of these searches end within a few pipes.
import ./network { JunctionFlags, JunctionId, Network, PipeId }

// A pipe that's `closed` takes one unit, from either end. One that's `closable` carries one, and
// one that's `stuck_open` carries any number.
pub type Link = absent | closed | closable | stuck_open
pub type Links = SideTable<PipeId, Link>

// A move along a pipe. `sign` is 1 if it leaves the pipe's `from` end, and otherwise -1.
data Hop { from: JunctionId, pipe: PipeId, sign: Int }

type Flows {
  // What goes into each pipe at its `from` end, or at its other if it's negative.
  units: SideTable<PipeId, Int>,
  is_reached: JunctionFlags,
  came_by: SideTable<JunctionId, Hop?>,
}

// The junctions on the near side of the cheapest cut that's nearest to `starts`. It costs 1 for
// each closable pipe that crosses it, and for each closed pipe that has an end on this side.
pub fn near_side(network: Network, links: Links, starts: [JunctionId]) -> JunctionFlags {
  var flows = Flows {
    units: SideTable.filled(network.pipes, 0),
    is_reached: JunctionFlags.filled(network.junctions, false),
    came_by: SideTable.filled(network.junctions, none),
  }

  for start in starts {
    while not flows.is_reached[start] { flows.try_send(network, links, start) }
  }

  flows.is_reached
}

// If no unit can be sent, the junctions that were reached stay marked. None can be sent through
// them later either.
fn Flows.try_send(edit self, network: Network, links: Links, start: JunctionId) {
  var reached: List<JunctionId> = [start], done = 0
  @is_reached[start] = true
  @came_by[start] = none
  while reached.get(done) is some(junction) {
    done += 1
    for pipe in junction.pipes {
      hop = Hop { from: junction, pipe, sign: if pipe.from == junction { 1 } else { -1 } }
      ahead = @units[pipe] * hop.sign
      if links[pipe] == :closed and ahead == 0 {
        @send(links, hop)
        for each in reached { @is_reached[each] = false }
        return
      }

      next = network.pipes[pipe].other_end(junction)
      if not @is_reached[next] and can_cross(links[pipe], ahead) {
        @is_reached[next] = true
        @came_by[next] = hop
        reached.push(next)
      }
    }
  }
}

// Crossing a closed pipe takes over the unit that its far end has sent it.
fn can_cross(link: Link, units_ahead: Int) -> Bool {
  match link {
    :absent => false
    :closed => units_ahead < 0
    :closable => units_ahead < 1
    :stuck_open => true
  }
}

fn Flows.send(edit self, links: Links, last: Hop) {
  var next: Hop? = last
  while next is some(Hop { from, pipe, sign }) {
    @units[pipe] = if links[pipe] == :closed { sign } else { @units[pipe] + sign }
    next = @came_by[from]
  }
}
