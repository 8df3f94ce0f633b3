// Who has water, with the valves in some setting.
part proofs/supply

import ./flow { Route, is_marked, joins }
import ./network { JunctionFlags, JunctionId, Network, Pipe, PipeFlags, PipeId }
import ./plan { Step }
import ./rules
import ./valves { Setting }

// Whether some route leads from a source to the junction, through the given pipes alone.
pub spec fn has_route(network: Network, can_pass: PipeFlags, junction: JunctionId) -> Bool {
  any route: Route {
    route.leads_to(network, junction) and route.pipes.all(pipe => is_marked(can_pass, pipe))
  }
}

// The junctions that water reaches from the sources, through the given pipes.
pub fn reached(network: Network, can_pass: PipeFlags) -> JunctionFlags {
  claim result.items.size == network.junctions.size
  claim every id: JunctionId, _ in network.junctions {
    result[id] == has_route(network, can_pass, id)
  }

  var is_reached = JunctionFlags.filled_by(network.junctions, junction => junction.is_source)
  var waiting = network.sources()
  proof sources_are_traced(network, can_pass, is_reached)
  while waiting.pop() is some(junction) {
    // Each junction that's marked has a route, and has been searched from unless it's waiting.
    invariant all_traced(network, can_pass, is_reached)
    invariant every id: JunctionId, each in network.junctions {
      if each.is_source { is_reached[id] }
    }

    invariant every id in waiting { is_in(is_reached, id) }
    invariant every id: JunctionId, each in network.junctions {
      if is_reached[id] and not waiting.has(id) {
        spreads(network, can_pass, is_reached, id, each.pipes)
      }
    }

    for done, pipe in junction.pipes {
      invariant all_traced(network, can_pass, is_reached)
      invariant every id: JunctionId, each in network.junctions {
        if each.is_source { is_reached[id] }
      }

      invariant every id in waiting { is_in(is_reached, id) }
      invariant every id: JunctionId, each in network.junctions {
        if is_reached[id] and not waiting.has(id) and id != junction {
          spreads(network, can_pass, is_reached, id, each.pipes)
        }
      }

      invariant spreads(
        network,
        can_pass,
        is_reached,
        junction,
        network.junctions[junction].pipes[..done],
      )

      next = network.pipes[pipe].other_end(junction)
      if can_pass[pipe] and not is_reached[next] {
        spec before = is_reached
        is_reached[next] = true
        proof next_is_traced(network, can_pass, before, is_reached, junction, pipe, next)
        waiting.push(next)
      }
    }
  }

  proof finds_every_route(network, can_pass, is_reached)
  is_reached
}

// The pipes whose customers have water.
pub fn supplied_pipes(network: Network, setting: Setting) -> PipeFlags {
  claim every steps: List<Step> {
    if rules.lists_positions(network, steps, setting) {
      rules.lists_supplied_pipes(network, steps, result)
    }
  }

  supplied_from(network, setting, reached(network, valves.open_pipes(network, setting)))
}

// The pipes that get water from these junctions. One open end is enough.
pub fn supplied_from(network: Network, setting: Setting, is_reached: JunctionFlags) -> PipeFlags {
  PipeFlags.filled_by(network.pipes, pipe => {
    [pipe.from, pipe.to].any(end => is_reached[end] and is_open_at(network, setting, pipe, end))
  })
}

pub fn is_open_at(network: Network, setting: Setting, pipe: Pipe, end: JunctionId) -> Bool {
  pipe.valves.all(valve => valve.at != end or setting[valve] == :open)
}

// Whether every pipe that had water still has it.
pub fn keeps_supply(network: Network, setting: Setting, had_water: PipeFlags) -> Bool {
  claim every steps: List<Step> {
    if rules.lists_positions(network, steps, setting)
        and rules.lists_supplied_pipes(network, [], had_water) {
      result == rules.leaves_water_on(network, steps)
    }
  }

  has_water = supplied_pipes(network, setting)
  every id: PipeId, _ in network.pipes { has_water[id] or not had_water[id] }
}
