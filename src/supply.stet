// Who has water, with the valves in some setting.
import ./network { JunctionFlags, JunctionId, Network, Pipe, PipeFlags }
import ./valves { Setting }

// The junctions that water reaches from the sources, through the given pipes.
pub fn reached(network: Network, can_pass: PipeFlags) -> JunctionFlags {
  var is_reached = JunctionFlags.filled_by(network.junctions, junction => junction.is_source)
  var waiting = network.sources()
  while waiting.pop() is some(junction) {
    for pipe in junction.pipes {
      next = network.pipes[pipe].other_end(junction)
      if can_pass[pipe] and not is_reached[next] {
        is_reached[next] = true
        waiting.push(next)
      }
    }
  }

  is_reached
}

// The pipes whose customers have water.
pub fn supplied_pipes(network: Network, setting: Setting) -> PipeFlags {
  supplied_from(network, setting, reached(network, valves.open_pipes(network, setting)))
}

// The pipes that get water from these junctions. One open end is enough.
pub fn supplied_from(network: Network, setting: Setting, is_reached: JunctionFlags) -> PipeFlags {
  PipeFlags.filled_by(network.pipes, pipe => {
    [pipe.from, pipe.to].any(end => is_reached[end] and is_open_at(network, setting, pipe, end))
  })
}

pub fn is_open_at(network: Network, setting: Setting, pipe: Pipe, end: JunctionId) -> Bool {
  pipe.valves.all(valve => valve.at != end or setting[valve] == :open)
}

// Whether every pipe that had water still has it.
pub fn keeps_supply(network: Network, setting: Setting, had_water: PipeFlags) -> Bool {
  has_water = supplied_pipes(network, setting)
  every index, had in had_water.items { has_water.items[index] or not had }
}
