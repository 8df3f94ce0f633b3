// Where the valves stand, and the turns that take them from one setting to another.
import ./network { Network, PipeFlags, PipeId, Position, ValveId }

pub type Setting = SideTable<ValveId, Position>
pub data Turn { valve: ValveId, to: Position }

pub fn starting_setting(network: Network) -> Setting {
  Setting.filled_by(network.valves, valve => valve.start)
}

// The pipes that water can pass through from end to end.
pub fn open_pipes(network: Network, setting: Setting) -> PipeFlags {
  claim result.items.size == network.pipes.size
  claim every pipe: PipeId, _ in network.pipes {
    result[pipe] == every id: ValveId, valve in network.valves {
      if valve.pipe == pipe { setting[id] == :open }
    }
  }

  var is_open = PipeFlags.filled(network.pipes, true)
  for id: ValveId, valve in network.valves {
    if setting[id] == :closed { is_open[valve.pipe] = false }
  }

  is_open
}

pub fn is_normally_closed(network: Network, pipe: PipeId) -> Bool {
  pipe.valves.any(valve => valve.start == :closed)
}

// Valves are opened before any are closed. So whoever has water in both settings has it throughout.
pub fn turns_between(before: Setting, after: Setting) -> List<Turn> {
  turns_to(:open, before, after) + turns_to(:closed, before, after)
}

// How many valves are moved away from their starting positions. Each costs two turns in the end.
pub fn count_moved(network: Network, before: Setting, after: Setting) -> Int {
  var count = 0
  for id: ValveId, valve in network.valves {
    if before[id] == valve.start and after[id] != valve.start { count += 1 }
  }

  count
}

fn turns_to(to: Position, before: Setting, after: Setting) -> List<Turn> {
  var turns = List<Turn>()
  for index, position in after.items {
    if position == to and before.items[index] != to {
      turns.push(Turn { valve: ValveId(index), to })
    }
  }

  turns
}
