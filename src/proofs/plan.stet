// What one more step does to the state that the check keeps.
part of plan

spec fn adds_pipes(before: PipeFlags, pipes: [PipeId], after: PipeFlags) -> Bool {
  after.items.size == before.items.size and every id: PipeId {
    is_marked(after, id) == (is_marked(before, id) or pipes.has(id))
  }
}

proof fn flush_cleans_its_stretch(
  network: Network,
  before: [Step],
  after: [Step],
  flush: Flush,
  was_clean: PipeFlags,
  is_clean: PipeFlags,
) {
  require after == before + [:flush(flush)], rules.lists_clean_pipes(network, before, was_clean)
  require adds_pipes(was_clean, flush.stretch.pipes, is_clean)
  claim rules.lists_clean_pipes(network, after, is_clean)
}

// So the check only has to look at who has water after a valve is closed.
proof fn only_closing_shuts_water_off(network: Network, before: [Step], after: [Step]) {
  require after.size == before.size + 1, after[..before.size] == before
  require if after[before.size] is :turn(turn) { turn.to == :open }
  require rules.leaves_water_on(network, before)
  claim rules.leaves_water_on(network, after)

  prove every id: ValveId, valve in network.valves {
    if rules.position_after(before, id, valve.start) == :open {
      rules.position_after(after, id, valve.start) == :open
    }
  }

  prove every pipe: PipeId {
    if rules.is_open_after(network, before, pipe) { rules.is_open_after(network, after, pipe) }
  }

  prove every junction: JunctionId {
    if rules.has_water_at(network, before, junction) {
      rules.has_water_at(network, after, junction)
    }
  }
}
