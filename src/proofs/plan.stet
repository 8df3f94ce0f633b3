// Why the check only has to look at who has water after a valve is closed.
part of plan

proof fn only_closing_shuts_water_off(network: Network, before: [Step], after: [Step]) {
  require after.size == before.size + 1, after[..before.size] == before
  require if after[before.size] is :turn(turn) { turn.to == :open }
  require rules.leaves_water_on(network, before)
  claim rules.leaves_water_on(network, after)

  // A pipe that was open still is, so every route that had water still has it.
  prove every pipe: PipeId {
    if rules.is_open_after(network, before, pipe) { rules.is_open_after(network, after, pipe) }
  }
}
