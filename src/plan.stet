// A plan, and the check that it has to pass before anyone sees it. The check follows the crew's
// steps one at a time, and takes nothing on trust from the planner.
part proofs/plan

import ./flow { Route, is_marked }
import ./hydraulics { FeetPerSecond, Gpm }
import ./network { HydrantId, Network, PipeFlags, PipeId, ValveId }
import ./rules
import ./supply
import ./valves { Setting, Turn }
import ./widths { UsualWidths }

// The stretch runs the way the water does, and ends at the hydrant. `flow` is what the crew draws.
pub data Flush { hydrant: HydrantId, stretch: Route, flow: Gpm }

// A flush, and where the valves stand for it. The planner chooses stages, and the crew's steps are
// the turns and flushes that lead from each to the next.
pub data Stage { flush: Flush, setting: Setting }

pub type Step = turn(Turn) | flush(Flush)

// Only `verify` can make one. `is_clean` says which pipes are flushed by the end.
pub type Plan { pub readonly steps: List<Step>, pub readonly is_clean: PipeFlags }

pub type Violation =
  | broken_valve_turned
  | water_shut_off
  | no_water_at_hydrant
  | more_than_hydrant_gives
  | too_slow
  | too_fast
  | throttled_needlessly
  | not_a_single_clean_path
  | too_narrow
  | valve_not_restored

pub fn verify(
  network: Network,
  speed: FeetPerSecond,
  steps: [Step],
  top_speed: FeetPerSecond? = none,
) -> Plan {
  claim if succeeds {
    result.steps == steps
      and rules.are_kept(network, speed, top_speed, steps)
      and rules.lists_clean_pipes(network, steps, result.is_clean)
  }

  var setting = valves.starting_setting(network), is_clean = network.flushed_at_start()
  had_water = supply.supplied_pipes(network, setting)
  usual_widths = widths.usual(network)
  prove rules.lists_positions(network, [], setting)
  for done, step in steps {
    invariant rules.flushes_by_single_clean_paths(network, steps[..done])
    invariant rules.flushes_by_wide_routes(network, steps[..done])
    invariant rules.lists_clean_pipes(network, steps[..done], is_clean)
    invariant rules.lists_positions(network, steps[..done], setting)
    invariant rules.never_shuts_water_off(network, steps[..done])

    match step {
      :turn(turn) => {
        if network.valves[turn.valve].is_broken { fail Violation.broken_valve_turned }
        setting[turn.valve] = turn.to
        if turn.to == :closed and not supply.keeps_supply(network, setting, had_water) {
          fail Violation.water_shut_off
        }
      }
      :flush(flush) => {
        verify_speed(network, speed, flush)
        verify_throttle(network, top_speed, flush)
        if path_violation(network, usual_widths, setting, is_clean, flush) is some(violation) {
          fail violation
        }

        mark_clean(edit is_clean, flush.stretch.pipes)
      }
    }

    prove rules.lists_positions(network, steps[..done + 1], setting)
    prove rules.leaves_water_on(network, steps[..done + 1]) by {
      if not (step is :turn(turn) and turn.to == :closed) {
        only_closing_shuts_water_off(network, steps[..done], steps[..done + 1])
      }
    }
  }

  for id: ValveId, valve in network.valves {
    if setting[id] != valve.start { fail Violation.valve_not_restored }
  }

  Plan { steps: copy steps, is_clean }
}

fn mark_clean(edit is_clean: PipeFlags, pipes: [PipeId]) {
  claim is_clean.items.size == old is_clean.items.size
  claim every id: PipeId {
    is_marked(is_clean, id) == (is_marked(old is_clean, id) or pipes.has(id))
  }

  for pipe in pipes { is_clean[pipe] = true }
}

fn verify_speed(network: Network, speed: FeetPerSecond, flush: Flush) {
  claim if succeeds { rules.is_fast_enough(network, speed, flush) }

  if flush.flow > flush.hydrant.flow { fail Violation.more_than_hydrant_gives }
  for pipe in flush.stretch.pipes {
    if not hydraulics.scours(flush.flow, pipe.diameter, speed) { fail Violation.too_slow }
  }
}

fn verify_throttle(network: Network, top_speed: FeetPerSecond?, flush: Flush) {
  claim if succeeds { rules.is_throttled_right(network, top_speed, flush) }

  var is_at_limit = flush.flow == flush.hydrant.flow
  if top_speed is some(top) {
    for pipe in flush.stretch.pipes {
      allowed = hydraulics.flow_allowed(pipe.diameter, top)
      if flush.flow > allowed { fail Violation.too_fast }
      if flush.flow == allowed { is_at_limit = true }
    }
  }

  if not is_at_limit { fail Violation.throttled_needlessly }
}

// What's wrong with the way that water gets to the flush's hydrant, if anything.
pub fn path_violation(
  network: Network,
  usual_widths: UsualWidths,
  setting: Setting,
  is_clean: PipeFlags,
  flush: Flush,
) -> Violation? {
  is_open = valves.open_pipes(network, setting)
  outlet = flush.hydrant.at
  if not widths.is_wide_enough(network, usual_widths, setting, flush) {
    return if supply.reached(network, is_open)[outlet] { :too_narrow } else { :no_water_at_hydrant }
  }

  if flush.stretch.junctions.last() != outlet
      or not flow.is_single_path(network, is_open, is_clean, flush.stretch) {
    return :not_a_single_clean_path
  }

  none
}
