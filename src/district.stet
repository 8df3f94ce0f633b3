// What every part of the planner is given: the network, the operator's targets, and the questions
// that they answer together.
import ./flow { Route }
import ./hydraulics { Feet, FeetPerSecond, Hundredths, Inches, Turnovers }
import ./network { Depths, HydrantId, JunctionFlags, JunctionId, Network, PipeFlags, PipeId }
import ./plan { Flush }
import ./segments { Segments, SoleFeeds }
import ./supply
import ./valves { Setting }
import ./widths { UsualWidths }
import ./workday { Workday }

// The operator's choices. A stretch only runs on past a hydrant that could end it if it stays
// within `stretch_length`. With no `day`, the plan isn't divided into days, and with no
// `top_speed`, every hydrant is opened wide.
pub data Targets {
  speed: FeetPerSecond = 5,
  top_speed: FeetPerSecond? = none,
  turnovers: Turnovers = 2,
  stretch_length: Feet = 2500,
  day: Workday? = none,
}

// A network, with what's worked out about it once for the whole plan.
pub type District {
  pub readonly network: Network,
  pub readonly segments: Segments,
  pub readonly targets: Targets,
  // The most that any hydrant gives.
  pub readonly best_flow: Int,
  // Each size of pipe, narrowest first.
  pub readonly diameters: List<Inches>,
  pub readonly depths: Depths,
  pub readonly sole_feeds: SoleFeeds,
  // The hydrants at each junction, strongest first.
  pub readonly hydrants_at: SideTable<JunctionId, List<HydrantId>>,
  pub readonly usual_widths: UsualWidths,
  had_water: PipeFlags,
}

pub fn District.new(take network: Network, targets: Targets) -> District {
  var hydrants_at = SideTable<JunctionId, List<HydrantId>>.filled(network.junctions, [])
  var best_flow = 0
  for id: HydrantId, hydrant in network.hydrants {
    best_flow = max(best_flow, hydrant.flow)
    hydrants_at[hydrant.at].push(id)
  }

  for edit hydrants in hydrants_at.items { hydrants.sort_by(hydrant => -hydrant.flow) }

  District {
    segments: Segments.new(network),
    depths: network.depths(),
    sole_feeds: segments.sole_feeds(network),
    diameters: network.diameters(),
    usual_widths: widths.usual(network),
    had_water: supply.supplied_pipes(network, valves.starting_setting(network)),
    network,
    targets,
    best_flow,
    hydrants_at,
  }
}

pub fn District.flow_needed(self, pipe: PipeId) -> Int {
  hydraulics.flow_needed(pipe.diameter, @targets.speed)
}

// The district as it would be if a day had no limits.
pub fn District.ignoring_days(self) -> District {
  District { ..self, targets: Targets { ..@targets, day: none } }
}

pub fn District.ignoring_days_and_top_speed(self) -> District {
  District { ..self, targets: Targets { ..@targets, day: none, top_speed: none } }
}

// The district as it would be if, as well as that, no route were too narrow.
pub fn District.ignoring_limits(self) -> District {
  District { ..@ignoring_days_and_top_speed(), usual_widths: widths.allowing_any_route(@network) }
}

// As much of the flow as keeps these pipes at or under any top speed.
pub fn District.throttled(self, flow: Int, pipes: [PipeId]) -> Int {
  top = @targets.top_speed else return flow
  narrowest = pipes.map(pipe => pipe.diameter).min() else panic("a stretch has a pipe")
  min(flow, hydraulics.flow_allowed(narrowest, top))
}

pub fn District.flush_at(self, hydrant: HydrantId, take stretch: Route) -> Flush {
  Flush { hydrant, flow: @throttled(@network.hydrants[hydrant].flow, stretch.pipes), stretch }
}

pub fn District.scours(self, flow: Int, pipes: [PipeId]) -> Bool {
  pipes.all(pipe => flow >= @flow_needed(pipe))
}

// Whether the flush would work with the valves in this setting, and everyone would still have
// water.
pub fn District.can_flush(self, setting: Setting, is_clean: PipeFlags, flush: Flush) -> Bool {
  plan.path_violation(@network, @usual_widths, setting, is_clean, flush) is none
    and supply.keeps_supply(@network, setting, @had_water)
}

pub fn District.is_wide_enough(self, setting: Setting, flush: Flush) -> Bool {
  widths.is_wide_enough(@network, @usual_widths, setting, flush)
}

pub fn District.width_needed(self, flush: Flush) -> Hundredths {
  widths.needed(@network, @usual_widths[flush.hydrant.at], flush.stretch.pipes)
}

// The junctions that water could get to through clean pipes alone.
pub fn District.fed_junctions(self, is_clean: PipeFlags) -> JunctionFlags {
  var can_feed = copy is_clean
  for index, control in @segments.control.items {
    if control == :stuck_closed { can_feed[PipeId(index)] = false }
  }

  supply.reached(@network, can_feed)
}
