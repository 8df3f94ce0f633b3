// Finds the stretches that could be flushed next.
import graph
import ./flow { Route }
import ./hydraulics { Feet, FeetPerSecond, Hundredths, Inches, Turnovers }
import ./network { Depths, HydrantId, JunctionFlags, JunctionId, Network, PipeFlags, PipeId }
import ./plan { Flush }
import ./search { Search, Span }
import ./segments { Segments, SoleFeeds, source_segment }
import ./supply
import ./valves { Setting }
import ./widths { UsualWidths }
import ./workday { Workday }

// A foot of pipe that's flushed a second time counts as this many, when stretches are compared.
const detour_penalty = 3

// The operator's choices. A stretch only runs on past a hydrant that could end it if it stays
// within `stretch_length`. With no `day`, the plan isn't divided into days, and with no
// `top_speed`, every hydrant is opened wide.
pub data Targets {
  speed: FeetPerSecond = 5,
  top_speed: FeetPerSecond? = none,
  turnovers: Turnovers = 2,
  stretch_length: Feet = 2500,
  day: Workday? = none,
}

// A network, with what's worked out about it once for the whole plan.
pub type District {
  pub readonly network: Network,
  pub readonly segments: Segments,
  pub readonly targets: Targets,
  // The most that any hydrant gives.
  pub readonly best_flow: Int,
  // Each size of pipe, narrowest first.
  pub readonly diameters: List<Inches>,
  pub readonly depths: Depths,
  pub readonly sole_feeds: SoleFeeds,
  // The hydrants at each junction, strongest first.
  pub readonly hydrants_at: SideTable<JunctionId, List<HydrantId>>,
  usual_widths: UsualWidths,
  had_water: PipeFlags,
}

pub fn District.new(take network: Network, targets: Targets) -> District {
  var hydrants_at = SideTable<JunctionId, List<HydrantId>>.filled(network.junctions, [])
  var best_flow = 0
  for id: HydrantId, hydrant in network.hydrants {
    best_flow = max(best_flow, hydrant.flow)
    hydrants_at[hydrant.at].push(id)
  }

  for edit hydrants in hydrants_at.items { hydrants.sort_by(hydrant => -hydrant.flow) }

  District {
    segments: Segments.new(network),
    depths: network.depths(),
    sole_feeds: segments.sole_feeds(network),
    diameters: network.diameters(),
    usual_widths: widths.usual(network),
    had_water: supply.supplied_pipes(network, valves.starting_setting(network)),
    network,
    targets,
    best_flow,
    hydrants_at,
  }
}

// Where a stretch may begin: a dirty pipe, and an end of it that clean water can get to.
pub data Start { junction: JunctionId, pipe: PipeId }

pub fn Start.route(self, network: Network) -> Route {
  Route { junctions: [@junction, network.pipes[@pipe].other_end(@junction)], pipes: [@pipe] }
}

pub fn District.flow_needed(self, pipe: PipeId) -> Int {
  hydraulics.flow_needed(pipe.diameter, @targets.speed)
}

// The district as it would be if no route were too narrow, and neither a day nor speed had limits.
pub fn District.ignoring_limits(self) -> District {
  District {
    ..@ignoring_days_and_top_speed(),
    usual_widths: UsualWidths.filled(@network.junctions, Hundredths.units(0)),
  }
}

// The district as it would be if a day had no limits.
pub fn District.ignoring_days(self) -> District {
  District { ..self, targets: Targets { ..@targets, day: none } }
}

pub fn District.ignoring_days_and_top_speed(self) -> District {
  District { ..self, targets: Targets { ..@targets, day: none, top_speed: none } }
}

// As much of the flow as keeps these pipes at or under any top speed.
pub fn District.throttled(self, flow: Int, pipes: [PipeId]) -> Int {
  top = @targets.top_speed else return flow
  narrowest = pipes.map(pipe => pipe.diameter).min() else panic("a stretch has a pipe")
  min(flow, hydraulics.flow_allowed(narrowest, top))
}

pub fn District.flush_at(self, hydrant: HydrantId, take stretch: Route) -> Flush {
  Flush { hydrant, flow: @throttled(@network.hydrants[hydrant].flow, stretch.pipes), stretch }
}

pub fn District.scours(self, flow: Int, pipes: [PipeId]) -> Bool {
  pipes.all(pipe => flow >= @flow_needed(pipe))
}

// Whether the flush would work with the valves in this setting, and everyone would still have
// water.
pub fn District.can_flush(self, setting: Setting, is_clean: PipeFlags, flush: Flush) -> Bool {
  plan.path_violation(@network, @usual_widths, setting, is_clean, flush) is none
    and supply.keeps_supply(@network, setting, @had_water)
}

pub fn District.is_wide_enough(self, setting: Setting, flush: Flush) -> Bool {
  widths.is_wide_enough(@network, @usual_widths, setting, flush)
}

pub fn District.width_needed(self, flush: Flush) -> Hundredths {
  widths.needed(@network, @usual_widths[flush.hydrant.at], flush.stretch.pipes)
}

// The junctions that water could get to through clean pipes alone.
pub fn District.fed_junctions(self, is_clean: PipeFlags) -> JunctionFlags {
  var can_feed = copy is_clean
  for index, control in @segments.control.items {
    if control == :stuck_closed { can_feed[PipeId(index)] = false }
  }

  supply.reached(@network, can_feed)
}

// False for a pipe that can't be part of any stretch.
pub fn District.may_scour(self, pipe: PipeId) -> Bool {
  @segments.control[pipe] != :stuck_closed
    and not @segments.has_bypass[pipe]
    and @flow_needed(pipe) <= @best_flow
}

// What became of a flush. If it's refused, so would any longer stretch be that begins with it.
// `give_up` ends the search.
pub type Verdict = accepted | refused | try_farther | give_up

// Passes `try_flush` the flushes that begin at `start`, shortest first, until it has accepted
// `wanted` of them. A stretch may go through clean pipes to get to its hydrant. Those have to reach
// the speed too, or the sediment would settle in them. It keeps clear of the junctions in `feed`.
//
// Given a `width`, it keeps to pipes that wide, and passes the hydrants that need a wider route.
pub fn District.each_flush(
  self,
  is_clean: PipeFlags,
  start: Start,
  wanted: Int,
  try_flush: fn(Flush) -> Verdict,
  feed: [JunctionId] = [],
  width: Hundredths? = none,
) {
  var supplying = Set.of(feed.map(junction => @segments.number[junction]))
  _ = supplying.add(source_segment)
  trunk = start.route(@network)
  if not @may_step(start.pipe, trunk.junctions[1], supplying) { return }

  var search =
    Search.new(@network, @segments, trunk, minds_narrowest: @targets.top_speed is not none)
  var accepted = List<Route>()
  while accepted.size < wanted and search.next() is some(trail) {
    // A route is slow to write out, so that's only done for the few trails that need it.
    if not accepted.is_empty() and @runs_on_needlessly(is_clean, search.route(trail), accepted) {
      continue
    }

    if @hydrants_at[search.end(trail)].first() is some(hydrant) {
      flush = @flush_at(hydrant, search.route(trail))
      if @may_try(flush, width) {
        match try_flush(flush) {
          :accepted => accepted.push(flush.stretch)
          :refused => continue
          :try_farther => {}
          :give_up => return
        }
      }
    }

    span = search.span(trail)
    search.extend(@network, @segments, trail, (pipe, next) => {
      if width is some(least) and pipe.diameter < least { return none }
      if not @may_step(pipe, next, supplying) { return none }
      if not @has_flow_for(span.including(pipe.diameter)) { return none }
      if is_clean[pipe] { detour_penalty * pipe.length } else { pipe.length }
    })
  }
}

// Nothing could keep the water of a source or the feed out of a stretch that led into its segment.
fn District.may_step(self, pipe: PipeId, to: JunctionId, supplying: Set<Size>) -> Bool {
  @may_scour(pipe)
    and (not supplying.has(@segments.number[to]) or @segments.control[pipe] == :stuck_open)
}

// Whether some flow scours the widest pipe, and keeps the narrowest at or under any top speed.
fn District.has_flow_for(self, span: Span) -> Bool {
  top = @targets.top_speed else return true
  hydraulics.flow_needed(span.widest, @targets.speed)
    <= hydraulics.flow_allowed(span.narrowest, top)
}

// Whether the hydrant could scour the stretch, by a route of any `width` that's given.
fn District.may_try(self, flush: Flush, width: Hundredths?) -> Bool {
  if width is some(given) and given < @width_needed(flush) { return false }
  @scours(flush.flow, flush.stretch.pipes)
}

// A quick test of whether pipes this wide lead from `start` to a hydrant that they'd do for. The
// exception is a hydrant whose usual route is no wider.
pub fn District.may_have_hydrant(
  self,
  start: Start,
  width: Hundredths,
  allows_exception: Bool,
) -> Bool {
  if @leads_to_hydrant(start, diameter => width <= diameter < width * 2, _ => true) { return true }
  allows_exception
    and @leads_to_hydrant(
      start,
      diameter => width <= diameter,
      at => @usual_widths[at] is some(usual) and usual <= width,
    )
}

fn District.leads_to_hydrant(
  self,
  start: Start,
  allows_diameter: fn(Hundredths) -> Bool,
  allows_end: fn(JunctionId) -> Bool,
) -> Bool {
  end = graph.first_reachable(
    [start.junction],
    at => at != start.junction and not @hydrants_at[at].is_empty() and allows_end(at),
    at => {
      at.pipes
        .filter(
          pipe => (at != start.junction or pipe == start.pipe)
            and @may_scour(pipe)
            and allows_diameter(pipe.diameter)
        )
        .map(pipe => @network.pipes[pipe].other_end(at))
        .filter(next => not next.is_source)
    },
  )

  end is not none
}

// Whether the stretch has passed a hydrant that could have ended it, and has then got too long or
// gone into a clean pipe.
fn District.runs_on_needlessly(
  self,
  is_clean: PipeFlags,
  stretch: Route,
  accepted: [Route],
) -> Bool {
  last = stretch.pipes.size - 1
  is_wasteful = is_clean[stretch.pipes[last]]
    or stretch.pipes.sum(pipe => pipe.length) > @targets.stretch_length
  is_wasteful and accepted.any(shorter => stretch.pipes.starts_with(shorter.pipes))
}
