// Finds the stretches that could be flushed next.
import ./flow { Route }
import ./hydraulics { Feet, FeetPerSecond, Hundredths, Turnovers }
import ./network { HydrantId, JunctionFlags, JunctionId, Network, PipeFlags, PipeId }
import ./plan { Flush }
import ./search { Search }
import ./segments { Segments, source_segment }
import ./supply
import ./widths { UsualWidths }

// A foot of pipe that's flushed a second time counts as this many, when stretches are compared.
const detour_penalty = 3

// The operator's choices. A stretch only runs on past a hydrant that could end it if it stays
// within `stretch_length`.
pub data Targets { speed: FeetPerSecond = 5, turnovers: Turnovers = 2, stretch_length: Feet = 2500 }

// A network, with what's worked out about it once for the whole plan.
pub type District {
  pub readonly network: Network,
  pub readonly segments: Segments,
  pub readonly targets: Targets,
  // The most that any hydrant gives.
  pub readonly best_flow: Int,
  strongest_hydrant: SideTable<JunctionId, HydrantId?>,
  usual_widths: UsualWidths,
}

pub fn District.new(take network: Network, targets: Targets) -> District {
  var strongest_hydrant = SideTable<JunctionId, HydrantId?>.filled(network.junctions, none)
  var best_flow = 0
  for id: HydrantId, hydrant in network.hydrants {
    best_flow = max(best_flow, hydrant.flow)
    if strongest_hydrant[hydrant.at] is some(other) and other.flow >= hydrant.flow { continue }
    strongest_hydrant[hydrant.at] = id
  }

  District {
    segments: Segments.new(network),
    usual_widths: widths.usual(network),
    network,
    targets,
    best_flow,
    strongest_hydrant,
  }
}

// Where a stretch may begin: a dirty pipe, and an end of it that clean water can get to.
pub data Start { junction: JunctionId, pipe: PipeId }

pub fn Start.route(self, network: Network) -> Route {
  Route { junctions: [@junction, network.pipes[@pipe].other_end(@junction)], pipes: [@pipe] }
}

pub fn District.flow_needed(self, pipe: PipeId) -> Int {
  hydraulics.flow_needed(pipe.diameter, @targets.speed)
}

// The district as it would be if no route were too narrow.
pub fn District.ignoring_widths(self) -> District {
  District { ..self, usual_widths: UsualWidths.filled(@network.junctions, Hundredths.units(0)) }
}

pub fn District.width_needed(self, flush: Flush) -> Hundredths {
  widths.needed(@network, @usual_widths[flush.hydrant.at], flush.stretch.pipes)
}

// The junctions that water could get to through clean pipes alone.
pub fn District.fed_junctions(self, is_clean: PipeFlags) -> JunctionFlags {
  var can_feed = copy is_clean
  for index, control in @segments.control.items {
    if control == :stuck_closed { can_feed[PipeId(index)] = false }
  }

  supply.reached(@network, can_feed)
}

// False for a pipe that can't be part of any stretch.
pub fn District.may_scour(self, pipe: PipeId) -> Bool {
  @segments.control[pipe] != :stuck_closed
    and not @segments.has_bypass[pipe]
    and @flow_needed(pipe) <= @best_flow
}

// Passes `try_flush` the flushes that begin at `start`, shortest first, until it has accepted
// `wanted` of them. A stretch may go through clean pipes to get to its hydrant. Those have to reach
// the speed too, or the sediment would settle in them. It keeps clear of the junctions in `feed`.
//
// Given a `width`, it keeps to pipes that wide, and passes the hydrants that need a wider route.
pub fn District.each_flush(
  self,
  is_clean: PipeFlags,
  start: Start,
  wanted: Int,
  try_flush: fn(Flush) -> Bool,
  feed: [JunctionId] = [],
  width: Hundredths? = none,
) {
  var supplying = Set.of(feed.map(junction => @segments.number[junction]))
  _ = supplying.add(source_segment)
  trunk = start.route(@network)
  if not @may_step(start.pipe, trunk.junctions[1], supplying) { return }

  var search = Search.new(@network, @segments, trunk), accepted = List<Route>()
  while accepted.size < wanted and search.next() is some(trail) {
    stretch = search.route(trail)
    if @runs_on_needlessly(is_clean, stretch, accepted) { continue }
    if @flush_of(stretch, width) is some(flush) {
      // If valves can't isolate this stretch, they can't isolate a longer one, nor feed it better.
      if not try_flush(flush) { continue }
      accepted.push(stretch)
    }

    search.extend(@network, @segments, trail, (pipe, next) => {
      if width is some(least) and pipe.diameter < least { return none }
      if not @may_step(pipe, next, supplying) { return none }
      if is_clean[pipe] { detour_penalty * pipe.length } else { pipe.length }
    })
  }
}

// Nothing could keep the water of a source or the feed out of a stretch that led into its segment.
fn District.may_step(self, pipe: PipeId, to: JunctionId, supplying: Set<Size>) -> Bool {
  @may_scour(pipe)
    and (not supplying.has(@segments.number[to]) or @segments.control[pipe] == :stuck_open)
}

// The stretch's flush, if it ends at a hydrant that could scour it by a route of this width.
fn District.flush_of(self, stretch: Route, width: Hundredths?) -> Flush? {
  hydrant = try @strongest_hydrant[stretch.junctions[stretch.pipes.size]]
  if stretch.pipes.any(pipe => hydrant.flow < @flow_needed(pipe)) { return none }
  flush = Flush { hydrant, stretch }
  if width is some(given) and given < @width_needed(flush) { none } else { flush }
}

// Whether the stretch has passed a hydrant that could have ended it, and has then got too long or
// gone into a clean pipe.
fn District.runs_on_needlessly(
  self,
  is_clean: PipeFlags,
  stretch: Route,
  accepted: [Route],
) -> Bool {
  last = stretch.pipes.size - 1
  is_wasteful = is_clean[stretch.pipes[last]]
    or stretch.pipes.sum(pipe => pipe.length) > @targets.stretch_length
  is_wasteful and accepted.any(shorter => stretch.pipes.starts_with(shorter.pipes))
}
