// Finds the stretches that could be flushed next.
import graph
import ./district { District }
import ./flow { Route }
import ./hydraulics { Hundredths }
import ./network { JunctionId, Network, Pipe, PipeFlags, PipeId }
import ./plan { Flush }
import ./search { Search, Span }
import ./segments { source_segment }

// A foot of pipe that's flushed a second time counts as this many, when stretches are compared.
const detour_penalty = 3

// Where a stretch may begin: a dirty pipe, and an end of it that clean water can get to.
pub data Start { junction: JunctionId, pipe: PipeId }

pub fn Start.route(self, network: Network) -> Route {
  Route { junctions: [@junction, network.pipes[@pipe].other_end(@junction)], pipes: [@pipe] }
}

// False for a pipe that can't be part of any stretch.
fn may_scour(district: District, pipe: PipeId) -> Bool {
  district.segments.control[pipe] != :stuck_closed
    and not district.segments.has_bypass[pipe]
    and district.flow_needed(pipe) <= district.best_flow
}

// What became of a flush. If it's refused, so would any longer stretch be that begins with it.
// `give_up` ends the search.
pub type Verdict = accepted | refused | try_farther | give_up

// Passes `try_flush` the flushes that begin at `start`, shortest first, until it has accepted
// `wanted` of them. A stretch may go through clean pipes to get to its hydrant. Those have to reach
// the speed too, or the sediment would settle in them. It keeps clear of the junctions in `feed`.
//
// Given a `width`, it keeps to pipes that wide, and passes the hydrants that need a wider route.
pub fn each_flush(
  district: District,
  is_clean: PipeFlags,
  start: Start,
  wanted: Int,
  try_flush: fn(Flush) -> Verdict,
  feed: [JunctionId] = [],
  width: Hundredths? = none,
) {
  network = district.network
  segments = district.segments
  var supplying = Set.of(feed.map(junction => segments.number[junction]))
  _ = supplying.add(source_segment)
  trunk = start.route(network)
  if not may_step(district, start.pipe, trunk.junctions[1], supplying) { return }

  minds_narrowest = district.targets.top_speed is not none
  var search = Search.new(network, segments, trunk, minds_narrowest), accepted = List<Route>()
  while accepted.size < wanted and search.next() is some(trail) {
    // A route is slow to write out, so that's only done for the few trails that need it.
    if not accepted.is_empty()
        and runs_on_needlessly(district, is_clean, search.route(trail), accepted) {
      continue
    }

    if district.hydrants_at[search.end(trail)].first() is some(hydrant) {
      flush = district.flush_at(hydrant, search.route(trail))
      if may_try(district, flush, width) {
        match try_flush(flush) {
          :accepted => accepted.push(flush.stretch)
          :refused => continue
          :try_farther => {}
          :give_up => return
        }
      }
    }

    span = search.span(trail)
    search.extend(network, segments, trail, (pipe, next) => {
      Pipe { diameter, length, .. } = network.pipes[pipe]
      if width is some(least) and diameter < least { return none }
      if not may_step(district, pipe, next, supplying) { return none }
      if not has_flow_for(district, span.including(diameter)) { return none }
      if is_clean[pipe] { detour_penalty * length } else { length }
    })
  }
}

// Nothing could keep the water of a source or the feed out of a stretch that led into its segment.
fn may_step(district: District, pipe: PipeId, to: JunctionId, supplying: Set<Size>) -> Bool {
  may_scour(district, pipe)
    and (not supplying.has(district.segments.number[to])
      or district.segments.control[pipe] == :stuck_open)
}

// Whether some flow scours the widest pipe, and keeps the narrowest at or under any top speed.
fn has_flow_for(district: District, span: Span) -> Bool {
  top = district.targets.top_speed else return true
  hydraulics.flow_needed(span.widest, district.targets.speed)
    <= hydraulics.flow_allowed(span.narrowest, top)
}

// Whether the hydrant could scour the stretch, by a route of any `width` that's given.
fn may_try(district: District, flush: Flush, width: Hundredths?) -> Bool {
  if width is some(given) and given < district.width_needed(flush) { return false }
  district.scours(flush.flow, flush.stretch.pipes)
}

// A quick test of whether pipes this wide lead from `start` to a hydrant that they'd do for. The
// exception is a hydrant whose usual route is no wider.
pub fn may_have_hydrant(
  district: District,
  start: Start,
  width: Hundredths,
  allows_exception: Bool,
) -> Bool {
  if leads_to_hydrant(district, start, diameter => width <= diameter < width * 2, _ => true) {
    return true
  }

  allows_exception
    and leads_to_hydrant(
      district,
      start,
      diameter => width <= diameter,
      at => district.usual_widths[at] is some(usual) and usual <= width,
    )
}

fn leads_to_hydrant(
  district: District,
  start: Start,
  allows_diameter: fn(Hundredths) -> Bool,
  allows_end: fn(JunctionId) -> Bool,
) -> Bool {
  network = district.network
  end = graph.first_reachable(
    [start.junction],
    at => at != start.junction and not district.hydrants_at[at].is_empty() and allows_end(at),
    at => {
      network.junctions[at].pipes
        .filter(
          pipe => (at != start.junction or pipe == start.pipe)
            and may_scour(district, pipe)
            and allows_diameter(network.pipes[pipe].diameter)
        )
        .map(pipe => network.pipes[pipe].other_end(at))
        .filter(next => not network.junctions[next].is_source)
    },
  )

  end is not none
}

// Whether the stretch has passed a hydrant that could have ended it, and has then got too long or
// gone into a clean pipe.
fn runs_on_needlessly(
  district: District,
  is_clean: PipeFlags,
  stretch: Route,
  accepted: [Route],
) -> Bool {
  last = stretch.pipes.size - 1
  is_wasteful = is_clean[stretch.pipes[last]]
    or stretch.pipes.sum(pipe => district.network.pipes[pipe].length)
      > district.targets.stretch_length
  is_wasteful and accepted.any(shorter => stretch.pipes.starts_with(shorter.pipes))
}
