// Finds routes that valves could make the water follow, cheapest first.
//
// A route never comes back to a segment that it has left, since water could go straight across that
// segment instead. That holds in both directions, so feeds.stet searches from a reversed trunk.
import ./flow { Route }
import ./hydraulics { Inches }
import ./network { JunctionId, Network, PipeId }
import ./segments { Segments }

// The cheapest route to a junction may block the rest of the job, so several are kept. Keeping them
// all would take exponential time. Past this limit, a route is still kept unless one of those has a
// span within its own, since a hydrant may be too weak for them, or have to be throttled too far.
const routes_per_junction = 8

pub type TrailId = index of Search.trails

// The diameters of a route's narrowest and widest pipes.
pub data Span { narrowest: Inches, widest: Inches }

pub fn Span.including(self, diameter: Inches) -> Span {
  Span { narrowest: min(@narrowest, diameter), widest: max(@widest, diameter) }
}

// A route, stored as its last junction and the trail and pipe that lead there.
type Trail { end: JunctionId, previous: (TrailId, PipeId)?, cost: Int, span: Span }

pub type Search {
  trails: List<Trail> = [],
  waiting: Heap<(Int, TrailId)> = Heap(),
  // The spans of the trails that have been returned for each junction.
  visits: SideTable<JunctionId, List<Span>>,
  minds_narrowest: Bool,
  // The first trail that ended at each junction, and in each segment. A step is only compared with
  // the part of its trail that was made since.
  first_at: SideTable<JunctionId, TrailId?>,
  first_in_segment: List<TrailId?>,
}

// Starts a search for routes that begin with `trunk`, which is the first one found. Unless it
// `minds_narrowest`, spans are only compared by their widest pipes.
pub fn Search.new(
  network: Network,
  segments: Segments,
  trunk: Route,
  minds_narrowest: Bool = false,
) -> Search {
  var search = Search {
    visits: SideTable.filled(network.junctions, []),
    minds_narrowest,
    first_at: SideTable.filled(network.junctions, none),
    first_in_segment: List.filled(segments.count(), none),
  }

  var span = Span { narrowest: trunk.pipes[0].diameter, widest: trunk.pipes[0].diameter }
  var last = search.add(segments, Trail { end: trunk.junctions[0], previous: none, cost: 0, span })
  for index, pipe in trunk.pipes {
    span = span.including(pipe.diameter)
    trail = Trail { end: trunk.junctions[index + 1], previous: (last, pipe), cost: 0, span }
    last = search.add(segments, trail)
  }

  search.waiting.push((0, last), (a, b) => a < b)
  search
}

// Returns the cheapest trail that's waiting. The search only goes on from it if it's extended.
pub fn Search.next(edit self) -> TrailId? {
  while @waiting.pop((a, b) => a < b) is some((_, trail)) {
    Trail { end, span, .. } = @trails[trail]
    if @has_room_at(end, span) {
      @visits[end].push(span)
      return trail
    }
  }

  none
}

// Continues a trail along each pipe that `cost` gives a cost for.
pub fn Search.extend(
  edit self,
  network: Network,
  segments: Segments,
  trail: TrailId,
  cost: fn(PipeId, JunctionId) -> Int?,
) {
  end = @end(trail)
  for pipe in network.junctions[end].pipes {
    next = network.pipes[pipe].other_end(end)
    span = @span(trail).including(pipe.diameter)
    if not @has_room_at(next, span) { continue }
    added = cost(pipe, next) else continue
    if @doubles_back(segments, trail, pipe, next) { continue }

    total = @trails[trail].cost + added
    longer = @add(segments, Trail { end: next, previous: (trail, pipe), cost: total, span })
    @waiting.push((total, longer), (a, b) => a < b)
  }
}

pub fn Search.end(self, trail: TrailId) -> JunctionId { @trails[trail].end }
pub fn Search.span(self, trail: TrailId) -> Span { @trails[trail].span }

pub fn Search.route(self, trail: TrailId) -> Route {
  var backward = Route { junctions: [@end(trail)], pipes: [] }, at = trail
  while @trails[at].previous is some((earlier, pipe)) {
    backward.pipes.push(pipe)
    backward.junctions.push(@end(earlier))
    at = earlier
  }

  backward.reversed()
}

fn Search.has_room_at(self, junction: JunctionId, span: Span) -> Bool {
  @visits[junction].size < routes_per_junction or not @visits[junction].any(kept => {
    kept.widest <= span.widest and (kept.narrowest >= span.narrowest or not @minds_narrowest)
  })
}

fn Search.add(edit self, segments: Segments, trail: Trail) -> TrailId {
  @trails.push(trail)
  id = TrailId(@trails.size - 1)
  segment = segments.number[trail.end]
  @first_at[trail.end] = @first_at[trail.end] else id
  @first_in_segment[segment] = @first_in_segment[segment] else id
  id
}

fn Search.doubles_back(
  self,
  segments: Segments,
  trail: TrailId,
  pipe: PipeId,
  next: JunctionId,
) -> Bool {
  segment = segments.number[next]
  if segments.control[pipe] == :stuck_open {
    @first_at[next] is some(first) and @passes(trail, first, junction => junction == next)
  } else {
    @first_in_segment[segment] is some(first)
      and @passes(trail, first, junction => segments.number[junction] == segment)
  }
}

// Whether the trail has a junction that's wanted. No trail that was made before `since` has one.
fn Search.passes(self, trail: TrailId, since: TrailId, is_wanted: fn(JunctionId) -> Bool) -> Bool {
  var at = trail
  while not is_wanted(@end(at)) {
    (earlier, _) = @trails[at].previous else return false
    if earlier < since { return false }
    at = earlier
  }

  true
}
