// Finds routes that valves could make the water follow, cheapest first.
//
// A route never comes back to a segment that it has left, since water could go straight across that
// segment instead.
import ./flow { Route }
import ./hydraulics { Hundredths }
import ./network { JunctionFlags, JunctionId, Network, PipeId }
import ./segments { Segments }

// The cheapest route to a junction may block the rest of the job, so several are kept. Keeping them
// all would take exponential time. Past this limit, a route is still kept if it's narrower than all
// of those, since a hydrant may be too weak for them.
const routes_per_junction = 8

pub type TrailId = index of Search.trails

// A route, stored as its last junction and the trail and pipe that lead there. Its `width` is
// the diameter of its widest pipe.
type Trail { end: JunctionId, previous: (TrailId, PipeId)?, cost: Int, width: Hundredths }

// How many trails have been returned for a junction, and the least of their widths.
type Visits { count: Int = 0, least_width: Hundredths = 0 }

fn Visits.has_room_for(self, width: Hundredths) -> Bool {
  @count < routes_per_junction or width < @least_width
}

fn Visits.add(edit self, width: Hundredths) {
  @least_width = if @count == 0 { width } else { min(@least_width, width) }
  @count += 1
}

pub type Search {
  trails: List<Trail> = [],
  waiting: Heap<(Int, TrailId)> = Heap(),
  visits: SideTable<JunctionId, Visits>,
  // Where any trail has been. A step to somewhere new needn't be compared with the whole trail.
  is_seen: JunctionFlags,
  is_segment_seen: List<Bool>,
}

// Starts a search for routes that begin with `trunk`, which is the first one found.
pub fn Search.new(network: Network, segments: Segments, trunk: Route) -> Search {
  var search = Search {
    visits: SideTable.filled(network.junctions, Visits {}),
    is_seen: JunctionFlags.filled(network.junctions, false),
    is_segment_seen: List.filled(network.junctions.size + 1, false),
  }

  var last =
    search.add(segments, Trail { end: trunk.junctions[0], previous: none, cost: 0, width: 0 })
  for index, pipe in trunk.pipes {
    width = max(search.trails[last].width, pipe.diameter)
    trail = Trail { end: trunk.junctions[index + 1], previous: (last, pipe), cost: 0, width }
    last = search.add(segments, trail)
  }

  search.waiting.push((0, last), (a, b) => a < b)
  search
}

// Returns the cheapest trail that's waiting. The search only goes on from it if it's extended.
pub fn Search.next(edit self) -> TrailId? {
  while @waiting.pop((a, b) => a < b) is some((_, trail)) {
    Trail { end, width, .. } = @trails[trail]
    if @visits[end].has_room_for(width) {
      @visits[end].add(width)
      return trail
    }
  }

  none
}

// Continues a trail along each pipe that `cost` gives a cost for.
pub fn Search.extend(
  edit self,
  network: Network,
  segments: Segments,
  trail: TrailId,
  cost: fn(PipeId, JunctionId) -> Int?,
) {
  end = @end(trail)
  for pipe in network.junctions[end].pipes {
    next = network.pipes[pipe].other_end(end)
    width = max(@trails[trail].width, pipe.diameter)
    if not @visits[next].has_room_for(width) { continue }
    added = cost(pipe, next) else continue
    if @doubles_back(segments, trail, pipe, next) { continue }

    total = @trails[trail].cost + added
    longer = @add(segments, Trail { end: next, previous: (trail, pipe), cost: total, width })
    @waiting.push((total, longer), (a, b) => a < b)
  }
}

pub fn Search.end(self, trail: TrailId) -> JunctionId { @trails[trail].end }

pub fn Search.route(self, trail: TrailId) -> Route {
  var backward = Route { junctions: [@end(trail)], pipes: [] }, at = trail
  while @trails[at].previous is some((earlier, pipe)) {
    backward.pipes.push(pipe)
    backward.junctions.push(@end(earlier))
    at = earlier
  }

  backward.reversed()
}

fn Search.add(edit self, segments: Segments, trail: Trail) -> TrailId {
  @is_seen[trail.end] = true
  @is_segment_seen[segments.number[trail.end]] = true
  @trails.push(trail)
  TrailId(@trails.size - 1)
}

fn Search.doubles_back(
  self,
  segments: Segments,
  trail: TrailId,
  pipe: PipeId,
  next: JunctionId,
) -> Bool {
  segment = segments.number[next]
  if segments.control[pipe] == :stuck_open {
    @is_seen[next] and @passes(trail, junction => junction == next)
  } else {
    @is_segment_seen[segment] and @passes(trail, junction => segments.number[junction] == segment)
  }
}

fn Search.passes(self, trail: TrailId, is_wanted: fn(JunctionId) -> Bool) -> Bool {
  var at = trail
  while not is_wanted(@end(at)) {
    (earlier, _) = @trails[at].previous else return false
    at = earlier
  }

  true
}
