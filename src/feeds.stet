// Finds a way for clean water to get to a stretch, which valves could make its only way.
// isolation.stet then chooses those valves.
import ./blocks { Groups, fed_group }
import ./district { District }
import ./flow { Route }
import ./hydraulics { Hundredths }
import ./network { JunctionFlags, JunctionId, PipeFlags, PipeId }
import ./plan { Flush }
import ./search { Search }
import ./segments { Segments, source_segment }
import ./valves { Setting }

// What it costs to feed a stretch through a pipe, against 1 for one that's open. A valve that's
// normally closed may be closed for a reason, so it's the last resort.
const cost_to_reopen = 1 << 20
const cost_to_open = 1 << 40

// The choices can multiply, so backtracking gives up after this many.
const most_tries = 100

// A search for a feed, in which neither that nor the stretch has a pipe narrower than `width`. From
// the quickest to the slowest, it can be asked `is_hopeless`, `finds_any` and `cheapest`.
pub data FeedSearch {
  district: read District,
  is_clean: read PipeFlags,
  stretch: read Route,
  width: Hundredths,
}

pub fn for_flush(district: District, is_clean: PipeFlags, flush: Flush) -> FeedSearch {
  FeedSearch { district, is_clean, stretch: flush.stretch, width: district.width_needed(flush) }
}

// True if no way through clean pipes that are wide enough leads to the stretch. That spares most
// hopeless stretches the slower searches.
pub fn FeedSearch.is_hopeless(self) -> Bool {
  if @stretch.pipes.any(pipe => pipe.diameter < @width) { return true }
  is_downstream = @downstream_segments()
  var is_seen = JunctionFlags.filled(@district.network.junctions, false)
  for junction in @stretch.junctions { is_seen[junction] = true }
  var waiting: List<JunctionId> = [@stretch.junctions[0]]
  while waiting.pop() is some(junction) {
    if junction.is_source { return false }
    for pipe in junction.pipes {
      next = @district.network.pipes[pipe].other_end(junction)
      if is_seen[next] or is_downstream[@district.segments.number[next]] or not @may_feed(pipe) {
        continue
      }

      is_seen[next] = true
      waiting.push(next)
    }
  }

  true
}

// Whether a feed is found at any cost.
pub fn FeedSearch.finds_any(self) -> Bool { not @is_hopeless() and @by_backtracking() is not none }

// The cheapest feed that's found from this setting, followed by the stretch. The search works
// upstream from the stretch's end. If it `heads_for_sources`, it's quicker but may break a tie
// another way.
pub fn FeedSearch.cheapest(self, setting: Setting, heads_for_sources: Bool = false) -> Route? {
  if @is_hopeless() { return none }
  segments = @district.segments
  depths = @district.depths

  // Water may divide among clean pipes. So a feed can go around one that's too narrow and can't be
  // closed, though that brings it back to the same segment.
  wide = segments.split_at(@district.network, pipe => @is_clean[pipe] and pipe.diameter < @width)
  is_open = valves.open_pipes(@district.network, setting)
  is_downstream = @downstream_segments()
  var search = Search.new(@district.network, wide, @stretch.reversed())
  while search.next() is some(trail) {
    end = search.end(trail)
    if end.is_source {
      route = search.route(trail).reversed()
      if @can_be_single_path(route) { return route }
      continue
    }

    // Water from a source's segment would get past a route that went on to another source.
    is_near_source = wide.number[end] == source_segment
    search.extend(@district.network, wide, trail, (pipe, next) => {
      if not @may_feed(pipe) or is_downstream[segments.number[next]] { return none }
      if is_near_source and wide.number[next] != source_segment { return none }
      detour = if heads_for_sources { depths[next] - depths[end] } else { 0 }
      if valves.is_normally_closed(@district.network, pipe) { return detour + cost_to_open }
      detour + if is_open[pipe] { 1 } else { cost_to_reopen }
    })
  }

  // The few routes that were kept may all have been through a segment that they need again.
  route = try @by_backtracking()
  if @can_be_single_path(route) { route } else { none }
}

fn FeedSearch.may_feed(self, pipe: PipeId) -> Bool {
  @is_clean[pipe] and @district.segments.control[pipe] != :stuck_closed and pipe.diameter >= @width
}

// Whether the stretch is the single path once every pipe off the route is closed, if it can be.
fn FeedSearch.can_be_single_path(self, route: Route) -> Bool {
  is_open = @district.segments.stuck_open_or(route.pipes)
  flow.is_single_path(@district.network, is_open, @is_clean, @stretch)
}

// The segments that the stretch leads into, which its feed has to keep out of.
fn FeedSearch.downstream_segments(self) -> List<Bool> {
  segments = @district.segments
  var is_downstream = List.filled(segments.count(), false)
  for junction in @stretch.junctions { is_downstream[segments.number[junction]] = true }
  is_downstream[segments.number[@stretch.junctions[0]]] = false
  is_downstream
}

// Any feed at all, whatever it costs, followed by the stretch.
//
// Nothing can stop water from crossing a segment, so a feed has to keep to one clean group in each
// segment that it touches. If the shortest way to a source doesn't, it's looked for again: once
// without one of those groups, and once without the rest of that segment.
fn FeedSearch.by_backtracking(self) -> Route? {
  segments = @district.segments
  groups = blocks.clean_groups(@district.network, segments.stuck_open(), @is_clean)
  start = @stretch.junctions[0]
  var is_barred = JunctionFlags.filled(@district.network.junctions, false)
  bar(edit is_barred, segments.members[source_segment], at => groups[at] != fed_group)
  for junction in @stretch.junctions {
    bar(edit is_barred, segments.around(junction), at => groups[at] != groups[start])
  }

  if is_barred[start] { return none }
  for junction in @stretch.junctions { is_barred[junction] = true }

  var choices: List<JunctionFlags> = [is_barred]
  for _ in 0..most_tries {
    choice = try choices.pop()
    feed = @shortest_feed(start, choice) else continue
    clash = worst_clash(segments, groups, feed) else {
      junctions = feed.junctions + @stretch.junctions[1..]
      return Route { junctions, pipes: feed.pipes + @stretch.pipes }
    }

    var without_group = copy choice, without_others = copy choice
    bar(edit without_group, segments.around(clash), at => groups[at] == groups[clash])
    bar(edit without_others, segments.around(clash), at => groups[at] != groups[clash])
    choices += [without_group, without_others]
  }

  none
}

fn bar(edit is_barred: JunctionFlags, among: [JunctionId], should_bar: fn(JunctionId) -> Bool) {
  for junction in among {
    if should_bar(junction) { is_barred[junction] = true }
  }
}

fn FeedSearch.shortest_feed(self, start: JunctionId, is_barred: JunctionFlags) -> Route? {
  var came_by = SideTable<JunctionId, PipeId?>.filled(@district.network.junctions, none)
  var waiting = Deque<JunctionId>()
  waiting.push_back(start)
  while waiting.pop_front() is some(junction) {
    if junction.is_source {
      var feed = Route { junctions: [junction], pipes: [] }, at = junction
      while came_by[at] is some(pipe) {
        at = @district.network.pipes[pipe].other_end(at)
        feed.pipes.push(pipe)
        feed.junctions.push(at)
      }

      return feed
    }

    for pipe in junction.pipes {
      next = @district.network.pipes[pipe].other_end(junction)
      if is_barred[next] or came_by[next] is not none or not @may_feed(pipe) { continue }
      came_by[next] = pipe
      waiting.push_back(next)
    }
  }

  none
}

// A junction of the feed that isn't in the same group as an earlier one in its segment. The largest
// segment is the hardest to get around, so settling that first rules out most.
fn worst_clash(segments: Segments, groups: Groups, feed: Route) -> JunctionId? {
  var first_groups = Map<Size, Size>(), clashes = List<JunctionId>()
  for at in feed.junctions {
    if first_groups.get_or_insert(segments.number[at], groups[at]) != groups[at] {
      clashes.push(at)
    }
  }

  clashes.max_by(at => segments.around(at).size)
}
