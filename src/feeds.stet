// Looks for any feed at all for a stretch, without minding what it costs.
//
// Nothing can stop water from crossing a segment, so a feed has to keep to one clean group in each
// segment that it touches. If the shortest way to a source doesn't, it's looked for again: once
// without one of those groups, and once without the rest of that segment.
import ./blocks { Groups, fed_group }
import ./flow { Route }
import ./network { JunctionFlags, JunctionId, Network, PipeFlags, PipeId }
import ./segments { Segments, source_segment }

// The choices can multiply, so the search gives up after this many.
const most_tries = 100

// The route runs against the water, from the stretch's end to a source.
pub fn find(
  network: Network,
  segments: Segments,
  is_clean: PipeFlags,
  stretch: Route,
  may_feed: fn(PipeId) -> Bool,
) -> Route? {
  groups = blocks.clean_groups(network, segments.stuck_open(), is_clean)
  start = stretch.junctions[0]
  var is_barred = JunctionFlags.filled(network.junctions, false)
  bar(edit is_barred, segments.members[source_segment], at => groups[at] != fed_group)
  for junction in stretch.junctions {
    bar(edit is_barred, segments.around(junction), at => groups[at] != groups[start])
  }

  if is_barred[start] { return none }
  for junction in stretch.junctions { is_barred[junction] = true }

  var choices: List<JunctionFlags> = [is_barred]
  for _ in 0..most_tries {
    choice = try choices.pop()
    feed = shortest_feed(network, start, choice, may_feed) else continue
    clash = worst_clash(segments, groups, feed) else {
      junctions = feed.junctions + stretch.junctions[1..]
      return Route { junctions, pipes: feed.pipes + stretch.pipes }.reversed()
    }

    var without_group = copy choice, without_others = copy choice
    bar(edit without_group, segments.around(clash), at => groups[at] == groups[clash])
    bar(edit without_others, segments.around(clash), at => groups[at] != groups[clash])
    choices += [without_group, without_others]
  }

  none
}

fn bar(edit is_barred: JunctionFlags, among: [JunctionId], should_bar: fn(JunctionId) -> Bool) {
  for junction in among {
    if should_bar(junction) { is_barred[junction] = true }
  }
}

// The feed runs from a source to `start`.
fn shortest_feed(
  network: Network,
  start: JunctionId,
  is_barred: JunctionFlags,
  may_feed: fn(PipeId) -> Bool,
) -> Route? {
  var came_by = SideTable<JunctionId, PipeId?>.filled(network.junctions, none)
  var waiting = Deque<JunctionId>()
  waiting.push_back(start)
  while waiting.pop_front() is some(junction) {
    if junction.is_source {
      var feed = Route { junctions: [junction], pipes: [] }, at = junction
      while came_by[at] is some(pipe) {
        at = network.pipes[pipe].other_end(at)
        feed.pipes.push(pipe)
        feed.junctions.push(at)
      }

      return feed
    }

    for pipe in junction.pipes {
      next = network.pipes[pipe].other_end(junction)
      if is_barred[next] or came_by[next] is not none or not may_feed(pipe) { continue }
      came_by[next] = pipe
      waiting.push_back(next)
    }
  }

  none
}

// A junction of the feed that isn't in the same group as an earlier one in its segment. The largest
// segment is the hardest to get around, so settling that first rules out most.
fn worst_clash(segments: Segments, groups: Groups, feed: Route) -> JunctionId? {
  var first_groups = Map<Size, Size>(), clashes = List<JunctionId>()
  for at in feed.junctions {
    if first_groups.get_or_insert(segments.number[at], groups[at]) != groups[at] {
      clashes.push(at)
    }
  }

  clashes.max_by(at => segments.around(at).size)
}
