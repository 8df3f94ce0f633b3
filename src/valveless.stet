// Finds flushes that turn no valve. The planner's other searches are limited, but this misses none.
//
// With the valves as they started, each pipe of a stretch has to be the sole feed of the junction
// that it leads to. Those pipes form trees, so there are few enough stretches to try them all.
import ./district { District }
import ./fitting
import ./flow { Route }
import ./network { JunctionId, PipeFlags }
import ./plan { Stage }
import ./stretches { Start }
import ./valves

// A flush that cleans the start's pipe from that end. With working days, it fits in one.
pub fn stage_from(district: District, is_clean: PipeFlags, start: Start) -> Stage? {
  network = district.network
  first_pipe = start.route(network)
  if district.sole_feeds[first_pipe.junctions[1]] != start.pipe { return none }
  is_open = valves.open_pipes(network, valves.starting_setting(network))
  if not flow.is_single_path(network, is_open, is_clean, first_pipe) { return none }

  var waiting = Deque<JunctionId>()
  waiting.push_back(first_pipe.junctions[1])
  while waiting.pop_front() is some(end) {
    if stage_between(district, start, end) is some(stage) { return stage }
    for pipe in network.junctions[end].pipes {
      next = network.pipes[pipe].other_end(end)
      if district.sole_feeds[next] == pipe { waiting.push_back(next) }
    }
  }

  none
}

// A stretch may also take in the clean pipes before its start. That only helps if they throttle the
// hydrant, which can save water because time is rounded up.
fn stage_between(district: District, start: Start, outlet: JunctionId) -> Stage? {
  network = district.network
  hydrant = try district.hydrants_at[outlet].first()
  var backward = Route { junctions: [outlet], pipes: [] }, at = outlet, flow_tried: Int? = none
  while district.sole_feeds[at] is some(pipe) {
    at = network.pipes[pipe].other_end(at)
    backward.pipes.push(pipe)
    backward.junctions.push(at)
    is_worth_trying = if flow_tried is some(flow) {
      district.throttled(flow, [pipe]) < flow
    } else {
      pipe == start.pipe
    }

    if not is_worth_trying { continue }

    flush = district.flush_at(hydrant, backward.reversed())
    if not district.scours(flush.flow, flush.stretch.pipes) { return none }
    stage = Stage { flush, setting: valves.starting_setting(network) }
    day = district.targets.day else return stage
    if fitting.fit_stage(district, day, stage) is :fits(fitted) { return fitted }
    flow_tried = flush.flow
  }

  none
}
