// Explains why a plan leaves a pipe dirty, so that the operator knows what to repair or add.
import ./district { District }
import ./flow { is_marked }
import ./network { JunctionFlags, PipeFlags, PipeId }
import ./planner { Obstacles, Outcome }
import ./reasons { Reason }

pub data Leftover { pipe: PipeId, reason: Reason }

// Lists every pipe that isn't clean.
pub fn find(district: District, outcome: Outcome) -> List<Leftover> {
  claim every id: PipeId, _ in district.network.pipes {
    result.count(leftover => leftover.pipe == id)
      == if is_marked(outcome.plan.is_clean, id) { 0 } else { 1 }
  }

  is_clean = outcome.plan.is_clean
  is_connected = district.fed_junctions(PipeFlags.filled(district.network.pipes, true))
  var leftovers = List<Leftover>()
  for pipe: PipeId, _ in district.network.pipes {
    invariant every id: PipeId {
      leftovers.count(leftover => leftover.pipe == id)
        == if Int(id) < pipe and not is_marked(is_clean, id) { 1 } else { 0 }
    }

    if is_clean[pipe] { continue }
    leftovers.push(Leftover {
      pipe,
      reason: reason_for(district, outcome.obstacles, is_connected, pipe),
    })
  }

  leftovers
}

// The first reason that applies. A pipe has no obstacle if clean water never got to it.
fn reason_for(
  district: District,
  obstacles: Obstacles,
  is_connected: JunctionFlags,
  pipe: PipeId,
) -> Reason {
  if district.segments.control[pipe] == :stuck_closed { return :stuck_closed }
  if not is_connected[district.network.pipes[pipe].from] { return :cut_off }
  if district.flow_needed(pipe) > district.best_flow { return :too_wide }
  if district.segments.has_bypass[pipe] { return :bypassed }
  if district.throttled(district.best_flow, [pipe]) < district.flow_needed(pipe) {
    return :top_speed_too_low
  }

  obstacles.get(pipe) else :dirty_feed
}

pub fn Leftover.explanation(self, district: District) -> Text {
  needed = district.flow_needed(@pipe).with_commas()
  match @reason {
    :stuck_closed => {
      stuck = district.network.valves.filter(
        valve => valve.pipe == @pipe and valve.is_broken and valve.start == :closed
      )
      "it's shut by a broken valve: {stuck.map(valve => valve.name).join(", ")}"
    }
    :cut_off => "no water can get to it from a source"
    :too_wide =>
      "it needs {needed} gpm, and no hydrant gives more than {district.best_flow.with_commas()}"
    :bypassed => "water can go around it through pipes that have no working valve"
    :top_speed_too_low => {
      allowed = district.throttled(district.best_flow, [@pipe]).with_commas()
      "it needs {needed} gpm, and the top speed allows it only {allowed}"
    }
    :dirty_feed => "it can only be fed through other pipes that are left"
    :no_hydrant =>
      "no stretch was found from it to a hydrant with enough flow ({needed} gpm or more)"
    :no_single_path =>
      "no setting of the working valves was found that gives it a single, clean feed"
    :too_narrow => "the only way found to flush it has a pipe too narrow for the flow"
    :too_fast => "the only way found to flush it would run a pipe over the top speed"
    :too_long_for_a_day => "the only way found to flush it doesn't fit in a day"
  }
}
