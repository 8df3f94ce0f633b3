// Why a pipe is left.

// The cases go from the farthest from a flush to the closest. A pipe's own faults come first, since
// mending the pipes before it wouldn't help.
pub type Reason =
  // leftovers.stet tells these from the pipe itself, and from whether clean water gets to it.
  | stuck_closed
  | cut_off
  | too_wide
  | bypassed
  | top_speed_too_low
  | dirty_feed
  // obstacles.stet finds these, by searching from an end of the pipe that has clean water.
  | no_hydrant
  | no_single_path
  | too_narrow
  | too_fast
  | too_long_for_a_day

pub fn closer_to_a_flush(one: Reason, other: Reason) -> Reason {
  Reason.all.last_where(each => each == one or each == other) else panic("every reason is listed")
}

expect closer_to_a_flush(:no_hydrant, :too_narrow) == :too_narrow
expect closer_to_a_flush(:too_long_for_a_day, :too_fast) == :too_long_for_a_day
