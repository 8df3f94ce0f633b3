// Searches one start for flushes. `StartSearch.stages` has the searches that it gets, in order.
import ./dead_ends { DeadEnds }
import ./district { District }
import ./feeds { FeedSearch }
import ./fitting { Fit, Misfits }
import ./flow { Route }
import ./hydraulics { Hundredths }
import ./isolation
import ./network { JunctionId, PipeFlags }
import ./plan { Flush, Stage }
import ./stretches { Start }
import ./valveless
import ./valves { Setting }

// A start, how the valves and pipes stand when it's searched, and how many flushes to look for.
pub data StartSearch {
  district: read District,
  setting: read Setting,
  is_clean: read PipeFlags,
  start: Start,
  flushes_wanted: Int,
}

// What a plan's failed searches have shown, which decides how hard the later ones look.
pub type Setbacks {
  // The starts that a narrow pipe may have stopped, and those of them that get a last resort.
  choked: Set<Start> = Set(),
  last_resorts: Set<Start> = Set(),
  misfits: Misfits = Misfits.new(),
}

pub fn Setbacks.new() -> Setbacks { Setbacks {} }

pub fn Setbacks.are_last_resorts_used_up(self) -> Bool { @last_resorts.has_all(@choked) }
pub fn Setbacks.allow_last_resorts(edit self) { @last_resorts = @choked }
pub fn Setbacks.forbid_last_resorts(edit self) { @last_resorts.clear() }

// A stretch that didn't fit in a day may fit when more pipes are clean.
pub fn Setbacks.forget_misfits(edit self) { @misfits = Misfits.new() }

// The stages from the first of these searches that finds any.
pub fn StartSearch.stages(self, edit setbacks: Setbacks) -> List<Stage> {
  is_choked = setbacks.choked.has(@start)
  is_last_resort = setbacks.last_resorts.has(@start)
  widths = if is_choked { @hopeful_widths(is_last_resort) } else { [] }

  // 1. The shortest stretches, and then those that go around a feed. Most choked starts stay so for
  // many rounds, so they only get this if quick tests leave hope.
  if not is_choked or not widths.is_empty() {
    attempt = @attempt(none, edit setbacks.misfits)
    if not attempt.stages.is_empty() { return attempt.stages }
    if @may_be_choked(attempt, setbacks.misfits) { _ = setbacks.choked.add(@start) }
  }

  // 2. As a last resort, the same again for each width of pipe.
  if is_last_resort {
    stages = @by_width(widths, edit setbacks.misfits)
    if not stages.is_empty() { return stages }
  }

  // 3. Every stretch that turns no valve. The searches above are limited, and may have missed one.
  if valveless.stage_from(@district, @is_clean, @start) is some(stage) { [stage] } else { [] }
}

// Search 1 alone, with no memory of earlier ones.
pub fn StartSearch.first_attempt(self) -> Attempt {
  var misfits = Misfits.new()
  @attempt(none, edit misfits)
}

// Searches 1 and 2, with no memory of earlier ones, and without waiting to take the last resort.
pub fn StartSearch.first_or_last_resort(self) -> Stage? {
  var misfits = Misfits.new()
  attempt = @attempt(none, edit misfits)
  if attempt.stages.first() is some(stage) { return stage }
  if not @may_be_choked(attempt, misfits) { return none }
  @by_width(@hopeful_widths(is_last_resort: true), edit misfits).first()
}

// If the search was given up, there's no telling what width the other stretches would need.
fn StartSearch.may_be_choked(self, failed: Attempt, misfits: Misfits) -> Bool {
  @district.diameters[0] < failed.width_needed or misfits.are_enough()
}

// The widths of pipe, narrowest first, that may lead both from a source and on to a hydrant.
fn StartSearch.hopeful_widths(self, is_last_resort: Bool) -> List<Hundredths> {
  first_pipe = @start.route(@district.network)
  @district.diameters.filter(width => {
    not @feed_search(first_pipe, width).is_hopeless()
      and stretches.may_have_hydrant(@district, @start, width, allows_exception: is_last_resort)
  })
}

// A longer stretch may avoid the narrow pipes, or get to a hydrant that's usually fed by them.
fn StartSearch.by_width(self, widths: [Hundredths], edit misfits: Misfits) -> List<Stage> {
  for width in reverse widths {
    stages = @attempt(width, edit misfits).stages
    if not stages.is_empty() { return stages }
  }

  []
}

// How many stretches were tried, the widest route that any of them needed, and a stage for each one
// that valves could isolate.
pub data Attempt {
  tried: Int = 0,
  width_needed: Hundredths = 0,
  stages: List<Stage> = [],
  dead_ends: DeadEnds = DeadEnds.new(),
}

// The shortest stretches may all cut off their own feed. So if none of them works, a feed is chosen
// first, and the stretch has to go around it. Both keep to pipes of any `width` that's given.
fn StartSearch.attempt(self, width: Hundredths?, edit misfits: Misfits) -> Attempt {
  var attempt = Attempt {}
  misfits.begin_try()
  @try_stretches([], width, edit attempt, edit misfits)
  if not attempt.stages.is_empty() or attempt.tried == 0 or misfits.are_enough() { return attempt }

  first_pipe = @start.route(@district.network)
  feed_width = width else attempt.width_needed
  if attempt.dead_ends.rules_out(first_pipe, feed_width) { return attempt }
  route = @feed_search(first_pipe, feed_width).cheapest(@setting) else return attempt
  feed = route.junctions[..route.junctions.size - 1]
  @try_stretches(feed, width, edit attempt, edit misfits)
  attempt
}

fn StartSearch.try_stretches(
  self,
  feed: [JunctionId],
  width: Hundredths?,
  edit attempt: Attempt,
  edit misfits: Misfits,
) {
  stretches.each_flush(@district, @is_clean, @start, @flushes_wanted, flush => {
    if misfits.are_enough() { return :give_up }
    needed = @district.width_needed(flush)
    attempt.tried += 1
    attempt.width_needed = max(attempt.width_needed, needed)
    if attempt.dead_ends.rules_out(flush.stretch, needed) { return :refused }
    match @fit(flush, edit misfits) {
      :fits(stage) => {
        attempt.stages.push(stage)
        :accepted
      }
      :needs_other_hydrant => :try_farther
      :hopeless => :refused
      // A longer stretch can't be isolated if this one can't, nor be given a wider route.
      :no_feed => {
        attempt.dead_ends.add(flush.stretch, needed, shorter => {
          @feed_search(shorter, needed).finds_any()
        })

        :refused
      }
    }
  }, feed, width)
}

fn StartSearch.fit(self, flush: Flush, edit misfits: Misfits) -> Fit {
  if @district.targets.day is some(day) {
    return fitting.fit(@district, day, @is_clean, flush, edit misfits)
  }

  setting = isolation.isolate(@district, @setting, @is_clean, flush) else return :no_feed
  :fits(Stage { flush, setting })
}

fn StartSearch.feed_search(self, stretch: Route, width: Hundredths) -> FeedSearch {
  FeedSearch { district: @district, is_clean: @is_clean, stretch, width }
}
