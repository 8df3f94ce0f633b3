// Works outward from the sources, choosing one flush at a time.
//
// Cleaning a pipe never makes another flush impossible, so no choice has to be taken back. The
// order only affects how much work there is.
import ./days
import ./dead_ends { DeadEnds }
import ./district { District }
import ./feeds { FeedSearch }
import ./fitting { Fit, Misfits }
import ./hydraulics { Hundredths }
import ./isolation
import ./network { JunctionId, Network, PipeFlags, PipeId }
import ./obstacles { Eased }
import ./plan { Flush, Plan, Stage, Step }
import ./reasons { Reason }
import ./rules
import ./stretches { Start }
import ./tidying
import ./valveless
import ./valves { Setting }

// How many flushes are compared for each card. With working days, the first useful start is taken.
const starts_compared = 3
const flushes_per_start = 3

// Setting up at a hydrant is taken to be as much work as one valve's two turns.
const effort_per_card = 2

// What stopped each pipe that's left, of those that clean water can get to.
pub type Obstacles = Map<PipeId, Reason>

pub data Outcome { plan: Plan, obstacles: Obstacles }

pub fn make_plan(district: District) -> Outcome {
  // These hold because of the check at the end, whatever the search finds.
  claim rules.are_kept(
    district.network, district.targets.speed, district.targets.top_speed, result.plan.steps,
  )
  claim rules.lists_clean_pipes(district.network, result.plan.steps, result.plan.is_clean)

  network = district.network
  (chosen, stopped) = choose_stages(district)
  var stages = chosen
  steps = if district.targets.day is some(day) {
    days.divide(district, day, stages).flat_map(shift => steps_for(network, shift))
  } else {
    tidying.restore_early(district, edit stages)
    steps_for(network, stages)
  }

  checked = plan.verify(
    network, district.targets.speed, steps, district.targets.top_speed,
  ) catch violation {
    panic("the planner broke a rule: {violation.name}")
  }

  Outcome { plan: checked, obstacles: stopped }
}

// The steps begin and end with every valve as it started.
fn steps_for(network: Network, stages: [Stage]) -> List<Step> {
  start = valves.starting_setting(network)
  var steps = List<Step>(), setting = start
  for stage in stages {
    for turn in valves.turns_between(setting, stage.setting) { steps.push(:turn(turn)) }
    steps.push(:flush(stage.flush))
    setting = stage.setting
  }

  for turn in valves.turns_between(setting, start) { steps.push(:turn(turn)) }
  steps
}

// The work so far. Valves stay where a flush leaves them until another needs them moved.
type Progress {
  // How many flushes to look for at each start.
  flushes_wanted: Int,
  stages: List<Stage> = [],
  setting: Setting,
  is_clean: PipeFlags,
  // The number of the last stage that passed each junction, or 0.
  last_visit: SideTable<JunctionId, Int>,
  // The starts that have led nowhere in this round.
  shelved: Set<Start> = Set(),
  // The starts that a narrow pipe may have stopped, and those that get a harder search this round.
  choked: Set<Start> = Set(),
  last_resorts: Set<Start> = Set(),
  misfits: Misfits = Misfits.new(),
}

fn Progress.new(network: Network, take is_clean: PipeFlags, flushes_wanted: Int) -> Progress {
  Progress {
    flushes_wanted,
    setting: valves.starting_setting(network),
    is_clean,
    last_visit: SideTable.filled(network.junctions, 0),
  }
}

fn choose_stages(district: District) -> (List<Stage>, Obstacles) {
  var progress =
    Progress.new(district.network, district.network.flushed_at_start(), flushes_per_start)
  eased = Eased.new(district)

  // Asking what stops a pipe may turn up a sound flush for it, and then the work goes on.
  loop {
    progress.work_until_stuck(district)
    count_before = progress.stages.size
    stopped = progress.examine_starts(district, eased)
    if progress.stages.size == count_before { return (progress.stages, stopped) }
  }
}

// A start that led nowhere may get another feed later, so rounds go on until one adds nothing. Only
// then are the choked ones searched harder, since that's slow and makes long stretches.
fn Progress.work_until_stuck(edit self, district: District) {
  @last_resorts.clear()
  loop {
    count_before = @stages.size
    while @best_stage(district) is some(stage) { @add(stage) }
    @shelved.clear()
    is_stuck = @stages.size == count_before
    if is_stuck and @last_resorts.has_all(@choked) { return }
    @last_resorts = if is_stuck { @choked } else { Set() }
  }
}

// Adds each sound flush that's found. A pipe's obstacle is that of the end that came closer to one.
fn Progress.examine_starts(edit self, district: District, eased: Eased) -> Obstacles {
  var stopped = Obstacles()
  for start in @starts(district) {
    if @is_clean[start.pipe] { continue }
    match obstacles.examine(district, eased, @is_clean, start) {
      :sound(stage) => {
        // Without days, it saves turns to carry on from where the valves stand.
        nearer = if district.targets.day is none {
          isolation.isolate(district, @setting, @is_clean, stage.flush)
        } else {
          none
        }

        @add(Stage { flush: stage.flush, setting: nearer else stage.setting })
      }
      :stopped(reason) => {
        edit closest = stopped.get_or_insert(start.pipe, reason)
        closest = reasons.closer_to_a_flush(closest, reason)
      }
    }
  }

  stopped
}

fn Progress.add(edit self, take stage: Stage) {
  for pipe in stage.flush.stretch.pipes { @is_clean[pipe] = true }
  for junction in stage.flush.stretch.junctions { @last_visit[junction] = @stages.size + 1 }
  @setting = stage.setting
  @stages.push(stage)
  @misfits = Misfits.new()
}

fn Progress.best_stage(edit self, district: District) -> Stage? {
  wanted = if district.targets.day is none { starts_compared } else { 1 }
  var options = List<Stage>(), useful_starts = 0
  for start in @starts(district) {
    var stages = @stages_from(district, start)
    if stages.is_empty() and valveless.stage_from(district, @is_clean, start) is some(stage) {
      stages.push(stage)
    }

    if stages.is_empty() { _ = @shelved.add(start) } else { useful_starts += 1 }
    options += stages
    if useful_starts == wanted { break }
  }

  options.min_by(stage => @effort_per_foot(district.network, stage))
}

fn Progress.stages_from(edit self, district: District, start: Start) -> List<Stage> {
  if @choked.has(start) { return @retry_choked(district, start) }
  Attempt { stages, width_needed, .. } = @attempt(district, start, none)

  // If the search was given up, there's no telling what width the other stretches would need.
  may_be_choked = district.diameters[0] < width_needed or @misfits.are_enough()
  if stages.is_empty() and may_be_choked { _ = @choked.add(start) }
  stages
}

// Most choked starts stay so for many rounds, so they're only searched if quick tests leave hope.
fn Progress.retry_choked(edit self, district: District, start: Start) -> List<Stage> {
  is_last_resort = @last_resorts.has(start)
  first_pipe = start.route(district.network)
  hopeful_widths = district.diameters.filter(width => {
    not FeedSearch { district, is_clean: @is_clean, stretch: first_pipe, width }.is_hopeless()
      and stretches.may_have_hydrant(district, start, width, allows_exception: is_last_resort)
  })

  if hopeful_widths.is_empty() { return [] }
  nearest = @attempt(district, start, none).stages
  if not nearest.is_empty() or not is_last_resort { return nearest }

  // A longer stretch may avoid the narrow pipes, or get to a hydrant that's usually fed by them.
  for width in reverse hopeful_widths {
    stages = @attempt(district, start, width).stages
    if not stages.is_empty() { return stages }
  }

  []
}

// How many stretches were tried, the widest route that any of them needed, and a stage for each one
// that valves could isolate.
pub data Attempt {
  tried: Int = 0,
  width_needed: Hundredths = 0,
  stages: List<Stage> = [],
  dead_ends: DeadEnds = DeadEnds.new(),
}

// The first flush that the planner finds at `start`, once those pipes are clean.
pub fn attempt_from(district: District, is_clean: PipeFlags, start: Start) -> Attempt {
  Progress.new(district.network, is_clean, flushes_wanted: 1).attempt(district, start, none)
}

// The same, even if it takes a last resort.
pub fn flush_from(district: District, is_clean: PipeFlags, start: Start) -> Stage? {
  var progress = Progress.new(district.network, is_clean, flushes_wanted: 1)
  if progress.stages_from(district, start).first() is some(stage) { return stage }
  if not progress.choked.has(start) { return none }
  progress.last_resorts = progress.choked
  progress.retry_choked(district, start).first()
}

// The shortest stretches may all cut off their own feed. So if none of them works, a feed is chosen
// first, and the stretch has to go around it. Both keep to pipes of any `width` that's given.
fn Progress.attempt(edit self, district: District, start: Start, width: Hundredths?) -> Attempt {
  var attempt = Attempt {}
  @misfits.begin_try()
  @try_stretches(district, start, [], width, edit attempt)
  if not attempt.stages.is_empty() or attempt.tried == 0 or @misfits.are_enough() { return attempt }

  first_pipe = start.route(district.network)
  feed_width = width else attempt.width_needed
  if attempt.dead_ends.rules_out(first_pipe, feed_width) { return attempt }
  feed_search = FeedSearch { district, is_clean: @is_clean, stretch: first_pipe, width: feed_width }
  route = feed_search.cheapest(@setting) else return attempt
  feed = route.junctions[..route.junctions.size - 1]
  @try_stretches(district, start, feed, width, edit attempt)
  attempt
}

fn Progress.try_stretches(
  edit self,
  district: District,
  start: Start,
  feed: [JunctionId],
  width: Hundredths?,
  edit attempt: Attempt,
) {
  stretches.each_flush(district, copy @is_clean, start, @flushes_wanted, flush => {
    if @misfits.are_enough() { return :give_up }
    needed = district.width_needed(flush)
    attempt.tried += 1
    attempt.width_needed = max(attempt.width_needed, needed)
    if attempt.dead_ends.rules_out(flush.stretch, needed) { return :refused }
    match @fit(district, flush) {
      :fits(stage) => {
        attempt.stages.push(stage)
        :accepted
      }
      :needs_other_hydrant => :try_farther
      :hopeless => :refused
      // A longer stretch can't be isolated if this one can't, nor be given a wider route.
      :no_feed => {
        attempt.dead_ends.add(flush.stretch, needed, shorter => {
          FeedSearch { district, is_clean: @is_clean, stretch: shorter, width: needed }.finds_any()
        })

        :refused
      }
    }
  }, feed, width)
}

fn Progress.fit(edit self, district: District, flush: Flush) -> Fit {
  if district.targets.day is some(day) {
    return fitting.fit(district, day, @is_clean, flush, edit @misfits)
  }

  setting = isolation.isolate(district, @setting, @is_clean, flush) else return :no_feed
  :fits(Stage { flush, setting })
}

// The places where a stretch could begin, with those nearest the crew's latest work first. With
// working days, those nearest a source come before that. Every morning has to close off the dirty
// mains afresh, which takes fewest valves if the clean part of the network is compact.
fn Progress.starts(self, district: District) -> List<Start> {
  is_fed = district.fed_junctions(@is_clean)
  var starts = List<Start>()
  for id: PipeId, pipe in district.network.pipes {
    if @is_clean[id] { continue }
    for junction in [pipe.from, pipe.to] {
      start = Start { junction, pipe: id }
      if is_fed[junction] and not @shelved.has(start) { starts.push(start) }
    }
  }

  starts.sort_by_int(start => -@last_visit[start.junction])
  if district.targets.day is not none {
    starts.sort_by_int(start => district.depths[start.junction])
  }

  starts
}

// Moving a valve away from its starting position costs two turns. Moving it back is already paid
// for.
fn Progress.effort_per_foot(self, network: Network, stage: Stage) -> F64 {
  moved = valves.count_moved(network, @setting, stage.setting)
  feet = stage.flush.stretch.pipes.sum(pipe => if @is_clean[pipe] { 0 } else { pipe.length })
  F64(2 * moved + effort_per_card) / F64(feet)
}
