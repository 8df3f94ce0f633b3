// Works outward from the sources, choosing one flush at a time. This decides which start comes
// next, and start_search.stet finds that start's flushes.
//
// Cleaning a pipe never makes another flush impossible, so no choice has to be taken back. The
// order only affects how much work there is.
import ./days
import ./district { District }
import ./isolation
import ./network { JunctionId, Network, PipeFlags, PipeId }
import ./obstacles { Eased }
import ./plan { Plan, Stage, Step }
import ./reasons { Reason }
import ./rules
import ./start_search { Setbacks, StartSearch }
import ./stretches { Start }
import ./tidying
import ./valves { Setting }

// How many flushes are compared for each card. With working days, the first useful start is taken.
const starts_compared = 3
const flushes_per_start = 3

// Setting up at a hydrant is taken to be as much work as one valve's two turns.
const effort_per_card = 2

// What stopped each pipe that's left, of those that clean water can get to.
pub type Obstacles = Map<PipeId, Reason>

pub data Outcome { plan: Plan, obstacles: Obstacles }

pub fn make_plan(district: District) -> Outcome {
  // These hold because of the check at the end, whatever the search finds.
  claim rules.are_kept(
    district.network, district.targets.speed, district.targets.top_speed, result.plan.steps,
  )
  claim rules.lists_clean_pipes(district.network, result.plan.steps, result.plan.is_clean)

  network = district.network
  (chosen, stopped) = choose_stages(district)
  var stages = chosen
  steps = if district.targets.day is some(day) {
    days.divide(district, day, stages).flat_map(shift => steps_for(network, shift))
  } else {
    tidying.restore_early(district, edit stages)
    steps_for(network, stages)
  }

  checked = plan.verify(
    network, district.targets.speed, steps, district.targets.top_speed,
  ) catch violation {
    panic("the planner broke a rule: {violation.name}")
  }

  Outcome { plan: checked, obstacles: stopped }
}

// The steps begin and end with every valve as it started.
fn steps_for(network: Network, stages: [Stage]) -> List<Step> {
  start = valves.starting_setting(network)
  var steps = List<Step>(), setting = start
  for stage in stages {
    for turn in valves.turns_between(setting, stage.setting) { steps.push(:turn(turn)) }
    steps.push(:flush(stage.flush))
    setting = stage.setting
  }

  for turn in valves.turns_between(setting, start) { steps.push(:turn(turn)) }
  steps
}

// The work so far. Valves stay where a flush leaves them until another needs them moved.
type Progress {
  stages: List<Stage> = [],
  setting: Setting,
  is_clean: PipeFlags,
  // The number of the last stage that passed each junction, or 0.
  last_visit: SideTable<JunctionId, Int>,
  // The starts that have led nowhere in this round.
  shelved: Set<Start> = Set(),
  setbacks: Setbacks = Setbacks.new(),
}

fn Progress.new(network: Network) -> Progress {
  Progress {
    setting: valves.starting_setting(network),
    is_clean: network.flushed_at_start(),
    last_visit: SideTable.filled(network.junctions, 0),
  }
}

fn choose_stages(district: District) -> (List<Stage>, Obstacles) {
  var progress = Progress.new(district.network)
  eased = Eased.new(district)

  // Asking what stops a pipe may turn up a sound flush for it, and then the work goes on.
  loop {
    progress.work_until_stuck(district)
    count_before = progress.stages.size
    stopped = progress.examine_starts(district, eased)
    if progress.stages.size == count_before { return (progress.stages, stopped) }
  }
}

// A start that led nowhere may get another feed later, so rounds go on until one adds nothing. Only
// then do the choked ones get their last resort, since that's slow and makes long stretches.
fn Progress.work_until_stuck(edit self, district: District) {
  @setbacks.forbid_last_resorts()
  loop {
    count_before = @stages.size
    while @best_stage(district) is some(stage) { @add(stage) }
    @shelved.clear()
    if @stages.size > count_before {
      @setbacks.forbid_last_resorts()
    } else if @setbacks.are_last_resorts_used_up() {
      return
    } else {
      @setbacks.allow_last_resorts()
    }
  }
}

// Adds each sound flush that's found. A pipe's obstacle is that of the end that came closer to one.
fn Progress.examine_starts(edit self, district: District, eased: Eased) -> Obstacles {
  var stopped = Obstacles()
  for start in @starts(district) {
    if @is_clean[start.pipe] { continue }
    match obstacles.examine(district, eased, @is_clean, start) {
      :sound(stage) => {
        // Without days, it saves turns to carry on from where the valves stand.
        nearer = if district.targets.day is none {
          isolation.isolate(district, @setting, @is_clean, stage.flush)
        } else {
          none
        }

        @add(Stage { flush: stage.flush, setting: nearer else stage.setting })
      }
      :stopped(reason) => {
        edit closest = stopped.get_or_insert(start.pipe, reason)
        closest = reasons.closer_to_a_flush(closest, reason)
      }
    }
  }

  stopped
}

fn Progress.add(edit self, take stage: Stage) {
  for pipe in stage.flush.stretch.pipes { @is_clean[pipe] = true }
  for junction in stage.flush.stretch.junctions { @last_visit[junction] = @stages.size + 1 }
  @setting = stage.setting
  @stages.push(stage)
  @setbacks.forget_misfits()
}

fn Progress.best_stage(edit self, district: District) -> Stage? {
  wanted = if district.targets.day is none { starts_compared } else { 1 }
  var options = List<Stage>(), useful_starts = 0
  for start in @starts(district) {
    search = StartSearch {
      district,
      setting: @setting,
      is_clean: @is_clean,
      start,
      flushes_wanted: flushes_per_start,
    }

    stages = search.stages(edit @setbacks)
    if stages.is_empty() { _ = @shelved.add(start) } else { useful_starts += 1 }
    options += stages
    if useful_starts == wanted { break }
  }

  options.min_by(stage => @effort_per_foot(district.network, stage))
}

// The places where a stretch could begin, with those nearest the crew's latest work first. With
// working days, those nearest a source come before that. Every morning has to close off the dirty
// mains afresh, which takes fewest valves if the clean part of the network is compact.
fn Progress.starts(self, district: District) -> List<Start> {
  is_fed = district.fed_junctions(@is_clean)
  var starts = List<Start>()
  for id: PipeId, pipe in district.network.pipes {
    if @is_clean[id] { continue }
    for junction in [pipe.from, pipe.to] {
      start = Start { junction, pipe: id }
      if is_fed[junction] and not @shelved.has(start) { starts.push(start) }
    }
  }

  starts.sort_by_int(start => -@last_visit[start.junction])
  if district.targets.day is not none {
    starts.sort_by_int(start => district.depths[start.junction])
  }

  starts
}

// Moving a valve away from its starting position costs two turns. Moving it back is already paid
// for.
fn Progress.effort_per_foot(self, network: Network, stage: Stage) -> F64 {
  moved = valves.count_moved(network, @setting, stage.setting)
  feet = stage.flush.stretch.pipes.sum(pipe => if @is_clean[pipe] { 0 } else { pipe.length })
  F64(2 * moved + effort_per_card) / F64(feet)
}
