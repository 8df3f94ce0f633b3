// Checks that what's said of each pipe that's left is true, on random networks.
import random
import ./district { Targets }
import ./generators {
  add_pipe, add_valve, random_network, random_targets, random_top_speed, random_workday,
}
import ./hydraulics { FeetPerSecond, Inches }
import ./model { Way, routes_to, ways_from }
import ./network { Hydrant, JunctionId, Network, PipeId }
import ./planning { leftovers_for }
import ./workday { Workday }

// A network once its plan has been carried out.
type Aftermath { town: Network, targets: Targets, left: List<PipeId> }

fn Aftermath.clean(self) -> Set<PipeId> {
  Set.of(model.pipe_ids(@town).filter(pipe => not @left.has(pipe)))
}

fn Aftermath.stuck_closed(self) -> List<PipeId> {
  @town.valves.filter(valve => valve.is_broken and valve.start == :closed).map(valve => valve.pipe)
}

// What's shut if every valve that works is closed, except on the given pipes.
fn Aftermath.all_shut_but(self, pipes: [PipeId]) -> List<PipeId> {
  closable = @town.valves.filter(valve => not valve.is_broken).map(valve => valve.pipe)
  @stuck_closed() + closable.filter(pipe => not pipes.has(pipe))
}

fn Aftermath.ends_with_water(self, pipe: PipeId, shut: [PipeId]) -> List<JunctionId> {
  [pipe.from, pipe.to].filter(end => routes_to(@town, shut, end).size > 0)
}

fn Aftermath.fed_ends(self, pipe: PipeId) -> List<JunctionId> {
  @ends_with_water(pipe, @stuck_closed() + @left)
}

// Whether pipes with no working valve join the pipe's ends, or lead from a source to each.
fn Aftermath.has_bypass(self, pipe: PipeId) -> Bool {
  shut = @all_shut_but([]) + [pipe]
  @ends_with_water(pipe, shut).size == 2
    or ways_from(@town, shut, pipe.from).any(way => way.end == pipe.to)
}

// The ways from a clean feed along this pipe, to a hydrant that would scour the whole way.
fn Aftermath.ways_to_hydrant(self, pipe: PipeId) -> List<Way> {
  @fed_ends(pipe).flat_map(end => ways_from(@town, @stuck_closed(), end)).filter(way => {
    way.pipes.first() == pipe
      and @town.hydrants.any(
        hydrant => hydrant.at == way.end and model.scours(@town, @targets, way.pipes, hydrant.flow)
      )
  })
}

// A way is only a stretch if valves can stop water from going around it or joining it partway.
fn Aftermath.is_stretch(self, way: Way) -> Bool {
  shut = @all_shut_but(way.pipes)
  ways_from(@town, shut, way.start).count(other => other.end == way.end) == 1
    and routes_to(@town, shut, way.end).all(route => route.has(way.pipes[0]))
}

// Whether some setting of the valves would flush a stretch that begins with this pipe, if no route
// were too narrow and there were no top speed.
fn Aftermath.has_choked_flush(self, pipe: PipeId) -> Bool {
  clean = @clean()
  wide_open = Targets { ..@targets, top_speed: none }
  model.all_trials(@town).any(trial => trial.stretch(@town, wide_open, clean)?.first() == pipe)
}

// The same, if a day had no limits but the route had to be wide enough, and keep to this top speed.
fn Aftermath.has_flush(self, pipe: PipeId, top_speed: FeetPerSecond?) -> Bool {
  clean = @clean()
  model.all_trials(@town).any(trial => {
    trial.stretch(@town, Targets { ..@targets, top_speed }, clean) is some(stretch)
      and stretch.first() == pipe
      and model.is_wide_enough(@town, trial.routes, trial.hydrant.at, stretch)
  })
}

// A pipe's own faults come before those of its feed.
fn Aftermath.first_fault(self, pipe: PipeId) -> Reason? {
  if @stuck_closed().has(pipe) { return :stuck_closed }
  if @ends_with_water(pipe, @stuck_closed()).is_empty() { return :cut_off }
  if not @town.hydrants.any(hydrant => model.scours(@town, @targets, [pipe], hydrant.flow)) {
    return :too_wide
  }

  if @has_bypass(pipe) { return :bypassed }
  if not @town.hydrants.any(hydrant => model.would_scour(@town, @targets, [pipe], hydrant.flow)) {
    return :top_speed_too_low
  }

  if @fed_ends(pipe).is_empty() { return :dirty_feed }
  none
}

fn Aftermath.bears_out(self, pipe: PipeId, reason: Reason) -> Bool {
  if @first_fault(pipe) is some(fault) { return reason == fault }
  if @has_flush(pipe, @targets.top_speed) {
    return @targets.day is not none and reason == :too_long_for_a_day
  }

  if @has_flush(pipe, none) { return reason == :too_fast }
  if @has_choked_flush(pipe) {
    return reason == :too_narrow and not model.cleanable(@town, @targets).has(pipe)
  }

  // If there are ways to a hydrant but none is a stretch, both of these are true.
  ways = @ways_to_hydrant(pipe)
  match reason {
    :no_hydrant => not ways.any(way => @is_stretch(way))
    :no_single_path => ways.size > 0 and not model.cleanable(@town, @targets).has(pipe)
    else => false
  }
}

test "the reason given for each pipe that's left is true" {
  set_time_limit(120s)
  has_narrow_pipes = each(false, true)
  has_days = each(false, true)
  has_top_speed = each(false, true)
  var seen = Set<Reason>(), untrue = List<(Int, Text, Reason)>()
  for seed in 0..4_000 {
    town = random_network(seed, has_narrow_pipes)
    var targets = if seed % 2 == 0 { Targets {} } else { random_targets(seed) }
    if has_days { targets.day = random_workday(seed) }
    if has_top_speed { targets.top_speed = random_top_speed(seed, targets.speed) }
    left = leftovers_for(town, targets)
    aftermath = Aftermath { town, targets, left: left.map(leftover => leftover.pipe) }
    for leftover in left {
      _ = seen.add(leftover.reason)
      if not aftermath.bears_out(leftover.pipe, leftover.reason) {
        untrue.push((seed, town.pipes[leftover.pipe].name, leftover.reason))
      }
    }
  }

  expect untrue == []
  expect seen == Set.of(Reason.all.filter(reason => match reason {
    :too_long_for_a_day => has_days
    :top_speed_too_low | :too_fast => has_top_speed
    else => true
  }))
}

// A chain of junctions with many short loops, and one hydrant. It has too many stretches for the
// planner to try them all. No pipe is twice as wide as another, so none can be too narrow.
fn tangle(seed: Int) -> Network {
  var rng = random.new(seed), town = Network.new()
  count = rng.between(9, 14)
  for index in 0..count { _ = town.add_junction("J{index}") }
  town.make_source(JunctionId(0))
  town.add_hydrant(Hydrant { name: "H", at: JunctionId(rng.between(1, 3)), flow: 900 })
  for index in 0..2 * count {
    to = if index + 1 < count { index + 1 } else { rng.between(2, count - 1) }
    from = JunctionId(max(to - rng.between(1, 3), min(to - 1, 1)))
    length = rng.between(200, 1500)
    diameter: Inches = if rng.chance(0.5) { 4 } else { 6 }
    pipe =
      add_pipe(edit town, from, JunctionId(to), length, diameter, starts_flushed: rng.chance(0.7))
    if rng.chance(0.8) { add_valve(edit town, pipe) }
  }

  town
}

test "no pipe is blamed on a limit that no flush could break" {
  set_time_limit(120s)
  endless_day = Workday { minutes: 1440, card_time: 0, valve_time: 0 }
  targets = each(Targets {}, Targets { top_speed: 100 }, Targets { day: endless_day })
  limits: List<Reason> = [:too_narrow, :too_fast, :top_speed_too_low, :too_long_for_a_day]
  var blamed = List<(Int, Reason)>()
  for seed in 0..5_000 {
    for leftover in leftovers_for(tangle(seed), targets) {
      if limits.has(leftover.reason) { blamed.push((seed, leftover.reason)) }
    }
  }

  expect blamed == []
}
