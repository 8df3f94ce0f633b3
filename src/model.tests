// A slow, plain model of the spec for small networks. It lists every route that the water could
// take, and calls none of the program's logic.
import math { pi }
import ./district { Targets }
import ./hydraulics { Inches }
import ./network { Hydrant, JunctionId, Network, PipeId, ValveId }
import ./workday { Workday }

pub fn pipe_ids(town: Network) -> List<PipeId> { List.filled_by(town.pipes.size, i => PipeId(i)) }

fn is_fast_enough(town: Network, pipe: PipeId, gpm: Int, speed: F64) -> Bool {
  square_feet = pi * (F64(pipe.diameter) / 24.0).powi(2)
  F64(gpm) / 448.831 / square_feet >= speed
}

pub fn scours(town: Network, targets: Targets, pipes: [PipeId], gpm: Int) -> Bool {
  pipes.all(pipe => is_fast_enough(town, pipe, gpm, F64(targets.speed)))
}

// The flow that a crew sets for the stretch, at a hydrant that gives `gpm`.
pub fn flow_to_set(town: Network, targets: Targets, stretch: [PipeId], gpm: Int) -> Int {
  top = targets.top_speed else return gpm
  var flow = gpm
  for pipe in stretch {
    cubic_feet_a_minute = pi * (F64(pipe.diameter) / 24.0).powi(2) * F64(top) * 60.0
    most = (cubic_feet_a_minute * 1728.0 / 231.0).floor().to_int() else panic("a flow is finite")
    flow = min(flow, most)
  }

  flow
}

// Whether a hydrant that gives `gpm` would scour the stretch, once its flow is set.
pub fn would_scour(town: Network, targets: Targets, stretch: [PipeId], gpm: Int) -> Bool {
  scours(town, targets, stretch, flow_to_set(town, targets, stretch, gpm))
}

// Every way from a source to `end` that keeps out of the shut pipes and has no junction twice.
pub fn routes_to(town: Network, shut: [PipeId], end: JunctionId) -> List<List<PipeId>> {
  routes_avoiding(town, shut, end, [])
}

fn routes_avoiding(
  town: Network,
  shut: [PipeId],
  end: JunctionId,
  later: List<JunctionId>,
) -> List<List<PipeId>> {
  var routes = List<List<PipeId>>()
  if later.has(end) { return routes }
  if end.is_source { routes.push([]) }
  for id: PipeId, pipe in town.pipes {
    if shut.has(id) or (pipe.from != end and pipe.to != end) { continue }
    earlier = if pipe.from == end { pipe.to } else { pipe.from }
    for route in routes_avoiding(town, shut, earlier, later + [end]) { routes.push(route + [id]) }
  }

  routes
}

// Whether there's a route, and every one is clean pipes and then the stretch.
pub fn is_single_path(
  routes: [List<PipeId>],
  stretch: [PipeId],
  is_clean: fn(PipeId) -> Bool,
) -> Bool {
  routes.size > 0 and routes.all(route => {
    route.last_items(stretch.size) == stretch
      and route[..route.size - stretch.size].all(pipe => is_clean(pipe))
  })
}

pub data Way { start: JunctionId, pipes: List<PipeId>, end: JunctionId }

// Every way from `start` to anywhere that keeps out of the shut pipes and has no junction twice.
pub fn ways_from(
  town: Network,
  shut: [PipeId],
  start: JunctionId,
  passed: List<JunctionId> = [],
) -> List<Way> {
  if passed.has(start) { return [] }
  var ways: List<Way> = [Way { start, pipes: [], end: start }]
  for id: PipeId, pipe in town.pipes {
    if shut.has(id) or (pipe.from != start and pipe.to != start) { continue }
    next = if pipe.from == start { pipe.to } else { pipe.from }
    for way in ways_from(town, shut, next, passed + [start]) {
      ways.push(Way { start, pipes: [id] + way.pipes, end: way.end })
    }
  }

  ways
}

// The way's junctions, from its start to its end.
pub fn Way.junctions(self, town: Network) -> List<JunctionId> {
  var junctions: List<JunctionId> = [@start]
  for pipe in @pipes {
    at = junctions[junctions.size - 1]
    junctions.push(if pipe.from == at { pipe.to } else { pipe.from })
  }

  junctions
}

// Every way that water gets to a pipe's customers.
pub fn routes_into(town: Network, closed: Set<ValveId>, pipe: PipeId) -> List<List<PipeId>> {
  shut = closed.map(valve => valve.pipe)
  [pipe.from, pipe.to]
    .filter(end => not closed.any(valve => valve.pipe == pipe and valve.at == end))
    .flat_map(end => routes_to(town, shut, end))
}

pub fn closed_at_start(town: Network) -> Set<ValveId> {
  Set.of(List.filled_by(town.valves.size, i => ValveId(i)).filter(valve => valve.start == :closed))
}

// A route is as wide as its narrowest pipe.
fn widest_of(town: Network, routes: [List<PipeId>]) -> Inches? {
  routes.filter_map(route => route.map(pipe => pipe.diameter).min()).max()
}

// Whether one of these routes to `outlet` is wide enough to flush the stretch.
pub fn is_wide_enough(
  town: Network,
  routes: [List<PipeId>],
  outlet: JunctionId,
  stretch: [PipeId],
) -> Bool {
  width = widest_of(town, routes) else return false
  if stretch.all(pipe => width * 2 > pipe.diameter) { return true }
  usual_routes = routes_to(town, closed_at_start(town).map(valve => valve.pipe), outlet)
  widest_of(town, usual_routes) is some(usual) and width >= usual
}

// A hydrant, and the water's routes to it with some choice of pipes shut.
pub data Trial { hydrant: Hydrant, shut: List<PipeId>, routes: List<List<PipeId>> }

pub fn all_trials(town: Network) -> List<Trial> {
  var choices: List<List<PipeId>> = [[]]
  for id: PipeId, pipe in town.pipes {
    shutting = choices.map(shut => shut + [id])
    if pipe.valves.any(valve => valve.is_broken and valve.start == :closed) {
      choices = shutting
    } else if pipe.valves.any(valve => not valve.is_broken) {
      choices += shutting
    }
  }

  choices.flat_map(shut => {
    town.hydrants.map(hydrant => Trial { hydrant, shut, routes: routes_to(town, shut, hydrant.at) })
  })
}

// The stretch that the trial would clean, if its routes were wide enough.
pub fn Trial.stretch(self, town: Network, targets: Targets, clean: Set<PipeId>) -> List<PipeId>? {
  tails = @routes.map(
    route => copy route[(route.find_where(pipe => not clean.has(pipe)) else route.size)..]
  )
  stretch = try tails.first()
  if tails.any(tail => tail != stretch) { return none }
  if would_scour(town, targets, stretch, @hydrant.flow) { stretch } else { none }
}

// The fewest valves to move from their starting positions, to go from `closed` to this trial.
pub fn Trial.valves_to_move(self, town: Network, closed: Set<ValveId>) -> Int {
  pipe_ids(town).sum(pipe => {
    if not @shut.has(pipe) {
      pipe.valves.count(valve => valve.start == :closed and closed.has(valve))
    } else if pipe.valves.any(valve => valve.start == :closed or closed.has(valve)) {
      0
    } else {
      1
    }
  })
}

pub fn minutes_to_flush(town: Network, targets: Targets, stretch: [PipeId], gpm: Int) -> Int {
  volume = stretch.sum(pipe => (pi * F64(pipe.diameter).powi(2) * F64(pipe.length) / 77.0).ceil())
  (volume * F64(targets.turnovers) / F64(gpm)).ceil().to_int() else panic("the hydrant is dry")
}

pub fn is_within(day: Workday, work: Int, water: Int) -> Bool {
  work <= day.minutes and water <= (day.gallons else water)
}

// Whether the stretch could be flushed in a day of its own, with the valves turned and put back.
fn Trial.fits(self, town: Network, targets: Targets, stretch: [PipeId]) -> Bool {
  day = targets.day else return true
  if stretch.is_empty() { return true }
  flow = flow_to_set(town, targets, stretch, @hydrant.flow)
  minutes = minutes_to_flush(town, targets, stretch, flow)
  turns = 2 * @valves_to_move(town, closed_at_start(town))
  is_within(day, day.card_time + minutes + turns * day.valve_time, minutes * flow)
}

// The pipes that any plan at all could have clean, found by trying every hydrant with every choice
// of pipes to shut, until nothing more gets cleaned.
pub fn cleanable(town: Network, targets: Targets) -> Set<PipeId> {
  trials = all_trials(town)
  var clean = Set.of(pipe_ids(town).filter(pipe => pipe.starts_flushed))
  loop {
    count_before = clean.size
    for trial in trials {
      stretch = trial.stretch(town, targets, clean) else continue
      if is_wide_enough(town, trial.routes, trial.hydrant.at, stretch)
          and trial.fits(town, targets, stretch) {
        clean.extend(stretch)
      }
    }

    if clean.size == count_before { return clean }
  }
}
