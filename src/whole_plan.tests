// Follows the cards for random networks as a crew would, and compares what happens with the model.
import math { pi }
import ./cards { Card }
import ./district { District, Targets }
import ./generators { random_network, random_targets, random_top_speed, random_workday }
import ./leftovers
import ./model { closed_at_start, pipe_ids, routes_into, routes_to }
import ./network { Network, PipeId, ValveId }
import ./planner
import ./valves { Turn }

type Crew { town: Network, targets: Targets, closed: Set<ValveId>, clean: Set<PipeId> }

fn Crew.turn(edit self, turn: Turn) {
  expect not turn.valve.is_broken
  expect @closed.has(turn.valve) == (turn.to == :open)
  if turn.to == :closed { _ = @closed.add(turn.valve) } else { _ = @closed.swap_remove(turn.valve) }

  for pipe in pipe_ids(@town) {
    had_water = routes_into(@town, closed_at_start(@town), pipe).size > 0
    expect routes_into(@town, @closed, pipe).size > 0 or not had_water
  }
}

fn Crew.flush(edit self, card: Card) {
  hydrant = card.flush.hydrant
  stretch = card.flush.stretch.pipes
  shut = @closed.map(valve => valve.pipe)
  routes = routes_to(@town, shut, hydrant.at)
  expect model.is_single_path(routes, stretch, pipe => @clean.has(pipe))
  expect model.is_wide_enough(@town, routes, hydrant.at, stretch)
  expect stretch.any(pipe => not @clean.has(pipe))
  flow = model.flow_to_set(@town, @targets, stretch, hydrant.flow)
  expect card.flush.flow == flow and model.scours(@town, @targets, stretch, flow)
  expect model.scours(@town, @targets, stretch, card.flow_needed)
  expect not model.scours(@town, @targets, stretch, card.flow_needed - 1)
  for other in @town.hydrants.filter(
    other => other.at == hydrant.at and other.flow > hydrant.flow
  ) {
    other_flow = model.flow_to_set(@town, @targets, stretch, other.flow)
    water = model.minutes_to_flush(@town, @targets, stretch, other_flow) * other_flow
    expect @targets.day?.gallons is some(limit) and water > limit
  }

  @clean.extend(stretch)

  // A stretch that's over the target length has passed no hydrant that could have ended it. With
  // days, it may also pass one that's too slow.
  if stretch.sum(pipe => pipe.length) > @targets.stretch_length and @targets.day is none {
    for count in 1..stretch.size {
      at = card.flush.stretch.junctions[count]
      passed = @town.hydrants.filter(other => other.at == at)
      expect not passed.any(other => model.scours(@town, @targets, stretch[..count], other.flow))
        or not model.is_wide_enough(@town, routes_to(@town, shut, at), at, stretch[..count])
    }
  }

  // A gallon is 231 cubic inches.
  volume =
    stretch.sum(pipe => pi * (F64(pipe.diameter) / 2.0).powi(2) * F64(12 * pipe.length) / 231.0)
  turnovers = F64(@targets.turnovers)
  expect card.gallons == card.minutes * flow
  expect turnovers * volume
    <= F64(card.gallons)
    < turnovers * (volume + F64(stretch.size)) + F64(flow)

  downstream = pipe_ids(@town).filter(pipe => {
    not stretch.has(pipe) and routes_into(@town, @closed, pipe).any(route => route.has(stretch[0]))
  })

  expect card.affected.on_stretch == stretch.sum(pipe => pipe.customers)
  expect card.affected.pipes_beyond == downstream
  expect card.affected.downstream == downstream.sum(pipe => pipe.customers)
}

// Returns the pipes that end up clean.
fn follow_cards(town: Network, targets: Targets) -> Set<PipeId> {
  district = District.new(town, targets)
  outcome = planner.make_plan(district)
  start = closed_at_start(town)
  clean = Set.of(pipe_ids(town).filter(pipe => town.pipes[pipe].starts_flushed))
  var crew = Crew { town, targets, closed: start, clean }
  for card in cards.for_plan(town, targets, outcome.plan) {
    for turn in card.turns_before { crew.turn(turn) }
    crew.flush(card)
    for turn in card.turns_after { crew.turn(turn) }
    expect Set.of(card.left_turned)
      == crew.closed.difference(start).union(start.difference(crew.closed))
  }

  expect crew.closed == start
  expect leftovers.find(district, outcome).map(leftover => leftover.pipe)
    == pipe_ids(town).filter(pipe => not crew.clean.has(pipe))
  crew.clean
}

test "a crew that follows the cards breaks no rule" (seed: Int) {
  var targets = Targets {
    ..each(Targets {}, random_targets(seed)),
    day: each(none, random_workday(seed)),
  }

  targets.top_speed = each(none, random_top_speed(seed, targets.speed))
  _ = follow_cards(random_network(seed, each(false, true)), targets)
}

// The planner's search is limited, so this isn't promised for every network.
test "the cards clean every pipe that any plan could" {
  set_time_limit(120s)
  is_usual = each(true, false)
  has_narrow_pipes = each(false, true)
  has_days = each(false, true)
  has_top_speed = each(false, true)
  var missed = List<Int>()
  for seed in 0..2_000 {
    town = random_network(seed, has_narrow_pipes)
    var targets = if is_usual { Targets {} } else { random_targets(seed) }
    if has_days { targets.day = random_workday(seed) }
    if has_top_speed { targets.top_speed = random_top_speed(seed, targets.speed) }
    if follow_cards(town, targets) != model.cleanable(town, targets) { missed.push(seed) }
  }

  expect missed == []
}
