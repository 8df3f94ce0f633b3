// Follows the cards for random networks as a crew would, and compares what happens with the model.
import ./cards { Card }
import ./leftovers
import ./model { closed_at_start, pipe_ids, random_network, routes_into, routes_to }
import ./network { Network, PipeId, ValveId }
import ./planner
import ./stretches { District, Targets }
import ./valves { Turn }

type Crew { town: Network, closed: Set<ValveId>, clean: Set<PipeId> }

fn Crew.turn(edit self, turn: Turn) {
  expect not turn.valve.is_broken
  expect @closed.has(turn.valve) == (turn.to == :open)
  if turn.to == :closed { _ = @closed.add(turn.valve) } else { _ = @closed.swap_remove(turn.valve) }

  for pipe in pipe_ids(@town) {
    had_water = routes_into(@town, closed_at_start(@town), pipe).size > 0
    expect routes_into(@town, @closed, pipe).size > 0 or not had_water
  }
}

fn Crew.flush(edit self, card: Card) {
  hydrant = card.flush.hydrant
  stretch = card.flush.stretch.pipes
  routes = routes_to(@town, @closed.map(valve => valve.pipe), hydrant.at)
  expect routes.size > 0
  for route in routes {
    expect route.last_items(stretch.size) == stretch
    expect route[..route.size - stretch.size].all(pipe => @clean.has(pipe))
  }

  expect stretch.any(pipe => not @clean.has(pipe))
  expect stretch.all(pipe => model.is_fast_enough(@town, pipe, hydrant.flow, 5.0))
  @clean.extend(stretch)

  // An inch-wide pipe holds 0.0408 gallons a foot.
  volume = stretch.sum(pipe => 0.0408 * F64(pipe.diameter).powi(2) * F64(pipe.length))
  expect card.gallons == card.minutes * hydrant.flow
  expect 2.0 * volume <= F64(card.gallons) < 2.0 * (volume + F64(stretch.size)) + F64(hydrant.flow)

  downstream = pipe_ids(@town).filter(pipe => {
    not stretch.has(pipe) and routes_into(@town, @closed, pipe).any(route => route.has(stretch[0]))
  })

  expect card.affected.on_stretch == stretch.sum(pipe => pipe.customers)
  expect card.affected.downstream == downstream.sum(pipe => pipe.customers)
}

// Returns the pipes that end up clean.
fn follow_cards(town: Network) -> Set<PipeId> {
  district = District.new(town, Targets {})
  plan = planner.make_plan(district)
  start = closed_at_start(town)
  clean = Set.of(pipe_ids(town).filter(pipe => town.pipes[pipe].starts_flushed))
  var crew = Crew { town, closed: start, clean }
  for card in cards.for_plan(town, Targets {}, plan) {
    for turn in card.turns_before { crew.turn(turn) }
    crew.flush(card)
    for turn in card.turns_after { crew.turn(turn) }
    expect Set.of(card.left_turned)
      == crew.closed.difference(start).union(start.difference(crew.closed))
  }

  expect crew.closed == start
  expect leftovers.find(district, plan.is_clean).map(leftover => leftover.pipe)
    == pipe_ids(town).filter(pipe => not crew.clean.has(pipe))
  crew.clean
}

test "a crew that follows the cards breaks no rule" (seed: Int) {
  _ = follow_cards(random_network(seed))
}

// The planner's search is limited, so this isn't promised for every network.
test "the cards clean every pipe that any plan could" {
  set_time_limit(120s)
  var missed = List<Int>()
  for seed in 0..2_000 {
    town = random_network(seed)
    if follow_cards(town) != model.cleanable(town, 5.0) { missed.push(seed) }
  }

  expect missed == []
}
