// No pipe may be left if it has a sound flush that turns no valve. The model looks for one on every
// route to every hydrant.
import random
import ./district { District, Targets }
import ./generators { add_pipe, add_valve, random_network, random_top_speed, random_workday }
import ./hydraulics { Inches }
import ./model { closed_at_start, routes_to }
import ./network { Hydrant, JunctionId, Network, PipeId, Position }
import ./planner
import ./workday { Workday }

const diameters: List<Inches> = [4, 6, 6, 6, 6, 8]

fn add_road(edit town: Network, edit rng: random.Rng, from: JunctionId, to: JunctionId, feet: Int) {
  length = rng.between(1, feet)
  diameter = diameters[rng.below(diameters.size)]
  pipe = add_pipe(edit town, from, to, length, diameter, starts_flushed: rng.chance(0.2))
  if rng.chance(0.9) {
    start = if rng.chance(0.04) { Position.closed } else { :open }
    add_valve(edit town, pipe, start, is_broken: rng.chance(0.04))
  }
}

fn add_hydrants(edit town: Network, edit rng: random.Rng, at: JunctionId) {
  for _ in 0..[0, 1, 1, 2][rng.below(4)] {
    town.add_hydrant(Hydrant { name: "H{town.hydrants.size}", at, flow: rng.between(400, 1200) })
  }
}

// Long roads, and two looped villages of 3 by 3 junctions. The villages have so many short
// stretches that a limited search may never get to the end of a road.
fn countryside(seed: Int) -> Network {
  var rng = random.new(seed), town = Network.new()
  var forks: List<JunctionId> = [town.add_junction("Tank")]
  town.make_source(forks[0])
  for _ in 0..rng.between(3, 7) {
    end = town.add_junction("J{town.junctions.size}")
    add_road(edit town, edit rng, forks[rng.below(forks.size)], end, [20, 5000][rng.below(2)])
    if rng.chance(0.6) { add_hydrants(edit town, edit rng, end) }
    if rng.chance(0.03) { town.make_source(end) }
    forks.push(end)
  }

  for _ in 0..2 {
    var corners: List<JunctionId> = [forks[rng.below(forks.size)]]
    for index in 1..9 {
      corner = town.add_junction("J{town.junctions.size}")
      if index % 3 > 0 {
        add_road(edit town, edit rng, corners[index - 1], corner, 200)
      }

      if index >= 3 {
        add_road(edit town, edit rng, corners[index - 3], corner, 200)
      }

      if index >= 7 { add_hydrants(edit town, edit rng, corner) }
      corners.push(corner)
    }
  }

  town
}

fn is_sound(
  town: Network,
  targets: Targets,
  hydrant: Hydrant,
  routes: [List<PipeId>],
  stretch: [PipeId],
) -> Bool {
  if not model.would_scour(town, targets, stretch, hydrant.flow) { return false }
  if not model.is_wide_enough(town, routes, hydrant.at, stretch) { return false }
  day = targets.day else return true
  flow = model.flow_to_set(town, targets, stretch, hydrant.flow)
  minutes = model.minutes_to_flush(town, targets, stretch, flow)
  model.is_within(day, day.card_time + minutes, minutes * flow)
}

// The pipes that the plan leaves, though a flush would clean them with the valves as they started.
fn wrongly_left(town: Network, targets: Targets) -> List<Text> {
  is_clean = planner.make_plan(District.new(town, targets)).plan.is_clean
  shut = closed_at_start(town).map(valve => town.valves[valve].pipe)
  var left = List<PipeId>()
  for hydrant in town.hydrants {
    routes = routes_to(town, shut, hydrant.at)
    first = routes.first() else continue
    for size in 1..=first.size {
      stretch = first.last_items(size)
      is_single_path = model.is_single_path(routes, stretch, pipe => is_clean[pipe])
      if is_single_path and is_sound(town, targets, hydrant, routes, stretch) {
        left += stretch.filter(pipe => not is_clean[pipe])
      }
    }
  }

  left.map(pipe => town.pipes[pipe].name)
}

test "no pipe is left that has a sound flush with no valve turned" {
  set_time_limit(120s)
  has_villages = each(true, false)
  has_top_speed = each(false, true)
  var missed = List<Int>()
  for seed in 0..1_000 {
    town = if has_villages { countryside(seed) } else { random_network(seed, seed % 2 == 0) }
    var targets = Targets { day: if seed % 5 == 0 { none } else { random_workday(seed) } }
    if has_top_speed { targets.top_speed = random_top_speed(seed, targets.speed) }
    if not wrongly_left(town, targets).is_empty() { missed.push(seed) }
  }

  expect missed == []
}

// Time is rounded up, so for some limits only the throttled flush is within a day's water.
test "nor one that only has such a flush by taking in a narrow, clean pipe before it" {
  var town = Network.new()
  (tank, mill, farm) =
    (town.add_junction("Tank"), town.add_junction("Mill"), town.add_junction("Farm"))
  town.make_source(tank)
  _ = add_pipe(edit town, tank, mill, length: 10, diameter: 4, starts_flushed: true)
  _ = add_pipe(edit town, mill, farm, length: 1000, diameter: 6, starts_flushed: false)
  town.add_hydrant(Hydrant { name: "H", at: farm, flow: 900 })
  day = Workday { minutes: 60, gallons: each(3289, 3290, 3599, 3600) }
  expect wrongly_left(town, Targets { day, top_speed: 12 }) == []
}
