// Makes up networks and targets for the tests, from a seed.
import random
import ./district { Targets }
import ./hydraulics { Feet, FeetPerSecond, Hundredths, Inches }
import ./network { Customers, Hydrant, JunctionId, Network, Pipe, PipeId, Position, Valve }
import ./workday { Workday }

pub fn add_pipe(
  edit town: Network,
  from: JunctionId,
  to: JunctionId,
  length: Feet,
  diameter: Inches,
  starts_flushed: Bool,
  customers: Customers = 1,
) -> PipeId {
  name = "P{town.pipes.size}"
  town.add_pipe(Pipe { name, from, to, length, diameter, customers, starts_flushed })
}

// The valve is at the pipe's `from` end, and has the pipe's name.
pub fn add_valve(
  edit town: Network,
  pipe: PipeId,
  start: Position = :open,
  is_broken: Bool = false,
) {
  Pipe { name, from, .. } = town.pipes[pipe]
  town.add_valve(Valve { name, pipe, at: from, start, is_broken })
}

// A small network with a bit of everything: parallel pipes, islands, a second source, valves that
// are closed, broken or doubled, and hydrants that are weak or missing. Its pipes are 4 to 8 inches
// wide, apart from those that `has_narrow_pipes` asks for.
pub fn random_network(seed: Int, has_narrow_pipes: Bool) -> Network {
  var rng = random.new(seed), town = Network.new()
  junction_count = 2 + rng.below(6)
  for index in 0..junction_count {
    at = town.add_junction("J{index}")
    if index == 0 or rng.chance(0.05) { town.make_source(at) }
    for _ in 0..[0, 1, 1, 2][rng.below(4)] {
      flow = [0, 200, 500, 500, 800, 800][rng.below(6)]
      town.add_hydrant(Hydrant { name: "H{town.hydrants.size}", at, flow })
    }
  }

  for index in 0..junction_count - 1 + rng.below(4) {
    to = if index + 1 < junction_count and rng.chance(0.95) {
      index + 1
    } else {
      1 + rng.below(junction_count - 1)
    }

    add_random_pipe(
      edit town,
      edit rng,
      JunctionId(rng.below(to)),
      JunctionId(to),
      has_narrow_pipes,
    )
  }

  town
}

// A network of 8 to 12 pipes among 6 junctions, so that it's full of loops. Most are flushed, and
// many have no valve.
pub fn random_mesh(seed: Int) -> Network {
  var rng = random.new(seed), town = Network.new()
  for index in 0..6 {
    at = town.add_junction("J{index}")
    if index == 0 or rng.chance(0.05) { town.make_source(at) }
  }

  for _ in 0..rng.between(8, 12) {
    from = JunctionId(rng.below(6))
    to = JunctionId((Int(from) + rng.between(1, 5)) % 6)
    diameter: Inches = if rng.chance(0.2) { 4 } else { 6 }
    pipe = add_pipe(edit town, from, to, 100, diameter, starts_flushed: rng.chance(0.7))
    if rng.chance(0.7) { add_valve(edit town, pipe) }
  }

  town
}

const narrow_diameters: List<Inches> = [2, 2, 3, 3.01]

fn add_random_pipe(
  edit town: Network,
  edit rng: random.Rng,
  from: JunctionId,
  to: JunctionId,
  may_be_narrow: Bool,
) {
  id = PipeId(town.pipes.size)
  var valves = List<Valve>()
  for _ in 0..[0, 1, 1, 2][rng.below(4)] {
    valves.push(Valve {
      name: "V{town.valves.size + valves.size}",
      pipe: id,
      at: if rng.chance(0.5) { from } else { to },
      start: if rng.chance(0.12) { :closed } else { :open },
      is_broken: rng.chance(0.12),
    })
  }

  length = 100 + rng.below(1500)
  diameter: Inches = if may_be_narrow and rng.chance(0.35) {
    narrow_diameters[rng.below(narrow_diameters.size)]
  } else if rng.chance(0.15) {
    8
  } else if rng.chance(0.5) {
    6
  } else {
    4
  }

  customers = 1 + rng.below(20)
  starts_flushed = rng.chance(if may_be_narrow { 0.3 } else { 0.12 })
  _ = add_pipe(edit town, from, to, length, diameter, starts_flushed, customers)
  for valve in valves { town.add_valve(valve) }
}

// Targets that matter to those networks: speeds from one that any flow reaches to one that few do,
// and stretches from shorter than a pipe to longer than a route.
pub fn random_targets(seed: Int) -> Targets {
  var rng = random.new(~seed)
  Targets {
    speed: Hundredths.units(1 + rng.below(1000)),
    turnovers: if rng.chance(0.1) { 100 } else { 1 + rng.below(5) },
    stretch_length: if rng.chance(0.1) { 1_000_000 } else { 1 + rng.below(3000) },
  }
}

// Days that matter to those networks: with room for no valves or for a few, and some short of
// water.
pub fn random_workday(seed: Int) -> Workday {
  var rng = random.new(seed ^ 0x5eed)
  Workday {
    minutes: 10 + rng.below(120),
    gallons: if rng.chance(0.3) { 1 + rng.below(15_000) } else { none },
    card_time: rng.below(20),
    valve_time: rng.below(20),
  }
}

// Top speeds that matter to those networks: from just under `speed` to one that lets a pipe share a
// stretch with another that's twice as wide.
pub fn random_top_speed(seed: Int, speed: FeetPerSecond) -> FeetPerSecond {
  var rng = random.new(seed ^ 0x70b)
  Hundredths.units((speed.units * rng.between(90, 500)).ceil_div(100))
}
