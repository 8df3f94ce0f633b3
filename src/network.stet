// A district's pipes, valves and hydrants. Nothing here changes while a plan is made.
import ./hydraulics { Feet, Gpm, Inches }

pub type JunctionId = index of Network.junctions
pub type PipeId = index of Network.pipes
pub type ValveId = index of Network.valves
pub type HydrantId = index of Network.hydrants

pub type JunctionFlags = SideTable<JunctionId, Bool>
pub type PipeFlags = SideTable<PipeId, Bool>

// How many pipes lie between each junction and the nearest source, whatever the valves do.
pub type Depths = SideTable<JunctionId, Int>

pub type Customers = Int where 0 <= it <= 1_000_000
pub type Position = open | closed

// A place where pipes end. A source is a junction where clean water comes in.
pub data Junction { name: Text, is_source: Bool = false, pipes: List<PipeId> = [] }

// Water can run either way, so the order of the ends means nothing.
pub data Pipe {
  name: Text,
  from: JunctionId,
  to: JunctionId,
  length: Feet,
  diameter: Inches,
  customers: Customers,
  starts_flushed: Bool,
  valves: List<ValveId> = [],
}

// A valve sits at one end of its pipe, between the junction and the pipe's customers.
pub data Valve { name: Text, pipe: PipeId, at: JunctionId, start: Position, is_broken: Bool }

pub data Hydrant { name: Text, at: JunctionId, flow: Gpm }

// Searches follow a junction's list of pipes and a pipe's list of valves, so those have to agree
// with what the pipes and valves say of themselves.
pub type Network {
  pub readonly junctions: List<Junction> = [],
  pub readonly pipes: List<Pipe> = [],
  pub readonly valves: List<Valve> = [],
  pub readonly hydrants: List<Hydrant> = [],
}
  // Each junction lists the pipes that end at it, and no others.
  claim every id: PipeId, pipe in @pipes {
    lists_pipe(@junctions, pipe.from, id) and lists_pipe(@junctions, pipe.to, id)
  }
  claim every at: JunctionId, junction in @junctions {
    every id in junction.pipes {
      @pipes.get(Int(id)) is some(pipe) and (pipe.from == at or pipe.to == at)
    }
  }
  // Each pipe lists the valves that are on it, and no others.
  claim every id: ValveId, valve in @valves {
    @pipes.get(Int(valve.pipe)) is some(pipe) and pipe.valves.has(id)
  }
  claim every on: PipeId, pipe in @pipes {
    every id in pipe.valves { @valves.get(Int(id)) is some(valve) and valve.pipe == on }
  }

spec fn lists_pipe(junctions: [Junction], at: JunctionId, pipe: PipeId) -> Bool {
  junctions.get(Int(at)) is some(junction) and junction.pipes.has(pipe)
}

pub fn Network.new() -> Network { Network {} }

pub fn Network.add_junction(edit self, name: Str) -> JunctionId {
  @junctions.push(Junction { name })
  JunctionId(@junctions.size - 1)
}

pub fn Network.make_source(edit self, junction: JunctionId) {
  @junctions[junction].is_source = true
}

pub fn Network.add_pipe(edit self, take pipe: Pipe) -> PipeId {
  require pipe.valves.is_empty()

  id = PipeId(@pipes.size)
  @junctions[pipe.from].pipes.push(id)
  @junctions[pipe.to].pipes.push(id)
  @pipes.push(pipe)
  id
}

pub fn Network.add_valve(edit self, take valve: Valve) {
  @pipes[valve.pipe].valves.push(ValveId(@valves.size))
  @valves.push(valve)
}

pub fn Network.add_hydrant(edit self, take hydrant: Hydrant) { @hydrants.push(hydrant) }

pub fn Pipe.other_end(self, end: JunctionId) -> JunctionId {
  if end == @from { @to } else { @from }
}

pub fn Network.sources(self) -> List<JunctionId> {
  claim every id: JunctionId {
    result.has(id) == (@junctions.get(Int(id)) is some(junction) and junction.is_source)
  }

  var sources = List<JunctionId>()
  for id: JunctionId, junction in @junctions {
    if junction.is_source { sources.push(id) }
  }

  sources
}

pub fn Network.flushed_at_start(self) -> PipeFlags {
  PipeFlags.filled_by(@pipes, pipe => pipe.starts_flushed)
}

// Each size of pipe, narrowest first.
pub fn Network.diameters(self) -> List<Inches> {
  Set.of(@pipes.map(pipe => pipe.diameter)).keys().sorted()
}

// A junction that no pipes join to a source gets the greatest depth.
pub fn Network.depths(self) -> Depths {
  var depths = Depths.filled(@junctions, @junctions.size), waiting = Deque<JunctionId>()
  for source in @sources() {
    depths[source] = 0
    waiting.push_back(source)
  }

  while waiting.pop_front() is some(junction) {
    for pipe in junction.pipes {
      next = @pipes[pipe].other_end(junction)
      if depths[junction] + 1 < depths[next] {
        depths[next] = depths[junction] + 1
        waiting.push_back(next)
      }
    }
  }

  depths
}
