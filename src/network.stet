// A district's pipes, valves and hydrants. Nothing here changes while a plan is made.
import ./hydraulics { Feet, Gpm, Inches }

pub type JunctionId = index of Network.junctions
pub type PipeId = index of Network.pipes
pub type ValveId = index of Network.valves
pub type HydrantId = index of Network.hydrants

pub type JunctionFlags = SideTable<JunctionId, Bool>
pub type PipeFlags = SideTable<PipeId, Bool>

pub type Customers = Int where 0 <= it <= 1_000_000
pub type Position = open | closed

// A place where pipes end. A source is a junction where clean water comes in.
pub data Junction { name: Text, is_source: Bool = false, pipes: List<PipeId> = [] }

// Water can run either way, so the order of the ends means nothing.
pub data Pipe {
  name: Text,
  from: JunctionId,
  to: JunctionId,
  length: Feet,
  diameter: Inches,
  customers: Customers,
  starts_flushed: Bool,
  valves: List<ValveId> = [],
}

// A valve sits at one end of its pipe, between the junction and the pipe's customers.
pub data Valve { name: Text, pipe: PipeId, at: JunctionId, start: Position, is_broken: Bool }

pub data Hydrant { name: Text, at: JunctionId, flow: Gpm }

pub data Network {
  junctions: List<Junction> = [],
  pipes: List<Pipe> = [],
  valves: List<Valve> = [],
  hydrants: List<Hydrant> = [],
}

pub fn Pipe.other_end(self, end: JunctionId) -> JunctionId {
  if end == @from { @to } else { @from }
}

pub fn Network.sources(self) -> List<JunctionId> {
  var sources = List<JunctionId>()
  for id: JunctionId, junction in @junctions {
    if junction.is_source { sources.push(id) }
  }

  sources
}

pub fn Network.flushed_at_start(self) -> PipeFlags {
  PipeFlags.filled_by(@pipes, pipe => pipe.starts_flushed)
}
