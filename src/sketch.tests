// Builds small networks for tests, from lists of words. S is the source, and T is a second one.
// - A pipe is `A-B`: 1,000 feet of 6-inch pipe with 10 customers. `A-B/12` is 12 inches wide, and
//   `A-B*` starts flushed.
// - A valve is `A-B@A`, which is open and works unless `:closed` or `:broken` follows.
// - A hydrant is `B`, which gives 500 gallons a minute, or `B=300`.
import ./flow { Route }
import ./input
import ./network { HydrantId, JunctionId, Network, PipeId, ValveId }

pub fn sketch(pipes: Str, valves: Str = "", hydrants: Str = "") -> Network {
  var tables = input.Tables {
    pipes: "pipe,from,to,length_ft,diameter_in,customers,flushed\n",
    valves: "valve,pipe,at,position,broken\n",
    hydrants: "hydrant,at,flow_gpm\n",
  }

  for word in pipes.words() {
    (name, diameter) = word.trim_suffix("*").cut('/')
    ends = name.replace("-", ",")
    tables.pipes += "{name},{ends},1000,{diameter else "6"},10,{word.ends_with("*")}\n"
  }

  for word in valves.words() {
    (name, _) = word.cut(':')
    position = if word.contains(":closed") { "closed" } else { "open" }
    tables.valves += "{name},{name.replace("@", ",")},{position},{word.contains(":broken")}\n"
  }

  for word in hydrants.words() {
    (name, flow) = word.cut('=')
    tables.hydrants += "{name},{name},{flow else "500"}\n"
  }

  sources: List<Text> = if pipes.contains("T") { ["S", "T"] } else { ["S"] }
  input.parse(tables, sources) catch e { panic("a bad sketch: {e.message}") }
}

pub fn junction(network: Network, name: Str) -> JunctionId {
  JunctionId(network.junctions.find_where(each => each.name == name) else panic("no {name}"))
}

pub fn pipe(network: Network, name: Str) -> PipeId {
  PipeId(network.pipes.find_where(each => each.name == name) else panic("no {name}"))
}

pub fn valve(network: Network, name: Str) -> ValveId {
  ValveId(network.valves.find_where(each => each.name == name) else panic("no {name}"))
}

pub fn hydrant(network: Network, name: Str) -> HydrantId {
  HydrantId(network.hydrants.find_where(each => each.name == name) else panic("no {name}"))
}

pub fn pipe_names(network: Network, pipes: [PipeId]) -> Text {
  pipes.map(id => network.pipes[id].name).join(" ")
}

// The route through the named junctions, such as "S A B".
pub fn route(network: Network, names: Str) -> Route {
  junctions = names.words().map(name => junction(network, name))
  var pipes = List<PipeId>()
  for index in 1..junctions.size {
    (a, b) = (junctions[index - 1], junctions[index])
    link = network.junctions[a].pipes.first_where(id => network.pipes[id].other_end(a) == b)
    pipes.push(link else panic("a gap in {names}"))
  }

  Route { junctions, pipes }
}
