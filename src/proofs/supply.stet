// Why the search from the sources finds just the junctions that have a route.
part of supply

spec fn is_in(junctions: JunctionFlags, id: JunctionId) -> Bool {
  junctions.items.get(Int(id)) == true
}

// A route to the junction that keeps to those already reached. So one more step, to a junction that
// hasn't been, can't repeat one.
spec fn traces(
  route: Route,
  network: Network,
  can_pass: PipeFlags,
  is_reached: JunctionFlags,
  end: JunctionId,
) -> Bool {
  route.leads_to(network, end)
    and route.pipes.all(pipe => is_marked(can_pass, pipe))
    and route.junctions.all(junction => is_in(is_reached, junction))
}

spec fn is_traced(
  network: Network,
  can_pass: PipeFlags,
  is_reached: JunctionFlags,
  end: JunctionId,
) -> Bool {
  any route: Route { traces(route, network, can_pass, is_reached, end) }
}

spec fn all_traced(network: Network, can_pass: PipeFlags, is_reached: JunctionFlags) -> Bool {
  opaque
  every id: JunctionId {
    if is_in(is_reached, id) { is_traced(network, can_pass, is_reached, id) }
  }
}

// The search has been along each of these pipes from the junction, if water can.
spec fn spreads(
  network: Network,
  can_pass: PipeFlags,
  is_reached: JunctionFlags,
  junction: JunctionId,
  pipes: [PipeId],
) -> Bool {
  every id in pipes {
    if is_marked(can_pass, id) and network.pipes.get(Int(id)) is some(pipe) {
      is_in(is_reached, if junction == pipe.from { pipe.to } else { pipe.from })
    }
  }
}

proof fn sources_are_traced(network: Network, can_pass: PipeFlags, is_reached: JunctionFlags) {
  require is_reached.items.size == network.junctions.size
  require every index, junction in network.junctions {
    is_reached.items[index] == junction.is_source
  }

  claim all_traced(network, can_pass, is_reached)

  prove every id: JunctionId {
    if is_in(is_reached, id) { is_traced(network, can_pass, is_reached, id) }
  } by {
    prove traces(Route { junctions: [id], pipes: [] }, network, can_pass, is_reached, id)
  }
}

proof fn next_is_traced(
  network: Network,
  can_pass: PipeFlags,
  before: JunctionFlags,
  after: JunctionFlags,
  junction: JunctionId,
  pipe: PipeId,
  next: JunctionId,
) {
  require all_traced(network, can_pass, before), is_in(before, junction), not is_in(before, next)
  require joins(network, pipe, junction, next), is_marked(can_pass, pipe)
  require every id: JunctionId { is_in(after, id) == (is_in(before, id) or id == next) }
  claim all_traced(network, can_pass, after)

  prove every route: Route {
    if traces(route, network, can_pass, before, junction) {
      is_traced(network, can_pass, after, next)
    }
  } by {
    // With no junction twice, the route is short enough to take one more.
    pigeonhole_in_range(route.junctions, id => Int(id), 0, 1 << 32)
    longer = Route { junctions: route.junctions + [next], pipes: route.pipes + [pipe] }
    prove longer.leads_to(network, next)
  }
}

proof fn finds_every_route(network: Network, can_pass: PipeFlags, is_reached: JunctionFlags) {
  require is_reached.items.size == network.junctions.size, all_traced(network, can_pass, is_reached)
  require every id: JunctionId, each in network.junctions {
    (is_reached[id] or not each.is_source)
      and if is_reached[id] { spreads(network, can_pass, is_reached, id, each.pipes) }
  }

  claim every id: JunctionId { is_in(is_reached, id) == has_route(network, can_pass, id) }

  prove every id: JunctionId, route: Route {
    if route.leads_to(network, id) and route.pipes.all(pipe => is_marked(can_pass, pipe)) {
      is_in(is_reached, id)
    }
  } by {
    prove every i in 0..route.pipes.size {
      if is_in(is_reached, route.junctions[i]) { is_in(is_reached, route.junctions[i + 1]) }
    }
  }
}
