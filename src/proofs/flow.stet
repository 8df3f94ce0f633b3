// Why a survey that fits each open pipe says something about every route.
part of flow

spec fn Survey.anchor_of(self, junction: JunctionId) -> JunctionId? {
  @anchors.items.get(Int(junction)) else none
}

spec fn Survey.progress_of(self, junction: JunctionId) -> Int {
  @progress.items.get(Int(junction)) else 0
}

spec fn Survey.flows_at(self, junction: JunctionId) -> Bool { @anchor_of(junction) == junction }

// Going from a to b along this pipe is the next step of the stretch.
spec fn Survey.advances(
  self,
  stretch: [PipeId],
  pipe: PipeId,
  a: JunctionId,
  b: JunctionId,
) -> Bool {
  stretch.get(@progress_of(a)) == pipe and @progress_of(b) == @progress_of(a) + 1
}

spec fn Survey.fits_pipe(
  self,
  is_clean: PipeFlags,
  stretch: [PipeId],
  pipe: PipeId,
  a: JunctionId,
  b: JunctionId,
) -> Bool {
  is_feed = @progress_of(a) == 0 and @progress_of(b) == 0 and is_marked(is_clean, pipe)
  is_stretch = @advances(stretch, pipe, a, b) or @advances(stretch, pipe, b, a)
  @anchor_of(a) == @anchor_of(b) or (@flows_at(a) and @flows_at(b) and (is_feed or is_stretch))
}

spec fn Survey.fits_source(self, source: JunctionId) -> Bool {
  @anchor_of(source) is none or (@flows_at(source) and @progress_of(source) == 0)
}

spec fn Survey.fits(
  self,
  network: Network,
  is_open: PipeFlags,
  is_clean: PipeFlags,
  stretch: [PipeId],
  outlet: JunctionId,
) -> Bool {
  @flows_at(outlet)
    and @progress_of(outlet) == stretch.size
    and (every id: JunctionId, junction in network.junctions {
      if junction.is_source { @fits_source(id) }
    })
    and (every id: PipeId, pipe in network.pipes {
      if is_marked(is_open, id) { @fits_pipe(is_clean, stretch, id, pipe.from, pipe.to) }
    })
}

spec fn Survey.fits_route(self, is_clean: PipeFlags, stretch: [PipeId], route: Route) -> Bool {
  route.junctions.size == route.pipes.size + 1
    and (every i in 0..route.pipes.size {
      @fits_pipe(is_clean, stretch, route.pipes[i], route.junctions[i], route.junctions[i + 1])
    })
}

proof fn routes_follow_the_survey(
  survey: Survey,
  network: Network,
  is_open: PipeFlags,
  is_clean: PipeFlags,
  stretch: [PipeId],
  outlet: JunctionId,
  route: Route,
) {
  require survey.fits(network, is_open, is_clean, stretch, outlet)
  require route.leads_to(network, outlet), route.pipes.all(pipe => is_marked(is_open, pipe))
  claim is_clean_then(route.pipes, is_clean, stretch)

  prove every i in 0..route.junctions.size { survey.flows_at(route.junctions[i]) } by {
    stays_in_the_flow(survey, network, is_clean, stretch, outlet, route, i)
  }

  follows_the_stretch(survey, network, is_clean, stretch, outlet, route, route.pipes.size)
}

// A part that stands still can only be entered and left by its anchor, and a route can't pass that
// twice.
proof fn stays_in_the_flow(
  survey: Survey,
  network: Network,
  is_clean: PipeFlags,
  stretch: [PipeId],
  outlet: JunctionId,
  route: Route,
  at: Int,
) {
  require route.leads_to(network, outlet), survey.fits_route(is_clean, stretch, route)
  require survey.fits_source(route.junctions[0]), survey.flows_at(outlet)
  require 0 <= at < route.junctions.size
  claim survey.flows_at(route.junctions[at])
  decreases at

  if at > 0 {
    stays_in_the_flow(survey, network, is_clean, stretch, outlet, route, at - 1)
  }

  if not survey.flows_at(route.junctions[at]) {
    // The route has just left the anchor, or has none, so it can never come back to the flow.
    prove survey.anchor_of(route.junctions[at]) == route.junctions.get(at - 1)
    is_trapped(survey, is_clean, stretch, route, at, route.pipes.size)
  }
}

// A route keeps its anchor for as long as it doesn't come to it.
proof fn is_trapped(
  survey: Survey,
  is_clean: PipeFlags,
  stretch: [PipeId],
  route: Route,
  from: Int,
  to: Int,
) {
  require survey.fits_route(is_clean, stretch, route), 0 <= from <= to < route.junctions.size
  require every i in from..route.junctions.size {
    survey.anchor_of(route.junctions[from]) != route.junctions[i]
  }

  claim survey.anchor_of(route.junctions[to]) == survey.anchor_of(route.junctions[from])
  decreases to

  if to > from { is_trapped(survey, is_clean, stretch, route, from, to - 1) }
}

// Once a route is on the stretch it can only go forward, since going back would repeat a junction.
proof fn follows_the_stretch(
  survey: Survey,
  network: Network,
  is_clean: PipeFlags,
  stretch: [PipeId],
  outlet: JunctionId,
  route: Route,
  at: Int,
) {
  require route.leads_to(network, outlet), survey.fits_route(is_clean, stretch, route)
  require every i in 0..route.junctions.size { survey.flows_at(route.junctions[i]) }
  require survey.progress_of(route.junctions[0]) == 0, 0 <= at < route.junctions.size
  claim 0 <= survey.progress_of(route.junctions[at]) <= stretch.size
  claim is_clean_then(
    route.pipes[..at],
    is_clean,
    stretch[..survey.progress_of(route.junctions[at])],
  )
  decreases at

  if at > 0 {
    follows_the_stretch(survey, network, is_clean, stretch, outlet, route, at - 1)
  }
}
