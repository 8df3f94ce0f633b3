// Looks for a way to do one flush in a day of its own, with every valve put back afterward.
import ./cards
import ./cuts
import ./district { District }
import ./feeds
import ./flow { Route }
import ./isolation
import ./network { HydrantId, PipeFlags }
import ./plan { Flush, Stage }
import ./tidying
import ./valves { Setting }
import ./workday { Load, Workday }

// Stretches that begin alike need much the same valves, which are slow to work out. So a start is
// given up once this many of its stretches have needed too many.
const misfits_per_start = 6

// With `needs_other_hydrant`, the stretch might fit if it ended at a hydrant with some other flow.
pub type Fit = fits(Stage) | needs_other_hydrant | hopeless | no_feed

// The stretches whose valves take too long while the same pipes are clean. A start that's stuck is
// tried in several ways, which come upon many of the same ones.
pub type Misfits { known: Map<Route, Fit> = Map(), met_this_try: Set<Route> = Set() }

pub fn Misfits.new() -> Misfits { Misfits {} }
pub fn Misfits.begin_try(edit self) { @met_this_try.clear() }
pub fn Misfits.are_enough(self) -> Bool { @met_this_try.size >= misfits_per_start }

pub fn fit(
  district: District,
  day: Workday,
  is_clean: PipeFlags,
  flush: Flush,
  edit misfits: Misfits,
) -> Fit {
  if misfits.known.get(flush.stretch) is some(known) {
    _ = misfits.met_this_try.add(flush.stretch)
    return known
  }

  // The flush may not fit even if no valve is turned.
  network = district.network
  start = valves.starting_setting(network)
  at_best = fit_stage(district, day, Stage { flush, setting: start })
  if at_best is not :fits(_) { return at_best }

  route = route_for(district, start, is_clean, flush) else return :no_feed
  fewest = cuts.fewest_closers(network, valves.open_pipes(network, start), is_clean, route)
  found: Fit = if day.allows_alone(least_load(district, flush), fewest) {
    setting = setting_along(district, start, is_clean, flush, route)
    fit_stage(district, day, Stage { flush, setting })
  } else {
    :hopeless
  }

  if found is not :fits(_) {
    misfits.known[flush.stretch] = found
    _ = misfits.met_this_try.add(flush.stretch)
  }

  found
}

// A setting for the flush that turns few valves beyond those that `base` has turned, and needs
// each.
pub fn setting_from(
  district: District,
  base: Setting,
  is_clean: PipeFlags,
  flush: Flush,
) -> Setting? {
  setting_along(district, base, is_clean, flush, try route_for(district, base, is_clean, flush))
}

fn route_for(district: District, base: Setting, is_clean: PipeFlags, flush: Flush) -> Route? {
  feeds.for_flush(district, is_clean, flush).cheapest(base, heads_for_sources: true)
}

fn setting_along(
  district: District,
  base: Setting,
  is_clean: PipeFlags,
  flush: Flush,
  route: Route,
) -> Setting {
  network = district.network
  segments = district.segments
  closers = isolation.closers_for(network, segments, base, is_clean, flush.stretch, route)
  fewer = cuts.shrunk(network, segments, valves.open_pipes(network, base), route, closers)
  setting = isolation.setting_for(network, base, route, fewer)
  tidying.trimmed(district, is_clean, Stage { flush, setting }, base)
}

// Fits the stage in a day with its valves as they are, at any hydrant where its stretch ends.
pub fn fit_stage(district: District, day: Workday, stage: Stage) -> Fit {
  network = district.network
  turned = valves.count_moved(network, valves.starting_setting(network), stage.setting)
  if not day.allows_alone(least_load(district, stage.flush), turned) { return :hopeless }

  // Time is rounded up to a minute, so a weaker hydrant can use less water.
  for hydrant in hydrants_for(district, stage.flush) {
    flush = district.flush_at(hydrant, stage.flush.stretch)
    load = cards.flushing_load(network, district.targets.turnovers, flush)
    if day.allows_alone(load, turned) { return :fits(Stage { ..stage, flush }) }
  }

  :needs_other_hydrant
}

// No hydrant could flush the stretch, or a longer one, in less time or with less water.
fn least_load(district: District, flush: Flush) -> Load {
  gallons = cards.volume(district.network, flush.stretch.pipes) * district.targets.turnovers
  best_flow = district.throttled(district.best_flow, flush.stretch.pipes)
  Load { minutes: gallons.ceil_div(best_flow), gallons }
}

// The hydrants at the stretch's end that could scour it, strongest first. Any throttling leaves
// enough for that, or the flush wouldn't have been tried.
fn hydrants_for(district: District, flush: Flush) -> List<HydrantId> {
  outlet = district.network.hydrants[flush.hydrant].at
  district.hydrants_at[outlet].filter(
    hydrant => district.scours(district.network.hydrants[hydrant].flow, flush.stretch.pipes)
  )
}
