// Looks for a way to do one flush in a day of its own, with every valve put back afterward.
import ./cards
import ./isolation
import ./network { HydrantId, PipeFlags }
import ./plan { Flush }
import ./stretches { District }
import ./tidying { Stage }
import ./valves
import ./workday { Load, Workday }

// With `needs_other_hydrant`, the stretch would fit if its hydrant had some other flow.
pub type Fit = fits(Stage) | needs_other_hydrant | hopeless

pub fn fit(district: District, day: Workday, is_clean: PipeFlags, flush: Flush) -> Fit {
  network = district.network
  least = least_load(district, flush)
  if not day.allows_alone(least, 0) { return :hopeless }

  start = valves.starting_setting(network)
  width = district.width_needed(flush)
  isolated = isolation.isolate(network, district.segments, start, is_clean, flush.stretch, width)
    else return :hopeless
  setting = tidying.trimmed(district, is_clean, Stage { flush, setting: isolated }, start)
  turned = valves.count_moved(network, start, setting)
  if not day.allows_alone(least, turned) { return :hopeless }

  // Time is rounded up to a minute, so a weaker hydrant can use less water.
  for hydrant in hydrants_for(district, flush) {
    stage = Stage { flush: Flush { ..flush, hydrant }, setting }
    load = cards.flushing_load(network, district.targets.turnovers, stage.flush)
    if day.allows_alone(load, turned) { return :fits(stage) }
  }

  :needs_other_hydrant
}

// No hydrant could flush the stretch, or a longer one, in less time or with less water.
fn least_load(district: District, flush: Flush) -> Load {
  gallons = cards.volume(district.network, flush.stretch.pipes) * district.targets.turnovers
  Load { minutes: gallons.ceil_div(district.best_flow), gallons }
}

// The hydrants at the stretch's end that could scour it, strongest first.
fn hydrants_for(district: District, flush: Flush) -> List<HydrantId> {
  outlet = district.network.hydrants[flush.hydrant].at
  var hydrants = List<HydrantId>()
  for id: HydrantId, hydrant in district.network.hydrants {
    if hydrant.at == outlet and district.scours(hydrant.flow, flush.stretch.pipes) {
      hydrants.push(id)
    }
  }

  hydrants.sorted_by(hydrant => -district.network.hydrants[hydrant].flow)
}
