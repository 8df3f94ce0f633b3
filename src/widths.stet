// How wide the water's way to a hydrant has to be, for its flow to arrive.
//
// The tables have no pressures, so a route is taken to be as good as its narrowest pipe.
import ./hydraulics { Hundredths }
import ./network { JunctionFlags, JunctionId, Network, PipeId }
import ./plan { Flush, Step }
import ./rules
import ./supply
import ./valves { Setting }

// The least that two widths can differ by.
const smallest_step: Hundredths = 0.01

// The width of each junction's widest open route before any valve is turned, which is how a
// hydrant's flow was measured. It's none for a source, and for a junction that has no water then.
pub type UsualWidths = SideTable<JunctionId, Hundredths?>

// No width in the table is less than the junction's widest route at the start.
pub spec fn are_usual(network: Network, widths: UsualWidths) -> Bool {
  widths.items.size == network.junctions.size and every id: JunctionId, _ in network.junctions {
    if widths[id] is some(width) { rules.began_no_wider(network, id, width.units) }
  }
}

pub fn usual(network: Network) -> UsualWidths {
  claim are_usual(network, result)

  start = valves.starting_setting(network)
  prove rules.lists_positions(network, [], start)
  has_water = reached_through(network, start, 0)
  var widths = UsualWidths.filled(network.junctions, none)
  for diameter in network.diameters() {
    invariant are_usual(network, widths)

    has_wider = reached_through(network, start, diameter + smallest_step)
    for id: JunctionId, _ in network.junctions {
      if has_water[id] and not has_wider[id] and widths[id] is none { widths[id] = diameter }
    }
  }

  widths
}

// How wide some open route to the stretch's end has to be: more than half as wide as its widest
// pipe, or else as wide as usual.
pub fn needed(network: Network, usual_width: Hundredths?, stretch: [PipeId]) -> Hundredths {
  claim result == usual_width or rules.is_over_half(network, result.units, stretch)

  widest = stretch.map(pipe => pipe.diameter).max() else panic("a stretch has a pipe")
  over_half = Hundredths.units(widest.units / 2) + smallest_step
  if usual_width is some(width) { min(over_half, width) } else { over_half }
}

// Widths that lift the rule. `needed` never asks for more than a junction's usual width, so where
// that's 0, any open route is wide enough.
pub fn allowing_any_route(network: Network) -> UsualWidths {
  UsualWidths.filled(network.junctions, Hundredths.units(0))
}

pub fn is_wide_enough(
  network: Network,
  usual_widths: UsualWidths,
  setting: Setting,
  flush: Flush,
) -> Bool {
  claim every steps: List<Step> {
    if result
        and are_usual(network, usual_widths)
        and rules.lists_positions(network, steps, setting) {
      rules.has_wide_route(network, steps, flush)
    }
  }

  outlet = flush.hydrant.at
  width = needed(network, usual_widths[outlet], flush.stretch.pipes)
  reached_through(network, setting, width)[outlet]
}

// The junctions that water reaches through open pipes that are at least this wide.
fn reached_through(network: Network, setting: Setting, width: Hundredths) -> JunctionFlags {
  claim result.items.size == network.junctions.size
  claim every steps: List<Step> {
    if rules.lists_positions(network, steps, setting) {
      every id: JunctionId, _ in network.junctions {
        result[id] == rules.has_route_as_wide(network, steps, id, width.units)
      }
    }
  }

  var can_pass = valves.open_pipes(network, setting)
  for id: PipeId, pipe in network.pipes {
    if pipe.diameter < width { can_pass[id] = false }
  }

  supply.reached(network, can_pass)
}
