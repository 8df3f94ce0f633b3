// The rules of a plan, in terms of the crew's steps alone. None of this runs. It's what
// `plan.verify` is proved to enforce, and what `report.render` requires of the cards.
import ./cards { Card }
import ./flow { Route, is_marked }
import ./hydraulics { FeetPerSecond, keeps_under, reaches_speed }
import ./leftovers { Leftover }
import ./network { JunctionId, Network, PipeFlags, PipeId, Position, ValveId }
import ./plan { Flush, Step }
import ./sheets { Sheet }
import ./valves { Setting }
import ./workday { Workday }

// Rules 1 to 6, 8 and 11 of NOTES.md, apart from what rule 5 says of days.
pub spec fn are_kept(
  network: Network,
  speed: FeetPerSecond,
  top_speed: FeetPerSecond?,
  steps: [Step],
) -> Bool {
  opaque
  flushes_by_single_clean_paths(network, steps)
    and flushes_fast_enough(network, speed, steps)
    and throttles_right(network, top_speed, steps)
    and spares_broken_valves(network, steps)
    and restores_valves(network, steps)
    and never_shuts_water_off(network, steps)
    and flushes_by_wide_routes(network, steps)
}

// Rule 7. A pipe is listed as left, once, unless it started flushed or is in a stretch.
pub spec fn accounts_for_every_pipe(network: Network, steps: [Step], left: [Leftover]) -> Bool {
  every id: PipeId, _ in network.pipes {
    left.count(leftover => leftover.pipe == id)
      == if is_clean_after(network, steps, id) { 0 } else { 1 }
  }
}

// Rule 10, and rule 5 for each day. The days follow one another, and every card is in one.
pub spec fn are_working_days(network: Network, day: Workday, deck: [Card], days: [Sheet]) -> Bool {
  follow_on(days, deck.size) and every sheet in days {
    adds_up_within_limits(day, deck, sheet)
      and restores_valves(network, cards.steps_on(deck[..sheet.end]))
  }
}

pub spec fn follow_on(days: [Sheet], card_count: Int) -> Bool {
  card_count == (days.last()?.end else 0) and every i, sheet in days {
    sheet.first == if i == 0 { 0 } else { days[i - 1].end }
  }
}

pub spec fn adds_up_within_limits(day: Workday, deck: [Card], sheet: Sheet) -> Bool {
  sheet.first < sheet.end <= deck.size
    and sheet.load.minutes == work_on(day, deck[sheet.first..sheet.end]) <= day.minutes
    and sheet.load.gallons == deck[sheet.first..sheet.end].sum(card => card.gallons)
    and if day.gallons is some(limit) { sheet.load.gallons <= limit }
}

pub spec fn work_on(day: Workday, deck: [Card]) -> Int {
  deck.sum(card => {
    day.card_time + card.minutes + day.valve_time * (card.turns_before.size + card.turns_after.size)
  })
}

// Where a valve stands after these steps.
pub spec fn position_after(steps: [Step], valve: ValveId, start: Position) -> Position {
  last = steps.last() else return start
  if last is :turn(turn) and turn.valve == valve { return turn.to }
  position_after(steps[..steps.size - 1], valve, start)
}

pub spec fn is_flushed_by(steps: [Step], pipe: PipeId) -> Bool {
  any step in steps { step is :flush(flush) and flush.stretch.pipes.has(pipe) }
}

pub spec fn lists_positions(network: Network, steps: [Step], setting: Setting) -> Bool {
  setting.items.size == network.valves.size and every id: ValveId, valve in network.valves {
    setting[id] == position_after(steps, id, valve.start)
  }
}

// A pipe counts as clean if it started so or was in a stretch, and not otherwise.
pub spec fn lists_clean_pipes(network: Network, steps: [Step], is_clean: PipeFlags) -> Bool {
  is_clean.items.size == network.pipes.size and every id: PipeId, pipe in network.pipes {
    is_clean[id] == (pipe.starts_flushed or is_flushed_by(steps, id))
  }
}

pub spec fn spares_broken_valves(network: Network, steps: [Step]) -> Bool {
  every step in steps {
    if step is :turn(turn) {
      network.valves.get(Int(turn.valve)) is some(valve) and not valve.is_broken
    }
  }
}

pub spec fn restores_valves(network: Network, steps: [Step]) -> Bool {
  every id: ValveId, valve in network.valves {
    position_after(steps, id, valve.start) == valve.start
  }
}

pub spec fn is_fast_enough(network: Network, speed: FeetPerSecond, flush: Flush) -> Bool {
  hydrant = network.hydrants.get(Int(flush.hydrant)) else return false
  flush.flow <= hydrant.flow and every id in flush.stretch.pipes {
    network.pipes.get(Int(id)) is some(pipe) and reaches_speed(flush.flow, pipe.diameter, speed)
  }
}

pub spec fn flushes_fast_enough(network: Network, speed: FeetPerSecond, steps: [Step]) -> Bool {
  every step in steps {
    if step is :flush(flush) { is_fast_enough(network, speed, flush) }
  }
}

pub spec fn is_slow_enough(
  network: Network,
  top_speed: FeetPerSecond?,
  stretch: [PipeId],
  flow: Int,
) -> Bool {
  top = top_speed else return true
  every id in stretch {
    network.pipes.get(Int(id)) is some(pipe) and keeps_under(flow, pipe.diameter, top)
  }
}

// The flow keeps to any top speed, and a gallon more wouldn't, unless the hydrant is wide open.
pub spec fn is_throttled_right(network: Network, top_speed: FeetPerSecond?, flush: Flush) -> Bool {
  hydrant = network.hydrants.get(Int(flush.hydrant)) else return false
  is_slow_enough(network, top_speed, flush.stretch.pipes, flush.flow)
    and (flush.flow == hydrant.flow
      or not is_slow_enough(network, top_speed, flush.stretch.pipes, flush.flow + 1))
}

pub spec fn throttles_right(network: Network, top_speed: FeetPerSecond?, steps: [Step]) -> Bool {
  every step in steps {
    if step is :flush(flush) { is_throttled_right(network, top_speed, flush) }
  }
}

pub spec fn is_open_after(network: Network, steps: [Step], pipe: PipeId) -> Bool {
  every id: ValveId, valve in network.valves {
    if valve.pipe == pipe { position_after(steps, id, valve.start) == :open }
  }
}

pub spec fn is_clean_after(network: Network, steps: [Step], id: PipeId) -> Bool {
  network.pipes.get(Int(id)) is some(pipe) and (pipe.starts_flushed or is_flushed_by(steps, id))
}

// After these steps, some open route leads from a source to the junction.
pub spec fn has_water_at(network: Network, steps: [Step], junction: JunctionId) -> Bool {
  any route: Route {
    route.leads_to(network, junction)
      and route.pipes.all(pipe => is_open_after(network, steps, pipe))
  }
}

// After these steps, a pipe's customers have water if it gets to an end that no valve shuts.
pub spec fn has_water(network: Network, steps: [Step], id: PipeId) -> Bool {
  network.pipes.get(Int(id)) is some(pipe)
    and (lets_water_in(network, steps, id, pipe.from) or lets_water_in(network, steps, id, pipe.to))
}

pub spec fn lets_water_in(network: Network, steps: [Step], pipe: PipeId, end: JunctionId) -> Bool {
  has_water_at(network, steps, end) and every id: ValveId, valve in network.valves {
    if valve.pipe == pipe and valve.at == end { position_after(steps, id, valve.start) == :open }
  }
}

pub spec fn lists_supplied_pipes(network: Network, steps: [Step], is_supplied: PipeFlags) -> Bool {
  opaque
  is_supplied.items.size == network.pipes.size
    and every id: PipeId, _ in network.pipes { is_supplied[id] == has_water(network, steps, id) }
}

// Whoever had water before the first step has it after these.
pub spec fn leaves_water_on(network: Network, steps: [Step]) -> Bool {
  opaque
  every pipe: PipeId {
    if has_water(network, [], pipe) { has_water(network, steps, pipe) }
  }
}

pub spec fn never_shuts_water_off(network: Network, steps: [Step]) -> Bool {
  every done in 1..=steps.size { leaves_water_on(network, steps[..done]) }
}

// After these steps, an open route leads from a source to the flush's hydrant, and every such route
// is made of clean pipes and then exactly the stretch.
pub spec fn has_single_clean_path(network: Network, steps: [Step], flush: Flush) -> Bool {
  hydrant = network.hydrants.get(Int(flush.hydrant)) else return false
  has_water_at(network, steps, hydrant.at) and every route: Route {
    if route.leads_to(network, hydrant.at)
        and route.pipes.all(pipe => is_open_after(network, steps, pipe)) {
      feed_size = route.pipes.size - flush.stretch.pipes.size
      feed_size >= 0
        and route.pipes[feed_size..] == flush.stretch.pipes
        and every i in 0..feed_size { is_clean_after(network, steps, route.pipes[i]) }
    }
  }
}

pub spec fn flushes_by_single_clean_paths(network: Network, steps: [Step]) -> Bool {
  every i, step in steps {
    if step is :flush(flush) { has_single_clean_path(network, steps[..i], flush) }
  }
}

// After these steps, some open route from a source to the junction has no pipe narrower than
// `width`, which is in hundredths of an inch.
pub spec fn has_route_as_wide(
  network: Network,
  steps: [Step],
  junction: JunctionId,
  width: Int,
) -> Bool {
  any route: Route {
    route.leads_to(network, junction) and route.pipes.all(id => {
      is_open_after(network, steps, id)
        and network.pipes.get(Int(id)) is some(pipe)
        and pipe.diameter.units >= width
    })
  }
}

pub spec fn is_over_half(network: Network, width: Int, stretch: [PipeId]) -> Bool {
  stretch.all(id => network.pipes.get(Int(id)) is some(pipe) and 2 * width > pipe.diameter.units)
}

// Before any valve was turned, the junction had water, and no open route to it was wider than this.
pub spec fn began_no_wider(network: Network, junction: JunctionId, width: Int) -> Bool {
  has_water_at(network, [], junction) and not has_route_as_wide(network, [], junction, width + 1)
}

// After these steps, an open route to the flush's hydrant is more than half as wide as each pipe of
// the stretch, or else as wide as any that the hydrant began with.
pub spec fn has_wide_route(network: Network, steps: [Step], flush: Flush) -> Bool {
  hydrant = network.hydrants.get(Int(flush.hydrant)) else return false
  any width: Int {
    has_route_as_wide(network, steps, hydrant.at, width)
      and (is_over_half(network, width, flush.stretch.pipes)
        or began_no_wider(network, hydrant.at, width))
  }
}

pub spec fn flushes_by_wide_routes(network: Network, steps: [Step]) -> Bool {
  every i, step in steps {
    if step is :flush(flush) { has_wide_route(network, steps[..i], flush) }
  }
}

// The harm that rule 8 is there to stop. If a hydrant's flow was measured through pipes as wide as
// the one that's being cleaned, it never has to squeeze through a quarter of that area.
pub proof fn never_chokes_a_good_hydrant(
  network: Network,
  steps: [Step],
  flush: Flush,
  id: PipeId,
) {
  require has_wide_route(network, steps, flush), flush.stretch.pipes.has(id)
  claim if network.hydrants.get(Int(flush.hydrant)) is some(hydrant)
      and network.pipes.get(Int(id)) is some(pipe)
      and has_route_as_wide(network, [], hydrant.at, pipe.diameter.units) {
    has_route_as_wide(network, steps, hydrant.at, pipe.diameter.units / 2 + 1)
  }
}

// The harm that rule 5 is there to stop. If there's a fire in the night, water can take every
// route to a hydrant that it could before the flushing began.
pub proof fn leaves_no_main_shut_overnight(
  network: Network,
  day: Workday,
  deck: [Card],
  days: [Sheet],
  sheet: Sheet,
) {
  require are_working_days(network, day, deck, days), days.has(sheet)
  claim every pipe: PipeId {
    if is_open_after(network, [], pipe) {
      is_open_after(network, cards.steps_on(deck[..sheet.end]), pipe)
    }
  }
}

// The harms that rule 11 is there to stop, or could cause. No speed that's shown on a card is over
// the top speed, and the throttle never leaves a wide pipe unscoured to spare a narrow one.
pub proof fn neither_strips_nor_skimps_a_main(
  network: Network,
  speed: FeetPerSecond,
  top: FeetPerSecond,
  steps: [Step],
  flush: Flush,
  id: PipeId,
) {
  require are_kept(network, speed, top, steps),
    steps.has(:flush(flush)),
    flush.stretch.pipes.has(id)
  claim network.pipes.get(Int(id)) is some(pipe)
    and hydraulics.speed(flush.flow, pipe.diameter) <= top
    and reaches_speed(flush.flow, pipe.diameter, speed)
}
