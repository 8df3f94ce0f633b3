// Follows the days of plans for random networks, and compares them with the model.
import ./cards { Card }
import ./district { Targets }
import ./generators { random_network, random_top_speed, random_workday }
import ./hydraulics { FeetPerSecond }
import ./model { closed_at_start, pipe_ids, routes_into, routes_to }
import ./network { Network, PipeId, ValveId }
import ./planning { cards_for }
import ./sheets
import ./valves { Turn }
import ./workday { Workday }

// A card, with the valves that are closed and the pipes that are clean as its flush begins.
type Visit { card: Card, closed: Set<ValveId>, clean: Set<PipeId> }

fn apply(edit closed: Set<ValveId>, turns: [Turn]) {
  for turn in turns {
    if turn.to == :closed { _ = closed.add(turn.valve) } else { _ = closed.swap_remove(turn.valve) }
  }
}

fn Visit.is_served_by(self, town: Network, routes: [List<PipeId>]) -> Bool {
  stretch = @card.flush.stretch.pipes
  model.is_wide_enough(town, routes, @card.flush.hydrant.at, stretch)
    and model.is_single_path(routes, stretch, pipe => @clean.has(pipe))
}

// Whether the flush would break a rule if this valve were where it started.
fn Visit.needs(self, town: Network, valve: ValveId) -> Bool {
  var closed = copy @closed
  apply(edit closed, [Turn { valve, to: valve.start }])
  cuts_off = pipe_ids(town).any(pipe => {
    routes_into(town, closed, pipe).is_empty()
      and routes_into(town, closed_at_start(town), pipe).size > 0
  })

  routes = routes_to(town, closed.map(each => each.pipe), @card.flush.hydrant.at)
  cuts_off or not @is_served_by(town, routes)
}

// The least work that the flush would add to a day whose latest flush had those valves closed.
fn Visit.least_work(self, town: Network, day: Workday, closed: Set<ValveId>) -> Int {
  moved = model.all_trials(town)
      .filter(
        trial => trial.hydrant.at == @card.flush.hydrant.at and @is_served_by(town, trial.routes)
      )
      .map(trial => trial.valves_to_move(town, closed))
      .min()
    else panic("the card's own setting works")
  day.card_time + @card.minutes + 2 * moved * day.valve_time
}

// Returns whether some setting of the valves would have let a day take the next one's first flush.
fn follow_days(town: Network, day: Workday, top_speed: FeetPerSecond?) -> Bool {
  deck = cards_for(town, Targets { top_speed, stretch_length: 1000, day })
  var closed = closed_at_start(town), done = 0, has_room = false
  var clean = Set.of(pipe_ids(town).filter(pipe => town.pipes[pipe].starts_flushed))
  var evening: (Set<ValveId>, Int, Int)? = none
  for sheet in sheets.for_deck(town, day, deck) {
    expect sheet.first == done
    done = sheet.end

    var visits = List<Visit>(), turns = List<Turn>()
    for card in deck[sheet.first..sheet.end] {
      apply(edit closed, card.turns_before)
      visits.push(Visit { card, closed, clean })
      clean.extend(card.flush.stretch.pipes)
      apply(edit closed, card.turns_after)
      turns += card.turns_before + card.turns_after
    }

    work = visits.sum(visit => day.card_time + visit.card.minutes) + turns.size * day.valve_time
    water = visits.sum(visit => visit.card.gallons)
    expect closed == closed_at_start(town)
    expect (sheet.load.minutes, sheet.load.gallons) == (work, water)
    expect model.is_within(day, work, water)
    expect turns.all(turn => visits.any(visit => visit.needs(town, turn.valve)))

    if evening is some((last_closed, last_work, last_water)) {
      morning = visits[0].card
      moved =
        morning.turns_before.count(turn => last_closed.has(turn.valve) != (turn.to == :closed))
      as_printed = day.card_time + morning.minutes + 2 * moved * day.valve_time
      expect not model.is_within(day, last_work + as_printed, last_water + morning.gallons)

      added = visits[0].least_work(town, day, last_closed)
      has_room = has_room or model.is_within(day, last_work + added, last_water + morning.gallons)
    }

    evening = (visits[visits.size - 1].closed, work, water)
  }

  expect done == deck.size
  has_room
}

test "each day is full but within its limits, and turns and restores just the valves it needs" (
  seed: Int,
) {
  top_speed: FeetPerSecond? = each(none, random_top_speed(seed, 5))
  _ = follow_days(random_network(seed, each(false, true)), random_workday(seed), top_speed)
}

// The planner's search is limited, so this isn't promised for every network.
test "no setting of the valves would let a day take the next flush" {
  set_time_limit(120s)
  has_narrow_pipes = each(false, true)
  has_top_speed = each(false, true)
  var unfilled = List<Int>()
  for seed in 0..3_000 {
    top_speed = if has_top_speed { random_top_speed(seed, 5) } else { none }
    if follow_days(random_network(seed, has_narrow_pipes), random_workday(seed), top_speed) {
      unfilled.push(seed)
    }
  }

  expect unfilled == []
}
