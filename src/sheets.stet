// Divides the cards into working days, and works out the figures on each day's sheet. It goes by
// the cards alone, and takes nothing on trust from the planner.
import ./cards { Card }
import ./network { Network, PipeFlags, PipeId, ValveId }
import ./plan { Step }
import ./rules
import ./valves
import ./workday { Load, Workday }

// A day's cards are `deck[first..end]`. `notify` lists the pipes whose customers they affect.
pub data Sheet { first: Size, end: Size, load: Load, notify: List<PipeId> }

// No day that began with this card could end within its limits, with every valve as it started.
pub data NoRest { card: Size }

// Each day runs to the last card that fits and leaves every valve as it started.
pub fn for_deck(network: Network, day: Workday, deck: [Card]) -> List<Sheet> {
  claim if succeeds { rules.are_working_days(network, day, deck, result) }

  may_stop = stopping_places(network, deck)
  var sheets = List<Sheet>(), first: Size = 0
  while first < deck.size {
    var sheet = longest_day(day, deck, may_stop, first) else fail NoRest { card: first }
    sheet.notify = pipes_to_notify(network, deck[first..sheet.end])
    first = sheet.end
    sheets.push(sheet)
  }

  sheets
}

// For each card, whether every valve is as it started once it's done.
fn stopping_places(network: Network, deck: [Card]) -> List<Bool> {
  claim result.size == deck.size
  claim every end in 1..=deck.size {
    result[end - 1] == rules.restores_valves(network, cards.steps_on(deck[..end]))
  }

  var setting = valves.starting_setting(network), may_stop = List<Bool>()
  for done, card in deck {
    invariant rules.lists_positions(network, cards.steps_on(deck[..done]), setting)
    invariant may_stop.size == done and every end in 1..=done {
      may_stop[end - 1] == rules.restores_valves(network, cards.steps_on(deck[..end]))
    }

    spec steps = cards.steps_on(deck[..done])
    for at, turn in card.turns_before {
      invariant rules.lists_positions(
        network,
        steps + cards.as_steps(card.turns_before[..at]),
        setting,
      )

      setting[turn.valve] = turn.to
    }

    spec flushed = steps + cards.as_steps(card.turns_before) + [Step.flush(card.flush)]
    prove rules.lists_positions(network, flushed, setting)
    for at, turn in card.turns_after {
      invariant rules.lists_positions(
        network,
        flushed + cards.as_steps(card.turns_after[..at]),
        setting,
      )

      setting[turn.valve] = turn.to
    }

    prove cards.steps_on(deck[..done + 1]) == flushed + cards.as_steps(card.turns_after)
    prove rules.lists_positions(network, cards.steps_on(deck[..done + 1]), setting)
    may_stop.push(every id: ValveId, valve in network.valves { setting[id] == valve.start })
  }

  may_stop
}

fn longest_day(day: Workday, deck: [Card], may_stop: [Bool], first: Size) -> Sheet? {
  require may_stop.size == deck.size, first <= deck.size
  claim if result is some(sheet) {
    sheet.first == first
      and rules.adds_up_within_limits(day, deck, sheet)
      and may_stop[sheet.end - 1]
  }

  var longest: Sheet? = none, load = Load {}
  for index in first..deck.size {
    invariant load.minutes == rules.work_on(day, deck[first..index])
    invariant load.gallons == deck[first..index].sum(card => card.gallons)

    card = deck[index]
    turns = card.turns_before.size + card.turns_after.size
    load = load.plus(day.card_load(Load { minutes: card.minutes, gallons: card.gallons }, turns))
    if not day.allows(load) { break }
    if may_stop[index] { longest = Sheet { first, end: index + 1, load, notify: [] } }
  }

  longest
}

fn pipes_to_notify(network: Network, deck: [Card]) -> List<PipeId> {
  var is_affected = PipeFlags.filled(network.pipes, false), pipes = List<PipeId>()
  for card in deck {
    for pipe in card.flush.stretch.pipes + card.affected.pipes_beyond { is_affected[pipe] = true }
  }

  for id: PipeId, pipe in network.pipes {
    if is_affected[id] and pipe.customers > 0 { pipes.push(id) }
  }

  pipes
}
