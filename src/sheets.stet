// Divides the cards into working days, and works out the figures on each day's sheet. It goes by
// the cards alone, and takes nothing on trust from the planner.
import ./cards { Card }
import ./network { Network, PipeFlags, PipeId }
import ./valves
import ./workday { Load, Workday }

// A day's cards are `deck[first..end]`. `notify` lists the pipes whose customers they affect.
pub data Sheet { first: Size, end: Size, load: Load, notify: List<PipeId> }

// No day that began with this card could end within its limits, with every valve as it started.
pub data NoRest { card: Size }

// Each day runs to the last card that fits and leaves every valve as it started.
pub fn for_deck(network: Network, day: Workday, deck: [Card]) -> List<Sheet> {
  may_stop = stopping_places(network, deck)
  var sheets = List<Sheet>(), first: Size = 0
  while first < deck.size {
    (end, load) = longest_day(day, deck, may_stop, first) else fail NoRest { card: first }
    sheets.push(Sheet { first, end, load, notify: pipes_to_notify(network, deck[first..end]) })
    first = end
  }

  sheets
}

// For each card, whether every valve is as it started once it's done.
fn stopping_places(network: Network, deck: [Card]) -> List<Bool> {
  start = valves.starting_setting(network)
  var setting = copy start, may_stop = List<Bool>()
  for card in deck {
    for turn in card.turns_before + card.turns_after { setting[turn.valve] = turn.to }
    may_stop.push(setting.items == start.items)
  }

  may_stop
}

fn longest_day(day: Workday, deck: [Card], may_stop: [Bool], first: Size) -> (Size, Load)? {
  var longest: (Size, Load)? = none, load = Load {}
  for index in first..deck.size {
    card = deck[index]
    turns = card.turns_before.size + card.turns_after.size
    load = load.plus(day.card_load(Load { minutes: card.minutes, gallons: card.gallons }, turns))
    if not day.allows(load) { break }
    if may_stop[index] { longest = (index + 1, load) }
  }

  longest
}

fn pipes_to_notify(network: Network, deck: [Card]) -> List<PipeId> {
  var is_affected = PipeFlags.filled(network.pipes, false), pipes = List<PipeId>()
  for card in deck {
    for pipe in card.flush.stretch.pipes + card.affected.pipes_beyond { is_affected[pipe] = true }
  }

  for id: PipeId, pipe in network.pipes {
    if is_affected[id] and pipe.customers > 0 { pipes.push(id) }
  }

  pipes
}
