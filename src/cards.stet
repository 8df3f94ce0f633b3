// Divides a plan into crew cards, and works out the figures on each.
import ./district { Targets }
import ./hydraulics { Turnovers }
import ./network { Network, PipeId, ValveId }
import ./plan { Flush, Plan, Step }
import ./supply
import ./valves { Setting, Turn }
import ./workday { Load }

pub data Card {
  turns_before: List<Turn>,
  flush: Flush,
  turns_after: List<Turn> = [],
  minutes: Int,
  gallons: Int,
  // The least flow that scours the whole stretch.
  flow_needed: Int,
  affected: Affected,
  // The valves that are away from their starting positions once the card is done.
  left_turned: List<ValveId>,
}

// `pipes_beyond` are the other pipes whose water comes through the stretch, `downstream` counts
// their customers, and `branches` are the pipes by which it leaves the stretch for them.
pub data Affected {
  on_stretch: Int,
  pipes_beyond: List<PipeId>,
  downstream: Int,
  branches: List<PipeId>,
}

pub spec fn as_steps(turns: [Turn]) -> [Step] { turns.map(turn => Step.turn(turn)) }

// What a crew does for one card.
pub spec fn Card.steps(self) -> [Step] {
  as_steps(@turns_before) + [Step.flush(@flush)] + as_steps(@turns_after)
}

// What a crew does for all the cards, taken in order.
pub spec fn steps_on(deck: [Card]) -> [Step] {
  last = deck.last() else return []
  steps_on(deck[..deck.size - 1]) + last.steps()
}

// The card's time is the fewest whole minutes that replace the stretch's water as often as asked,
// and its water is the flush's flow for that time.
pub spec fn Card.is_timed_right(self, network: Network, turnovers: Int) -> Bool {
  volume = @flush.stretch.pipes.sum(id => {
    if network.pipes.get(Int(id)) is some(pipe) {
      hydraulics.gallons_in(pipe.length, pipe.diameter)
    } else {
      0
    }
  })

  @gallons == @minutes * @flush.flow and @gallons - @flush.flow < volume * turnovers <= @gallons
}

// The turns keep their order. Those that put a valve back straight after a flush go on its card,
// since the crew is still nearby, and the rest go on the next one.
pub fn for_plan(network: Network, targets: Targets, plan: Plan) -> List<Card> {
  claim steps_on(result) == plan.steps
  claim every card in result { card.is_timed_right(network, targets.turnovers) }

  var cards = List<Card>(), turns = List<Turn>(), setting = valves.starting_setting(network)
  for done, step in plan.steps {
    invariant steps_on(cards) + as_steps(turns) == plan.steps[..done]

    match step {
      :turn(turn) => {
        setting[turn.valve] = turn.to
        if turns.is_empty() and turn.to == turn.valve.start and edit cards.last() is some(card) {
          card.turns_after.push(turn)
          card.left_turned.retain(valve => valve != turn.valve)
        } else {
          turns.push(turn)
        }
      }
      :flush(flush) =>
        cards.push(card_for(network, targets, setting, replace(edit turns, []), flush))
    }
  }

  if not turns.is_empty() { panic("a plan's last turns only put valves back") }
  cards
}

fn card_for(
  network: Network,
  targets: Targets,
  setting: Setting,
  take turns_before: List<Turn>,
  flush: Flush,
) -> Card {
  claim result.turns_before == old turns_before
    and result.flush == flush
    and result.turns_after.is_empty()
  claim result.is_timed_right(network, targets.turnovers)

  Load { minutes, gallons } = flushing_load(network, targets.turnovers, flush)
  widest = flush.stretch.pipes.map(pipe => pipe.diameter).max() else panic("a stretch has a pipe")
  turned = valves.turns_between(valves.starting_setting(network), setting)
  Card {
    turns_before,
    flush,
    minutes,
    gallons,
    flow_needed: hydraulics.flow_needed(widest, targets.speed),
    affected: affected_by(network, setting, flush),
    left_turned: turned.map(turn => turn.valve),
  }
}

pub fn flushing_load(network: Network, turnovers: Turnovers, flush: Flush) -> Load {
  flow = flush.flow
  minutes = hydraulics.minutes_to_flush(volume(network, flush.stretch.pipes), turnovers, flow)
  Load { minutes, gallons: minutes * flow }
}

pub fn volume(network: Network, pipes: [PipeId]) -> Int {
  pipes.sum(pipe => hydraulics.gallons_in(pipe.length, pipe.diameter))
}

// The pipes downstream are those that would lose their water if the stretch were blocked.
fn affected_by(network: Network, setting: Setting, flush: Flush) -> Affected {
  var can_pass = valves.open_pipes(network, setting)
  for pipe in flush.stretch.pipes { can_pass[pipe] = false }
  has_other_supply = supply.supplied_from(network, setting, supply.reached(network, can_pass))

  var is_downstream = supply.supplied_pipes(network, setting), pipes_beyond = List<PipeId>()
  for id: PipeId, _ in network.pipes {
    if has_other_supply[id] or flush.stretch.pipes.has(id) { is_downstream[id] = false }
    if is_downstream[id] { pipes_beyond.push(id) }
  }

  branches = flush.stretch.junctions.flat_map(junction => {
    junction.pipes.filter(pipe => {
      is_downstream[pipe] and supply.is_open_at(network, setting, network.pipes[pipe], junction)
    })
  })

  Affected {
    on_stretch: flush.stretch.pipes.sum(pipe => pipe.customers),
    downstream: pipes_beyond.sum(pipe => pipe.customers),
    pipes_beyond,
    branches,
  }
}
