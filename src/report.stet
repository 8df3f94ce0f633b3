// Lays out what's printed: a summary, the pipes that are left, and the crew cards.
import unicode
import unicode/wrapping
import ./cards { Affected, Card }
import ./hydraulics
import ./leftovers { Leftover }
import ./network { Network, PipeId, ValveId }
import ./rules
import ./stretches { District }
import ./valves { Turn }

const page_width = 80
const label_width = 14

pub fn render(district: District, deck: [Card], left: [Leftover]) -> Text {
  proved require rules.are_kept(district.network, district.targets.speed, cards.steps_on(deck))
  proved require rules.accounts_for_every_pipe(district.network, cards.steps_on(deck), left)

  var sections: List<Text> = [summary(district, deck, left)]
  if not left.is_empty() { sections.push(leftover_list(district, left)) }
  for index, card in deck {
    sections.push(heading("CARD {index + 1} OF {deck.size}") + card_text(district.network, card))
  }

  sections.join("\n")
}

fn summary(district: District, deck: [Card], left: [Leftover]) -> Text {
  pipes = district.network.pipes
  targets = district.targets
  flushed_before = pipes.count(pipe => pipe.starts_flushed)
  planned = pipes.size - flushed_before - left.size
  turns = deck.sum(card => card.turns_before.size + card.turns_after.size)
  [
    heading("FLUSHING PLAN"),
    field(
      "Pipes",
      "{planned.with_commas()} to flush, {flushed_before.with_commas()} already flushed, {left.size.with_commas()} left",
    ),
    field(
      "Target",
      "{short(targets.speed)} ft/s, for {targets.turnovers.with_noun("turnover", "turnovers")} of each stretch's water",
    ),
    field("Cards", "{deck.size.with_commas()}, to be done in order"),
    field("Valve turns", turns.with_commas()),
    field("Flushing time", minutes(deck.sum(card => card.minutes))),
    field("Water used", gallons(deck.sum(card => card.gallons))),
  ].join("")
}

fn leftover_list(district: District, left: [Leftover]) -> Text {
  // Those that only wait for others come last, since it's the others that need attention.
  lines = left.sorted_by(leftover => leftover.reason == :dirty_feed).map(leftover => {
    hanging("- ", "{district.network.pipes[leftover.pipe].name}: {leftover.explanation(district)}")
  })

  heading("PIPES LEFT UNFLUSHED") + lines.join("")
}

fn card_text(network: Network, card: Card) -> Text {
  [
    stretch_table(network, card),
    "\n",
    checklist(network, card),
    "\n",
    field("Flushing time", minutes(card.minutes)),
    field("Water used", gallons(card.gallons)),
    field("Customers", customers(network, card.affected)),
    field("Valves after", valves_after(network, card.left_turned)),
  ].join("")
}

fn stretch_table(network: Network, card: Card) -> Text {
  stretch = card.flush.stretch
  var rows: List<List<Text>> = [["Pipe", "From", "To", "Feet", "Inches", "Ft/s", "Customers"]]
  for index, pipe in stretch.pipes {
    rows.push([
      pipe.name,
      stretch.junctions[index].name,
      stretch.junctions[index + 1].name,
      pipe.length.with_commas(),
      short(pipe.diameter),
      hydraulics.speed(card.flush.hydrant.flow, pipe.diameter).text(),
      pipe.customers.with_commas(),
    ])
  }

  unicode.format_table(rows, [:left, :left, :left, :right, :right, :right, :right])
}

fn checklist(network: Network, card: Card) -> Text {
  hydrant = network.hydrants[card.flush.hydrant]
  var steps = card.turns_before.map(turn => instruction(network, turn))
  steps.push(
    "Open hydrant {hydrant.name} at {hydrant.at.name}. Expect {hydrant.flow.with_commas()} gpm; the stretch needs {card.flow_needed.with_commas()}."
  )
  steps.push("Flush for {minutes(card.minutes)}, then close hydrant {hydrant.name}.")
  for turn in card.turns_after { steps.push(instruction(network, turn)) }

  var text = ""
  for index, step in steps { text += hanging("[ ] {index + 1}. ", step) }
  text
}

fn instruction(network: Network, turn: Turn) -> Text {
  verb = match turn.to {
    :open => "Open"
    :closed => "Close"
  }

  "{verb} valve {turn.valve.name}, on {turn.valve.pipe.name} at {turn.valve.at.name}."
}

fn customers(network: Network, affected: Affected) -> Text {
  own = "{affected.on_stretch.with_commas()} on the stretch"
  if affected.downstream == 0 { return own }
  branches = affected.branches.map(pipe => pipe.name).join(", ")
  "{own}, and {affected.downstream.with_commas()} beyond it by way of {branches}"
}

fn valves_after(network: Network, left_turned: [ValveId]) -> Text {
  if left_turned.is_empty() { return "all as they started" }
  states = left_turned.map(valve => {
    "{valve.name} {if valve.start == :open { "closed" } else { "open" }}"
  })

  "{states.join(", ")}, until a later card"
}

fn minutes(count: Int) -> Text { count.with_noun("minute", "minutes") }
fn gallons(count: Int) -> Text { count.with_noun("gallon", "gallons") }
fn short(number: hydraulics.Hundredths) -> Text { number.text().without_trailing_zeros() }

fn heading(title: Str) -> Text { "== {title} ".pad_end(page_width, '=') + "\n" }
fn field(label: Str, value: Str) -> Text { hanging(label.pad_end(label_width + 1), value) }

// Wraps the text, with the prefix before its first line and the others indented to match.
fn hanging(prefix: Str, text: Str) -> Text {
  lines = wrapping.at_spaces(text, F64(page_width - prefix.size), word => F64(word.char_count()))
  prefix + lines.join("\n" + " ".repeat(prefix.size)) + "\n"
}
