// Lays out what's printed: a summary, the pipes that are left, the days' sheets and the crew cards.
import unicode
import unicode/wrapping
import ./cards { Affected, Card }
import ./district { District }
import ./hydraulics
import ./leftovers { Leftover }
import ./network { Network, PipeId, ValveId }
import ./plan { Flush }
import ./rules
import ./sheets { Sheet }
import ./valves { Turn }

const page_width = 80
const label_width = 14

pub fn render(district: District, deck: [Card], days: [Sheet], left: [Leftover]) -> Text {
  proved require rules.are_kept(
    district.network,
    district.targets.speed,
    district.targets.top_speed,
    cards.steps_on(deck),
  )
  proved require rules.accounts_for_every_pipe(district.network, cards.steps_on(deck), left)
  proved require every card in deck {
    card.is_timed_right(district.network, district.targets.turnovers)
  }

  proved require if district.targets.day is some(day) {
    rules.are_working_days(district.network, day, deck, days)
  } else {
    days.is_empty()
  }

  claim result.ends_with(card_pages(district.network, deck, days).join(""))
  claim left.is_empty() or result.contains(leftover_lines(district, left).join(""))

  summary(district, deck, days, left)
    + leftover_list(district, left)
    + card_pages(district.network, deck, days).join("")
}

fn summary(district: District, deck: [Card], days: [Sheet], left: [Leftover]) -> Text {
  pipes = district.network.pipes
  targets = district.targets
  flushed_before = pipes.count(pipe => pipe.starts_flushed)
  planned = pipes.size - flushed_before - left.size
  turns = deck.sum(card => card.turns_before.size + card.turns_after.size)
  [
    heading("FLUSHING PLAN"),
    field(
      "Pipes",
      "{planned.with_commas()} to flush, {flushed_before.with_commas()} already flushed, {left.size.with_commas()} left",
    ),
    field(
      "Target",
      "{short(targets.speed)} ft/s, for {targets.turnovers.with_noun("turnover", "turnovers")} of each stretch's water",
    ),
    if targets.top_speed is some(top) { field("Top speed", "{short(top)} ft/s") } else { "" },
    field("Cards", "{deck.size.with_commas()}, to be done in order"),
    if targets.day is none { "" } else { field("Days", days.size.with_commas()) },
    field("Valve turns", turns.with_commas()),
    field("Flushing time", minutes(deck.sum(card => card.minutes))),
    field("Water used", gallons(deck.sum(card => card.gallons))),
  ].join("")
}

fn leftover_list(district: District, left: [Leftover]) -> Text {
  if left.is_empty() { return "" }
  "\n" + heading("PIPES LEFT UNFLUSHED") + leftover_lines(district, left).join("")
}

fn leftover_lines(district: District, left: [Leftover]) -> List<Text> {
  claim result.size == left.size
  claim every leftover in left { result.has(leftover_line(district, leftover)) }

  // Those that only wait for others come last, since it's the others that need attention.
  left
    .sorted_by(leftover => leftover.reason == :dirty_feed)
    .map(leftover => leftover_line(district, leftover))
}

fn leftover_line(district: District, leftover: Leftover) -> Text {
  hanging("- ", "{district.network.pipes[leftover.pipe].name}: {leftover.explanation(district)}")
}

// A day's sheet comes before its first card.
fn card_pages(network: Network, deck: [Card], days: [Sheet]) -> List<Text> {
  claim result.size == deck.size
  claim every index, card in deck { result[index].contains(checklist(network, card).join("")) }
  claim every at, sheet in days {
    if sheet.first < deck.size and days[..at].all(earlier => earlier.first < sheet.first) {
      result[sheet.first].starts_with(sheet_text(network, sheet, at + 1, days.size))
    }
  }

  List.filled_by(deck.size, index => {
    day = days.find_where(sheet => sheet.first == index)
    opening = if day is some(at) { sheet_text(network, days[at], at + 1, days.size) } else { "" }
    opening + "\n" + heading("CARD {index + 1} OF {deck.size}") + card_text(network, deck[index])
  })
}

fn sheet_text(network: Network, sheet: Sheet, number: Int, day_count: Int) -> Text {
  first = sheet.first + 1
  [
    "\n",
    heading("DAY {number} OF {day_count}"),
    field("Cards", if first == sheet.end { "{first}" } else { "{first} to {sheet.end}" }),
    field("Work time", minutes(sheet.load.minutes)),
    field("Water used", gallons(sheet.load.gallons)),
    field("Notify", whom_to_notify(network, sheet.notify)),
  ].join("")
}

fn whom_to_notify(network: Network, pipes: [PipeId]) -> Text {
  if pipes.is_empty() { return "nobody" }
  count = pipes.sum(pipe => pipe.customers)
  "{count.with_noun("customer", "customers")} on {pipes.map(pipe => pipe.name).join(", ")}"
}

fn card_text(network: Network, card: Card) -> Text {
  claim result.contains(checklist(network, card).join(""))

  [
    stretch_table(network, card),
    "\n",
    checklist(network, card).join(""),
    "\n",
    field("Flushing time", minutes(card.minutes)),
    field("Water used", gallons(card.gallons)),
    field("Customers", customers(network, card.affected)),
    field("Valves after", valves_after(network, card.left_turned)),
  ].join("")
}

fn stretch_table(network: Network, card: Card) -> Text {
  stretch = card.flush.stretch
  var rows: List<List<Text>> = [["Pipe", "From", "To", "Feet", "Inches", "Ft/s", "Customers"]]
  for index, pipe in stretch.pipes {
    rows.push([
      pipe.name,
      stretch.junctions[index].name,
      stretch.junctions[index + 1].name,
      pipe.length.with_commas(),
      short(pipe.diameter),
      hydraulics.speed(card.flush.flow, pipe.diameter).text(),
      pipe.customers.with_commas(),
    ])
  }

  unicode.format_table(rows, [:left, :left, :left, :right, :right, :right, :right])
}

fn checklist(network: Network, card: Card) -> List<Text> {
  claim result.size == instructions(network, card).size
  claim every index, words in instructions(network, card) {
    result[index] == hanging("[ ] {index + 1}. ", words)
  }

  all = instructions(network, card)
  List.filled_by(all.size, index => hanging("[ ] {index + 1}. ", all[index]))
}

spec fn tells_to_turn(words: Str, network: Network, turn: Turn) -> Bool {
  valve = network.valves.get(Int(turn.valve)) else return false
  if turn.to == :open {
    words.starts_with("Open valve {valve.name}, ")
  } else {
    words.starts_with("Close valve {valve.name}, ")
  }
}

spec fn tells_to_flush(
  opening: Str,
  closing: Str,
  network: Network,
  flush: Flush,
  time: Int,
) -> Bool {
  hydrant = network.hydrants.get(Int(flush.hydrant)) else return false
  opening.starts_with("Open hydrant {hydrant.name} at ")
    and opening.contains(
      if flush.flow < hydrant.flow {
        ". Throttle it to {flush.flow.with_commas()} gpm;"
      } else {
        ". Expect {flush.flow.with_commas()} gpm;"
      }
    )
    and closing == "Flush for {minutes(time)}, then close hydrant {hydrant.name}."
}

// What the crew is told to do: one instruction for each turn, and two for the flush.
fn instructions(network: Network, card: Card) -> List<Text> {
  claim result.size == card.steps().size + 1
  claim every index, step in card.steps() {
    match step {
      :turn(turn) => tells_to_turn(
        result[if index < card.turns_before.size { index } else { index + 1 }],
        network,
        turn,
      )
      :flush(flush) =>
        tells_to_flush(result[index], result[index + 1], network, flush, card.minutes)
    }
  }

  hydrant = network.hydrants[card.flush.hydrant]
  flow = card.flush.flow
  verb = if flow < hydrant.flow { "Throttle it to" } else { "Expect" }
  flushing: List<Text> = [
    "Open hydrant {hydrant.name} at {hydrant.at.name}. {verb} {flow.with_commas()} gpm; the stretch needs {card.flow_needed.with_commas()}.",
    "Flush for {minutes(card.minutes)}, then close hydrant {hydrant.name}.",
  ]

  card.turns_before.map(turn => instruction(network, turn))
    + flushing
    + card.turns_after.map(turn => instruction(network, turn))
}

fn instruction(network: Network, turn: Turn) -> Text {
  claim tells_to_turn(result, network, turn)

  verb = match turn.to {
    :open => "Open"
    :closed => "Close"
  }

  "{verb} valve {turn.valve.name}, on {turn.valve.pipe.name} at {turn.valve.at.name}."
}

fn customers(network: Network, affected: Affected) -> Text {
  own = "{affected.on_stretch.with_commas()} on the stretch"
  if affected.downstream == 0 { return own }
  branches = affected.branches.map(pipe => pipe.name).join(", ")
  "{own}, and {affected.downstream.with_commas()} beyond it by way of {branches}"
}

fn valves_after(network: Network, left_turned: [ValveId]) -> Text {
  if left_turned.is_empty() { return "all as they started" }
  states = left_turned.map(valve => {
    "{valve.name} {if valve.start == :open { "closed" } else { "open" }}"
  })

  "{states.join(", ")}, until a later card"
}

fn minutes(count: Int) -> Text { count.with_noun("minute", "minutes") }
fn gallons(count: Int) -> Text { count.with_noun("gallon", "gallons") }
fn short(number: hydraulics.Hundredths) -> Text { number.text().without_trailing_zeros() }

fn heading(title: Str) -> Text { "== {title} ".pad_end(page_width, '=') + "\n" }
fn field(label: Str, value: Str) -> Text { hanging(label.pad_end(label_width + 1), value) }

// Wraps the text, with the prefix before its first line and the others indented to match.
fn hanging(prefix: Str, text: Str) -> Text {
  lines = wrapping.at_spaces(text, F64(page_width - prefix.size), word => F64(word.char_count()))
  prefix + lines.join("\n" + " ".repeat(prefix.size)) + "\n"
}
