import ./planning { cards_for }
import ./sketch { pipe_names, sketch }

test "the time covers the stretch's volume as often as asked, in whole minutes" {
  town = sketch("S-A/8 A-B", hydrants: "B=800")  // These hold 2,612 and 1,469 gallons.
  expect cards_for(town).map(card => (card.minutes, card.gallons, card.flow_needed))
    == [(11, 8800, 784)]
  expect cards_for(town, Targets { speed: 2.5, turnovers: 3 })
      .map(card => (card.minutes, card.gallons, card.flow_needed))
    == [(16, 12_800, 392)]
}

test "customers are affected if their water comes through the stretch" {
  town = sketch(
    "S-U* U-A U-V A-B B-C A-D A-E A-F F-G",
    valves: "A-D@A:closed:broken A-E@E:closed:broken F-G@F:closed:broken",
    hydrants: "A",
  )
  [card] = cards_for(town) else panic("only U-A has a hydrant")
  expect (card.affected.on_stretch, card.affected.downstream) == (10, 40)
  expect pipe_names(town, card.affected.branches) == "A-B A-E A-F"
}

test "a valve is put back on the card that last needs it" {
  town = sketch("S-A A-B B-C", valves: "A-B@A:closed", hydrants: "B C")
  cards = cards_for(town)
  expect cards.map(card => (card.turns_before.size, card.turns_after.size)) == [(1, 0), (0, 1)]
  expect cards.map(card => card.left_turned) == [[ValveId(0)], []]
}
