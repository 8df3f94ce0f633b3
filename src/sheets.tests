import ./district { Targets }
import ./planning { cards_for }
import ./sketch { pipe_names, sketch }

// Divides the plan that's made with no regard for days. Each pipe is a card, and takes 6 minutes
// and 3,000 gallons.
fn sheets_of(town: Network, day: Workday) -> List<Sheet> {
  for_deck(town, day, cards_for(town, Targets { stretch_length: 1000 }))
}

fn outline(town: Network, day: Workday) -> List<(Int, Int, Int, Int)> {
  sheets_of(town, day).map(sheet => {
    (Int(sheet.first), Int(sheet.end), sheet.load.minutes, sheet.load.gallons)
  })
}

test "a day's work and water may equal the limits, but never pass them" {
  town = sketch("S-A A-B B-C", hydrants: "A B C")
  expect outline(town, Workday { minutes: 63, gallons: 9000 }) == [(0, 3, 63, 9000)]
  expect outline(town, each(Workday { minutes: 62 }, Workday { minutes: 63, gallons: 8999 }))
    == [(0, 2, 42, 6000), (2, 3, 21, 3000)]
  expect outline(town, Workday { minutes: 20 }) fails NoRest { card: 0 }
}

test "a day never ends with a valve turned, and counts the turn that puts it back" {
  town = sketch("S-A A-B B-C", valves: "A-B@A:closed", hydrants: "A B C")
  expect outline(town, Workday { minutes: 83 }) == [(0, 3, 83, 9000)]
  expect outline(town, Workday { minutes: 62 }) == [(0, 1, 21, 3000), (1, 3, 62, 6000)]
  expect outline(town, Workday { minutes: 61 }) fails NoRest { card: 1 }
  expect outline(town, Workday { minutes: 18, card_time: 1, valve_time: 2 })
    == [(0, 1, 7, 3000), (1, 3, 18, 6000)]
}

test "each pipe on or beyond a day's stretches is notified once, in the table's order" {
  town = sketch("B-C S-A S-D* A-B", hydrants: "A B C")
  expect sheets_of(town, Workday { minutes: 42 }).map(sheet => pipe_names(town, sheet.notify))
    == ["B-C S-A A-B", "B-C"]
}

test "no cards take no days" {
  expect sheets_of(sketch("S-A"), Workday { minutes: 1 }) == []
}
