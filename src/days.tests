import ./district { Targets }
import ./network { Network }
import ./planning { cards_for }
import ./sheets
import ./sketch { sketch }

// Each day's steps, such as "closed A-B@A, SA, open A-B@A". Each pipe is a card, and takes 21
// minutes and 3,000 gallons apart from its valves.
fn outline(town: Network, day: Workday) -> List<Text> {
  deck = cards_for(town, Targets { stretch_length: 1000, day })
  sheets.for_deck(town, day, deck).map(sheet => {
    deck[sheet.first..sheet.end]
      .flat_map(card => {
        stretch = card.flush.stretch.junctions.map(id => town.junctions[id].name).join("")
        card.turns_before.map(turn => "{turn.to.name} {town.valves[turn.valve].name}")
          + [stretch]
          + card.turns_after.map(turn => "{turn.to.name} {town.valves[turn.valve].name}")
      })
      .join(", ")
  })
}

test "valves go back in the evening, and are turned again in the morning" {
  town = sketch("S-A A-B S-B*", valves: "S-B@B", hydrants: "A B")
  expect outline(town, Workday { minutes: 62, gallons: 6000 })
    == ["closed S-B@B, SA, AB, open S-B@B"]
  expect outline(town, each(Workday { minutes: 61 }, Workday { minutes: 62, gallons: 5999 }))
    == ["closed S-B@B, SA, open S-B@B", "closed S-B@B, AB, open S-B@B"]
}

test "a morning doesn't reset a valve that only an earlier day needed" {
  town = sketch("S-A A-B A-S*", valves: "A-S@A", hydrants: "A B")
  expect outline(town, Workday { minutes: 41 }) == ["closed A-S@A, SA, open A-S@A", "AB"]
}

test "a day is filled, and a valve goes back once nothing more in it needs it" {
  town = sketch("S-A A-S* A-B B-C", valves: "A-S@A", hydrants: "A B C")
  expect outline(town, Workday { minutes: 62 }) == ["closed A-S@A, SA, open A-S@A, AB", "BC"]
}

test "a flush that would take too long is given a setting with fewer valves" {
  // Closing the three pipes beside the stretch would do, but so does the one beyond them.
  town =
    sketch("S-A A-B* B-A* A-B2* B2-B* B-C* C-S*", valves: "A-B@A B-A@A A-B2@A B-C@B", hydrants: "A")
  expect outline(town, Workday { minutes: 41 }) == ["closed B-C@B, SA, open B-C@B"]
}

test "one valve on a clean main is closed, to spare several on dirty ones" {
  town =
    sketch("S-A* A-B S-C* C-D* D-A* C-E E-D D-F F-C", valves: "S-C@S E-D@E F-C@F", hydrants: "B")
  expect outline(town, Workday { minutes: 41 }) == ["closed S-C@S, AB, open S-C@S"]
}

test "the work spreads outward from the source" {
  town = sketch("S-A A-B B-C S-D D-E", hydrants: "A B C D E")
  expect outline(town, Workday { minutes: 480 }) == ["SA, SD, DE, AB, BC"]
}
