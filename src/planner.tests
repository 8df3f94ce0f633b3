import ./district { Targets }
import ./hydraulics { FeetPerSecond }
import ./network { Hydrant }
import ./sketch { sketch }
import ./workday { Workday }

// The plan's steps, such as "closed A-B@A, SA, open A-B@A".
fn outline(town: Network, day: Workday? = none, top_speed: FeetPerSecond? = none) -> Text {
  steps = make_plan(District.new(town, Targets { day, top_speed })).plan.steps
  words = steps.map(step => match step {
    :turn(turn) => "{turn.to.name} {town.valves[turn.valve].name}"
    :flush(flush) => flush.stretch.junctions.map(id => town.junctions[id].name).join("")
  })

  words.join(", ")
}

test "a tree is flushed outward, with no valves turned" {
  expect outline(sketch("B-C A-B S-A A-D", valves: "A-B@A A-D@A", hydrants: "A B C D"))
    == "SAB, BC, AD"
}

test "a loop is flushed from each side, with the other one closed" {
  expect outline(sketch("S-A A-B B-C C-A", valves: "A-B@A C-A@A B-C@B", hydrants: "A B C"))
    == "SA, closed C-A@A, ABC, open C-A@A, closed B-C@B, AC, open B-C@B"
}

test "a pipe with no hydrant is flushed through a clean one" {
  expect outline(sketch("S-A* A-B* B-S", valves: "S-A@S", hydrants: "A"))
    == "closed S-A@S, SBA, open S-A@S"
}

test "a valve that starts closed is opened to flush its pipe, and closed again" {
  expect outline(sketch("S-A A-B", valves: "A-B@A:closed", hydrants: "B"))
    == "open A-B@A, SAB, closed A-B@A"
}

test "nothing is flushed beyond a main that can't be, unless it starts flushed" {
  expect outline(sketch("S-A/12 A-B", hydrants: "A B")) == ""
  expect outline(sketch("S-A/12* A-B", hydrants: "A B")) == "AB"
}

// The last pipes of a network, from B to H. They're doubled, so there are eight ways along them.
const braid = "B-F* F-B* F-G* G-F* G-H* H-G*"

fn with_a_valve_on_each(pipes: Str, hydrants: Str) -> Network {
  valves = pipes.words().map(pipe => "{pipe.first_bytes(3)}@{pipe.first_bytes(1)}")
  sketch(pipes, valves.join(" "), hydrants)
}

test "a shortcut that's too wide for a hydrant doesn't hide the narrow way to it" {
  town = with_a_valve_on_each("S-A A-B/8* A-C* C-B* {braid}", hydrants: "S=900 H=500")
  expect outline(town).contains("SACBFGH")
}

test "a stretch goes the long way around if the short ways would cut off its feed" {
  town = with_a_valve_on_each("S-A* A-C* C-D D-A* A-B* D-E* E-J* J-B* {braid}", hydrants: "H")
  expect outline(town).contains("CDEJBFGH")
}

test "a stretch waits for a wide feed, and isn't sent to a distant hydrant" {
  town = with_a_valve_on_each("S-A/2* A-B S-C C-A B-D/2*", hydrants: "A B D")
  expect outline(town) == "closed S-A@S, SCA, open S-A@S, AB"
}

test "a stretch passes a hydrant that it would choke, for one that's used to a narrow route" {
  expect outline(with_a_valve_on_each("S-A/2* A-B S-B* B-C/2*", hydrants: "B C"))
    == "closed S-B@S, ABC, open S-B@S"
}

test "a narrow shortcut doesn't hide the wide way to a hydrant" {
  town = with_a_valve_on_each("S-A A-B/2* A-C* C-B* {braid}", hydrants: "H")
  expect outline(town).contains("SACBFGH")
}

test "a stretch ends at an earlier hydrant, to fit in a day" {
  town = sketch("S-A A-B", hydrants: "A B")
  expect outline(town, Workday { minutes: 27, gallons: 6000 }) == "SAB"
  expect outline(town, each(Workday { minutes: 26 }, Workday { minutes: 27, gallons: 5999 }))
    == "SA, AB"
}

test "a stretch passes a hydrant that's too slow for a day" {
  town = sketch("S-A/4 A-B/4 B-C/4", hydrants: "A=200 B=200 C=2000")
  expect outline(town, Workday { minutes: 17 }) == "SABC"
  expect outline(town, Workday { minutes: 16 }) == ""
}

test "a flush has to leave time to put its valves back" {
  town = sketch("S-A A-S*", valves: "A-S@A", hydrants: "A")
  expect outline(town, Workday { minutes: 41 }) == "closed A-S@A, SA, open A-S@A"
  expect outline(town, Workday { minutes: 40 }) == ""
}

test "a weaker hydrant is used if only its water is within the limit" {
  var town = sketch("S-A", hydrants: "A")
  town.add_hydrant(Hydrant { name: "weak", at: town.hydrants[0].at, flow: 490 })
  (gallons, names) = each((3000, "A"), (2999, "weak"), (2939, ""))
  plan = make_plan(District.new(town, Targets { day: Workday { minutes: 60, gallons } })).plan
  expect plan.steps
      .map(step => if step is :flush(flush) { town.hydrants[flush.hydrant].name } else { "" })
      .join("")
    == names
}

test "two pipes get a card each if no flow suits both" {
  town = sketch("S-A A-B/4", hydrants: "A B")
  expect outline(town, top_speed: 11.26) == "SAB"
  expect outline(town, top_speed: 11.25) == "SA, AB"
}

test "a pipe is flushed from the other end if that spares a narrow one" {
  town = with_a_valve_on_each("S-A* A-B B-C/4* S-B*", hydrants: "A C")
  expect outline(town, top_speed: 10) == "closed S-A@S, BA, open S-A@S"
}

test "a flush has to fit in a day at its throttled flow" {
  town = sketch("S-A/4", hydrants: "A=2000")
  expect outline(town, Workday { minutes: 19, gallons: 1564 }, top_speed: 10) == "SA"
  expect outline(town, Workday { minutes: 18 }, top_speed: 10) == ""
}

test "a shortcut that would need too much throttling doesn't hide the way around it" {
  town = with_a_valve_on_each("S-A A-B/4* A-C* C-B* {braid}", hydrants: "H")
  expect outline(town, top_speed: 10).contains("SACBFGH")
}

// At 12 ft/s, a 6-inch pipe can share a stretch with a 4-inch or an 8-inch one, but not with both.
test "nor does a shortcut that only clashes with a later pipe" {
  (shortcut, last) = each((4, 8), (8, 4))
  town =
    with_a_valve_on_each("S-A A-B/{shortcut}* A-C* C-B* {braid} H-K/{last}*", hydrants: "K=900")
  expect outline(town, top_speed: 12).contains("SACBFGHK")
}
