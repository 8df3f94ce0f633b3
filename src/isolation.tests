import ./district { Targets }
import ./hydraulics { Hundredths }
import ./sketch { route, sketch }

// The turns from the starting setting that isolate the stretch.
fn turns(town: Network, stretch: Str, width: Hundredths = 0) -> Text {
  start = valves.starting_setting(town)
  is_clean = town.flushed_at_start()
  district = District.new(town, Targets {})
  found = feeds.FeedSearch { district, is_clean, stretch: route(town, stretch), width }.cheapest(
    start
  ) else return "impossible"
  setting = isolate_route(town, district.segments, start, found)
  valves.turns_between(start, setting)
    .map(turn => "{turn.to.name} {town.valves[turn.valve].name}")
    .join(", ")
}

test "branches and far loops are left alone" {
  expect turns(sketch("S-A A-B B-C C-A", valves: "A-B@A B-C@B C-A@A"), "S A") == ""
}

test "a loop is closed by one valve, beside the stretch" {
  town = sketch("S-A A-B B-C C-S", valves: "A-B@B A-B@A B-C@B")
  expect turns(town, "S A") == "closed A-B@A"
}

test "the next valve along stands in for a broken one" {
  expect turns(sketch("S-A A-B B-S", valves: "A-B@A:broken B-S@B"), "S A") == "closed B-S@B"
  expect turns(sketch("S-A A-B B-S", valves: "A-B@A:broken"), "S A") == "impossible"
}

test "a dirty pipe beside the feed is closed" {
  expect turns(sketch("S-A* S-B B-A A-C", valves: "B-A@A"), "A C") == "closed B-A@A"
}

test "a second source is closed off from the stretch" {
  expect turns(sketch("S-A A-T", valves: "A-T@A"), "S A") == "closed A-T@A"
}

test "a closed valve is opened if it has to be, and if it works" {
  expect turns(sketch("S-A* A-B", valves: "S-A@A:closed"), "A B") == "open S-A@A"
  expect turns(sketch("S-A* A-B", valves: "S-A@A:closed:broken"), "A B") == "impossible"
  expect turns(sketch("S-A* S-C* C-A* A-B", valves: "S-A@A:closed"), "A B") == ""
}

test "the feed goes around a segment that would bypass the stretch" {
  town = sketch("S-C* C-A* S-D* D-E* E-A* A-B B-C", valves: "S-C@C C-A@A S-D@D E-A@A A-B@A")
  expect turns(town, "A B") == "closed S-C@C, closed C-A@A"
}

test "a clean loop with no valves can be part of the feed" {
  expect turns(sketch("S-A* S-B* B-A* B-C C-A A-D", valves: "C-A@C"), "A D") == "closed C-A@C"
}

test "the feed is wide enough, even if that opens a valve" {
  town = sketch("S-A/2* S-C* C-A* A-B", valves: "S-A@A C-A@A:closed")
  expect turns(town, "A B", 2) == ""
  expect turns(town, "A B", 2.01) == "open C-A@A, closed S-A@A"
  expect turns(town, "A B", 6.01) == "impossible"
}

test "the feed goes around a narrow pipe that has no valve" {
  expect turns(sketch("S-A/2* S-C* C-A* A-B", valves: "S-C@C C-A@A"), "A B", 6) == ""
  expect turns(sketch("S-C* C-A/2* C-D* D-A* A-B", valves: "S-C@C C-D@D D-A@A"), "A B", 6) == ""
}
