import ./district { Targets }
import ./network { Network }
import ./plan { Flush }
import ./sketch { hydrant, route, sketch, valve }
import ./workday { Workday }

// The verdict on flushing A-B at B, if it was found with these valves closed.
fn verdict(town: Network, closed: Str, targets: Targets) -> Text {
  var setting = valves.starting_setting(town)
  for name in closed.words() { setting[valve(town, name)] = :closed }
  flush = Flush { hydrant: hydrant(town, "B"), stretch: route(town, "A B"), flow: 500 }
  match judge(District.new(town, targets), town.flushed_at_start(), Stage { flush, setting }) {
    :sound(_) => "sound"
    :stopped(reason) => reason.name
  }
}

test "a flush is only blamed on a limit that it breaks, however close it comes" {
  town = sketch("S-A* A-B S-B*", valves: "S-B@B", hydrants: "B")
  expect verdict(town, "S-B@B", Targets { top_speed: 5.01, day: Workday { minutes: 42 } })
    == "sound"
  expect verdict(town, "S-B@B", Targets { top_speed: 5, day: Workday { minutes: 42 } })
    == "too_fast"
  expect verdict(town, "S-B@B", Targets { top_speed: 5.01, day: Workday { minutes: 41 } })
    == "too_long_for_a_day"
}

test "it isn't blamed for valves that it can do without" {
  town = sketch("S-A/2* S-C* C-A* A-B S-B*", valves: "S-A@A C-A@A S-B@B", hydrants: "B")
  expect verdict(town, "S-A@A S-B@B", Targets { day: Workday { minutes: 41 } }) == "sound"
  expect verdict(town, "C-A@A S-B@B", Targets {}) == "sound"

  choked = sketch("S-A/2* A-B S-B*", valves: "S-B@B", hydrants: "B")
  expect verdict(choked, "S-B@B", Targets {}) == "too_narrow"
}
