import ./district { Targets }
import ./plan { Flush }
import ./sketch { hydrant, route, sketch, valve }

// Tidies the stages, which all start with the same valves turned, and gives those still turned in
// each.
fn turned_after_tidying(town: Network, turned: Str, stretches: [Str]) -> List<Text> {
  start = valves.starting_setting(town)
  var setting = copy start
  for name in turned.words() {
    id = valve(town, name)
    setting[id] = if start[id] == :open { :closed } else { :open }
  }

  var stages = stretches.map(names => {
    Stage {
      flush: Flush {
        hydrant: hydrant(town, names.last_bytes(1)),
        stretch: route(town, names),
        flow: 500,
      },
      setting,
    }
  })

  restore_early(District.new(town, Targets {}), edit stages)
  stages.map(stage => {
    valves.turns_between(start, stage.setting).map(turn => town.valves[turn.valve].name).join(" ")
  })
}

test "a valve goes back after the last flush that needs it, and not between two that do" {
  town = sketch("S-A A-B B-S S-C S-D", valves: "B-S@B", hydrants: "A B C D")
  expect turned_after_tidying(town, "B-S@B", ["S A", "S C", "A B", "S D"])
    == ["B-S@B", "B-S@B", "B-S@B", ""]
}

test "a clean loop on the feed isn't closed at all, but a dirty one is" {
  town = sketch("S-A* S-B* B-A* S-C C-A A-D", valves: "B-A@A C-A@A", hydrants: "D")
  expect turned_after_tidying(town, "B-A@A C-A@A", ["A D"]) == ["C-A@A"]
}

test "two valves that only work as a pair go back together" {
  // Opening A-B@A alone would make a way around the stretch, and closing S-B@S alone cuts off B.
  town = sketch("S-A A-B S-B B-C", valves: "A-B@A S-B@S:closed", hydrants: "A")
  expect turned_after_tidying(town, "A-B@A S-B@S", ["S A"]) == [""]
}

test "a valve isn't closed again while a flush needs its width" {
  town = sketch("S-A/2* S-C* C-A* A-B S-B*", valves: "C-A@A:closed S-B@B", hydrants: "B")
  expect turned_after_tidying(town, "C-A@A S-B@B", ["A B"]) == ["C-A@A S-B@B"]
}
