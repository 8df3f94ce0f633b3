import ./district { Targets }
import ./hydraulics { FeetPerSecond }
import ./network { Network }
import ./planning { leftovers_for }
import ./sketch { sketch }
import ./workday { Workday }

fn left(town: Network, day: Workday? = none, top_speed: FeetPerSecond? = none) -> Text {
  leftovers = leftovers_for(town, Targets { day, top_speed })
  leftovers.map(each => "{town.pipes[each.pipe].name} {each.reason.name}").join(", ")
}

test "pipes that are flushed, or started so, aren't listed" {
  expect left(sketch("S-A/12* A-B", hydrants: "B")) == ""
}

test "a main that's too wide holds up the pipes beyond it" {
  expect left(sketch("S-A/12 A-B", hydrants: "A B")) == "S-A too_wide, A-B dirty_feed"
}

test "a valve that's stuck closed cuts off the pipes beyond it" {
  expect left(sketch("S-A A-B X-Y", valves: "S-A@A:closed:broken", hydrants: "B"))
    == "S-A stuck_closed, A-B cut_off, X-Y cut_off"
}

test "a dead end needs a hydrant that's strong enough" {
  expect left(sketch("S-A A-B A-C", hydrants: "A C=440")) == "A-B no_hydrant, A-C no_hydrant"
}

test "a loop needs a valve that works" {
  expect left(sketch("S-A A-B B-S", valves: "A-B@A:broken", hydrants: "A B"))
    == "S-A bypassed, A-B bypassed, B-S bypassed"
}

test "a hydrant on the feed is no use to a loop beyond it" {
  valves = "S-A@A A-B@A B-C@B C-D@C D-B@B"
  expect left(sketch("S-A* A-B* B-C* C-D D-B*", valves, hydrants: "A")) == "C-D no_single_path"
}

test "a narrow pipe is only blamed if nothing else is in the way" {
  valves = "S-A@A A-B@A S-B@B"
  expect left(sketch("S-A/2* A-B S-B*", valves, hydrants: "B")) == "A-B too_narrow"
  expect left(sketch("S-A/2* A-B S-B* S-C*", valves, hydrants: "B=440 C")) == "A-B no_hydrant"

  loop_valves = "S-A@A A-B@A B-C@B C-D@C D-B@B"
  expect left(sketch("S-A* A-B* B-C/2* C-D D-B*", loop_valves, hydrants: "A"))
    == "C-D no_single_path"
}

test "the day is blamed if it alone is in the way, and before a narrow pipe" {
  short = Workday { minutes: 20 }
  expect left(sketch("S-A A-B S-C", hydrants: "A B"), short)
    == "S-A too_long_for_a_day, A-B dirty_feed, S-C no_hydrant"

  valves = "S-A@A A-B@A S-B@B"
  expect left(sketch("S-A/2* A-B S-B*", valves, hydrants: "B"), short) == "A-B too_narrow"
  expect left(sketch("S-A/2* A-B S-B*", valves, hydrants: "A B"), short) == "A-B too_long_for_a_day"

  // With time to spare, the stretch would run on to C as a last resort.
  expect left(sketch("S-A/2* A-B S-B* B-C/2*", valves, hydrants: "B C"), short)
    == "A-B too_long_for_a_day"
}

test "the top speed is blamed if no flow suits a pipe and the narrower one after it" {
  expect left(sketch("S-A A-B/4", hydrants: "B"), top_speed: 10) == "S-A too_fast, A-B dirty_feed"
  expect left(sketch("S-A/4 A-B*", hydrants: "B"), top_speed: 10) == "S-A too_fast"
  expect left(sketch("S-A A-B/4* S-C*", hydrants: "B=440 C"), top_speed: 10) == "S-A no_hydrant"
}

test "a top speed that leaves no flow to scour a pipe is its own fault" {
  town = sketch("S-A A-B", hydrants: "A B")
  expect left(town, top_speed: each(0.01, 5)) == "S-A top_speed_too_low, A-B top_speed_too_low"
  expect left(town, top_speed: 5.01) == ""
}

test "the day is blamed for a flush that's too slow once it's throttled" {
  town = sketch("S-A/4", hydrants: "A=2000")
  expect left(town, Workday { minutes: 18 }) == ""
  expect left(town, Workday { minutes: 18 }, top_speed: 10) == "S-A too_long_for_a_day"
}

test "the two reasons that blame the valves say so" {
  district = District.new(sketch("S-A"), Targets {})
  expect Leftover { pipe: PipeId(0), reason: :bypassed }.explanation(district)
    == "water can go around it through pipes that have no working valve"
  expect Leftover { pipe: PipeId(0), reason: :no_single_path }.explanation(district)
    == "no setting of the working valves was found that gives it a single, clean feed"
}
