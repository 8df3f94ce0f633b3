// Tries the planner on networks that are too large for the model, by building each around a flush
// that's known to work.
import random
import ./district { Targets }
import ./generators { add_pipe, add_valve }
import ./hydraulics { FeetPerSecond, Inches }
import ./network { Hydrant, Network }
import ./planning { leftovers_for }
import ./reasons { Reason }

// A line of 6-inch pipes leads from the source to a hydrant that can scour them, and one is dirty.
// Every pipe has a valve that works, so the line can be made the single path. The other pipes are
// shortcuts, and about half are `odd_diameter` wide. At 8 inches they're too wide for that hydrant,
// though not for the one at the source, and at 2 they would choke it. At 4, a top speed of 10 ft/s
// would throttle it too far.
fn planted_network(seed: Int, odd_diameter: Inches) -> Network {
  var rng = random.new(seed), town = Network.new()
  last = rng.between(10, 24)
  line = List.filled_by(last + 1, index => town.add_junction("J{index}"))
  town.make_source(line[0])
  town.add_hydrant(Hydrant { name: "strong", at: line[0], flow: 900 })
  town.add_hydrant(Hydrant { name: "weak", at: line[last], flow: 500 })

  dirty = rng.below(last / 2)
  for from in 0..last {
    length = rng.between(300, 1500)
    pipe = add_pipe(edit town, line[from], line[from + 1], length, 6, starts_flushed: from != dirty)
    add_valve(edit town, pipe)
  }

  for _ in 0..last / 2 {
    from = rng.below(last)
    to = min(from + rng.between(1, 5), last)
    diameter: Inches = if rng.chance(0.5) { odd_diameter } else { 6 }
    length = rng.between(300, 1500)
    pipe = add_pipe(edit town, line[from], line[to], length, diameter, starts_flushed: true)
    add_valve(edit town, pipe)
  }

  town
}

fn reasons_left(town: Network, top_speed: FeetPerSecond? = none) -> List<Reason> {
  leftovers_for(town, Targets { top_speed }).map(leftover => leftover.reason)
}

test "a pipe with a way to a hydrant that's strong enough is never said to lack one" (seed: Int) {
  expect not reasons_left(planted_network(seed, each(8, 2))).has(:no_hydrant)
}

// The planner's search is limited, so this isn't promised for every network.
test "the planted pipe gets flushed" {
  set_time_limit(120s)
  odd_diameter: Inches = each(8, 2, 4)
  top_speed: FeetPerSecond? = if odd_diameter == 4 { 10 } else { none }
  var missed = List<Int>()
  for seed in 0..20_000 {
    if not reasons_left(planted_network(seed, odd_diameter), top_speed).is_empty() {
      missed.push(seed)
    }
  }

  expect missed == []
}
