import ./sketch { hydrant, route, sketch, valve }

// A loop, with a spur at B whose hydrant is too weak.
fn town() -> Network {
  sketch("S-A A-B B-S B-C", valves: "B-S@B B-S@S A-B@A:broken A-B@B B-C@B", hydrants: "A B C=440")
}

// Reads steps such as "close B-S@B, flush S A B, open B-S@B". "flush S A=450" sets the flow.
fn verify_text(text: Str, network: Network = town(), top_speed: FeetPerSecond? = none) -> Plan {
  steps = text.split_text(", ").map(step => {
    (verb, some(rest)) = step.cut(' ') else panic("a step has two parts")
    if verb == "flush" {
      (names, gpm) = rest.cut('=')
      outlet = hydrant(network, names.last_bytes(1))
      flow = gpm?.to_int() else network.hydrants[outlet].flow
      Step.flush(Flush { hydrant: outlet, stretch: route(network, names), flow })
    } else {
      Step.turn(Turn {
        valve: valve(network, rest),
        to: if verb == "open" { :open } else { :closed },
      })
    }
  })

  verify(network, 5, steps, top_speed)
}

test "a sound plan passes, and cleans just its stretches" {
  plan = verify_text("close B-S@B, flush S A, flush A B, open B-S@B")
  expect plan.is_clean.items == [true, true, false, false]
}

test "each rule is enforced" {
  expect verify_text("close B-S@B, flush A B, flush S A, open B-S@B") fails :not_a_single_clean_path
  expect verify_text("flush S A B") fails :not_a_single_clean_path
  expect verify_text("close B-S@B, flush S A B C, open B-S@B") fails :too_slow
  expect verify_text("close A-B@A, flush S B, open A-B@A") fails :broken_valve_turned
  expect verify_text("close B-S@B, flush S A B") fails :valve_not_restored
  expect verify_text("close B-C@B, open B-C@B") fails :water_shut_off
}

test "a flush is judged by its own flow, which the hydrant has to be able to give" {
  expect verify_text("flush S A=440", sketch("S-A", hydrants: "A")) fails :too_slow
  expect verify_text("flush S A=501", sketch("S-A", hydrants: "A")) fails :more_than_hydrant_gives
}

test "a hydrant is throttled to the top speed of the stretch's narrowest pipe, and no further" {
  network = sketch("S-A/8 A-B* B-C/8", hydrants: "A=900 C=900")
  expect verify_text("flush S A B C=881", network, top_speed: 10) succeeds
  expect verify_text("flush S A B C=882", network, top_speed: 10) fails :too_fast
  expect verify_text("flush S A B C=880", network, top_speed: 10) fails :throttled_needlessly
  expect verify_text("flush S A B C=881", network) fails :throttled_needlessly
  expect verify_text("flush S A B C=705", network, top_speed: 8) fails :too_slow

  // A pipe that only feeds the stretch doesn't count.
  expect verify_text("flush S A, flush B C", network, top_speed: 10) succeeds
}

test "a hydrant needs water, and has to be at the end of its stretch" {
  network = sketch("S-A A-B", valves: "A-B@A:closed", hydrants: "A B")
  dry = Flush { hydrant: hydrant(network, "B"), stretch: route(network, "S A B"), flow: 500 }
  expect verify(network, 5, [:flush(dry)]) fails :no_water_at_hydrant

  elsewhere = Flush { ..dry, hydrant: hydrant(network, "A") }
  expect verify(network, 5, [:flush(elsewhere)]) fails :not_a_single_clean_path
}

fn verify_detour(pipes: Str) -> Plan {
  verify_text("close S-B@B, flush A B, open S-B@B", sketch(pipes, valves: "S-B@B", hydrants: "B"))
}

test "a route has to be over half as wide as the stretch, or as wide as the hydrant's used to" {
  expect verify_detour("S-A/3.01* A-B S-B*") succeeds
  expect verify_detour("S-A/3* A-B S-B*") fails :too_narrow
  expect verify_detour("S-A/2* A-B S-B/2*") succeeds
  expect verify_detour("S-A/2* A-B S-B/2.01*") fails :too_narrow

  // The widest route counts, and two narrow ones don't add up.
  expect verify_detour("S-A/2* A-S/4* A-B S-B*") succeeds
  expect verify_detour("S-A/3* A-S/3* A-B S-B*") fails :too_narrow
}

test "a hydrant that had no water gets no exception" {
  network = sketch("S-A/2* A-B", valves: "A-B@A:closed", hydrants: "B")
  expect verify_text("open A-B@A, flush A B, close A-B@A", network) fails :too_narrow
}

test "a valve that's still closed from an earlier flush can choke a later one" {
  network = sketch("S-A A-B* S-B/2* B-C", valves: "A-B@A", hydrants: "A C")
  expect verify_text("close A-B@A, flush S A, open A-B@A, flush B C", network) succeeds
  expect verify_text("close A-B@A, flush S A, flush B C, open A-B@A", network) fails :too_narrow
}
