// A hydrant can't give its flow through a pipe that's much too narrow.
import server/scenarios
import ../input { Tables }
import ./harness { run, tables }

// A wide main leads to Mill and a narrow lane to Farm, and a dirty road joins the two.
fn loop_with_lane(inches: Str, flushed: Str, hydrants: [Str] = ["H1,Mill,900"]) -> Tables {
  tables(
    pipes: [
      "Main,Tank,Mill,3000,8,0,yes",
      "Lane,Tank,Farm,5280,{inches},4,{flushed}",
      "Road,Farm,Mill,1000,6,10,",
    ],
    valves: ["V1,Main,Mill,open,", "V2,Lane,Farm,open,"],
    hydrants,
  )
}

test "a pipe is flushed from the end that has a wide feed" with scenarios {
  result = run(loop_with_lane("2", flushed: "yes", hydrants: ["H1,Mill,900", "H2,Farm,500"]))
  expect result.exit_code == 0
  expect result.stdout.contains("""
    == CARD 1 OF 1 =================================================================
    Pipe  From  To     Feet  Inches  Ft/s  Customers
    Road  Mill  Farm  1,000       6  5.67         10

    [ ] 1. Close valve V2, on Lane at Farm.
    [ ] 2. Open hydrant H2 at Farm. Expect 500 gpm; the stretch needs 441.
    [ ] 3. Flush for 6 minutes, then close hydrant H2.
    [ ] 4. Open valve V2, on Lane at Farm.
    """)
}

test "a feed has to be more than half as wide as the stretch" with scenarios {
  half = run(loop_with_lane("3", flushed: "yes"))
  expect half.exit_code == 1
  expect half.stdout.ends_with(
    "- Road: the only way found to flush it has a pipe too narrow for the flow\n"
  )

  more = run(loop_with_lane("3.01", flushed: "yes"))
  expect more.exit_code == 0
  expect more.stdout.contains("Road  Farm  Mill  1,000       6  10.21         10\n")
}

test "a narrow pipe in the stretch chokes the hydrant too" with scenarios {
  result = run(loop_with_lane("2", flushed: ""))
  expect result.exit_code == 1
  expect result.stdout.ends_with("""
    - Lane: the only way found to flush it has a pipe too narrow for the flow
    - Road: no stretch was found from it to a hydrant with enough flow (441 gpm or
      more)

    """)
}

test "a narrow feed will do if the hydrant's flow was measured through it" with scenarios {
  town =
    tables(pipes: ["Meter,Tank,Mill,20,3,0,yes", "Road,Mill,A,1000,6,10,"], hydrants: ["H1,A,500"])
  result = run(town)
  expect result.exit_code == 0
  expect result.stdout.contains("Road  Mill  A   1,000       6  5.67         10\n")
}
