// What a card tells the crew to do.
import server/scenarios { CommandResult }
import ./harness { run, tables }

test "the cards give each step, with times, water and customers" with scenarios {
  town = tables(
    pipes: ["P1,Tank,A,1000,6,3,", "P2,A,B,2500,4,8,"],
    valves: ["V1,P1,Tank,closed,no"],
    hydrants: ["H1,A,500", "H2,B,200"],
  )
  stdout = """
    == FLUSHING PLAN ===============================================================
    Pipes          2 to flush, 0 already flushed, 0 left
    Target         5 ft/s, for 2 turnovers of each stretch's water
    Cards          2, to be done in order
    Valve turns    2
    Flushing time  23 minutes
    Water used     6,400 gallons

    == CARD 1 OF 2 =================================================================
    Pipe  From  To   Feet  Inches  Ft/s  Customers
    P1    Tank  A   1,000       6  5.67          3

    [ ] 1. Open valve V1, on P1 at Tank.
    [ ] 2. Open hydrant H1 at A. Expect 500 gpm; the stretch needs 441.
    [ ] 3. Flush for 6 minutes, then close hydrant H1.

    Flushing time  6 minutes
    Water used     3,000 gallons
    Customers      3 on the stretch, and 8 beyond it by way of P2
    Valves after   V1 open, until a later card

    == CARD 2 OF 2 =================================================================
    Pipe  From  To   Feet  Inches  Ft/s  Customers
    P2    A     B   2,500       4  5.10          8

    [ ] 1. Open hydrant H2 at B. Expect 200 gpm; the stretch needs 196.
    [ ] 2. Flush for 17 minutes, then close hydrant H2.
    [ ] 3. Close valve V1, on P1 at Tank.

    Flushing time  17 minutes
    Water used     3,400 gallons
    Customers      8 on the stretch
    Valves after   all as they started

    """
  expect run(town) == CommandResult { stdout }
}

test "a second source is closed off from the stretch" with scenarios {
  town = tables(
    pipes: ["Oak,Tank,Mill,1000,6,3,no", "Elm,Well,Mill,1000,6,4,yes"],
    valves: ["V1,Elm,Mill,open,no"],
    hydrants: ["H1,Mill,500"],
  )
  result = run(town, "--source Well")
  expect result.exit_code == 0
  expect result.stdout == """
    == FLUSHING PLAN ===============================================================
    Pipes          1 to flush, 1 already flushed, 0 left
    Target         5 ft/s, for 2 turnovers of each stretch's water
    Cards          1, to be done in order
    Valve turns    2
    Flushing time  6 minutes
    Water used     3,000 gallons

    == CARD 1 OF 1 =================================================================
    Pipe  From  To     Feet  Inches  Ft/s  Customers
    Oak   Tank  Mill  1,000       6  5.67          3

    [ ] 1. Close valve V1, on Elm at Mill.
    [ ] 2. Open hydrant H1 at Mill. Expect 500 gpm; the stretch needs 441.
    [ ] 3. Flush for 6 minutes, then close hydrant H1.
    [ ] 4. Open valve V1, on Elm at Mill.

    Flushing time  6 minutes
    Water used     3,000 gallons
    Customers      3 on the stretch
    Valves after   all as they started

    """
}

test "a valve farther along stands in for a broken one" with scenarios {
  town = tables(
    pipes: [
      "Oak,Tank,Mill,1000,6,3,no", "Elm,Mill,Farm,1000,6,4,yes", "Back,Farm,Tank,1000,6,5,yes",
    ],
    valves: ["V1,Elm,Mill,open,yes", "V2,Back,Farm,open,no"],
    hydrants: ["H1,Mill,500"],
  )
  result = run(town)
  expect result.exit_code == 0
  expect result.stdout == """
    == FLUSHING PLAN ===============================================================
    Pipes          1 to flush, 2 already flushed, 0 left
    Target         5 ft/s, for 2 turnovers of each stretch's water
    Cards          1, to be done in order
    Valve turns    2
    Flushing time  6 minutes
    Water used     3,000 gallons

    == CARD 1 OF 1 =================================================================
    Pipe  From  To     Feet  Inches  Ft/s  Customers
    Oak   Tank  Mill  1,000       6  5.67          3

    [ ] 1. Close valve V2, on Back at Farm.
    [ ] 2. Open hydrant H1 at Mill. Expect 500 gpm; the stretch needs 441.
    [ ] 3. Flush for 6 minutes, then close hydrant H1.
    [ ] 4. Open valve V2, on Back at Farm.

    Flushing time  6 minutes
    Water used     3,000 gallons
    Customers      3 on the stretch, and 4 beyond it by way of Elm
    Valves after   all as they started

    """
}

test "the speed, the turnovers and the stretch's length all show on the cards" with scenarios {
  town = tables(pipes: ["Oak,Tank,Mill,1000,6,3,no", "Elm,Mill,Farm,1000,6,4,no"], hydrants: [
    "H1,Mill,300", "H2,Farm,300",
  ])
  result = run(town, "--speed 3 --turnovers 3 --stretch 1999")
  expect result.exit_code == 0
  expect result.stdout == """
    == FLUSHING PLAN ===============================================================
    Pipes          2 to flush, 0 already flushed, 0 left
    Target         3 ft/s, for 3 turnovers of each stretch's water
    Cards          2, to be done in order
    Valve turns    0
    Flushing time  30 minutes
    Water used     9,000 gallons

    == CARD 1 OF 2 =================================================================
    Pipe  From  To     Feet  Inches  Ft/s  Customers
    Oak   Tank  Mill  1,000       6  3.40          3

    [ ] 1. Open hydrant H1 at Mill. Expect 300 gpm; the stretch needs 265.
    [ ] 2. Flush for 15 minutes, then close hydrant H1.

    Flushing time  15 minutes
    Water used     4,500 gallons
    Customers      3 on the stretch, and 4 beyond it by way of Elm
    Valves after   all as they started

    == CARD 2 OF 2 =================================================================
    Pipe  From  To     Feet  Inches  Ft/s  Customers
    Elm   Mill  Farm  1,000       6  3.40          4

    [ ] 1. Open hydrant H2 at Farm. Expect 300 gpm; the stretch needs 265.
    [ ] 2. Flush for 15 minutes, then close hydrant H2.

    Flushing time  15 minutes
    Water used     4,500 gallons
    Customers      4 on the stretch
    Valves after   all as they started

    """
}
