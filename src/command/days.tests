// How `--day` divides a plan, and keeps each day within its work and water.
import server/scenarios
import ./harness { run, tables }

test "a day may take exactly its limit, and its sheet says whom to notify" with scenarios {
  town = tables(
    pipes: ["Ash,Farm,Ridge,2200,4,1,", "Elm,Mill,Farm,2000,6,10,", "Oak,Tank,Mill,2100,6,12,"],
    hydrants: ["H1,Mill,500", "H2,Farm,450", "H3,Ridge,200"],
  )
  result = run(town, "--day 57")
  expect result.exit_code == 0
  expect result.stdout == """
    == FLUSHING PLAN ===============================================================
    Pipes          3 to flush, 0 already flushed, 0 left
    Target         5 ft/s, for 2 turnovers of each stretch's water
    Cards          3, to be done in order
    Days           2
    Valve turns    0
    Flushing time  42 minutes
    Water used     15,800 gallons

    == DAY 1 OF 2 ==================================================================
    Cards          1 to 2
    Work time      57 minutes
    Water used     12,800 gallons
    Notify         23 customers on Ash, Elm, Oak

    == CARD 1 OF 3 =================================================================
    Pipe  From  To     Feet  Inches  Ft/s  Customers
    Oak   Tank  Mill  2,100       6  5.67         12

    [ ] 1. Open hydrant H1 at Mill. Expect 500 gpm; the stretch needs 441.
    [ ] 2. Flush for 13 minutes, then close hydrant H1.

    Flushing time  13 minutes
    Water used     6,500 gallons
    Customers      12 on the stretch, and 11 beyond it by way of Elm
    Valves after   all as they started

    == CARD 2 OF 3 =================================================================
    Pipe  From  To     Feet  Inches  Ft/s  Customers
    Elm   Mill  Farm  2,000       6  5.10         10

    [ ] 1. Open hydrant H2 at Farm. Expect 450 gpm; the stretch needs 441.
    [ ] 2. Flush for 14 minutes, then close hydrant H2.

    Flushing time  14 minutes
    Water used     6,300 gallons
    Customers      10 on the stretch, and 1 beyond it by way of Ash
    Valves after   all as they started

    == DAY 2 OF 2 ==================================================================
    Cards          3
    Work time      30 minutes
    Water used     3,000 gallons
    Notify         1 customer on Ash

    == CARD 3 OF 3 =================================================================
    Pipe  From  To      Feet  Inches  Ft/s  Customers
    Ash   Farm  Ridge  2,200       4  5.10          1

    [ ] 1. Open hydrant H3 at Ridge. Expect 200 gpm; the stretch needs 196.
    [ ] 2. Flush for 15 minutes, then close hydrant H3.

    Flushing time  15 minutes
    Water used     3,000 gallons
    Customers      1 on the stretch
    Valves after   all as they started

    """
}

test "a valve stays turned within a day" with scenarios {
  town = tables(
    pipes: ["Oak,Tank,Mill,2100,6,12,", "Elm,Mill,Farm,2000,6,0,", "Back,Tank,Farm,3000,6,7,yes"],
    valves: ["V1,Back,Farm,open,"],
    hydrants: ["H1,Mill,500", "H2,Farm,450"],
  )
  result = run(town, "--day 77")
  expect result.exit_code == 0
  expect result.stdout == """
    == FLUSHING PLAN ===============================================================
    Pipes          2 to flush, 1 already flushed, 0 left
    Target         5 ft/s, for 2 turnovers of each stretch's water
    Cards          2, to be done in order
    Days           1
    Valve turns    2
    Flushing time  27 minutes
    Water used     12,800 gallons

    == DAY 1 OF 1 ==================================================================
    Cards          1 to 2
    Work time      77 minutes
    Water used     12,800 gallons
    Notify         12 customers on Oak

    == CARD 1 OF 2 =================================================================
    Pipe  From  To     Feet  Inches  Ft/s  Customers
    Oak   Tank  Mill  2,100       6  5.67         12

    [ ] 1. Close valve V1, on Back at Farm.
    [ ] 2. Open hydrant H1 at Mill. Expect 500 gpm; the stretch needs 441.
    [ ] 3. Flush for 13 minutes, then close hydrant H1.

    Flushing time  13 minutes
    Water used     6,500 gallons
    Customers      12 on the stretch
    Valves after   V1 closed, until a later card

    == CARD 2 OF 2 =================================================================
    Pipe  From  To     Feet  Inches  Ft/s  Customers
    Elm   Mill  Farm  2,000       6  5.10          0

    [ ] 1. Open hydrant H2 at Farm. Expect 450 gpm; the stretch needs 441.
    [ ] 2. Flush for 14 minutes, then close hydrant H2.
    [ ] 3. Open valve V1, on Back at Farm.

    Flushing time  14 minutes
    Water used     6,300 gallons
    Customers      0 on the stretch
    Valves after   all as they started

    """
}

test "a minute less puts the valve back overnight" with scenarios {
  town = tables(
    pipes: ["Oak,Tank,Mill,2100,6,12,", "Elm,Mill,Farm,2000,6,0,", "Back,Tank,Farm,3000,6,7,yes"],
    valves: ["V1,Back,Farm,open,"],
    hydrants: ["H1,Mill,500", "H2,Farm,450"],
  )
  result = run(town, "--day 76")
  expect result.exit_code == 0
  expect result.stdout == """
    == FLUSHING PLAN ===============================================================
    Pipes          2 to flush, 1 already flushed, 0 left
    Target         5 ft/s, for 2 turnovers of each stretch's water
    Cards          2, to be done in order
    Days           2
    Valve turns    4
    Flushing time  27 minutes
    Water used     12,800 gallons

    == DAY 1 OF 2 ==================================================================
    Cards          1
    Work time      48 minutes
    Water used     6,500 gallons
    Notify         12 customers on Oak

    == CARD 1 OF 2 =================================================================
    Pipe  From  To     Feet  Inches  Ft/s  Customers
    Oak   Tank  Mill  2,100       6  5.67         12

    [ ] 1. Close valve V1, on Back at Farm.
    [ ] 2. Open hydrant H1 at Mill. Expect 500 gpm; the stretch needs 441.
    [ ] 3. Flush for 13 minutes, then close hydrant H1.
    [ ] 4. Open valve V1, on Back at Farm.

    Flushing time  13 minutes
    Water used     6,500 gallons
    Customers      12 on the stretch
    Valves after   all as they started

    == DAY 2 OF 2 ==================================================================
    Cards          2
    Work time      49 minutes
    Water used     6,300 gallons
    Notify         nobody

    == CARD 2 OF 2 =================================================================
    Pipe  From  To     Feet  Inches  Ft/s  Customers
    Elm   Mill  Farm  2,000       6  5.10          0

    [ ] 1. Close valve V1, on Back at Farm.
    [ ] 2. Open hydrant H2 at Farm. Expect 450 gpm; the stretch needs 441.
    [ ] 3. Flush for 14 minutes, then close hydrant H2.
    [ ] 4. Open valve V1, on Back at Farm.

    Flushing time  14 minutes
    Water used     6,300 gallons
    Customers      0 on the stretch
    Valves after   all as they started

    """
}

test "a valve that starts closed is opened each morning" with scenarios {
  town = tables(
    pipes: ["Oak,Tank,Mill,2100,6,0,", "Elm,Mill,Farm,2000,6,0,"],
    valves: ["V1,Oak,Tank,closed,"],
    hydrants: ["H1,Mill,500", "H2,Farm,450"],
  )
  result = run(town, "--day 480 --day-water 12799 --valve-time 3")
  expect result.exit_code == 0
  expect result.stdout == """
    == FLUSHING PLAN ===============================================================
    Pipes          2 to flush, 0 already flushed, 0 left
    Target         5 ft/s, for 2 turnovers of each stretch's water
    Cards          2, to be done in order
    Days           2
    Valve turns    4
    Flushing time  27 minutes
    Water used     12,800 gallons

    == DAY 1 OF 2 ==================================================================
    Cards          1
    Work time      34 minutes
    Water used     6,500 gallons
    Notify         nobody

    == CARD 1 OF 2 =================================================================
    Pipe  From  To     Feet  Inches  Ft/s  Customers
    Oak   Tank  Mill  2,100       6  5.67          0

    [ ] 1. Open valve V1, on Oak at Tank.
    [ ] 2. Open hydrant H1 at Mill. Expect 500 gpm; the stretch needs 441.
    [ ] 3. Flush for 13 minutes, then close hydrant H1.
    [ ] 4. Close valve V1, on Oak at Tank.

    Flushing time  13 minutes
    Water used     6,500 gallons
    Customers      0 on the stretch
    Valves after   all as they started

    == DAY 2 OF 2 ==================================================================
    Cards          2
    Work time      35 minutes
    Water used     6,300 gallons
    Notify         nobody

    == CARD 2 OF 2 =================================================================
    Pipe  From  To     Feet  Inches  Ft/s  Customers
    Elm   Mill  Farm  2,000       6  5.10          0

    [ ] 1. Open valve V1, on Oak at Tank.
    [ ] 2. Open hydrant H2 at Farm. Expect 450 gpm; the stretch needs 441.
    [ ] 3. Flush for 14 minutes, then close hydrant H2.
    [ ] 4. Close valve V1, on Oak at Tank.

    Flushing time  14 minutes
    Water used     6,300 gallons
    Customers      0 on the stretch
    Valves after   all as they started

    """
}

test "a stretch ends early to keep within a day's water" with scenarios {
  town = tables(pipes: ["Oak,Tank,Mill,1000,6,12,", "Elm,Mill,Farm,1000,6,10,"], hydrants: [
    "H1,Mill,500", "H2,Farm,450",
  ])
  result = run(town, "--day 480 --day-water 3150")
  expect result.exit_code == 0
  expect result.stdout == """
    == FLUSHING PLAN ===============================================================
    Pipes          2 to flush, 0 already flushed, 0 left
    Target         5 ft/s, for 2 turnovers of each stretch's water
    Cards          2, to be done in order
    Days           2
    Valve turns    0
    Flushing time  13 minutes
    Water used     6,150 gallons

    == DAY 1 OF 2 ==================================================================
    Cards          1
    Work time      21 minutes
    Water used     3,000 gallons
    Notify         22 customers on Oak, Elm

    == CARD 1 OF 2 =================================================================
    Pipe  From  To     Feet  Inches  Ft/s  Customers
    Oak   Tank  Mill  1,000       6  5.67         12

    [ ] 1. Open hydrant H1 at Mill. Expect 500 gpm; the stretch needs 441.
    [ ] 2. Flush for 6 minutes, then close hydrant H1.

    Flushing time  6 minutes
    Water used     3,000 gallons
    Customers      12 on the stretch, and 10 beyond it by way of Elm
    Valves after   all as they started

    == DAY 2 OF 2 ==================================================================
    Cards          2
    Work time      22 minutes
    Water used     3,150 gallons
    Notify         10 customers on Elm

    == CARD 2 OF 2 =================================================================
    Pipe  From  To     Feet  Inches  Ft/s  Customers
    Elm   Mill  Farm  1,000       6  5.10         10

    [ ] 1. Open hydrant H2 at Farm. Expect 450 gpm; the stretch needs 441.
    [ ] 2. Flush for 7 minutes, then close hydrant H2.

    Flushing time  7 minutes
    Water used     3,150 gallons
    Customers      10 on the stretch
    Valves after   all as they started

    """
}

test "a weaker hydrant is used if only its water is within the day's limit" with scenarios {
  town = tables(pipes: ["Oak,Tank,Mill,1000,6,3,no"], hydrants: ["H1,Mill,500", "H2,Mill,490"])
  result = run(town, "--day 60 --day-water 2999")
  expect result.exit_code == 0
  expect result.stdout == """
    == FLUSHING PLAN ===============================================================
    Pipes          1 to flush, 0 already flushed, 0 left
    Target         5 ft/s, for 2 turnovers of each stretch's water
    Cards          1, to be done in order
    Days           1
    Valve turns    0
    Flushing time  6 minutes
    Water used     2,940 gallons

    == DAY 1 OF 1 ==================================================================
    Cards          1
    Work time      21 minutes
    Water used     2,940 gallons
    Notify         3 customers on Oak

    == CARD 1 OF 1 =================================================================
    Pipe  From  To     Feet  Inches  Ft/s  Customers
    Oak   Tank  Mill  1,000       6  5.56          3

    [ ] 1. Open hydrant H2 at Mill. Expect 490 gpm; the stretch needs 441.
    [ ] 2. Flush for 6 minutes, then close hydrant H2.

    Flushing time  6 minutes
    Water used     2,940 gallons
    Customers      3 on the stretch
    Valves after   all as they started

    """
}

test "a pipe that takes more than a day is left" with scenarios {
  town = tables(
    pipes: ["Ash,Farm,Ridge,500,4,1,", "Elm,Mill,Farm,9000,6,10,", "Oak,Tank,Mill,2100,6,12,"],
    hydrants: ["H1,Mill,500", "H2,Farm,450", "H3,Ridge,200"],
  )
  result = run(town, "--day 60 --card-time 5")
  expect result.exit_code == 1
  expect result.stdout == """
    == FLUSHING PLAN ===============================================================
    Pipes          1 to flush, 0 already flushed, 2 left
    Target         5 ft/s, for 2 turnovers of each stretch's water
    Cards          1, to be done in order
    Days           1
    Valve turns    0
    Flushing time  13 minutes
    Water used     6,500 gallons

    == PIPES LEFT UNFLUSHED ========================================================
    - Elm: the only way found to flush it doesn't fit in a day
    - Ash: it can only be fed through other pipes that are left

    == DAY 1 OF 1 ==================================================================
    Cards          1
    Work time      18 minutes
    Water used     6,500 gallons
    Notify         23 customers on Ash, Elm, Oak

    == CARD 1 OF 1 =================================================================
    Pipe  From  To     Feet  Inches  Ft/s  Customers
    Oak   Tank  Mill  2,100       6  5.67         12

    [ ] 1. Open hydrant H1 at Mill. Expect 500 gpm; the stretch needs 441.
    [ ] 2. Flush for 13 minutes, then close hydrant H1.

    Flushing time  13 minutes
    Water used     6,500 gallons
    Customers      12 on the stretch, and 11 beyond it by way of Elm
    Valves after   all as they started

    """
}

test "a flush is left if its valves take too long" with scenarios {
  town = tables(
    pipes: ["Oak,Tank,Mill,2100,6,12,", "Back,Tank,Mill,3000,6,7,yes"],
    valves: ["V1,Back,Mill,open,"],
    hydrants: ["H1,Mill,500"],
  )
  result = run(town, "--day 60 --card-time 0 --valve-time 24")
  expect result.exit_code == 1
  expect result.stdout == """
    == FLUSHING PLAN ===============================================================
    Pipes          0 to flush, 1 already flushed, 1 left
    Target         5 ft/s, for 2 turnovers of each stretch's water
    Cards          0, to be done in order
    Days           0
    Valve turns    0
    Flushing time  0 minutes
    Water used     0 gallons

    == PIPES LEFT UNFLUSHED ========================================================
    - Oak: the only way found to flush it doesn't fit in a day

    """
}
