// How `--top-speed` throttles a hydrant.
import server/scenarios
import ./harness { one_pipe, run, tables }

test "a hydrant is throttled to the top speed, and the card's figures follow" with scenarios {
  town = tables(pipes: ["Oak,Tank,Mill,2200,4,12,no"], hydrants: ["H1,Mill,900"])
  result = run(town, "--top-speed 10")
  expect result.exit_code == 0
  expect result.stdout == """
    == FLUSHING PLAN ===============================================================
    Pipes          1 to flush, 0 already flushed, 0 left
    Target         5 ft/s, for 2 turnovers of each stretch's water
    Top speed      10 ft/s
    Cards          1, to be done in order
    Valve turns    0
    Flushing time  8 minutes
    Water used     3,128 gallons

    == CARD 1 OF 1 =================================================================
    Pipe  From  To     Feet  Inches  Ft/s  Customers
    Oak   Tank  Mill  2,200       4  9.98         12

    [ ] 1. Open hydrant H1 at Mill. Throttle it to 391 gpm; the stretch needs 196.
    [ ] 2. Flush for 8 minutes, then close hydrant H1.

    Flushing time  8 minutes
    Water used     3,128 gallons
    Customers      12 on the stretch
    Valves after   all as they started

    """
}

test "with no top speed, the hydrant is opened wide" with scenarios {
  town = tables(pipes: ["Oak,Tank,Mill,2200,4,12,no"], hydrants: ["H1,Mill,900"])
  result = run(town)
  expect result.exit_code == 0
  expect result.stdout == """
    == FLUSHING PLAN ===============================================================
    Pipes          1 to flush, 0 already flushed, 0 left
    Target         5 ft/s, for 2 turnovers of each stretch's water
    Cards          1, to be done in order
    Valve turns    0
    Flushing time  4 minutes
    Water used     3,600 gallons

    == CARD 1 OF 1 =================================================================
    Pipe  From  To     Feet  Inches   Ft/s  Customers
    Oak   Tank  Mill  2,200       4  22.97         12

    [ ] 1. Open hydrant H1 at Mill. Expect 900 gpm; the stretch needs 196.
    [ ] 2. Flush for 4 minutes, then close hydrant H1.

    Flushing time  4 minutes
    Water used     3,600 gallons
    Customers      12 on the stretch
    Valves after   all as they started

    """
}

test "a hydrant is only throttled if it gives more than the true top speed allows" with scenarios {
  town = tables(pipes: ["Oak,Tank,Mill,2100,6,12,no", "Elm,Mill,Farm,2000,6,10,no"], hydrants: [
    "H1,Mill,882", "H2,Farm,881",
  ])
  result = run(town, "--top-speed 10")
  expect result.exit_code == 0
  expect result.stdout == """
    == FLUSHING PLAN ===============================================================
    Pipes          2 to flush, 0 already flushed, 0 left
    Target         5 ft/s, for 2 turnovers of each stretch's water
    Top speed      10 ft/s
    Cards          2, to be done in order
    Valve turns    0
    Flushing time  15 minutes
    Water used     13,215 gallons

    == CARD 1 OF 2 =================================================================
    Pipe  From  To     Feet  Inches  Ft/s  Customers
    Oak   Tank  Mill  2,100       6  9.99         12

    [ ] 1. Open hydrant H1 at Mill. Throttle it to 881 gpm; the stretch needs 441.
    [ ] 2. Flush for 8 minutes, then close hydrant H1.

    Flushing time  8 minutes
    Water used     7,048 gallons
    Customers      12 on the stretch, and 10 beyond it by way of Elm
    Valves after   all as they started

    == CARD 2 OF 2 =================================================================
    Pipe  From  To     Feet  Inches  Ft/s  Customers
    Elm   Mill  Farm  2,000       6  9.99         10

    [ ] 1. Open hydrant H2 at Farm. Expect 881 gpm; the stretch needs 441.
    [ ] 2. Flush for 7 minutes, then close hydrant H2.

    Flushing time  7 minutes
    Water used     6,167 gallons
    Customers      10 on the stretch
    Valves after   all as they started

    """
}

test "the stretch's narrowest pipe sets the flow" with scenarios {
  town = tables(pipes: ["Oak,Tank,Mill,1200,6,12,no", "Ash,Mill,Farm,900,4,3,no"], hydrants: [
    "H1,Farm,760",
  ])
  result = run(town, "--top-speed 12.5")
  expect result.exit_code == 0
  expect result.stdout == """
    == FLUSHING PLAN ===============================================================
    Pipes          2 to flush, 0 already flushed, 0 left
    Target         5 ft/s, for 2 turnovers of each stretch's water
    Top speed      12.5 ft/s
    Cards          1, to be done in order
    Valve turns    0
    Flushing time  10 minutes
    Water used     4,890 gallons

    == CARD 1 OF 1 =================================================================
    Pipe  From  To     Feet  Inches   Ft/s  Customers
    Oak   Tank  Mill  1,200       6   5.54         12
    Ash   Mill  Farm    900       4  12.48          3

    [ ] 1. Open hydrant H1 at Farm. Throttle it to 489 gpm; the stretch needs 441.
    [ ] 2. Flush for 10 minutes, then close hydrant H1.

    Flushing time  10 minutes
    Water used     4,890 gallons
    Customers      15 on the stretch
    Valves after   all as they started

    """
}

test "a flushed pipe in the stretch keeps to the top speed too" with scenarios {
  town = tables(pipes: ["Main,Tank,Mill,1800,8,20,no", "Spur,Mill,Farm,400,6,2,yes"], hydrants: [
    "H1,Farm,1200",
  ])
  result = run(town, "--top-speed 10")
  expect result.exit_code == 0
  expect result.stdout == """
    == FLUSHING PLAN ===============================================================
    Pipes          1 to flush, 1 already flushed, 0 left
    Target         5 ft/s, for 2 turnovers of each stretch's water
    Top speed      10 ft/s
    Cards          1, to be done in order
    Valve turns    0
    Flushing time  13 minutes
    Water used     11,453 gallons

    == CARD 1 OF 1 =================================================================
    Pipe  From  To     Feet  Inches  Ft/s  Customers
    Main  Tank  Mill  1,800       8  5.62         20
    Spur  Mill  Farm    400       6  9.99          2

    [ ] 1. Open hydrant H1 at Farm. Throttle it to 881 gpm; the stretch needs 784.
    [ ] 2. Flush for 13 minutes, then close hydrant H1.

    Flushing time  13 minutes
    Water used     11,453 gallons
    Customers      22 on the stretch
    Valves after   all as they started

    """
}

test "a pipe that only feeds the stretch may pass the top speed" with scenarios {
  town = tables(pipes: ["Feed,Tank,Mill,300,4,0,yes", "Elm,Mill,Farm,2000,6,10,no"], hydrants: [
    "H1,Farm,700",
  ])
  result = run(town, "--top-speed 10")
  expect result.exit_code == 0
  expect result.stdout == """
    == FLUSHING PLAN ===============================================================
    Pipes          1 to flush, 1 already flushed, 0 left
    Target         5 ft/s, for 2 turnovers of each stretch's water
    Top speed      10 ft/s
    Cards          1, to be done in order
    Valve turns    0
    Flushing time  9 minutes
    Water used     6,300 gallons

    == CARD 1 OF 1 =================================================================
    Pipe  From  To     Feet  Inches  Ft/s  Customers
    Elm   Mill  Farm  2,000       6  7.94         10

    [ ] 1. Open hydrant H1 at Farm. Expect 700 gpm; the stretch needs 441.
    [ ] 2. Flush for 9 minutes, then close hydrant H1.

    Flushing time  9 minutes
    Water used     6,300 gallons
    Customers      10 on the stretch
    Valves after   all as they started

    """
}

test "days are worked out from the throttled flows" with scenarios {
  town = tables(pipes: ["Oak,Tank,Mill,2100,6,12,no", "Ash,Mill,Farm,2200,4,5,no"], hydrants: [
    "H1,Mill,1200", "H2,Farm,800",
  ])
  result = run(town, "--top-speed 10 --day 45")
  expect result.exit_code == 0
  expect result.stdout == """
    == FLUSHING PLAN ===============================================================
    Pipes          2 to flush, 0 already flushed, 0 left
    Target         5 ft/s, for 2 turnovers of each stretch's water
    Top speed      10 ft/s
    Cards          2, to be done in order
    Days           2
    Valve turns    0
    Flushing time  16 minutes
    Water used     10,176 gallons

    == DAY 1 OF 2 ==================================================================
    Cards          1
    Work time      23 minutes
    Water used     7,048 gallons
    Notify         17 customers on Oak, Ash

    == CARD 1 OF 2 =================================================================
    Pipe  From  To     Feet  Inches  Ft/s  Customers
    Oak   Tank  Mill  2,100       6  9.99         12

    [ ] 1. Open hydrant H1 at Mill. Throttle it to 881 gpm; the stretch needs 441.
    [ ] 2. Flush for 8 minutes, then close hydrant H1.

    Flushing time  8 minutes
    Water used     7,048 gallons
    Customers      12 on the stretch, and 5 beyond it by way of Ash
    Valves after   all as they started

    == DAY 2 OF 2 ==================================================================
    Cards          2
    Work time      23 minutes
    Water used     3,128 gallons
    Notify         5 customers on Ash

    == CARD 2 OF 2 =================================================================
    Pipe  From  To     Feet  Inches  Ft/s  Customers
    Ash   Mill  Farm  2,200       4  9.98          5

    [ ] 1. Open hydrant H2 at Farm. Throttle it to 391 gpm; the stretch needs 196.
    [ ] 2. Flush for 8 minutes, then close hydrant H2.

    Flushing time  8 minutes
    Water used     3,128 gallons
    Customers      5 on the stretch
    Valves after   all as they started

    """
}

test "a pipe is left if the top speed won't let it be scoured" with scenarios {
  low = run(one_pipe, "--top-speed 4")
  expect low.exit_code == 1
  expect low.stdout.ends_with("- P1: it needs 441 gpm, and the top speed allows it only 352\n")

  town = tables(pipes: ["P1,Tank,A,1000,6,3,", "P2,A,B,1000,4,8,"], hydrants: ["H1,B,900"])
  mixed = run(town, "--top-speed 10")
  expect mixed.exit_code == 1
  expect mixed.stdout.ends_with("""
    - P1: the only way found to flush it would run a pipe over the top speed
    - P2: it can only be fed through other pipes that are left

    """)
}

test "a top speed that equals the speed leaves no flow to scour a pipe" with scenarios {
  town = tables(pipes: ["Oak,Tank,Mill,1000,6,3,no"], hydrants: ["H1,Mill,500"])
  result = run(town, "--top-speed 5")
  expect result.exit_code == 1
  expect result.stdout == """
    == FLUSHING PLAN ===============================================================
    Pipes          0 to flush, 0 already flushed, 1 left
    Target         5 ft/s, for 2 turnovers of each stretch's water
    Top speed      5 ft/s
    Cards          0, to be done in order
    Valve turns    0
    Flushing time  0 minutes
    Water used     0 gallons

    == PIPES LEFT UNFLUSHED ========================================================
    - Oak: it needs 441 gpm, and the top speed allows it only 440

    """
}
