// A flush that turns no valve is never missed.
import server/scenarios
import ./harness { run, tables }

// A main forks to a plain road and to a looped village, whose hydrant is nearer.
const village = tables(
  pipes: [
    "Main,Tank,J0,500,6,0,no", "Road,J0,Farm,5000,6,4,no", "P0,J0,J1,200,6,5,no",
    "P1,J1,J2,200,6,5,no", "P2,J3,J4,200,6,5,no", "P3,J4,J5,200,6,5,no", "P4,J6,J7,200,6,5,no",
    "P5,J7,J8,200,6,5,no", "P6,J0,J3,200,6,5,no", "P7,J1,J4,200,6,5,no", "P8,J2,J5,200,6,5,no",
    "P9,J3,J6,200,6,5,no", "P10,J4,J7,200,6,5,no", "P11,J5,J8,200,6,5,no",
  ],
  valves: [
    "V0,P0,J0,open,no", "V1,P1,J1,open,no", "V2,P2,J3,open,no", "V3,P3,J4,open,no",
    "V4,P4,J6,open,no", "V5,P5,J7,open,no", "V6,P6,J0,open,no", "V7,P7,J1,open,no",
    "V8,P8,J2,open,no", "V9,P9,J3,open,no", "V10,P10,J4,open,no", "V11,P11,J5,open,no",
  ],
  hydrants: ["H1,Farm,900", "H2,J8,900"],
)

test "a village beside the road doesn't hide the flush that turns no valve" with scenarios {
  result = run(village, "--day 33")
  expect result.exit_code == 1
  expect result.stdout == """
    == FLUSHING PLAN ===============================================================
    Pipes          2 to flush, 0 already flushed, 12 left
    Target         5 ft/s, for 2 turnovers of each stretch's water
    Cards          1, to be done in order
    Days           1
    Valve turns    0
    Flushing time  18 minutes
    Water used     16,200 gallons

    == PIPES LEFT UNFLUSHED ========================================================
    - P0: the only way found to flush it doesn't fit in a day
    - P6: the only way found to flush it doesn't fit in a day
    - P1: it can only be fed through other pipes that are left
    - P2: it can only be fed through other pipes that are left
    - P3: it can only be fed through other pipes that are left
    - P4: it can only be fed through other pipes that are left
    - P5: it can only be fed through other pipes that are left
    - P7: it can only be fed through other pipes that are left
    - P8: it can only be fed through other pipes that are left
    - P9: it can only be fed through other pipes that are left
    - P10: it can only be fed through other pipes that are left
    - P11: it can only be fed through other pipes that are left

    == DAY 1 OF 1 ==================================================================
    Cards          1
    Work time      33 minutes
    Water used     16,200 gallons
    Notify         64 customers on Road, P0, P1, P2, P3, P4, P5, P6, P7, P8, P9,
                   P10, P11

    == CARD 1 OF 1 =================================================================
    Pipe  From  To     Feet  Inches   Ft/s  Customers
    Main  Tank  J0      500       6  10.21          0
    Road  J0    Farm  5,000       6  10.21          4

    [ ] 1. Open hydrant H1 at Farm. Expect 900 gpm; the stretch needs 441.
    [ ] 2. Flush for 18 minutes, then close hydrant H1.

    Flushing time  18 minutes
    Water used     16,200 gallons
    Customers      4 on the stretch, and 60 beyond it by way of P0, P6
    Valves after   all as they started

    """
}

test "a flush that turns no valve is throttled like any other" with scenarios {
  result = run(village, "--day 480 --valve-time 240 --top-speed 10")
  expect result.exit_code == 1
  expect result.stdout == """
    == FLUSHING PLAN ===============================================================
    Pipes          2 to flush, 0 already flushed, 12 left
    Target         5 ft/s, for 2 turnovers of each stretch's water
    Top speed      10 ft/s
    Cards          1, to be done in order
    Days           1
    Valve turns    0
    Flushing time  19 minutes
    Water used     16,739 gallons

    == PIPES LEFT UNFLUSHED ========================================================
    - P0: the only way found to flush it doesn't fit in a day
    - P6: the only way found to flush it doesn't fit in a day
    - P1: it can only be fed through other pipes that are left
    - P2: it can only be fed through other pipes that are left
    - P3: it can only be fed through other pipes that are left
    - P4: it can only be fed through other pipes that are left
    - P5: it can only be fed through other pipes that are left
    - P7: it can only be fed through other pipes that are left
    - P8: it can only be fed through other pipes that are left
    - P9: it can only be fed through other pipes that are left
    - P10: it can only be fed through other pipes that are left
    - P11: it can only be fed through other pipes that are left

    == DAY 1 OF 1 ==================================================================
    Cards          1
    Work time      34 minutes
    Water used     16,739 gallons
    Notify         64 customers on Road, P0, P1, P2, P3, P4, P5, P6, P7, P8, P9,
                   P10, P11

    == CARD 1 OF 1 =================================================================
    Pipe  From  To     Feet  Inches  Ft/s  Customers
    Main  Tank  J0      500       6  9.99          0
    Road  J0    Farm  5,000       6  9.99          4

    [ ] 1. Open hydrant H1 at Farm. Throttle it to 881 gpm; the stretch needs 441.
    [ ] 2. Flush for 19 minutes, then close hydrant H1.

    Flushing time  19 minutes
    Water used     16,739 gallons
    Customers      4 on the stretch, and 60 beyond it by way of P0, P6
    Valves after   all as they started

    """
}

test "a flush that turns no valve still has to fit in a day" with scenarios {
  result = run(village, "--day 32")
  expect result.exit_code == 1
  expect result.stdout == """
    == FLUSHING PLAN ===============================================================
    Pipes          0 to flush, 0 already flushed, 14 left
    Target         5 ft/s, for 2 turnovers of each stretch's water
    Cards          0, to be done in order
    Days           0
    Valve turns    0
    Flushing time  0 minutes
    Water used     0 gallons

    == PIPES LEFT UNFLUSHED ========================================================
    - Main: the only way found to flush it doesn't fit in a day
    - Road: it can only be fed through other pipes that are left
    - P0: it can only be fed through other pipes that are left
    - P1: it can only be fed through other pipes that are left
    - P2: it can only be fed through other pipes that are left
    - P3: it can only be fed through other pipes that are left
    - P4: it can only be fed through other pipes that are left
    - P5: it can only be fed through other pipes that are left
    - P6: it can only be fed through other pipes that are left
    - P7: it can only be fed through other pipes that are left
    - P8: it can only be fed through other pipes that are left
    - P9: it can only be fed through other pipes that are left
    - P10: it can only be fed through other pipes that are left
    - P11: it can only be fed through other pipes that are left

    """
}

test "a stretch takes in a narrow, clean pipe if only its throttling saves enough water"
    with scenarios {
  town = tables(pipes: ["Spur,Tank,Mill,10,4,0,yes", "Road,Mill,Farm,1000,6,4,no"], hydrants: [
    "H1,Farm,900",
  ])
  result = run(town, "--top-speed 12 --day 60 --day-water 3290")
  expect result.exit_code == 0
  expect result.stdout == """
    == FLUSHING PLAN ===============================================================
    Pipes          1 to flush, 1 already flushed, 0 left
    Target         5 ft/s, for 2 turnovers of each stretch's water
    Top speed      12 ft/s
    Cards          1, to be done in order
    Days           1
    Valve turns    0
    Flushing time  7 minutes
    Water used     3,290 gallons

    == DAY 1 OF 1 ==================================================================
    Cards          1
    Work time      22 minutes
    Water used     3,290 gallons
    Notify         4 customers on Road

    == CARD 1 OF 1 =================================================================
    Pipe  From  To     Feet  Inches   Ft/s  Customers
    Spur  Tank  Mill     10       4  11.99          0
    Road  Mill  Farm  1,000       6   5.33          4

    [ ] 1. Open hydrant H1 at Farm. Throttle it to 470 gpm; the stretch needs 441.
    [ ] 2. Flush for 7 minutes, then close hydrant H1.

    Flushing time  7 minutes
    Water used     3,290 gallons
    Customers      4 on the stretch
    Valves after   all as they started

    """
}
