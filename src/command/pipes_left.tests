// How the pipes that are left are listed, and what's blamed for each.
import server/scenarios
import ./harness { one_pipe, run, tables }

test "a pipe that's left is explained, and the exit code says so" with scenarios {
  result = run(one_pipe, "--speed 6")
  expect (result.exit_code, result.stderr) == (1, "flushplan: 1 pipe is left unflushed\n")
  expect result.stdout.ends_with("- P1: it needs 529 gpm, and no hydrant gives more than 500\n")
}

test "the pipes that hold others up are listed first" with scenarios {
  town = tables(
    pipes: [
      "P1,Tank,A,1000,6,3,", "P2,B,C,10,6,0,", "P3,A,B,10,6,0,", "P4,A,D,10,6,0,", "P5,D,E,10,6,0,",
    ],
    valves: ["V1,P4,D,closed,yes"],
    hydrants: ["H1,A,500"],
  )
  expect run(town).stdout.contains("""
    - P3: no stretch was found from it to a hydrant with enough flow (441 gpm or
      more)
    - P4: it's shut by a broken valve: V1
    - P5: no water can get to it from a source
    - P2: it can only be fed through other pipes that are left
    """)
}

test "each pipe that's left gets its own reason, and those that only wait come last"
    with scenarios {
  town = tables(
    pipes: [
      "Lane,Square,Farm,500,6,1,no", "Trunk,Tank,Square,900,12,0,no", "Oak,Tank,Mill,1000,6,3,no",
      "Ash,Mill,Ridge,400,4,2,no", "Elm,Tank,Pond,700,6,4,no", "Fir,Tank,Pond,800,6,5,no",
    ],
    valves: ["V1,Oak,Tank,closed,yes"],
    hydrants: ["H1,Pond,500", "H2,Farm,480"],
  )
  result = run(town)
  expect result.exit_code == 1
  expect result.stdout == """
    == FLUSHING PLAN ===============================================================
    Pipes          0 to flush, 0 already flushed, 6 left
    Target         5 ft/s, for 2 turnovers of each stretch's water
    Cards          0, to be done in order
    Valve turns    0
    Flushing time  0 minutes
    Water used     0 gallons

    == PIPES LEFT UNFLUSHED ========================================================
    - Trunk: it needs 1,763 gpm, and no hydrant gives more than 500
    - Oak: it's shut by a broken valve: V1
    - Ash: no water can get to it from a source
    - Elm: water can go around it through pipes that have no working valve
    - Fir: water can go around it through pipes that have no working valve
    - Lane: it can only be fed through other pipes that are left

    """
}

test "the top speed is blamed, and not a day that the flush would fit in" with scenarios {
  town = tables(pipes: ["Oak,Tank,Mill,1000,6,3,no", "Elm,Mill,Farm,1000,4,4,no"], hydrants: [
    "H1,Farm,900",
  ])
  result = run(town, "--top-speed 10 --day 1440")
  expect result.exit_code == 1
  expect result.stdout == """
    == FLUSHING PLAN ===============================================================
    Pipes          0 to flush, 0 already flushed, 2 left
    Target         5 ft/s, for 2 turnovers of each stretch's water
    Top speed      10 ft/s
    Cards          0, to be done in order
    Days           0
    Valve turns    0
    Flushing time  0 minutes
    Water used     0 gallons

    == PIPES LEFT UNFLUSHED ========================================================
    - Oak: the only way found to flush it would run a pipe over the top speed
    - Elm: it can only be fed through other pipes that are left

    """
}

test "a narrow pipe is blamed, and not a top speed or a day that the flush keeps to"
    with scenarios {
  town = tables(
    pipes: [
      "Trunk,Tank,Mill,1000,8,3,yes", "Lane,Tank,Fork,1000,3,2,yes", "Oak,Fork,Mill,500,6,4,no",
    ],
    valves: ["V1,Trunk,Mill,open,no"],
    hydrants: ["H1,Mill,900"],
  )
  result = run(town, "--top-speed 100 --day 1440")
  expect result.exit_code == 1
  expect result.stdout == """
    == FLUSHING PLAN ===============================================================
    Pipes          0 to flush, 2 already flushed, 1 left
    Target         5 ft/s, for 2 turnovers of each stretch's water
    Top speed      100 ft/s
    Cards          0, to be done in order
    Days           0
    Valve turns    0
    Flushing time  0 minutes
    Water used     0 gallons

    == PIPES LEFT UNFLUSHED ========================================================
    - Oak: the only way found to flush it has a pipe too narrow for the flow

    """
}

test "a pipe isn't left and blamed on a limit that its flush keeps to" with scenarios {
  town = tables(
    pipes: [
      "A,60,61,878,4,5,yes", "B,55,65,655,6,5,yes", "C,51,61,211,8,5,yes", "D,50,51,764,4,5,yes",
      "E,55,66,1081,6,5,yes", "F,35,66,1180,8,5,no", "G,51,42,431,4,5,yes", "H,65,91,1127,6,5,no",
      "I,35,42,1471,6,5,no", "J,4,35,796,6,5,yes", "K,50,60,375,6,5,no", "L,61,91,718,4,5,yes",
      "M,42,35,1075,8,5,yes", "N,61,42,886,4,5,yes", "O,35,66,864,6,5,yes",
    ],
    valves: [
      "VA,A,60,open,no", "VC,C,61,open,no", "VD,D,51,open,no", "VF,F,66,open,no", "VG,G,51,open,no",
      "VI,I,42,open,no", "VJ,J,35,open,no", "VL,L,91,open,no", "VM,M,42,open,no", "VN,N,61,open,no",
      "VO,O,66,open,no",
    ],
    hydrants: ["H1,66,900"],
  )
  options = each("", "--top-speed 100", "--day 1440 --card-time 0 --valve-time 0")
  result = run(town, options, source: "4")
  expect (result.exit_code, result.stderr) == (0, "")
  expect result.stdout.contains("\nK     50    60")
}
