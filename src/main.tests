// These tests run the real main on a simulated machine.
import server/scenarios { run_command, start_command, write_file }

const pipes = "pipe,from,to,length_ft,diameter_in,customers\nP1,Tank,A,1000,6,3\n"
const valves = "valve,pipe,at,position,broken\n"
const hydrants = "hydrant,at,flow_gpm\nH1,A,500\n"

fn with_tool(scene: fn()) {
  scenarios.run(
    main,
    autostart: false,
    files: [
      ("town/pipes.csv", pipes),
      ("town/valves.csv", valves),
      ("town/hydrants.csv", hydrants),
    ],
    scene,
  )
}

test "a pipe that's left is explained, and the exit code says so" with scenarios {
  with_tool(() => {
    result = run_command("town --source Tank --speed 6")
    expect (result.exit_code, result.stderr) == (1, "flushplan: 1 pipe is left unflushed\n")
    expect result.stdout.ends_with("- P1: it needs 529 gpm, and no hydrant gives more than 500\n")
  })
}

test "the pipes that hold others up are listed first" with scenarios {
  with_tool(() => {
    write_file(
      "town/pipes.csv",
      pipes + "P2,B,C,10,6,0\nP3,A,B,10,6,0\nP4,A,D,10,6,0\nP5,D,E,10,6,0\n",
    )
    write_file("town/valves.csv", valves + "V1,P4,D,closed,yes\n")
    expect run_command("town --source Tank").stdout.contains("""
      - P3: no stretch was found from it to a hydrant with enough flow (441 gpm or
        more)
      - P4: it's shut by a broken valve: V1
      - P5: no water can get to it from a source
      - P2: it can only be fed through other pipes that are left
      """)
  })
}

test "the options change the plan" with scenarios {
  with_tool(() => {
    expect run_command("town --source Tank --turnovers 3").stdout.contains("Flush for 9 minutes")

    write_file("town/pipes.csv", pipes + "P2,A,B,1000,6,8\n")
    write_file("town/hydrants.csv", hydrants + "H2,B,500\n")
    expect run_command("town --source Tank").stdout.contains("CARD 1 OF 1")
    expect run_command("town --source Tank --stretch 1999").stdout.contains("CARD 1 OF 2")
    expect run_command("town --source Tank --speed 0").exit_code == 2
  })
}

test "a reader that goes away ends the tool with 141" with scenarios {
  with_tool(() => {
    process = start_command("town --source Tank")
    process.close_output()
    expect process.wait_for_exit(1m) == 141
  })
}

// Plans tables that have these rows, and checks the exit code and all that's printed.
fn expect_plan(
  options: Str,
  pipe_rows: Str,
  valve_rows: Str,
  hydrant_rows: Str,
  exit_code: Int,
  plan: Str,
) {
  with_tool(() => {
    write_file(
      "town/pipes.csv",
      "pipe,from,to,length_ft,diameter_in,customers,flushed\n{pipe_rows}",
    )
    write_file("town/valves.csv", "valve,pipe,at,position,broken\n{valve_rows}")
    write_file("town/hydrants.csv", "hydrant,at,flow_gpm\n{hydrant_rows}")
    result = run_command("town --source Tank {options}")
    expect result.stdout == plan
    expect result.exit_code == exit_code
  })
}

test "a day's option is refused by name if it's out of range or has no --day" with scenarios {
  with_tool(() => {
    for option in ["--day-water", "--card-time", "--valve-time"] {
      result = run_command("town --source Tank {option} 10")
      expect (result.exit_code, result.stdout) == (2, "")
      expect result.stderr.contains("{option} needs --day")
    }

    for (option, low, high) in [
      ("--day", 1, 1440),
      ("--day-water", 1, 100_000_000),
      ("--card-time", 0, 1440),
      ("--valve-time", 0, 1440),
    ] {
      command = "town --source Tank {if option == "--day" { "" } else { "--day 60 " }}{option}"
      for good in [low, high] { expect run_command("{command} {good}").exit_code <= 1 }
      for bad in ["{low - 1}", "{high + 1}", "7.5", "ten"] {
        result = run_command("{command} {bad}")
        expect (result.exit_code, result.stdout) == (2, "")
        expect result.stderr.contains("{option} ")
      }
    }
  })
}

test "a top speed is refused by name unless it's 0.01 to 100, with up to two decimals"
    with scenarios {
  with_tool(() => {
    for (good, shown) in [("0.01", "0.01"), ("7.50", "7.5"), ("100", "100")] {
      result = run_command("town --source Tank --top-speed {good}")
      expect result.stdout.contains("water\nTop speed      {shown} ft/s\nCards ")
    }

    for bad in ["0", "-1", "100.01", "7.125", "ten"] {
      result = run_command("town --source Tank --top-speed {bad}")
      expect (result.exit_code, result.stdout) == (2, "")
      expect result.stderr.contains("--top-speed ")
    }
  })
}

test "a pipe isn't left and blamed on a limit that its flush keeps to" with scenarios {
  pipe_rows = """
    A,60,61,878,4,5,yes
    B,55,65,655,6,5,yes
    C,51,61,211,8,5,yes
    D,50,51,764,4,5,yes
    E,55,66,1081,6,5,yes
    F,35,66,1180,8,5,no
    G,51,42,431,4,5,yes
    H,65,91,1127,6,5,no
    I,35,42,1471,6,5,no
    J,4,35,796,6,5,yes
    K,50,60,375,6,5,no
    L,61,91,718,4,5,yes
    M,42,35,1075,8,5,yes
    N,61,42,886,4,5,yes
    O,35,66,864,6,5,yes

    """
  valve_rows = """
    VA,A,60,open,no
    VC,C,61,open,no
    VD,D,51,open,no
    VF,F,66,open,no
    VG,G,51,open,no
    VI,I,42,open,no
    VJ,J,35,open,no
    VL,L,91,open,no
    VM,M,42,open,no
    VN,N,61,open,no
    VO,O,66,open,no

    """
  options = each("", " --top-speed 100", " --day 1440 --card-time 0 --valve-time 0")
  with_tool(() => {
    write_file(
      "town/pipes.csv",
      "pipe,from,to,length_ft,diameter_in,customers,flushed\n{pipe_rows}",
    )
    write_file("town/valves.csv", valves + valve_rows)
    write_file("town/hydrants.csv", "hydrant,at,flow_gpm\nH1,66,900\n")
    result = run_command("town --source 4{options}")
    expect (result.exit_code, result.stderr) == (0, "")
    expect result.stdout.contains("\nK     50    60")
  })
}

test "the top speed is blamed, and not a day that the flush would fit in" with scenarios {
  plan = """
    == FLUSHING PLAN ===============================================================
    Pipes          0 to flush, 0 already flushed, 2 left
    Target         5 ft/s, for 2 turnovers of each stretch's water
    Top speed      10 ft/s
    Cards          0, to be done in order
    Days           0
    Valve turns    0
    Flushing time  0 minutes
    Water used     0 gallons

    == PIPES LEFT UNFLUSHED ========================================================
    - Oak: the only way found to flush it would run a pipe over the top speed
    - Elm: it can only be fed through other pipes that are left

    """
  expect_plan(
    "--top-speed 10 --day 1440",
    "Oak,Tank,Mill,1000,6,3,no\nElm,Mill,Farm,1000,4,4,no\n",
    "",
    "H1,Farm,900\n",
    1,
    plan,
  )
}

test "a narrow pipe is blamed, and not a top speed or a day that the flush keeps to"
    with scenarios {
  plan = """
    == FLUSHING PLAN ===============================================================
    Pipes          0 to flush, 2 already flushed, 1 left
    Target         5 ft/s, for 2 turnovers of each stretch's water
    Top speed      100 ft/s
    Cards          0, to be done in order
    Days           0
    Valve turns    0
    Flushing time  0 minutes
    Water used     0 gallons

    == PIPES LEFT UNFLUSHED ========================================================
    - Oak: the only way found to flush it has a pipe too narrow for the flow

    """
  expect_plan(
    "--top-speed 100 --day 1440",
    "Trunk,Tank,Mill,1000,8,3,yes\nLane,Tank,Fork,1000,3,2,yes\nOak,Fork,Mill,500,6,4,no\n",
    "V1,Trunk,Mill,open,no\n",
    "H1,Mill,900\n",
    1,
    plan,
  )
}

test "each pipe that's left gets its own reason, and those that only wait come last"
    with scenarios {
  plan = """
    == FLUSHING PLAN ===============================================================
    Pipes          0 to flush, 0 already flushed, 6 left
    Target         5 ft/s, for 2 turnovers of each stretch's water
    Cards          0, to be done in order
    Valve turns    0
    Flushing time  0 minutes
    Water used     0 gallons

    == PIPES LEFT UNFLUSHED ========================================================
    - Trunk: it needs 1,763 gpm, and no hydrant gives more than 500
    - Oak: it's shut by a broken valve: V1
    - Ash: no water can get to it from a source
    - Elm: water can go around it through pipes that have no working valve
    - Fir: water can go around it through pipes that have no working valve
    - Lane: it can only be fed through other pipes that are left

    """
  expect_plan(
    "",
    "Lane,Square,Farm,500,6,1,no\nTrunk,Tank,Square,900,12,0,no\nOak,Tank,Mill,1000,6,3,no\nAsh,Mill,Ridge,400,4,2,no\nElm,Tank,Pond,700,6,4,no\nFir,Tank,Pond,800,6,5,no\n",
    "V1,Oak,Tank,closed,yes\n",
    "H1,Pond,500\nH2,Farm,480\n",
    1,
    plan,
  )
}
