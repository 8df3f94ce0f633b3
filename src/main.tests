// These tests run the real main on a simulated machine.
import server/scenarios { run_command, start_command, write_file }

const pipes = "pipe,from,to,length_ft,diameter_in,customers\nP1,Tank,A,1000,6,3\n"
const valves = "valve,pipe,at,position,broken\n"
const hydrants = "hydrant,at,flow_gpm\nH1,A,500\n"

fn with_tool(scene: fn()) {
  scenarios.run(
    main,
    autostart: false,
    files: [
      ("town/pipes.csv", pipes),
      ("town/valves.csv", valves),
      ("town/hydrants.csv", hydrants),
    ],
    scene,
  )
}

test "the options change the plan" with scenarios {
  with_tool(() => {
    expect run_command("town --source Tank --turnovers 3").stdout.contains("Flush for 9 minutes")

    write_file("town/pipes.csv", pipes + "P2,A,B,1000,6,8\n")
    write_file("town/hydrants.csv", hydrants + "H2,B,500\n")
    expect run_command("town --source Tank").stdout.contains("CARD 1 OF 1")
    expect run_command("town --source Tank --stretch 1999").stdout.contains("CARD 1 OF 2")
    expect run_command("town --source Tank --speed 0").exit_code == 2
  })
}

test "a reader that goes away ends the tool with 141" with scenarios {
  with_tool(() => {
    process = start_command("town --source Tank")
    process.close_output()
    expect process.wait_for_exit(1m) == 141
  })
}

test "a day's option is refused by name if it's out of range or has no --day" with scenarios {
  with_tool(() => {
    for option in ["--day-water", "--card-time", "--valve-time"] {
      result = run_command("town --source Tank {option} 10")
      expect (result.exit_code, result.stdout) == (2, "")
      expect result.stderr.contains("{option} needs --day")
    }

    for (option, low, high) in [
      ("--day", 1, 1440),
      ("--day-water", 1, 100_000_000),
      ("--card-time", 0, 1440),
      ("--valve-time", 0, 1440),
    ] {
      command = "town --source Tank {if option == "--day" { "" } else { "--day 60 " }}{option}"
      for good in [low, high] { expect run_command("{command} {good}").exit_code <= 1 }
      for bad in ["{low - 1}", "{high + 1}", "7.5", "ten"] {
        result = run_command("{command} {bad}")
        expect (result.exit_code, result.stdout) == (2, "")
        expect result.stderr.contains("{option} ")
      }
    }
  })
}

test "a top speed is refused by name unless it's 0.01 to 100, with up to two decimals"
    with scenarios {
  with_tool(() => {
    for (good, shown) in [("0.01", "0.01"), ("7.50", "7.5"), ("100", "100")] {
      result = run_command("town --source Tank --top-speed {good}")
      expect result.stdout.contains("water\nTop speed      {shown} ft/s\nCards ")
    }

    for bad in ["0", "-1", "100.01", "7.125", "ten"] {
      result = run_command("town --source Tank --top-speed {bad}")
      expect (result.exit_code, result.stdout) == (2, "")
      expect result.stderr.contains("--top-speed ")
    }
  })
}
