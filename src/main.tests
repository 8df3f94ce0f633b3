// The command line itself. The tests of what the command reads and prints are in command/, which
// has a file for each subject.
import server/scenarios { run_command, start_command }
import ./command/harness { one_pipe, run, tables, with_town }

test "the options change the plan" with scenarios {
  expect run(one_pipe, "--turnovers 3").stdout.contains("Flush for 9 minutes")

  town =
    tables(pipes: ["P1,Tank,A,1000,6,3,", "P2,A,B,1000,6,8,"], hydrants: ["H1,A,500", "H2,B,500"])
  expect run(town).stdout.contains("CARD 1 OF 1")
  expect run(town, "--stretch 1999").stdout.contains("CARD 1 OF 2")
  expect run(town, "--speed 0").exit_code == 2
}

test "a day's option is refused by name if it's out of range or has no --day" with scenarios {
  for option in ["--day-water", "--card-time", "--valve-time"] {
    result = run(one_pipe, "{option} 10")
    expect (result.exit_code, result.stdout) == (2, "")
    expect result.stderr.contains("{option} needs --day")
  }

  for (option, low, high) in [
    ("--day", 1, 1440),
    ("--day-water", 1, 100_000_000),
    ("--card-time", 0, 1440),
    ("--valve-time", 0, 1440),
  ] {
    options = "{if option == "--day" { "" } else { "--day 60 " }}{option}"
    for good in [low, high] { expect run(one_pipe, "{options} {good}").exit_code <= 1 }
    for bad in ["{low - 1}", "{high + 1}", "7.5", "ten"] {
      result = run(one_pipe, "{options} {bad}")
      expect (result.exit_code, result.stdout) == (2, "")
      expect result.stderr.contains("{option} ")
    }
  }
}

test "a top speed is refused by name unless it's 0.01 to 100, with up to two decimals"
    with scenarios {
  for (good, shown) in [("0.01", "0.01"), ("7.50", "7.5"), ("100", "100")] {
    result = run(one_pipe, "--top-speed {good}")
    expect result.stdout.contains("water\nTop speed      {shown} ft/s\nCards ")
  }

  for bad in ["0", "-1", "100.01", "7.125", "ten"] {
    result = run(one_pipe, "--top-speed {bad}")
    expect (result.exit_code, result.stdout) == (2, "")
    expect result.stderr.contains("--top-speed ")
  }
}

test "a reader that goes away ends the tool with 141" with scenarios {
  with_town(one_pipe, () => {
    process = start_command("town --source Tank")
    process.close_output()
    expect process.wait_for_exit(1m) == 141
  })
}
