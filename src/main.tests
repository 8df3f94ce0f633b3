// These tests run the real main on a simulated machine.
import server/scenarios { CommandResult, run_command, start_command, write_file }

const pipes = "pipe,from,to,length_ft,diameter_in,customers\nP1,Tank,A,1000,6,3\n"

fn with_tool(scene: fn()) {
  scenarios.run(
    main,
    autostart: false,
    files: [
      ("town/pipes.csv", pipes),
      ("town/valves.csv", "valve,pipe,at,position,broken\n"),
      ("town/hydrants.csv", "hydrant,at,flow_gpm\nH1,A,500\n"),
    ],
    scene,
  )
}

fn refusal(message: Str) -> CommandResult {
  CommandResult { exit_code: 2, stderr: "flushplan: {message}\n" }
}

test "a network is read from its folder" with scenarios {
  with_tool(() => {
    expect run_command("town --source Tank") == CommandResult { stdout: "1 pipe\n" }
  })
}

test "bad input prints one line and no plan" with scenarios {
  with_tool(() => {
    expect run_command("city --source Tank") == refusal("city/pipes.csv: no such file or folder")
    expect run_command("town --source Well") == refusal("--source: no pipe ends at Well")
    expect run_command("town").exit_code == 2

    write_file("town/pipes.csv", pipes + "P1,A,B,10,6,0\n")
    expect run_command("town --source Tank") == refusal("pipes.csv: pipe P1 is listed twice")
  })
}

test "a reader that goes away ends the tool with 141" with scenarios {
  with_tool(() => {
    process = start_command("town --source Tank")
    process.close_output()
    expect process.wait_for_exit(1m) == 141
  })
}
