// Runs the real main on a simulated machine. The other files in this folder each test one subject
// this way.
import server/scenarios { CommandResult, run_command }
import ../input { Tables }
import ../main

// The tables that have these rows, under the usual headings.
pub fn tables(pipes: [Str], valves: [Str] = [], hydrants: [Str] = []) -> Tables {
  Tables {
    pipes: table_of("pipe,from,to,length_ft,diameter_in,customers,flushed", pipes),
    valves: table_of("valve,pipe,at,position,broken", valves),
    hydrants: table_of("hydrant,at,flow_gpm", hydrants),
  }
}

fn table_of(headings: Str, rows: [Str]) -> Text {
  "{headings}\n" + rows.map(row => "{row}\n").join("")
}

// The least that can be planned. It has no `flushed` column.
pub const one_pipe = Tables {
  pipes: "pipe,from,to,length_ft,diameter_in,customers\nP1,Tank,A,1000,6,3\n",
  valves: "valve,pipe,at,position,broken\n",
  hydrants: "hydrant,at,flow_gpm\nH1,A,500\n",
}

// Plans the town with these options.
pub fn run(town: Tables, options: Str = "", source: Str = "Tank") -> CommandResult {
  var result = CommandResult {}
  with_town(town, () => { result = run_command("town --source {source} {options}") })
  result
}

// For a test that starts the command itself. The tables are in a folder named town.
pub fn with_town(town: Tables, scene: fn()) {
  scenarios.run(
    main.main,
    autostart: false,
    files: [
      ("town/pipes.csv", town.pipes),
      ("town/valves.csv", town.valves),
      ("town/hydrants.csv", town.hydrants),
    ],
    scene,
  )
}
