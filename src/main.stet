// flushplan FOLDER --source JUNCTION
//
// Reads a water network from a folder of tables.
import cli
import io
import system
import ./input

// Plans the flushing of the network in FOLDER, which has pipes.csv, valves.csv and hydrants.csv.
data Options {
  folder: cli.File,
  sources: Sources,  // a junction where clean water comes in (repeat it for several)
}

Options is cli.Cli { folder as "FOLDER", sources as "--source JUNCTION" }

type Sources = List<Text> where it.size > 0, "is required"

const exit_bad_input: u8 = 2

fn read_tables(folder: Path) -> input.Tables {
  input.Tables {
    pipes: io.read_text("{folder}/{input.pipes_file}"),
    valves: io.read_text("{folder}/{input.valves_file}"),
    hydrants: io.read_text("{folder}/{input.hydrants_file}"),
  }
}

fn report_error(exit_code: u8, message: Str) -> u8 {
  io.report(exit_code, "flushplan: {system.unquoted_line(message)}")
}

fn main() -> u8 {
  options = cli.read<Options>("flushplan") catch e { return cli.report(e) }
  tables = read_tables(options.folder.path()) catch e {
    return report_error(exit_bad_input, e.unquoted())
  }

  network = input.parse(tables, options.sources) catch e {
    return report_error(exit_bad_input, e.message)
  }

  Console.print(network.pipes.size.with_noun("pipe", "pipes"))
  0
}
