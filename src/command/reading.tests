// Which tables the command reads, and how it refuses the others.
import server/scenarios { CommandResult, run_command, write_file }
import ../input { Tables }
import ./harness { one_pipe, run, tables, with_town }

fn refusal(message: Str) -> CommandResult {
  CommandResult { exit_code: 2, stderr: "flushplan: {message}\n" }
}

test "bad input prints one line and no plan" with scenarios {
  with_town(one_pipe, () => {
    expect run_command("city --source Tank") == refusal("city/pipes.csv: no such file or folder")
    expect run_command("town --source Well") == refusal("--source: no pipe ends at Well")
    expect run_command("town").exit_code == 2
  })

  twice = Tables { ..one_pipe, pipes: one_pipe.pipes + "P1,A,B,10,6,0\n" }
  expect run(twice) == refusal("pipes.csv: pipe P1 is listed twice")
}

test "a valve that isn't at an end of its pipe is refused" with scenarios {
  town = tables(
    pipes: ["Oak,Tank,Mill,1000,6,3,no", "Elm,Mill,Farm,1000,6,4,no"],
    valves: ["V1,Oak,Farm,open,no"],
    hydrants: ["H1,Farm,500"],
  )
  expect run(town) == refusal("valves.csv: valve V1: pipe Oak doesn't end at Farm")
}

test "a junction that's spelled with other capitals doesn't hide a loop" with scenarios {
  town = tables(
    pipes: ["A,Tank,Mill,1000,6,1,", "B,Tank,Farm,1000,6,1,", "C,Farm,mill,1000,6,1,"],
    hydrants: ["H1,Mill,500"],
  )
  expect run(town)
    == refusal("pipes.csv: junctions Mill and mill differ only in capitals or apostrophes")
}

test "two ditto marks don't swallow a pipe" with scenarios {
  pipes = """
    pipe,from,to,length_ft,diameter_in,customers,notes
    A,Tank,Mill,1000,6,1,PVC
    B,Tank,Farm,1000,6,1,"
    C,Farm,Mill,1000,6,1,"
    """
  town = Tables { ..tables(pipes: [], hydrants: ["H1,Mill,500", "H2,Farm,500"]), pipes }
  expect run(town)
    == refusal("pipes.csv: a cell runs over more than one line, or a quote isn't closed, on line 3")
}

test "a ditto mark that a spreadsheet saved doesn't hide a loop" with scenarios {
  expect run(Tables { ..one_pipe, pipes: one_pipe.pipes + `P2,"""",A,1000,6,4` })
    == refusal("pipes.csv: from: can't be a ditto mark, on line 3")
  expect run(Tables { ..one_pipe, hydrants: one_pipe.hydrants + "”,A,900\n" })
    == refusal("hydrants.csv: hydrant: can't be a ditto mark, on line 3")
}

test "a name may have an inch mark or an apostrophe" with scenarios {
  town = tables(pipes: [`"6"" Main",Tank,O'Hara,1000,6,3,`], hydrants: ["H1,O'Hara,800"])
  result = run(town)
  expect result.exit_code == 0
  expect result.stdout == """
    == FLUSHING PLAN ===============================================================
    Pipes          1 to flush, 0 already flushed, 0 left
    Target         5 ft/s, for 2 turnovers of each stretch's water
    Cards          1, to be done in order
    Valve turns    0
    Flushing time  4 minutes
    Water used     3,200 gallons

    == CARD 1 OF 1 =================================================================
    Pipe     From  To       Feet  Inches  Ft/s  Customers
    6" Main  Tank  O'Hara  1,000       6  9.07          3

    [ ] 1. Open hydrant H1 at O'Hara. Expect 800 gpm; the stretch needs 441.
    [ ] 2. Flush for 4 minutes, then close hydrant H1.

    Flushing time  4 minutes
    Water used     3,200 gallons
    Customers      3 on the stretch
    Valves after   all as they started

    """
}

test "a heading with a capital isn't ignored" with scenarios {
  pipes = """
    pipe,from,to,length_ft,diameter_in,customers,Flushed
    Trunk,Tank,Mill,1000,12,0,yes
    Road,Mill,A,1000,6,10,
    """
  first = run(Tables { ..one_pipe, pipes })
  expect first.exit_code == 0
  expect first.stdout.contains("1 to flush, 1 already flushed, 0 left")

  valves = "Valve,Pipe,At,Position,Broken\nV1,Road,Mill,Open,\n"
  hydrants = "HYDRANT,AT,FLOW_GPM\nH1,A,500\n"
  expect run(Tables { pipes, valves, hydrants }) == first
}

// Changes one byte of one table, or cuts the table short there.
test "a damaged table is planned or refused, and never crashes the program" (
  file_index: u8,
  position: u16,
  new_byte: u8?,
) with scenarios {
  looped = one_pipe.pipes + "P2,A,B,700,4,8\nP3,B,Tank,90,4,0\n"
  (path, text) = [
    ("town/pipes.csv", looped),
    ("town/valves.csv", one_pipe.valves + "V1,P3,B,closed,no\nV2,P2,A,open,yes\n"),
    ("town/hydrants.csv", one_pipe.hydrants + "H2,B,200\n"),
  ][Int(file_index) % 3]
  var damaged = copy text.bytes
  index = Int(position) % damaged.size
  if new_byte is some(byte) { damaged[index] = byte } else { damaged.truncate(index) }

  with_town(Tables { ..one_pipe, pipes: looped }, () => {
    write_file(path, damaged)
    result = run_command("town --source Tank")
    expect result.exit_code <= 2
    expect result.stdout.is_empty() == (result.exit_code == 2)
  })
}
