import ./network { ValveId }

const pipes = "pipe,from,to,length_ft,diameter_in,customers\nP1,Tank,A,500,6,3\nP2,A,B,200,1.5,0\n"
const valves = "valve,pipe,at,position,broken\nV1,P2,A,open,\nV2,P2,B,closed,yes\n"
const hydrants = "hydrant,at,flow_gpm\nH1,B,600\n"
const tables = Tables { pipes, valves, hydrants }

fn problem(given: Tables, source: Str = "Tank") -> Text {
  _ = parse(given, [source]) catch e { return e.message }
  "accepted"
}

fn pipe_problem(row: Str) -> Text { problem(Tables { ..tables, pipes: pipes + row }) }
fn valve_problem(row: Str) -> Text { problem(Tables { ..tables, valves: valves + row }) }
fn hydrant_problem(row: Str) -> Text { problem(Tables { ..tables, hydrants: hydrants + row }) }

test "the tables are linked by their names" {
  read = parse(tables, ["Tank"])
  expect read.junctions.map(junction => junction.name) == ["Tank", "A", "B"]
  expect read.sources() == [JunctionId(0)]
  expect read.junctions[JunctionId(1)].pipes == [PipeId(0), PipeId(1)]
  expect read.pipes[PipeId(1)].valves == [ValveId(0), ValveId(1)]
  expect read.valves.map(valve => (Int(valve.at), valve.start, valve.is_broken))
    == [(1, Position.open, false), (2, Position.closed, true)]
  expect read.hydrants == [Hydrant { name: "H1", at: JunctionId(2), flow: 600 }]
}

test "a spreadsheet's spaces, blank rows and extra columns are accepted" {
  sheet = """
    flushed, pipe, road, from, to, length_ft, diameter_in, customers
    Yes, P1, Mill Rd, Tank, A, 500, 6, 3
    ,,,,,,,
    , P2, , A, B, 200, 4, 0
    """
  read = parse(Tables { ..tables, pipes: sheet }, ["Tank"])
  expect read.pipes.map(pipe => pipe.starts_flushed) == [true, false]
}

test "capitals are read after a byte-order mark, a blank line or a space, and in quotes" {
  sheet = "\u{feff}\r\n\"VALVE\", Pipe, At, Position, Broken\r\n\r\nV1,P2,A, CLOSED ,\r\nV2,P2,B,\"Open\",\r\n"
  read = parse(Tables { ..tables, valves: sheet }, ["Tank"])
  expect read.valves.map(valve => valve.start) == [Position.closed, :open]
  expect problem(Tables { ..tables, valves: sheet + "V3,P2,B,Ajar," }).ends_with("on line 6")
}

test "names that clash or refer to nothing are refused" {
  expect pipe_problem("P1,B,C,1,6,0") == "pipes.csv: pipe P1 is listed twice"
  expect pipe_problem("P3,B,B,1,6,0") == "pipes.csv: pipe P3 has both ends at B"
  expect valve_problem("V1,P1,A,open,") == "valves.csv: valve V1 is listed twice"
  expect valve_problem("V3,P9,A,open,") == "valves.csv: valve V3: there's no pipe P9"
  expect valve_problem("V3,P1,B,open,") == "valves.csv: valve V3: pipe P1 doesn't end at B"
  expect hydrant_problem("H1,A,5") == "hydrants.csv: hydrant H1 is listed twice"
  expect hydrant_problem("H2,Z,5") == "hydrants.csv: hydrant H2: no pipe ends at Z"
  expect problem(tables, "Well") == "--source: no pipe ends at Well"
}

test "names that a card would print alike are refused" {
  expect valve_problem("V 3,P1,A,open,yes\nV  3,P1,A,closed,no")
    == "valves.csv: valve V  3 is listed twice"
  expect hydrant_problem("H  2,A,5\nH 2,A,900") == "hydrants.csv: hydrant H 2 is listed twice"
  expect pipe_problem("P 3,B,C,1,6,0\nP  3,C,D,1,6,0") == "pipes.csv: pipe P  3 is listed twice"
  expect valve_problem("V 3,P1,A,open,yes\nV3,P1,A,closed,no\nV  4,P1,A,open,no") == "accepted"
}

test "a stray space in a junction's name doesn't hide a loop" {
  loop_pipes = pipes + "P3,B,Mill Rd,100,6,0\nP4,{each("Mill  Rd", "Mill Rd\u{a0}")},A,100,6,0\n"
  read = parse(Tables { ..tables, pipes: loop_pipes }, ["Tank"])
  expect read.junctions.map(junction => junction.name) == ["Tank", "A", "B", "Mill Rd"]
}

test "a no-break space doesn't pass a valve off as another, or as having a name" {
  expect valve_problem("V 3,P1,A,open,yes\nV\u{a0}3,P1,A,closed,no")
    == "valves.csv: valve V\u{a0}3 is listed twice"
  expect valve_problem("\u{a0},P1,A,open,") == "valves.csv: valve: can't be blank, on line 4"
}

test "a bad cell is refused with its column and line" {
  expect pipe_problem("P3,B,C,0,6,0") == "pipes.csv: length_ft: must be 1 to 1000000, on line 4"
  expect pipe_problem("P3,B,C,1,0,0") == "pipes.csv: diameter_in: must be 0.25 to 240, on line 4"
  expect pipe_problem("P3,B,C,1,6,-1") == "pipes.csv: customers: must be 0 to 1000000, on line 4"
  expect pipe_problem(",B,C,1,6,0") == "pipes.csv: pipe: can't be blank, on line 4"
  expect pipe_problem("P\t3,B,C,1,6,0")
    == "pipes.csv: pipe: can't have control characters, on line 4"
  expect valve_problem("V3,P1,A,ajar,")
    == "valves.csv: position: must be one of the allowed values (open, closed), on line 4"
  expect valve_problem("V3,P1,A,open,maybe")
    == "valves.csv: broken: must be true or false, on line 4"
  expect hydrant_problem("H2,A,-5") == "hydrants.csv: flow_gpm: must be 0 to 1000000, on line 3"
}

test "a misspelled heading doesn't make a broken valve work" {
  expect problem(Tables { ..tables, valves: valves.replace("broken", "borken") })
    .starts_with("valves.csv: broken: there's no column with this name")
}
