// Reads a network from the operator's three tables, and refuses one that doesn't make sense.
import csv
import unicode
import ./hydraulics { Feet, Gpm, Inches }
import ./network { Customers, Hydrant, JunctionId, Network, Pipe, PipeId, Position, Valve }

pub const pipes_file = "pipes.csv"
pub const valves_file = "valves.csv"
pub const hydrants_file = "hydrants.csv"

// The text of each file.
pub data Tables { pipes: Text, valves: Text, hydrants: Text }

pub data InvalidInput { message: Text }

// Names are printed on the cards, where a control character could hide or forge an instruction.
type Name = Text
  where not look_of(it).text.is_empty(), "can't be blank",
    not look_of(it).is_ditto(), "can't be a ditto mark",
    not it.char_list().any(c => c.is_unsafe_to_print()), "can't have control characters"

data PipeRow is csv.Csv {
  pipe: Name,
  from: Name,
  to: Name,
  length_ft: Feet,
  diameter_in: Inches,
  customers: Customers,
  flushed: Bool?,
}

// The `broken` column is required, so that a misspelled heading can't make every valve work.
data ValveRow is csv.Csv { valve: Name, pipe: Name, at: Name, position: Position, broken: Bool? }

data HydrantRow is csv.Csv { hydrant: Name, at: Name, flow_gpm: Gpm }

// What a reader sees of a name. Names are only compared by this. Otherwise a difference that nobody
// can see could split a junction and hide a loop, or send a crew to the wrong valve.
type Look { text: Text }

fn look_of(name: Str) -> Look {
  var visible = ""
  for letter in name.chars {
    if not unicode.is_default_ignorable(letter) { visible.push_char(letter) }
  }

  Look { text: unicode.nfc(unicode.words(visible).join(" ")) }
}

// A ditto mark stands for the name above it. Taken for a name of its own, it could hide a loop.
const ditto_marks = "\"'\u{201c}\u{201d}\u{2018}\u{2019}\u{2bc}\u{3003}"

fn Look.is_ditto(self) -> Bool {
  @text.char_list().all(letter => letter == ' ' or ditto_marks.char_list().has(letter))
}

// What's left of a name without its capitals, or the shape of its apostrophes. Two junctions that
// share this are more likely a slip than two places, and a slip could hide a loop.
type Gist { text: Text }

fn gist_of(name: Str) -> Gist {
  var straight = ""
  for letter in look_of(name).text.chars {
    straight.push_char(if letter is '\u{2018}' | '\u{2019}' | '\u{2bc}' { '\'' } else { letter })
  }

  Gist { text: unicode.name_key(straight) }
}

// The network so far, with the names that its rows may refer to.
type Builder {
  network: Network = Network.new(),
  junctions: Map<Look, JunctionId> = Map(),
  junction_names: Map<Gist, Text> = Map(),
  pipes: Map<Look, PipeId> = Map(),
  valves: Set<Look> = Set(),
  hydrants: Set<Look> = Set(),
}

pub fn parse(tables: Tables, sources: [Text]) -> Network {
  var builder = Builder {}
  each_row<PipeRow>(pipes_file, tables.pipes, row => builder.add_pipe(row))
  each_row<ValveRow>(valves_file, tables.valves, row => builder.add_valve(row))
  each_row<HydrantRow>(hydrants_file, tables.hydrants, row => builder.add_hydrant(row))
  for name in sources {
    source = builder.junction(name) catch e { fail invalid("--source: {e.message}") }
    builder.network.make_source(source)
  }

  builder.network
}

fn invalid(take message: Text) -> InvalidInput { InvalidInput { message } }

// Passes each row to `add`, and puts the file's name and line in front of any problem.
fn each_row<Row: csv.Csv + Owned>(file: Str, text: Str, add: fn(Row) fails InvalidInput) {
  if text.lines().find_where(line => runs_on(line)) is some(index) {
    fail invalid(
      "{file}: a cell runs over more than one line, or a quote isn't closed, on line {index + 1}"
    )
  }

  options = csv.RecordOptions { allow_missing: ["flushed"], trim_cells: true }
  rows = csv.decode<Row>(without_capitals(text), ',', options) catch e {
    fail invalid("{file}: {e}")
  }

  for row in rows {
    add(row) catch e { fail invalid("{file}: {e.message}") }
  }
}

// Whether a quoted cell begins on this line and goes past its end, or past a lone CR. CSV allows
// that, but then two ditto marks would swallow the rows between them.
fn runs_on(line: Str) -> Bool {
  rows = csv.rows(line, ',') catch e { return e.kind == :unclosed_quote }
  rows.any(row => row.any(cell => cell.has('\r')))
}

// The table with no capitals in its headings, or in the positions under them. No line is moved.
fn without_capitals(text: Str) -> Text {
  var reader = csv.reader(text, ','), changes = List<csv.Change>()
  if not reader.next() { return text }
  headings = reader.row.map(heading => unicode.fold_full(heading))
  for column, heading in headings { changes.push(:set(reader.row_number, column, heading)) }
  if headings.find_where(heading => heading.trim() == "position") is some(column) {
    while reader.next() {
      position = reader.row.get(column) else continue  // `decode` refuses a short row.
      changes.push(:set(reader.row_number, column, position.lower_ascii()))
    }
  }

  csv.with_changes(text, csv.Writer.for_programs(','), changes) catch csv.MissingRow(_) {
    panic("only rows that were read are changed")
  }
}

fn Builder.junction(self, name: Str) -> JunctionId {
  @junctions.get(look_of(name)) else fail invalid("no pipe ends at {name}")
}

// The junction with this name, which is added if it's new.
fn Builder.pipe_end(edit self, name: Str) -> JunctionId {
  if @junctions.get(look_of(name)) is some(known) { return known }
  if @junction_names.get(gist_of(name)) is some(other) {
    fail invalid("junctions {other} and {name} differ only in capitals or apostrophes")
  }

  @junction_names[gist_of(name)] = name
  added = @network.add_junction(name)
  @junctions[look_of(name)] = added
  added
}

fn Builder.add_pipe(edit self, row: PipeRow) {
  if @pipes.has(look_of(row.pipe)) { fail invalid("pipe {row.pipe} is listed twice") }
  from = @pipe_end(row.from)
  to = @pipe_end(row.to)
  if from == to { fail invalid("pipe {row.pipe} has both ends at {row.from}") }

  @pipes[look_of(row.pipe)] = @network.add_pipe(Pipe {
    name: row.pipe,
    from,
    to,
    length: row.length_ft,
    diameter: row.diameter_in,
    customers: row.customers,
    starts_flushed: row.flushed == true,
  })
}

fn Builder.add_valve(edit self, row: ValveRow) {
  if not @valves.add(look_of(row.valve)) { fail invalid("valve {row.valve} is listed twice") }
  pipe =
    @pipes.get(look_of(row.pipe)) else fail invalid("valve {row.valve}: there's no pipe {row.pipe}")
  ends = [@network.pipes[pipe].from, @network.pipes[pipe].to]
  at = ends.first_where(end => @junctions.get(look_of(row.at)) == end)
    else fail invalid("valve {row.valve}: pipe {row.pipe} doesn't end at {row.at}")

  @network.add_valve(Valve {
    name: row.valve,
    pipe,
    at,
    start: row.position,
    is_broken: row.broken == true,
  })
}

fn Builder.add_hydrant(edit self, row: HydrantRow) {
  if not @hydrants.add(look_of(row.hydrant)) {
    fail invalid("hydrant {row.hydrant} is listed twice")
  }

  at = @junction(row.at) catch e { fail invalid("hydrant {row.hydrant}: {e.message}") }
  @network.add_hydrant(Hydrant { name: row.hydrant, at, flow: row.flow_gpm })
}
