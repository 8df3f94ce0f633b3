// However a table was typed, every row of it has to be read as it was meant, or the table refused.
import random
import unicode
import ./input { Tables }

// The lines of each table, with a `#` for each cell of a column that's ignored.
const pipe_lines: List<Text> = [
  "pipe,from,#,to,length_ft,diameter_in,customers,flushed,#",
  "P1,Tank,#,A,500,6,3,yes,#",
  "P2,A,#,B,200,4,0,,#",
  "",
  "P3,B,#,Tank,200,4,0,no,#",
]

const valve_lines: List<Text> = [
  "#,valve,pipe,at,position,broken", "#,V1,P2,A,open,", "#,V2,P2,B,closed,yes", "#,V3,P3,B,open,no",
]

const hydrant_lines: List<Text> = ["", "hydrant,at,flow_gpm,#", "H1,B,600,#", "H2,A,500,#"]

const whole_notes: List<Text> = ["", "PVC", `"old, iron"`, `"6"" main"`]

const unended_notes: List<Text> = [
  `"`,
  `"`,
  `"same`,
  "\"two\nlines\"",
  "\"two\r\nlines\"",
  "\"two\rlines\"",
]

// A table's text, and the first line that has a cell that doesn't end there.
data NotedTable { text: Text = "", bad_line: Int? = none }

fn with_notes(lines: [Text], edit rng: random.Rng) -> NotedTable {
  var noted = NotedTable {}
  line_end: Text = if rng.chance(0.5) { "\n" } else { "\r\n" }
  for index, line in lines {
    var cells = line.split(',').map(cell => "{cell}")

    // A line has at most one odd note, so that two ditto marks can't pair up within it.
    if rng.chance(0.2) and cells.find_last_where(cell => cell == "#") is some(column) {
      cells[column] = unended_notes[rng.below(unended_notes.size)]
      noted.bad_line = noted.bad_line else (index + 1)
    }

    // Only a blank heading may be repeated.
    is_heading = line.contains("pipe") or line.contains("hydrant")
    for edit cell in cells {
      if cell == "#" {
        cell = whole_notes[if is_heading { 0 } else { rng.below(whole_notes.size) }]
      }
    }

    noted.text += cells.join(",") + line_end
  }

  noted
}

test "every row is read, or the table is refused at the line where a cell runs on" (seed: Int) {
  var rng = random.new(seed)
  pipes = with_notes(pipe_lines, edit rng)
  valves = with_notes(valve_lines, edit rng)
  hydrants = with_notes(hydrant_lines, edit rng)
  files: List<(Str, Int?)> = [
    ("pipes.csv", pipes.bad_line),
    ("valves.csv", valves.bad_line),
    ("hydrants.csv", hydrants.bad_line),
  ]
  fault = files.first_where(((_, line)) => line is not none)

  tables = Tables { pipes: pipes.text, valves: valves.text, hydrants: hydrants.text }
  town = input.parse(tables, ["Tank"]) catch e {
    some((file, some(line))) = fault else panic("a sound table was refused: {e.message}")
    expect e.message.starts_with("{file}: ") and e.message.ends_with(", on line {line}")
    return
  }

  expect (town.pipes.size, town.valves.size, town.hydrants.size) == (3, 3, 2)
  expect fault is none
}

fn with_any_capitals(word: Str, edit rng: random.Rng) -> Text {
  word.char_list()
    .map(letter => if rng.chance(0.3) { unicode.upper("{letter}") } else { "{letter}" })
    .join("")
}

// A table with no notes. If there's a seed, its words in lower case get capitals. Those are its
// headings, positions, yeses and noes.
fn typed(lines: [Text], seed: Int?) -> Text {
  text = lines.join("\n").replace("#", "")
  var rng = random.new(seed else return text)
  text.lines()
    .map(line => {
      line.split(',')
        .map(cell => if cell == cell.lower_ascii() {
          with_any_capitals(cell, edit rng)
        } else {
          "{cell}"
        })
        .join(",")
    })
    .join("\n")
}

fn typed_tables(seed: Int?) -> Tables {
  Tables {
    pipes: typed(pipe_lines, seed),
    valves: typed(valve_lines, seed),
    hydrants: typed(hydrant_lines, seed),
  }
}

test "capitals in a heading or a position change nothing" (seed: Int) {
  town = input.parse(typed_tables(seed), ["Tank"])
  plain = input.parse(typed_tables(none), ["Tank"])
  expect (town.pipes, town.valves, town.hydrants) == (plain.pipes, plain.valves, plain.hydrants)
}

test "a heading that's there twice is refused, whatever its capitals" (seed: Int) {
  var rng = random.new(seed)
  heading = each("flushed", "pipe", "notes", "año")
  first = with_any_capitals(heading, edit rng)
  pipes = "from,to,length_ft,diameter_in,customers,{first},{with_any_capitals(heading, edit rng)}"
  expect input.parse(Tables { ..typed_tables(none), pipes }, ["Tank"]) fails input.InvalidInput {
    message: "pipes.csv: two columns have the same name, on line 1",
  }
}
