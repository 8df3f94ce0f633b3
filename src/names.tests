// Two names that look the same on paper have to mean the same thing, wherever they're written.
import random
import unicode
import ./input { Tables }
import ./network { Network }

// `name` as a person might have typed or pasted it, with nothing changed that a reader could see.
fn respelled(name: Str, edit rng: random.Rng) -> Text {
  spaces: List<Text> = [" ", "  ", "\u{a0}", " \u{a0}", "\u{2009}", "\u{202f}", "\u{3000}"]
  invisible: List<Text> = ["", "", "", "\u{ad}", "\u{200b}", "\u{200d}", "\u{2060}", "\u{feff}"]
  margins = spaces + invisible
  var text = copy margins[rng.below(margins.size)]
  for letter in name.chars {
    if letter == ' ' {
      text += spaces[rng.below(spaces.size)]
    } else if letter == 'ñ' and rng.chance(0.5) {
      text += "n\u{303}"
    } else {
      text.push_char(letter)
    }

    text += invisible[rng.below(invisible.size)]
  }

  text + margins[rng.below(margins.size)]
}

// Respells each name that's between angle brackets.
fn fill(template: Str, edit rng: random.Rng) -> Text {
  var text = ""
  for piece in template.split('>') {
    (before, name) = piece.cut('<')
    text += before
    if name is some(word) { text += respelled(word, edit rng) }
  }

  text
}

// Each of these names differs from another in just one way that can be seen.
const plain = Tables {
  pipes: """
    pipe,from,to,length_ft,diameter_in,customers
    <Main 1>,<Old Tank>,<Peña Rd>,500,6,3
    <Main1>,<Peña Rd>,<Pena Rd>,500,6,3
    <Main ¹>,<Pena Rd>,<PeñaRd>,500,6,3
    <MAIN 1>,<PeñaRd>,<Old Tank>,500,6,3

    """,
  valves: """
    valve,pipe,at,position,broken
    <Caño 1>,<Main 1>,<Peña Rd>,open,yes
    <Cano 1>,<Main1>,<Pena Rd>,closed,no
    <Caño1>,<Main ¹>,<PeñaRd>,open,no

    """,
  hydrants: "hydrant,at,flow_gpm\n<Plug 1>,<Peña Rd>,600\n<Plug1>,<PeñaRd>,600\n",
}

fn read_respelled(tables: Tables, seed: Int) -> Network {
  var rng = random.new(seed)
  pipes = fill(tables.pipes, edit rng)
  valves = fill(tables.valves, edit rng)
  hydrants = fill(tables.hydrants, edit rng)
  input.parse(Tables { pipes, valves, hydrants }, [respelled("Old Tank", edit rng)])
}

fn problem(tables: Tables, seed: Int) -> Text {
  _ = read_respelled(tables, seed) catch e { return e.message }
  "accepted"
}

test "the tables are linked by how their names look" (seed: Int) {
  town = read_respelled(plain, seed)
  expect town.junctions.map(junction => junction.is_source) == [true, false, false, false]
  expect town.pipes.map(pipe => (Int(pipe.from), Int(pipe.to))) == [(0, 1), (1, 2), (2, 3), (3, 0)]
  expect town.valves.map(valve => (Int(valve.pipe), Int(valve.at))) == [(0, 1), (1, 2), (2, 3)]
  expect town.hydrants.map(hydrant => Int(hydrant.at)) == [1, 3]
}

test "a row is refused if its name looks like another's, or like none" (seed: Int) {
  (pipes, valves, hydrants, wanted) = each(
    ("<Main 1>,A,B,1,6,0", "", "", "is listed twice"),
    ("", "<Caño 1>,<Main1>,<Peña Rd>,open,", "", "is listed twice"),
    ("", "", "<Plug 1>,<Pena Rd>,5", "is listed twice"),
    ("P,<Peña Rd>,<Peña Rd>,1,6,0", "", "", "has both ends at"),
    ("<>,A,B,1,6,0", "", "", "can't be blank"),
    ("P,<>,B,1,6,0", "", "", "can't be blank"),
    ("", "<>,<Main1>,<Peña Rd>,open,", "", "can't be blank"),
    ("", "", "<>,<Pena Rd>,5", "can't be blank"),
  )
  tables = Tables {
    pipes: plain.pipes + pipes,
    valves: plain.valves + valves,
    hydrants: plain.hydrants + hydrants,
  }

  expect problem(tables, seed).contains(wanted)
}

// `name` with any capitals and apostrophes.
fn retyped(name: Str, edit rng: random.Rng) -> Text {
  apostrophes: List<Text> = ["'", "\u{2018}", "\u{2019}", "\u{2bc}"]
  var text = ""
  for letter in name.chars {
    if letter == '\'' {
      text += apostrophes[rng.below(apostrophes.size)]
    } else {
      text += if rng.chance(0.2) { unicode.upper("{letter}") } else { "{letter}" }
    }
  }

  text
}

fn with_pipes(rows: Str) -> Tables {
  Tables {
    pipes: "pipe,from,to,length_ft,diameter_in,customers\n" + rows,
    valves: "valve,pipe,at,position,broken",
    hydrants: "hydrant,at,flow_gpm",
  }
}

test "two spellings of a junction are one junction or are refused, and never two" (seed: Int) {
  var rng = random.new(seed)
  name = each("mill", "o'neil's farm", "peña rd", "straße", "мост")
  (first, second) = (retyped(name, edit rng), retyped(name, edit rng))
  (one, other) = (respelled(first, edit rng).trim(), respelled(second, edit rng).trim())
  rows =
    each("A,Tank,{one},1,6,0\nB,Tank,{other},1,6,0", "A,{one},Tank,1,6,0\nB,{other},Tank,1,6,0")
  town = input.parse(with_pipes(rows), ["Tank"]) catch e {
    expect first != second
    expect e.message.contains(one) and e.message.contains(other)
    return
  }

  expect first == second and town.junctions.size == 2
}

test "pipes, valves and hydrants may differ only in capitals or apostrophes" {
  tables = Tables {
    pipes: with_pipes("A's,Tank,Neil's,1,6,0\na's,Tank,Neils,1,6,0\nA’s,Tank,Néil's,1,6,0").pipes,
    valves: "valve,pipe,at,position,broken\nV',A's,Tank,open,\nv',a's,Tank,open,\nV’,A’s,Tank,open,",
    hydrants: "hydrant,at,flow_gpm\nH',Tank,1\nh',Tank,1\nH’,Tank,1",
  }

  town = input.parse(tables, ["Tank"])
  expect town.valves.map(valve => Int(valve.pipe)) == [0, 1, 2]
  expect (town.junctions.size, town.hydrants.size) == (4, 3)
}

// Some marks that could mean "the same again", with any spaces and invisible characters among them.
fn dittos(edit rng: random.Rng) -> Text {
  marks = "\"'“”‘’ʼ\u{3003}".char_list()
  var text = ""
  for _ in 0..rng.between(1, 4) {
    text += respelled("{marks[rng.below(marks.size)]}", edit rng)
  }

  text
}

fn as_a_spreadsheet_saves(cell: Str) -> Text { `"` + cell.replace(`"`, `""`) + `"` }

test "marks alone are never a name, in any column that has names" (seed: Int) {
  var rng = random.new(seed)
  (file, column, row) = each(
    ("pipes.csv", "pipe", "#,Old Tank,New,1,6,0"),
    ("pipes.csv", "from", "P,#,New,1,6,0"),
    ("pipes.csv", "to", "P,New,#,1,6,0"),
    ("valves.csv", "valve", "#,Main1,Pena Rd,open,"),
    ("valves.csv", "pipe", "V,#,Pena Rd,open,"),
    ("valves.csv", "at", "V,Main1,#,open,"),
    ("hydrants.csv", "hydrant", "#,Pena Rd,5"),
    ("hydrants.csv", "at", "H,#,5"),
  )
  var tables = copy plain
  edit table_text = match file {
    "pipes.csv" => tables.pipes
    "valves.csv" => tables.valves
    else => tables.hydrants
  }

  table_text += row.replace("#", as_a_spreadsheet_saves(dittos(edit rng)))
  line = table_text.lines().size
  expect problem(tables, seed) == "{file}: {column}: can't be a ditto mark, on line {line}"
}

test "marks are good in a name that has anything else, and in a column that's ignored" (seed: Int) {
  var rng = random.new(seed)
  name = as_a_spreadsheet_saves(dittos(edit rng) + each("6", "O", "ñ", "-") + dittos(edit rng))
  note = as_a_spreadsheet_saves(dittos(edit rng))
  tables = Tables {
    pipes: "pipe,from,to,length_ft,diameter_in,customers,notes\n{name},Tank,{name},1,6,0,{note}",
    valves: "valve,pipe,at,position,broken,notes\n{name},{name},{name},open,,{note}",
    hydrants: "hydrant,at,flow_gpm,notes\n{name},{name},5,{note}",
  }

  town = input.parse(tables, ["Tank"])
  expect (town.pipes.size, town.valves.size, town.hydrants.size) == (1, 1, 1)
}
