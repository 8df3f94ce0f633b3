// flushplan FOLDER --source JUNCTION
//
// Reads a water network from a folder of tables, and prints the crew cards for flushing it.
import cli
import io
import system
import ./cards
import ./district { District, Targets }
import ./hydraulics { Feet, FeetPerSecond, Turnovers }
import ./input
import ./leftovers
import ./planner
import ./report
import ./sheets
import ./workday { DayGallons, DayMinutes, TaskMinutes, Workday }

const usual = Targets {}

// Plans the flushing of the network in FOLDER, which has pipes.csv, valves.csv and hydrants.csv.
data Options {
  folder: cli.File,
  sources: Sources,                        // a junction where clean water comes in
  speed: FeetPerSecond = usual.speed,      // the speed that scours a pipe
  top_speed: FeetPerSecond?,               // the most speed in a stretch, kept by throttling
  turnovers: Turnovers = usual.turnovers,  // how many times to replace each stretch's water
  stretch: Feet = usual.stretch_length,    // how long a stretch may get by passing a hydrant
  day: DayMinutes?,                        // the most work in a day, to divide the plan into days
  day_water: DayGallons?,                  // the most that the tank can spare in a day
  card_time: TaskMinutes?,                 // to get to a hydrant and set up, 15 by default
  valve_time: TaskMinutes?,                // for each valve turn, 10 by default
}
  where day is not none or day_water is none, "--day-water needs --day",
    day is not none or card_time is none, "--card-time needs --day",
    day is not none or valve_time is none, "--valve-time needs --day"

Options is cli.Cli {
  folder as "FOLDER",
  sources as "--source JUNCTION",
  speed as "--speed FT/S",
  top_speed as "--top-speed FT/S",
  stretch as "--stretch FEET",
  day as "--day MINUTES",
  day_water as "--day-water GALLONS",
  card_time as "--card-time MINUTES",
  valve_time as "--valve-time MINUTES"
}

type Sources = List<Text> where it.size > 0, "is required"

fn Options.workday(self) -> Workday? {
  day = Workday { minutes: try @day, gallons: @day_water }
  Workday {
    ..day,
    card_time: @card_time else day.card_time,
    valve_time: @valve_time else day.valve_time,
  }
}

spec fn is_as_asked(day: Workday?, options: Options) -> Bool {
  given = day else return options.day is none
  given.minutes == options.day
    and given.gallons == options.day_water
    and given.card_time == (options.card_time else 15)
    and given.valve_time == (options.valve_time else 10)
}

const exit_pipes_left: u8 = 1
const exit_bad_input: u8 = 2
const exit_output_lost: u8 = 3

fn read_tables(folder: Path) -> input.Tables {
  input.Tables {
    pipes: io.read_text("{folder}/{input.pipes_file}"),
    valves: io.read_text("{folder}/{input.valves_file}"),
    hydrants: io.read_text("{folder}/{input.hydrants_file}"),
  }
}

fn report_error(exit_code: u8, message: Str) -> u8 {
  io.report(exit_code, "flushplan: {system.unquoted_line(message)}")
}

fn main() -> u8 {
  // The rules that `render` requires are about the operator's own network and targets.
  claim before report.render(district, _, _, _) {
    (any input.parse(_, _) returned network { district.network == network })
      and any cli.read<Options>(_, _, _, _, _) returned options {
        district.targets.speed == options.speed
          and district.targets.top_speed == options.top_speed
          and district.targets.turnovers == options.turnovers
          and is_as_asked(district.targets.day, options)
      }
  }

  // Good input gets a report, which is all that's printed. The exit code says if it leaves a pipe.
  claim after input.parse(_, _) returned _ { report.render returned _ }
  claim every report.render(_, _, _, left) returned text {
    result == exit_output_lost or (io.printed() == text.bytes and (result == 0) == left.is_empty())
  }

  options = cli.read<Options>("flushplan") catch e { return cli.report(e) }
  tables = read_tables(options.folder.path()) catch e {
    return report_error(exit_bad_input, e.unquoted())
  }

  network = input.parse(tables, options.sources) catch e {
    return report_error(exit_bad_input, e.message)
  }

  targets = Targets {
    speed: options.speed,
    top_speed: options.top_speed,
    turnovers: options.turnovers,
    stretch_length: options.stretch,
    day: options.workday(),
  }

  district = District.new(network, targets)
  outcome = planner.make_plan(district)
  left = leftovers.find(district, outcome)
  deck = cards.for_plan(district.network, targets, outcome.plan)
  days = if targets.day is some(day) {
    sheets.for_deck(district.network, day, deck) catch e {
      panic("the planner broke a rule: no day can begin with card {e.card + 1}")
    }
  } else {
    []
  }

  text = report.render(district, deck, days, left)
  io.with_stdout(print => print(text)) catch e {
    return report_error(exit_output_lost, "the plan is incomplete: {e.text()}")
  }

  if left.is_empty() { return 0 }
  report_error(exit_pipes_left, "{left.size.with_noun("pipe is", "pipes are")} left unflushed")
}
