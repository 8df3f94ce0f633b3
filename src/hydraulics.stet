// How fast a hydrant moves the water in a pipe, and how long a flush takes.
//
// A gallon is 231 cubic inches. So a foot of pipe that's d inches wide holds pi * d * d / 77
// gallons, and a flow of q gallons a minute moves at 77 * q / (60 * pi * d * d) feet a second.

// These ranges are far beyond any real system. They keep the arithmetic exact.
pub type Feet = Int where 1 <= it <= 1_000_000
pub type Hundredths = Decimal(2)
pub type Inches = Hundredths where 0.25 <= it <= 240
pub type FeetPerSecond = Hundredths where 0.01 <= it <= 100
pub type Gpm = Int where 0 <= it <= 1_000_000
pub type Turnovers = Int where 1 <= it <= 100

// 355/113 is a little more than pi, so speeds are never overstated, nor volumes understated.
const pi_numerator = 355
const pi_denominator = 113

// The flow's speed in a pipe, rounded down.
pub fn speed(flow: Gpm, diameter: Inches) -> Hundredths {
  square = diameter.units * diameter.units
  Hundredths.units(77 * flow * 1_000_000 * pi_denominator / (60 * pi_numerator * square))
}

// The least flow that reaches the required speed in a pipe, in whole gallons a minute.
pub fn flow_needed(diameter: Inches, required: FeetPerSecond) -> Int {
  square = diameter.units * diameter.units
  (60 * pi_numerator * square * required.units).ceil_div(77 * 1_000_000 * pi_denominator)
}

// Whether the cubic inches that flow in a minute fill the length of pipe that water at the required
// speed covers in a minute. `pi` is in ten-millionths.
spec fn fills(flow: Gpm, diameter: Inches, required: FeetPerSecond, pi: Int) -> Bool {
  inches_per_minute = 720 * required.units
  231 * flow * 4 * 1_000_000 * 10_000_000
    >= pi * diameter.units * diameter.units * inches_per_minute
}

// Pi is less than 3.1415927, so this is never true of a flow that's too slow.
pub spec fn reaches_speed(flow: Gpm, diameter: Inches, required: FeetPerSecond) -> Bool {
  fills(flow, diameter, required, 31_415_927)
}

pub fn scours(flow: Gpm, diameter: Inches, required: FeetPerSecond) -> Bool {
  // A flow that's too slow is refused, and one with a ten-millionth to spare is accepted.
  claim if result { reaches_speed(flow, diameter, required) }
  claim if fills(flow, diameter, required, 31_415_930) { result }

  flow >= flow_needed(diameter, required)
}

// A limit needs a pi that's a little too small. With this many places, that never costs a gallon.
const pi_quadrillionths = 3_141_592_653_589_793
const quadrillion = 1_000_000_000_000_000

// Whether the cubic inches that flow in a minute fit in the length of pipe that water at the top
// speed covers in a minute. Pi is more than 3.141592653589793, so this is never true of a flow
// that's too fast.
pub spec fn keeps_under(flow: Int, diameter: Inches, top: FeetPerSecond) -> Bool {
  inches_per_minute = 720 * top.units
  231 * flow * 4 * 1_000_000 * 1_000_000_000_000_000
    <= 3_141_592_653_589_793 * diameter.units * diameter.units * inches_per_minute
}

// The most flow that keeps a pipe at or under the top speed, in whole gallons a minute.
pub fn flow_allowed(diameter: Inches, top: FeetPerSecond) -> Int {
  claim keeps_under(result, diameter, top) and not keeps_under(result + 1, diameter, top)

  square = diameter.units * diameter.units
  Int(i128(60 * square * top.units) * pi_quadrillionths / (i128(77 * 1_000_000) * quadrillion))
}

// Whether that many gallons would fill the pipe. `pi` is in ten-millionths.
spec fn fills_pipe(gallons: Int, length: Feet, diameter: Inches, pi: Int) -> Bool {
  231 * gallons * 4 * 10_000 * 10_000_000 >= pi * diameter.units * diameter.units * 12 * length
}

// What a pipe holds, rounded up to a whole gallon.
pub fn gallons_in(length: Feet, diameter: Inches) -> Int {
  // It's enough, and a gallon less wouldn't have a ten-millionth to spare.
  claim fills_pipe(result, length, diameter, 31_415_927)
  claim not fills_pipe(result - 1, length, diameter, 31_415_930)

  square = diameter.units * diameter.units
  (pi_numerator * square * length).ceil_div(77 * 10_000 * pi_denominator)
}

// The whole minutes that it takes to replace a stretch's water that many times.
pub fn minutes_to_flush(gallons: Size, turnovers: Turnovers, flow: Gpm) -> Int {
  require flow > 0
  claim (result - 1) * flow < gallons * turnovers <= result * flow

  (gallons * turnovers).ceil_div(flow)
}
