// How fast a hydrant moves the water in a pipe, and how long a flush takes.
//
// A gallon is 231 cubic inches. So a foot of pipe that's d inches wide holds pi * d * d / 77
// gallons, and a flow of q gallons a minute moves at 77 * q / (60 * pi * d * d) feet a second.

// These ranges are far beyond any real system. They keep the arithmetic exact.
pub type Feet = Int where 1 <= it <= 1_000_000
pub type Hundredths = Decimal(2)
pub type Inches = Hundredths where 0.25 <= it <= 240
pub type FeetPerSecond = Hundredths where 0.01 <= it <= 100
pub type Gpm = Int where 0 <= it <= 1_000_000
pub type Turnovers = Int where 1 <= it <= 100

// 355/113 is a little more than pi, so speeds are never overstated, nor volumes understated.
const pi_numerator = 355
const pi_denominator = 113

// The flow's speed in a pipe, rounded down.
pub fn speed(flow: Gpm, diameter: Inches) -> Hundredths {
  square = diameter.units * diameter.units
  Hundredths.units(77 * flow * 1_000_000 * pi_denominator / (60 * pi_numerator * square))
}

// The least flow that reaches the required speed in a pipe, in whole gallons a minute.
pub fn flow_needed(diameter: Inches, required: FeetPerSecond) -> Int {
  square = diameter.units * diameter.units
  (60 * pi_numerator * square * required.units).ceil_div(77 * 1_000_000 * pi_denominator)
}

pub fn scours(flow: Gpm, diameter: Inches, required: FeetPerSecond) -> Bool {
  flow >= flow_needed(diameter, required)
}

// What a pipe holds, rounded up to a whole gallon.
pub fn gallons_in(length: Feet, diameter: Inches) -> Int {
  square = diameter.units * diameter.units
  (pi_numerator * square * length).ceil_div(77 * 10_000 * pi_denominator)
}

// The whole minutes that it takes to replace a stretch's water that many times.
pub fn minutes_to_flush(gallons: Size, turnovers: Turnovers, flow: Gpm) -> Int {
  require flow > 0

  (gallons * turnovers).ceil_div(flow)
}
