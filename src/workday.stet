// How much a crew can do in a day.

pub type DayMinutes = Int where 1 <= it <= 1440
pub type DayGallons = Int where 1 <= it <= 100_000_000
pub type TaskMinutes = Int where 0 <= it <= 1440

// The most work and water in a day, and the time that it takes to set up for a card and to turn a
// valve.
pub data Workday {
  minutes: DayMinutes,
  gallons: DayGallons? = none,
  card_time: TaskMinutes = 15,
  valve_time: TaskMinutes = 10,
}

// Minutes of work, and gallons of water.
pub data Load { minutes: Int = 0, gallons: Int = 0 }

pub fn Load.plus(self, other: Load) -> Load {
  Load { minutes: @minutes + other.minutes, gallons: @gallons + other.gallons }
}

// What one card takes, if its flush takes `flushing` and it has that many turns.
pub fn Workday.card_load(self, flushing: Load, turns: Int) -> Load {
  flushing.plus(Load { minutes: @card_time + turns * @valve_time })
}

pub fn Workday.allows(self, load: Load) -> Bool {
  load.minutes <= @minutes and (@gallons is not some(limit) or load.gallons <= limit)
}

// Whether one card would fit in a day of its own, if that many valves had to be turned and put
// back.
pub fn Workday.allows_alone(self, flushing: Load, valves: Int) -> Bool {
  @allows(@card_load(flushing, 2 * valves))
}
