// What the records say: each bus and sailing, as it was timetabled and as it ran.
import time

// Minutes after midnight. A day lasts until 03:00, so that a late run still belongs to its own day.
pub const last_minute = 27 * 60
pub type Minute = Int where 0 <= it <= last_minute

pub data Times { departs: Minute, arrives: Minute } where departs <= arrives

pub type Reason = waves | wind | fault | ice | no_driver
pub type Fate = ran(Times) | cancelled(Reason)

// One bus or sailing. It may leave late, but it never leaves early.
pub data Run { planned: Times, fate: Fate } where not leaves_early(planned, fate)

fn leaves_early(planned: Times, fate: Fate) -> Bool {
  fate is :ran(actual) and actual.departs < planned.departs
}

// A question can be asked of what the timetable promised, or of what really happened.
pub type Basis = timetable | actual

// A cancelled run has no actual times.
pub fn Run.times(self, basis: Basis) -> Times? {
  claim if basis == :timetable { result == @planned }
  claim if basis == :actual and @fate is :ran(actual) { result == actual }
  claim if basis == :actual and @fate is :cancelled(_) { result is none }

  if basis == :timetable { return @planned }
  :ran(actual) = @fate else return none
  actual
}

pub fn Run.is_cancelled(self) -> Bool {
  claim result == (@times(:actual) is none)

  @fate is :cancelled(_)
}

// How late it arrived, which is 0 if it was cancelled.
pub fn Run.minutes_late(self) -> Int {
  actual = @times(:actual) else return 0
  actual.arrives - @planned.arrives
}

// A day's runs in one direction. Every trip is a bus, the ferry, and another bus.
pub data Way { first_bus: List<Run>, ferry: List<Run>, last_bus: List<Run> }

pub type Leg = first_bus | ferry | last_bus

pub fn Way.runs(self, leg: Leg) -> [Run] {
  match leg {
    :first_bus => @first_bus
    :ferry => @ferry
    :last_bus => @last_bus
  }
}

// The wind in metres a second, and the height of the waves in tenths of a metre.
pub data Sea { wind: u8, waves: u8 }

// The sea is read every three hours, from 06:00 to midnight.
pub const first_reading = 6 * 60
pub const reading_gap = 3 * 60

pub data Day { date: time.Date, readings: List<Sea>, outward: Way, homeward: Way }

// The day's strongest wind and its highest waves, which may have come at different times.
pub fn Day.worst_sea(self) -> Sea {
  claim every sea in @readings { sea.wind <= result.wind and sea.waves <= result.waves }
  claim @readings.is_empty() or any sea in @readings { sea.wind == result.wind }
  claim @readings.is_empty() or any sea in @readings { sea.waves == result.waves }

  Sea {
    wind: @readings.map(sea => sea.wind).max() else 0,
    waves: @readings.map(sea => sea.waves).max() else 0,
  }
}

pub type Direction = outward | homeward

pub fn Day.way(self, direction: Direction) -> read Way {
  if direction == :outward { @outward } else { @homeward }
}
