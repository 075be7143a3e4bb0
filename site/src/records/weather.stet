// Invented North Atlantic weather, in which a gale takes some hours to build and the sea lags it.
import math { tau }
import random { Rng }
import time
import ../rules/service { Sea }

// The wind is a vector that wanders, measured in units of its usual size. The waves are in metres.
pub type Weather { rng: Rng, east: F64 = 0.0, north: F64 = 0.0, swell: F64 = 0.0, waves: F64 = 2.0 }

pub fn Weather.new(rng: Rng) -> Weather { Weather { rng } }

// Moves on by one day, and returns its readings.
pub fn Weather.pass_day(edit self, date: time.Date) -> List<Sea> {
  winter = winterness(date)
  var readings = List<Sea>()
  for step in 1..=24 * 60 / service.reading_gap {
    sea = @advance(winter)
    if step * service.reading_gap >= service.first_reading { readings.push(sea) }
  }

  readings
}

// This is 1 in the middle of January, and 0 in the middle of July.
pub fn winterness(date: time.Date) -> F64 {
  0.5 + 0.5 * (tau * F64(date.day_of_year() - 15) / 365.0).cos()
}

fn Weather.advance(edit self, winter: F64) -> Sea {
  @east = wander(@east, 0.92, @rng.normal())
  @north = wander(@north, 0.92, @rng.normal())
  @swell = wander(@swell, 0.97, @rng.normal())

  wind = 1.5 + (3.6 + 3.6 * winter) * @east.hypot(@north)
  far_off = (0.5 + 0.7 * winter) * (0.4 * @swell).exp()
  @waves += 0.4 * (far_off + 0.011 * wind * wind - @waves)
  Sea { wind: whole(wind), waves: whole(@waves * 10.0) }
}

// One step of a random walk that keeps a standard deviation of 1.
fn wander(value: F64, memory: F64, push: F64) -> F64 {
  value * memory + push * (1.0 - memory * memory).sqrt()
}

fn whole(reading: F64) -> u8 { u8(reading.round().to_int_clamped(0, 255)) }
