// Invents what happened to every timetabled run, over six years. A seed always gives the same
// years.
import random { Rng }
import time
import ../rules/service { Day, Minute, Reason, Run, Sea, Times, Way }
import ./timetable { Round }
import ./weather { Weather }

pub const first_year = 2021
pub const last_year = 2026
pub const first_date = time.Date { year: first_year, month: 1, day: 1 }
pub const last_date = time.Date { year: last_year, month: 12, day: 31 }

const quickest_turnaround = 8

// The village bus waits this long for a late ferry. The town bus has other passengers, and doesn't.
pub const longest_wait = 20
pub const walk_to_bus = 5

// What the whole of a day has to put up with.
data Conditions { readings: List<Sea>, wave_limit: Int, broken_from: Minute?, is_icy: Bool }

pub fn invent(seed: Int) -> List<Day> {
  var sky = Weather(random.stream(seed, 0)), rng = random.stream(seed, 1), days = List<Day>()
  for date in first_date.through(last_date) {
    conditions = draw_conditions(edit rng, date, sky.pass_day(date))
    days.push(run_day(edit rng, date, conditions))
  }

  days
}

// The date this many days later, or the same date if that would be outside the records.
pub fn step(date: time.Date, days: Int) -> time.Date {
  if date.plus_days(days) is some(next) and first_date <= next <= last_date { next } else { date }
}

fn draw_conditions(edit rng: Rng, date: time.Date, readings: List<Sea>) -> Conditions {
  // The ferry is in dock for the last two weeks of each October, and a smaller one stands in.
  is_in_dock = date.month == 10 and date.day >= 18
  Conditions {
    readings,
    wave_limit: (if is_in_dock { 26 } else { 35 }) + rng.between(-4, 4),
    broken_from: if rng.chance(0.012) { rng.between(5 * 60, 19 * 60) } else { none },
    is_icy: rng.chance(0.12 * weather.winterness(date).powi(4)),
  }
}

fn run_day(edit rng: Rng, date: time.Date, conditions: Conditions) -> Day {
  nothing = Way { first_bus: [], ferry: [], last_bus: [] }
  var day = Day { date, readings: conditions.readings, outward: nothing, homeward: nothing }
  var moored_at = 0
  for round in timetable.rounds(date) {
    (out, back) = sail(edit rng, round, moored_at, conditions)
    if back.fate is :ran(actual) { moored_at = actual.arrives }
    day.outward.first_bus.push(village_bus(edit rng, round.to_pier, 0, conditions))
    day.outward.ferry.push(out)
    day.outward.last_bus.push(town_bus(edit rng, round.to_town, conditions))
    day.homeward.first_bus.push(town_bus(edit rng, round.to_quay, conditions))
    day.homeward.ferry.push(back)
    wait = wait_for(back, round.to_village)
    day.homeward.last_bus.push(village_bus(edit rng, round.to_village, wait, conditions))
  }

  for extra in timetable.extras(date) {
    day.outward.last_bus.push(town_bus(edit rng, extra.to_town, conditions))
    day.homeward.first_bus.push(town_bus(edit rng, extra.to_quay, conditions))
  }

  day
}

// There's one ferry, so a round is sailed or cancelled as a whole, and a delay is carried back,
// and on into the next round. `moored_at` is when the last round ended.
fn sail(edit rng: Rng, round: Round, moored_at: Int, conditions: Conditions) -> (Run, Run) {
  sea = sea_at(conditions.readings, round.out.arrives)
  if reason_not_to_sail(round, sea, conditions) is some(reason) {
    return (cancel(round.out, reason), cancel(round.back, reason))
  }

  still_busy = moored_at + quickest_turnaround - round.out.departs
  out = delayed(round.out, max(still_busy, hold_up(edit rng, 0.04, 30)), slowed_by(edit rng, sea))
  turned_round = max(0, out.arrives + quickest_turnaround - round.back.departs)
  back = delayed(round.back, turned_round + hold_up(edit rng, 0.04, 25), slowed_by(edit rng, sea))
  (Run { planned: round.out, fate: :ran(out) }, Run { planned: round.back, fate: :ran(back) })
}

fn reason_not_to_sail(round: Round, sea: Sea, conditions: Conditions) -> Reason? {
  if conditions.broken_from is some(minute) and minute <= round.out.departs { return :fault }
  if sea.wind >= 19 { return :wind }
  if sea.waves >= conditions.wave_limit { return :waves }
  none
}

// The reading that's nearest to this time.
fn sea_at(readings: [Sea], minute: Minute) -> Sea {
  readings[(minute - service.first_reading + service.reading_gap / 2) / service.reading_gap]
}

// The ferry loses time once the waves are over two metres.
fn slowed_by(edit rng: Rng, sea: Sea) -> Int {
  rng.between(0, 2 + max(0, Int(sea.waves) - 20) * 2 / 3)
}

fn wait_for(ferry: Run, bus: Times) -> Int {
  :ran(actual) = ferry.fate else return 0
  (actual.arrives + walk_to_bus - bus.departs).clamp(0, longest_wait)
}

fn village_bus(edit rng: Rng, planned: Times, wait: Int, conditions: Conditions) -> Run {
  if conditions.is_icy and rng.chance(0.3) { return cancel(planned, :ice) }
  if rng.chance(0.005) { return cancel(planned, :no_driver) }
  on_the_road = if conditions.is_icy { rng.between(3, 16) } else { hold_up(edit rng, 0.02, 18) }
  Run { planned, fate: :ran(delayed(planned, wait, on_the_road)) }
}

fn town_bus(edit rng: Rng, planned: Times, conditions: Conditions) -> Run {
  if rng.chance(0.006) { return cancel(planned, :no_driver) }
  is_busy = conditions.is_icy or 15 * 60 <= planned.departs <= 17 * 60
  traffic = hold_up(edit rng, if is_busy { 0.25 } else { 0.05 }, 16)
  Run { planned, fate: :ran(delayed(planned, rng.below(3), traffic)) }
}

// Most runs lose no time, and now and then one loses up to `longest` minutes.
fn hold_up(edit rng: Rng, chance: F64, longest: Int) -> Int {
  if rng.chance(chance) { rng.between(1, longest) } else { 0 }
}

fn delayed(planned: Times, at_start: Int, on_the_way: Int) -> Times {
  Times { departs: planned.departs + at_start, arrives: planned.arrives + at_start + on_the_way }
}

fn cancel(planned: Times, reason: Reason) -> Run { Run { planned, fate: :cancelled(reason) } }
