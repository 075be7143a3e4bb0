// Runs for tests to build days from. A time is written as on a timetable, so 745 is 07:45.
import random { Rng }
import time
import ../records/history
import ./journey { Transfer }
import ./plan { Allowance, Hours, Limits, Plan }
import ./service { Day, Minute, Run, Sea, Times, Way }

pub fn at(clock: Int) -> Minute { clock / 100 * 60 + clock % 100 }

pub fn times(departs: Int, arrives: Int) -> Times {
  Times { departs: at(departs), arrives: at(arrives) }
}

pub fn on_time(departs: Int, arrives: Int) -> Run { late(departs, arrives, 0) }

pub fn late(departs: Int, arrives: Int, minutes: Int) -> Run {
  planned = times(departs, arrives)
  actual = Times { departs: planned.departs + minutes, arrives: planned.arrives + minutes }
  Run { planned, fate: :ran(actual) }
}

pub fn cancelled(departs: Int, arrives: Int) -> Run {
  Run { planned: times(departs, arrives), fate: :cancelled(:waves) }
}

pub fn hours(from: Int, until: Int) -> Hours { Hours { from: at(from), until: at(until) } }

pub fn visit(from: Int, until: Int) -> Plan {
  Plan { hours: hours(from, until), transfer: 5, limits: Limits {} }
}

pub fn leaving_from(plan: Plan, clock: Int) -> Plan {
  Plan { ..plan, limits: Limits { ..plan.limits, leave_from: at(clock) } }
}

pub fn home_by(plan: Plan, clock: Int) -> Plan {
  Plan { ..plan, limits: Limits { ..plan.limits, home_by: at(clock) } }
}

pub fn forgiving(plan: Plan, allowance: Allowance) -> Plan { Plan { ..plan, allowance } }

pub fn changing_in(plan: Plan, transfer: Transfer) -> Plan { Plan { ..plan, transfer } }

// The plans of two of the errands. The page opens with the hospital's.
pub const hospital = visit(1100, 1500)
pub const doctor = visit(900, 1000)

// The plan that most tests of the limits use.
pub const limited = home_by(leaving_from(hospital, 800), 1730)

// Any hours and time to change. A Plan that a test generates itself is seldom, if ever, offered.
pub fn any_plan(seed: Int) -> Plan {
  var rng = random.stream(seed, 1)
  from = rng.between(6 * 4, 23 * 4 - 1)
  until = rng.between(from + 1, 23 * 4)
  Plan {
    hours: Hours { from: from * 15, until: until * 15 },
    transfer: rng.between(0, 15),
    limits: Limits {},
  }
}

// The same, with either limit, both or neither. They aren't inside the visit, which is never
// offered.
pub fn any_limited_plan(seed: Int) -> Plan {
  var rng = random.stream(seed, 2)
  var plan = any_plan(seed)
  if rng.chance(0.6) {
    plan.limits.leave_from = 15 * rng.between(6 * 4, plan.hours.from / 15)
  }

  if rng.chance(0.8) {
    plan.limits.home_by = 15 * rng.between(plan.hours.until / 15, 24 * 4 - 1)
  }

  plan
}

// One trip out, which reaches town at 08:10, and two home, which leave it at 15:30 and 18:30.
pub fn calm_day() -> Day {
  Day {
    date: time.Date { year: 2026, month: 3, day: 2 },
    readings: [Sea { wind: 5, waves: 12 }],
    outward: Way {
      first_bus: [on_time(610, 630)],
      ferry: [on_time(645, 730)],
      last_bus: [on_time(745, 810)],
    },
    homeward: Way {
      first_bus: [on_time(1530, 1600), on_time(1830, 1900)],
      ferry: [on_time(1615, 1700), on_time(1915, 2000)],
      last_bus: [on_time(1710, 1730), on_time(2010, 2030)],
    },
  }
}

// The same day, with other sailings.
pub fn sailing(out: Run, home: List<Run>) -> Day {
  var day = calm_day()
  day.outward.ferry = [out]
  day.homeward.ferry = home
  day
}

// These have every timetable of the year, and a day when nothing runs.
pub const sample_days: List<Day> = history.invent(1)[..365].filter(day => day.date.day <= 7)

// Days for a visit from 09:00 to 12:00, whose runs are so close together that most changes are
// near things.
pub fn chaotic_days(seed: Int) -> List<Day> {
  var rng = random.stream(seed, 0), days = List<Day>()
  for _ in 0..20 {
    outward = chaotic_way(edit rng, at(700))
    days.push(Day { ..calm_day(), outward, homeward: chaotic_way(edit rng, at(1200)) })
  }

  days
}

// That visit by itself, within limits that are near things too, and with each allowance.
pub fn chaotic_plans(seed: Int) -> List<Plan> {
  plan = changing_in(visit(900, 1200), seed % 16)
  [
    plan,
    home_by(leaving_from(plan, 700), 1345),
    home_by(leaving_from(plan, 700), 1400),
    home_by(leaving_from(plan, 715), 1400),
    home_by(leaving_from(plan, 715), 1415),
    forgiving(home_by(plan, 1400), 5),
    forgiving(home_by(plan, 1400), 10),
    forgiving(home_by(plan, 1400), 15),
  ]
}

fn chaotic_way(edit rng: Rng, start: Int) -> Way {
  Way {
    first_bus: chaotic_runs(edit rng, start),
    ferry: chaotic_runs(edit rng, start + 35),
    last_bus: chaotic_runs(edit rng, start + 70),
  }
}

fn chaotic_runs(edit rng: Rng, start: Int) -> List<Run> {
  var runs = List<Run>()
  for _ in 0..rng.between(1, 3) {
    departs = start + 5 * rng.below(7)
    planned = Times { departs, arrives: departs + 5 * rng.between(2, 5) }
    leaves = departs + 5 * rng.below(5)
    actual = Times { departs: leaves, arrives: leaves + 5 * rng.between(1, 7) }
    runs.push(Run { planned, fate: if rng.chance(0.2) { :cancelled(:wind) } else { :ran(actual) } })
  }

  runs
}
