// The one outcome that each day has.
import ./journey { can_travel, has_trip }
import ./plan { Allowance, Plan }
import ./service { Day }

// A day is impossible for one of two reasons, which are never added up without saying so: the
// timetable had no such round trip, or it had one and the trip out broke.
pub type Outcome = possible | not_offered | no_way_out | home_late | stranded

pub spec fn gets_there(day: Day, plan: Plan) -> Bool {
  has_trip(day.outward, :actual, plan.forgiving(:outward))
}

pub spec fn gets_home(day: Day, plan: Plan) -> Bool {
  has_trip(day.homeward, :actual, plan.home_that_night())
}

pub spec fn gets_home_in_time(day: Day, plan: Plan) -> Bool {
  has_trip(day.homeward, :actual, plan.forgiving(:homeward))
}

// Only real trips are forgiven, so the timetable has to fit exactly.
pub spec fn is_offered(day: Day, plan: Plan) -> Bool {
  has_trip(day.outward, :timetable, plan.exact(:outward))
    and has_trip(day.homeward, :timetable, plan.exact(:homeward))
}

pub fn judge(day: Day, plan: Plan) -> Outcome {
  spec there = gets_there(day, plan)
  spec home = gets_home(day, plan)
  spec in_time = gets_home_in_time(day, plan)
  spec offered = is_offered(day, plan)
  claim (result == :possible) == (offered and there and in_time)
  claim (result == :not_offered) == not offered
  claim (result == :no_way_out) == (offered and not there)
  claim (result == :home_late) == (offered and there and home and not in_time)
  claim (result == :stranded) == (offered and there and not home)

  // Nobody sets out on a trip that the timetable lacks, so what really ran makes no difference.
  if not can_travel(day.outward, :timetable, plan.exact(:outward)) { return :not_offered }
  if not can_travel(day.homeward, :timetable, plan.exact(:homeward)) { return :not_offered }

  if not can_travel(day.outward, :actual, plan.forgiving(:outward)) { return :no_way_out }
  if can_travel(day.homeward, :actual, plan.forgiving(:homeward)) { return :possible }
  if can_travel(day.homeward, :actual, plan.home_that_night()) { :home_late } else { :stranded }
}

spec fn kept_to_time(way: service.Way) -> Bool {
  every run in way.first_bus + way.ferry + way.last_bus { run.fate == :ran(run.planned) }
}

// The harms that the page must never do, said without the rules above.
pub proof fn never_misleads(day: Day, plan: Plan) {
  // She's never told that she'd get home on a day when no ferry sailed home after her appointment.
  claim if judge(day, plan) == :possible {
    any run in day.homeward.ferry { run.fate is :ran(t) and t.departs >= plan.hours.until }
  }

  // A possible day never needs a bus that left before her leaving time, or one that got home later
  // than she forgives.
  claim if judge(day, plan) == :possible and plan.limits.leave_from is some(limit) {
    any run in day.outward.first_bus {
      run.fate is :ran(t) and limit <= t.departs <= plan.hours.from + plan.allowance
    }
  }

  claim if judge(day, plan) == :possible and plan.limits.home_by is some(limit) {
    any run in day.homeward.last_bus {
      run.fate is :ran(t) and plan.hours.until <= t.arrives <= limit + plan.allowance
    }
  }

  // She's never counted as late unless she set a limit, and a bus really came home later than
  // she forgives.
  claim if judge(day, plan) == :home_late {
    plan.limits.home_by is some(limit) and any run in day.homeward.last_bus {
      run.fate is :ran(t) and t.arrives > limit + plan.allowance
    }
  }

  // She's never counted as stranded unless a ferry really took her off the island in time.
  claim if judge(day, plan) == :stranded {
    any run in day.outward.ferry {
      run.fate is :ran(t) and t.arrives <= plan.hours.from + plan.allowance
    }
  }

  // However much she forgives, a visit that she kept wasn't over before she got to the door.
  claim if judge(day, plan) is :possible | :home_late | :stranded {
    any run in day.outward.last_bus {
      run.fate is :ran(t) and t.arrives + plan.transfer <= plan.hours.until
    }
  }

  // The operators are never blamed for a day when everything ran on time.
  claim if kept_to_time(day.outward) and kept_to_time(day.homeward) {
    judge(day, plan) is :possible | :not_offered
  }
}

spec fn have_one_timetable(one: service.Way, other: service.Way) -> Bool {
  every leg: service.Leg {
    one.runs(leg).map(run => run.planned) == other.runs(leg).map(run => run.planned)
  }
}

// No delay or cancellation moves a day into "never offered", or out of it.
pub proof fn only_the_timetable_offers(day: Day, other: Day, plan: Plan) {
  require have_one_timetable(day.outward, other.outward)
  require have_one_timetable(day.homeward, other.homeward)
  claim (judge(day, plan) == :not_offered) == (judge(other, plan) == :not_offered)
}

// Asking for less, or forgiving more, never turns a possible day into one that isn't.
pub proof fn less_is_never_harder(day: Day, more: Plan, less: Plan) {
  require more.hours.from <= less.hours.from and less.hours.until <= more.hours.until
  require less.transfer <= more.transfer and less.allowance >= more.allowance
  require less.limits.earliest() <= more.limits.earliest()
  require less.limits.latest() >= more.limits.latest()
  claim if judge(day, more) == :possible { judge(day, less) == :possible }
}

// No limit, and no tighter one, makes a day possible or stranded that wasn't so without it.
pub proof fn limits_only_take_away(day: Day, loose: Plan, tight: Plan) {
  require tight.hours == loose.hours and tight.transfer == loose.transfer
  require tight.allowance == loose.allowance
  require if loose.limits.leave_from is some(a) { tight.limits.leave_from is some(b) and a <= b }
  require if loose.limits.home_by is some(a) { tight.limits.home_by is some(b) and b <= a }
  claim if judge(day, tight) is :possible | :stranded { judge(day, loose) == judge(day, tight) }
}

// With "Not at all", a day is judged by her exact hours and limits alone.
pub proof fn not_at_all_is_exact(day: Day, plan: Plan) {
  require plan.allowance == 0
  claim judge(day, plan)
    == if not is_offered(day, plan) {
      Outcome.not_offered
    } else if not has_trip(day.outward, :actual, plan.exact(:outward)) {
      Outcome.no_way_out
    } else if has_trip(day.homeward, :actual, plan.exact(:homeward)) {
      Outcome.possible
    } else if has_trip(day.homeward, :actual, plan.home_that_night()) {
      Outcome.home_late
    } else {
      Outcome.stranded
    }
}

// Forgiving more changes neither which days were offered, nor any that was possible or stranded.
pub proof fn forgiving_loses_nothing(day: Day, plan: Plan, allowance: Allowance) {
  require allowance >= plan.allowance

  spec (before, after) = (judge(day, plan), judge(day, Plan { ..plan, allowance }))
  claim if before is :possible | :not_offered | :stranded { after == before }
  claim if after == :not_offered { before == :not_offered }
}
