// The one round trip that she would plan for a day from the timetable, and whether it held.
import ./journey { Need, can_travel, first_arrival, has_trip, is_trip, last_departure }
import ./outcome { Outcome, is_offered, judge }
import ./plan { Plan }
import ./service { Day, Minute, Way }

pub data Schedule { leaves_home: Minute, leaves_town: Minute, gets_home: Minute }

pub data RoundTrip { schedule: Schedule, held: Bool }

// The timetable has a trip from `minute` on, and none that starts any later.
spec fn is_last_start(way: Way, need: Need, minute: Minute) -> Bool {
  need.ready <= minute
    and has_trip(way, :timetable, Need { ..need, ready: minute })
    and not has_trip(way, :timetable, Need { ..need, ready: minute + 1 })
}

// The timetable has a trip that ends by `minute`, and none that ends any sooner.
spec fn is_soonest_end(way: Way, need: Need, minute: Minute) -> Bool {
  minute <= need.deadline
    and has_trip(way, :timetable, Need { ..need, deadline: minute })
    and not has_trip(way, :timetable, Need { ..need, deadline: minute - 1 })
}

// This is asked of every day at each step of the brush, so the caller passes what it has judged.
pub fn trip(day: Day, plan: Plan, outcome: Outcome) -> RoundTrip? {
  proved require outcome == judge(day, plan)
  claim never panics
  claim (result is none) == (judge(day, plan) == :not_offered)
  claim if result is some(found) {
    found.schedule == schedule_for(day, plan)
      and found.held == really_ran(found.schedule, day, plan)
      and (if found.held { judge(day, plan) == :possible })
  }

  if outcome == :not_offered { return none }
  schedule = try schedule_for(day, plan)
  RoundTrip { schedule, held: outcome == :possible and really_ran(schedule, day, plan) }
}

fn schedule_for(day: Day, plan: Plan) -> Schedule? {
  claim (result is not none) == is_offered(day, plan)
  claim if result is some(times) {
    that_arrival = Need { ..plan.exact(:homeward), deadline: times.gets_home }
    is_last_start(day.outward, plan.exact(:outward), times.leaves_home)
      and is_soonest_end(day.homeward, plan.exact(:homeward), times.gets_home)
      and is_last_start(day.homeward, that_arrival, times.leaves_town)
  }

  (out, back) = (plan.exact(:outward), plan.exact(:homeward))
  leaves_home = try last_departure(day.outward, :timetable, out.deadline, plan.transfer)
  gets_home = try first_arrival(day.homeward, :timetable, back.ready, plan.transfer)
  if leaves_home < out.ready or gets_home > back.deadline { return none }
  leaves_town = last_departure(day.homeward, :timetable, gets_home, plan.transfer) else never
  Schedule { leaves_home, leaves_town, gets_home }
}

// Whether those three buses got her there and home in time, by whichever ferries and bus into town.
fn really_ran(schedule: Schedule, day: Day, plan: Plan) -> Bool {
  spec went = any first in day.outward.first_bus {
    first.planned.departs == schedule.leaves_home and any ferry in day.outward.ferry {
      any last in day.outward.last_bus {
        is_trip(first, ferry, last, :actual, plan.forgiving(:outward))
      }
    }
  }

  spec came_back = any first in day.homeward.first_bus {
    first.planned.departs == schedule.leaves_town and any last in day.homeward.last_bus {
      last.planned.arrives == schedule.gets_home and any ferry in day.homeward.ferry {
        is_trip(first, ferry, last, :actual, plan.forgiving(:homeward))
      }
    }
  }

  claim result == (went and came_back)

  there = Way {
    ..day.outward,
    first_bus: day.outward.first_bus.filter(bus => bus.planned.departs == schedule.leaves_home),
  }

  back = Way {
    first_bus: day.homeward.first_bus.filter(bus => bus.planned.departs == schedule.leaves_town),
    ferry: day.homeward.ferry,
    last_bus: day.homeward.last_bus.filter(bus => bus.planned.arrives == schedule.gets_home),
  }

  can_travel(there, :actual, plan.forgiving(:outward))
    and can_travel(back, :actual, plan.forgiving(:homeward))
}

// The harm that the panel must never do, said without the rules above: a trip that held really got
// her to the door in time, and the very bus that it names got her home in time.
pub proof fn never_holds_when_late(day: Day, plan: Plan) {
  claim if trip(day, plan, judge(day, plan)) is some(found) and found.held {
    (any bus in day.outward.last_bus {
      bus.fate is :ran(t) and t.arrives + plan.transfer <= plan.hours.from + plan.allowance
    })
      and any bus in day.homeward.last_bus {
        bus.planned.arrives == found.schedule.gets_home
          and bus.fate is :ran(t)
          and if plan.limits.home_by is some(limit) { t.arrives <= limit + plan.allowance }
      }
  }
}
