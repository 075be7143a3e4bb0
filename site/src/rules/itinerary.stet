// The buses and sailings that she would have taken on one day, up to the one that let her down.
import ./blame { Culprit }
import ./journey { Need, has_trip, is_trip }
import ./outcome { judge }
import ./plan { Plan }
import ./service { Day, Direction, Leg, Minute, Run, Way }

pub data Ride { direction: Direction, leg: Leg, run: Run }

// One way from end to end.
data Trip { first: Run, ferry: Run, last: Run }

fn Trip.connects(self, need: Need) -> Bool {
  claim result == is_trip(@first, @ferry, @last, :actual, need)

  first = @first.times(:actual) else return false
  ferry = @ferry.times(:actual) else return false
  last = @last.times(:actual) else return false
  need.ready <= first.departs
    and last.arrives <= need.deadline
    and first.arrives + need.transfer <= ferry.departs
    and ferry.arrives + need.transfer <= last.departs
}

fn Trip.rides(self, direction: Direction) -> List<Ride> {
  [
    Ride { direction, leg: :first_bus, run: @first },
    Ride { direction, leg: :ferry, run: @ferry },
    Ride { direction, leg: :last_bus, run: @last },
  ]
}

spec fn is_on(trip: Trip, way: Way) -> Bool {
  way.first_bus.has(trip.first) and way.ferry.has(trip.ferry) and way.last_bus.has(trip.last)
}

fn trips(way: Way, need: Need) -> List<Trip> {
  claim every trip in result { is_on(trip, way) and trip.connects(need) }
  claim every first in way.first_bus {
    every ferry in way.ferry {
      every last in way.last_bus {
        if is_trip(first, ferry, last, :actual, need) { result.has(Trip { first, ferry, last }) }
      }
    }
  }

  way.first_bus
    .flat_map(first => way.ferry.flat_map(ferry => way.last_bus.map(last => Trip {
      first,
      ferry,
      last,
    })))
    .filter(trip => trip.connects(need))
}

type Preference = latest_start | soonest_end

fn best_trip(way: Way, need: Need, preference: Preference) -> Trip? {
  claim (result is not none) == has_trip(way, :actual, need)
  claim if result is some(trip) {
    is_on(trip, way) and is_trip(trip.first, trip.ferry, trip.last, :actual, need)
  }

  claim if result is some(trip) {
    every other in trips(way, need) {
      if preference == :latest_start {
        other.first.planned.departs <= trip.first.planned.departs
      } else {
        other.last.fate is :ran(theirs)
          and trip.last.fate is :ran(hers)
          and hers.arrives <= theirs.arrives
      }
    }
  }

  trips(way, need).min_by(trip => {
    (starts, sails, ends) =
      (trip.first.planned.departs, trip.ferry.planned.departs, trip.last.planned.arrives)
    really_ends = (trip.last.times(:actual) else never).arrives
    if preference == :latest_start { (-starts, ends, sails) } else { (really_ends, -starts, sails) }
  })
}

// These are the day's own runs, leg by leg, and she's in time for each one that ran. Only the last
// can have been cancelled.
pub spec fn can_be_ridden(taken: [Ride], day: Day, plan: Plan, direction: Direction) -> Bool {
  every i, ride in taken {
    ride.direction == direction
      and Int(ride.leg) == i
      and day.way(direction).runs(ride.leg).has(ride.run)
      and if i == 0 {
        if ride.run.fate is :ran(t) { plan.exact(direction).ready <= t.departs }
      } else {
        taken[i - 1].run.fate is :ran(before)
          and if ride.run.fate is :ran(t) { before.arrives + plan.transfer <= t.departs }
      }
  }
}

// It gets her to town in time, or home that night.
pub spec fn is_whole_trip(taken: [Ride], day: Day, plan: Plan, direction: Direction) -> Bool {
  need = if direction == :outward { plan.forgiving(:outward) } else { plan.home_that_night() }
  taken.size == 3
    and can_be_ridden(taken, day, plan, direction)
    and is_trip(taken[0].run, taken[1].run, taken[2].run, :actual, need)
}

// No trip really got her home before this bus did.
pub spec fn is_soonest_home(bus: Run, day: Day, plan: Plan) -> Bool {
  need = plan.home_that_night()
  bus.fate is :ran(t)
    and not has_trip(day.homeward, :actual, Need { ..need, deadline: t.arrives - 1 })
}

// This bus got her to town exactly in time, or else no trip got her there before it did.
pub spec fn is_exact_or_soonest_there(bus: Run, day: Day, plan: Plan) -> Bool {
  need = plan.exact(:outward)
  bus.fate is :ran(t)
    and (t.arrives <= need.deadline
      or not has_trip(day.outward, :actual, Need { ..need, deadline: t.arrives - 1 }))
}

pub spec fn is_broken_trip(taken: [Ride], day: Day, plan: Plan, direction: Direction) -> Bool {
  can_be_ridden(taken, day, plan, direction)
    and taken.last() is some(last)
    and blame.culprit(day, plan) == Culprit { direction, leg: last.leg, run: last.run }
}

// A day that was never offered has no rides, since she didn't set out.
pub fn rides(day: Day, plan: Plan) -> List<Ride> {
  claim never panics
  claim match judge(day, plan) {
    :possible | :home_late => result.size == 6
      and is_whole_trip(result[..3], day, plan, :outward)
      and is_exact_or_soonest_there(result[2].run, day, plan)
      and is_whole_trip(result[3..], day, plan, :homeward)
      and is_soonest_home(result[5].run, day, plan)
    :not_offered => result.is_empty()
    :no_way_out => is_broken_trip(result, day, plan, :outward)
    :stranded => result.size > 3
      and is_whole_trip(result[..3], day, plan, :outward)
      and is_exact_or_soonest_there(result[2].run, day, plan)
      and is_broken_trip(result[3..], day, plan, :homeward)
  }

  match judge(day, plan) {
    :possible | :home_late => rides_out(day, plan) + rides_home(day, plan)
    :not_offered => []
    :no_way_out => broken_trip(day, plan)
    :stranded => rides_out(day, plan) + broken_trip(day, plan)
  }
}

// She leaves home as late as she can while still exactly in time. Failing that, she arrives as
// early as she can.
fn rides_out(day: Day, plan: Plan) -> List<Ride> {
  proved require outcome.gets_there(day, plan)
  claim never panics
  claim is_whole_trip(result, day, plan, :outward)
  claim is_exact_or_soonest_there(result[2].run, day, plan)

  trip = best_trip(day.outward, plan.exact(:outward), :latest_start)
    else best_trip(day.outward, plan.forgiving(:outward), :soonest_end)
    else panic("the day's outcome says that she got there")
  trip.rides(:outward)
}

fn rides_home(day: Day, plan: Plan) -> List<Ride> {
  proved require outcome.gets_home(day, plan)
  claim never panics
  claim is_whole_trip(result, day, plan, :homeward)
  claim is_soonest_home(result[2].run, day, plan)

  trip = best_trip(day.homeward, plan.home_that_night(), :soonest_end)
    else panic("the day's outcome says that she got home")
  trip.rides(:homeward)
}

// The soonest that any real trip got her home after her visit.
pub fn soonest_home(day: Day, plan: Plan) -> Minute? {
  journey.first_arrival(day.homeward, :actual, plan.home_that_night().ready, plan.transfer)
}

// The minutes by which the day's rides were late at one end, if she forgives that many.
pub fn minutes_forgiven(day: Day, plan: Plan, direction: Direction) -> Int? {
  spec way = day.way(direction)
  spec exact = plan.exact(direction)
  spec was_in_time = if direction == :outward {
    judge(day, plan) is :possible | :home_late | :stranded
  } else {
    judge(day, plan) == :possible
  }

  claim never panics
  claim (result is not none) == (was_in_time and not has_trip(way, :actual, exact))

  // They're the fewest that would do.
  claim if result is some(count) {
    0 < count <= plan.allowance
      and has_trip(way, :actual, Need { ..exact, deadline: exact.deadline + count })
      and not has_trip(way, :actual, Need { ..exact, deadline: exact.deadline + count - 1 })
  }

  last_bus =
    try rides(day, plan).first_where(ride => ride.direction == direction and ride.leg == :last_bus)
  late_by = (try last_bus.run.times(:actual)).arrives - plan.exact(direction).deadline
  if 0 < late_by <= plan.allowance { late_by } else { none }
}

// She presses on by the soonest run of each leg, until she comes to the one that's to blame.
fn broken_trip(day: Day, plan: Plan) -> List<Ride> {
  proved require judge(day, plan) is :no_way_out | :stranded
  claim never panics
  claim is_broken_trip(
    result,
    day,
    plan,
    if judge(day, plan) == :stranded { :homeward } else { :outward },
  )

  culprit = blame.culprit(day, plan) else panic("a broken day has a culprit")
  direction = culprit.direction
  var taken = List<Ride>(), ready = plan.exact(direction).ready
  for leg in Leg.all[..Int(culprit.leg)] {
    (run, arrives) =
      soonest_run(day.way(direction).runs(leg), ready) else panic("she got as far as the culprit")
    taken.push(Ride { direction, leg, run })
    ready = arrives + plan.transfer
  }

  taken + [Ride { direction, leg: culprit.leg, run: culprit.run }]
}

fn soonest_run(runs: [Run], ready: Int) -> (Run, Int)? {
  claim (result is none) == (journey.soonest_arrival(runs, :actual, ready) is none)
  claim if result is some((run, arrives)) {
    runs.has(run)
      and run.fate is :ran(t)
      and ready <= t.departs
      and t.arrives == arrives
      and journey.soonest_arrival(runs, :actual, ready) == t.arrives
  }

  arrives = try journey.soonest_arrival(runs, :actual, ready)
  run = try runs.first_where(
    it => it.fate is :ran(times) and ready <= times.departs and times.arrives == arrives
  )
  (run, arrives)
}
