// Whether a traveller can get from one end of a way to the other.
import ./service { Basis, Minute, Run, Way }

// The minutes that it takes to get from one vehicle to the next, or to walk to an appointment.
pub type Transfer = Int where 0 <= it <= longest_transfer
pub const longest_transfer = 15

// She can board from `ready` on, and has to be off the last bus by `deadline`.
pub data Need { ready: Int, deadline: Int, transfer: Transfer }

// This is what it means for three runs to make a trip.
pub spec fn is_trip(first: Run, ferry: Run, last: Run, basis: Basis, need: Need) -> Bool {
  first.times(basis) is some(a)
    and ferry.times(basis) is some(b)
    and last.times(basis) is some(c)
    and need.ready <= a.departs
    and a.arrives + need.transfer <= b.departs
    and b.arrives + need.transfer <= c.departs
    and c.arrives <= need.deadline
}

pub spec fn has_trip(way: Way, basis: Basis, need: Need) -> Bool {
  any first in way.first_bus {
    any ferry in way.ferry {
      any last in way.last_bus { is_trip(first, ferry, last, basis, need) }
    }
  }
}

// The soonest that any of these runs delivers someone who can board from `ready` on. It looks at
// them all, since a late bus may be overtaken by the one behind it.
pub fn soonest_arrival(runs: [Run], basis: Basis, ready: Int) -> Minute? {
  claim if result is some(soonest) {
    any run in runs {
      run.times(basis) is some(t) and ready <= t.departs and t.arrives == soonest
    }
  }

  claim every run in runs {
    if run.times(basis) is some(t) and ready <= t.departs {
      result is some(soonest) and soonest <= t.arrives
    }
  }

  var best: Minute? = none
  for run in runs {
    times = run.times(basis) else continue
    if ready <= times.departs { best = min(times.arrives, best else times.arrives) }
  }

  best
}

// The latest that she can board any of these runs, and still be off it by `deadline`.
fn latest_departure(runs: [Run], basis: Basis, deadline: Int) -> Minute? {
  claim if result is some(latest) {
    any run in runs {
      run.times(basis) is some(t) and t.arrives <= deadline and t.departs == latest
    }
  }

  claim every run in runs {
    if run.times(basis) is some(t) and t.arrives <= deadline {
      result is some(latest) and t.departs <= latest
    }
  }

  var best: Minute? = none
  for run in runs {
    times = run.times(basis) else continue
    if times.arrives <= deadline { best = max(times.departs, best else times.departs) }
  }

  best
}

// The soonest that she can be at the end of the way. Arriving sooner never loses a connection, so
// it's enough to take the soonest arrival on each leg.
pub fn first_arrival(way: Way, basis: Basis, ready: Int, transfer: Transfer) -> Minute? {
  at_ferry = try soonest_arrival(way.first_bus, basis, ready)
  ashore = try soonest_arrival(way.ferry, basis, at_ferry + transfer)
  soonest_arrival(way.last_bus, basis, ashore + transfer)
}

// The latest that she can set out, and still be at the end of the way by `deadline`.
pub fn last_departure(way: Way, basis: Basis, deadline: Int, transfer: Transfer) -> Minute? {
  bus_goes = try latest_departure(way.last_bus, basis, deadline)
  ferry_goes = try latest_departure(way.ferry, basis, bus_goes - transfer)
  latest_departure(way.first_bus, basis, ferry_goes - transfer)
}

pub fn can_travel(way: Way, basis: Basis, need: Need) -> Bool {
  claim result == has_trip(way, basis, need)

  first_arrival(way, basis, need.ready, need.transfer) is some(at_end) and at_end <= need.deadline
}
