// Whether a traveller can get from one end of a way to the other.
import ./service { Basis, Run, Way }

// The minutes that it takes to get from one vehicle to the next, or to walk to an appointment.
pub type Transfer = Int where 0 <= it <= longest_transfer
pub const longest_transfer = 15

// She can board from `ready` on, and has to be off the last bus by `deadline`.
pub data Need { ready: Int, deadline: Int, transfer: Transfer }

// This is what it means for three runs to make a trip.
pub spec fn is_trip(first: Run, ferry: Run, last: Run, basis: Basis, need: Need) -> Bool {
  first.times(basis) is some(a)
    and ferry.times(basis) is some(b)
    and last.times(basis) is some(c)
    and need.ready <= a.departs
    and a.arrives + need.transfer <= b.departs
    and b.arrives + need.transfer <= c.departs
    and c.arrives <= need.deadline
}

pub spec fn has_trip(way: Way, basis: Basis, need: Need) -> Bool {
  any first in way.first_bus {
    any ferry in way.ferry {
      any last in way.last_bus { is_trip(first, ferry, last, basis, need) }
    }
  }
}

// The soonest that any of these runs delivers someone who can board from `ready` on. It looks at
// them all, since a late bus may be overtaken by the one behind it.
pub fn soonest_arrival(runs: [Run], basis: Basis, ready: Int) -> service.Minute? {
  claim if result is some(soonest) {
    any run in runs {
      run.times(basis) is some(t) and ready <= t.departs and t.arrives == soonest
    }
  }

  claim every run in runs {
    if run.times(basis) is some(t) and ready <= t.departs {
      result is some(soonest) and soonest <= t.arrives
    }
  }

  var best: service.Minute? = none
  for run in runs {
    times = run.times(basis) else continue
    if ready <= times.departs { best = min(times.arrives, best else times.arrives) }
  }

  best
}

// The latest that she can board any of these runs, and still be off it by `deadline`.
pub fn latest_departure(runs: [Run], basis: Basis, deadline: Int) -> service.Minute? {
  claim if result is some(latest) {
    any run in runs {
      run.times(basis) is some(t) and t.arrives <= deadline and t.departs == latest
    }
  }

  claim every run in runs {
    if run.times(basis) is some(t) and t.arrives <= deadline {
      result is some(latest) and t.departs <= latest
    }
  }

  var best: service.Minute? = none
  for run in runs {
    times = run.times(basis) else continue
    if times.arrives <= deadline { best = max(times.departs, best else times.departs) }
  }

  best
}

// Arriving sooner never loses a connection, so it's enough to take the soonest arrival on each leg.
pub fn can_travel(way: Way, basis: Basis, need: Need) -> Bool {
  claim result == has_trip(way, basis, need)

  at_ferry = soonest_arrival(way.first_bus, basis, need.ready) else return false
  ashore = soonest_arrival(way.ferry, basis, at_ferry + need.transfer) else return false
  at_end = soonest_arrival(way.last_bus, basis, ashore + need.transfer) else return false
  at_end <= need.deadline
}
