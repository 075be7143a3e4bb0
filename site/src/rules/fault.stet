// What it means for a run to be to blame. None of this runs, and blame.stet is proved to agree.
import ./journey { Need }
import ./service { Leg, Run, Way }

// It's her last chance on the first leg that she didn't get past, unless that was let off.
pub spec fn is_to_blame(way: Way, need: Need, leg: Leg, run: Run) -> Bool {
  is_last_chance(way, need, leg, run)
    and is_at_fault(way, need, leg, run)
    and not got_past(way, need, leg)
    and (leg == :first_bus or is_cleared(way, need, :first_bus))
    and (leg != :last_bus or is_cleared(way, need, :ferry))
}

// This bus left late, and its ride would have been in time from a punctual start.
pub spec fn only_left_late(bus: Run, need: Need) -> Bool {
  bus.fate is :ran(t)
    and t.departs > bus.planned.departs
    and bus.planned.departs + (t.arrives - t.departs) <= need.deadline
}

pub spec fn is_last_due_before(way: Way, bus: Run, ferry: Run) -> Bool {
  way.ferry.has(ferry)
    and ferry.planned.arrives <= bus.planned.departs
    and every other in way.ferry {
      if other.planned.arrives <= bus.planned.departs {
        other.planned.arrives <= ferry.planned.arrives
      }
    }
}

// It arrived late, and it wasn't due to sail while she was still at her appointment.
pub spec fn can_take_the_blame(ferry: Run, need: Need) -> Bool {
  ferry.fate is :ran(t)
    and t.arrives > ferry.planned.arrives
    and need.ready <= ferry.planned.departs
}

// She could get to this run's stop, and if it ran, in time to catch it.
pub spec fn gets_to(way: Way, need: Need, leg: Leg, run: Run) -> Bool {
  end_of_day = service.last_minute + need.transfer
  can_board(way, need, leg, if run.fate is :ran(t) { t.departs } else { end_of_day })
}

spec fn ferry_leads_on(way: Way, need: Need, ferry: Run) -> Bool {
  any bus in way.last_bus {
    ferry.planned.arrives + need.transfer <= bus.planned.departs
      and bus.planned.arrives <= need.deadline
  }
}

// By the timetable, this run gets her to the end in time.
spec fn leads_on(way: Way, need: Need, leg: Leg, run: Run) -> Bool {
  match leg {
    :first_bus => any ferry in way.ferry {
      run.planned.arrives + need.transfer <= ferry.planned.departs
        and ferry_leads_on(way, need, ferry)
    }
    :ferry => ferry_leads_on(way, need, run)
    :last_bus => run.planned.arrives <= need.deadline
  }
}

spec fn can_be_at_ferry(way: Way, need: Need, minute: Int) -> Bool {
  any bus in way.first_bus {
    bus.fate is :ran(t) and need.ready <= t.departs and t.arrives + need.transfer <= minute
  }
}

// By actual times, she can be ready to board this leg by `minute`.
spec fn can_board(way: Way, need: Need, leg: Leg, minute: Int) -> Bool {
  match leg {
    :first_bus => need.ready <= minute
    :ferry => can_be_at_ferry(way, need, minute)
    :last_bus => any ferry in way.ferry {
      ferry.fate is :ran(t)
        and can_be_at_ferry(way, need, t.departs)
        and t.arrives + need.transfer <= minute
    }
  }
}

spec fn is_last_chance(way: Way, need: Need, leg: Leg, run: Run) -> Bool {
  way.runs(leg).has(run)
    and need.ready <= run.planned.departs
    and leads_on(way, need, leg, run)
    and every other in way.runs(leg) {
      if leads_on(way, need, leg, other) { other.planned.departs <= run.planned.departs }
    }
}

// She reached this leg while the timetable still promised a way on from there.
spec fn reached(way: Way, need: Need, leg: Leg) -> Bool {
  any run in way.runs(leg) {
    leads_on(way, need, leg, run) and can_board(way, need, leg, run.planned.departs)
  }
}

spec fn got_past(way: Way, need: Need, leg: Leg) -> Bool {
  leg != :last_bus
    and (reached(way, need, :last_bus) or (leg == :first_bus and reached(way, need, :ferry)))
}

// Something on the leg `next`, which `run` was timetabled to meet, left before she could board it.
spec fn missed_change(way: Way, need: Need, run: Run, next: Leg) -> Bool {
  any onward in way.runs(next) {
    run.planned.arrives + need.transfer <= onward.planned.departs
      and leads_on(way, need, next, onward)
      and onward.fate is :ran(t)
      and not can_board(way, need, next, t.departs)
  }
}

// It was cancelled, or its delay cost her a change or her deadline.
spec fn is_at_fault(way: Way, need: Need, leg: Leg, run: Run) -> Bool {
  :ran(actual) = run.fate else return true
  match leg {
    :first_bus => missed_change(way, need, run, :ferry)
    :ferry => missed_change(way, need, run, :last_bus)
    :last_bus => actual.arrives > need.deadline
  }
}

// She got past this leg, or its last chance is let off.
spec fn is_cleared(way: Way, need: Need, leg: Leg) -> Bool {
  got_past(way, need, leg) or any run in way.runs(leg) {
    is_last_chance(way, need, leg, run) and not is_at_fault(way, need, leg, run)
  }
}
