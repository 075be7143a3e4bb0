// Which connection broke a trip.
//
// A cancelled bus isn't to blame if she caught the next one and was then stopped by the ferry. So
// this follows her as far as the timetable still promised to get her through, and blames her last
// chance from there. A delay is let off if it cost her no change, because all that it was meant to
// connect with was cancelled, or left late enough for her to catch it.
import ./fault
import ./journey { Need, has_trip, soonest_arrival }
import ./outcome { judge }
import ./plan { Limits, Plan }
import ./service { Day, Direction, Leg, Minute, Run, Way }

// If a ferry is blamed in place of the village bus that was her last chance, `held_up` is that bus.
pub data Culprit { direction: Direction, leg: Leg, run: Run, held_up: Run? = none }

fn is_chance(run: Run, ready: Int, deadline: Int) -> Bool {
  ready <= run.planned.departs and run.planned.arrives <= deadline
}

// The last of these runs that was timetabled to leave from `ready` on, and arrive by `deadline`.
fn last_chance(runs: [Run], ready: Int, deadline: Int) -> Run? {
  spec chances =
    runs.filter(run => ready <= run.planned.departs and run.planned.arrives <= deadline)
  claim (result is none) == chances.is_empty()
  claim if result is some(last) {
    chances.has(last) and every run in chances { run.planned.departs <= last.planned.departs }
  }

  // This is asked three times of every broken day, at each step of the brush, so it builds no list.
  var last: Run? = none
  for run in runs {
    is_later = last is not some(found) or found.planned.departs < run.planned.departs
    if is_later and is_chance(run, ready, deadline) { last = run }
  }

  last
}

// Whether one of those chances really left before she was there to board it, at `boards`.
fn left_without_her(runs: [Run], ready: Int, deadline: Int, boards: Int) -> Bool {
  runs.any(run => is_chance(run, ready, deadline) and run.fate is :ran(t) and t.departs < boards)
}

spec fn let_her_down(run: Run) -> Bool {
  match run.fate {
    :cancelled(_) => true
    :ran(actual) => actual.arrives > run.planned.arrives
  }
}

fn broken_link(way: Way, need: Need) -> (Leg, Run) {
  proved require has_trip(way, :timetable, need) and not has_trip(way, :actual, need)
  claim way.runs(result.0).has(result.1) and let_her_down(result.1)
  claim fault.is_to_blame(way, need, result.0, result.1)
  claim fault.gets_to(way, need, result.0, result.1)
  claim never panics

  // These make the timetable's last trip, and one of them is to blame.
  last_bus = last_chance(way.last_bus, need.ready, need.deadline) else never
  ashore_by = last_bus.planned.departs - need.transfer
  ferry = last_chance(way.ferry, need.ready, ashore_by) else never
  first_bus =
    last_chance(way.first_bus, need.ready, ferry.planned.departs - need.transfer) else never

  at_ferry = soonest_arrival(way.first_bus, :actual, need.ready) else return (:first_bus, first_bus)
  boards = at_ferry + need.transfer
  ashore = soonest_arrival(way.ferry, :actual, boards)
  if ashore is some(minute) and minute <= ashore_by { return (:last_bus, last_bus) }

  if boards > ferry.planned.departs {
    due = first_bus.planned.arrives + need.transfer
    if first_bus.is_cancelled() or left_without_her(way.ferry, due, ashore_by, boards) {
      return (:first_bus, first_bus)
    }
  }

  if ferry.is_cancelled() { return (:ferry, ferry) }
  (due, is_there) = (ferry.planned.arrives + need.transfer, (ashore else never) + need.transfer)
  if left_without_her(way.last_bus, due, need.deadline, is_there) { return (:ferry, ferry) }
  (:last_bus, last_bus)
}

// The village bus waits for a late ferry. If only that late start kept her from being home in time,
// this is the ferry, whether or not she was on it.
fn ferry_that_held_up(bus: Run, way: Way, need: Need) -> Run? {
  ride = try bus.times(:actual)
  wait = ride.departs - bus.planned.departs
  if wait == 0 or ride.arrives - wait > need.deadline { return none }

  due_in = way.ferry.filter(run => run.planned.arrives <= bus.planned.departs)
  ferry = try due_in.max_by(run => run.planned.arrives)
  was_late = ferry.fate is :ran(crossing) and crossing.arrives > ferry.planned.arrives
  if was_late and need.ready <= ferry.planned.departs { ferry } else { none }
}

pub fn culprit(day: Day, plan: Plan) -> Culprit? {
  // Every broken day has one, and a day that was possible or never offered has none.
  claim (result is not none) == (judge(day, plan) is :no_way_out | :home_late | :stranded)
  claim if result is some(found) {
    (found.direction == :homeward) == (judge(day, plan) is :home_late | :stranded)
  }

  // It's one of that day's runs, and never one that arrived on time.
  claim if result is some(found) {
    day.way(found.direction).runs(found.leg).has(found.run) and let_her_down(found.run)
  }

  // It's her last chance, or else it held her last chance up.
  claim if result is some(found) {
    way = day.way(found.direction)
    need = if judge(day, plan) == :stranded {
      plan.home_that_night()
    } else {
      plan.exact(found.direction)
    }

    (leg, run) = if found.held_up is some(bus) {
      (Leg.last_bus, bus)
    } else {
      (found.leg, found.run)
    }

    fault.is_to_blame(way, need, leg, run) and fault.gets_to(way, need, leg, run)
  }

  // The blame passes from the village bus to a ferry in just these cases.
  claim if result is some(found) and found.held_up is some(bus) {
    judge(day, plan) == :home_late
      and found.leg == :ferry
      and fault.only_left_late(bus, plan.exact(:homeward))
      and fault.is_last_due_before(day.homeward, bus, found.run)
      and fault.can_take_the_blame(found.run, plan.exact(:homeward))
  }

  claim if judge(day, plan) == :home_late
      and result is some(found)
      and found.leg == :last_bus
      and fault.only_left_late(found.run, plan.exact(:homeward)) {
    any ferry in day.homeward.ferry {
      fault.is_last_due_before(day.homeward, found.run, ferry)
        and not fault.can_take_the_blame(ferry, plan.exact(:homeward))
    }
  }

  // What she forgives decides which trip broke, but has no say in who broke it.
  verdict = judge(day, plan)
  (direction, need) = match verdict {
    :possible | :not_offered => return none
    :no_way_out => (Direction.outward, plan.exact(:outward))
    :home_late => (Direction.homeward, plan.exact(:homeward))
    :stranded => (Direction.homeward, plan.home_that_night())
  }

  (leg, run) = broken_link(day.way(direction), need)
  if verdict == :home_late
      and leg == :last_bus
      and ferry_that_held_up(run, day.homeward, need) is some(ferry) {
    return Culprit { direction, leg: :ferry, run: ferry, held_up: run }
  }

  Culprit { direction, leg, run }
}

// When a ferry home was in, and when the village bus that's timed for it left.
pub data NearMiss { ferry_in: Minute, bus_left: Minute, bus_waited: Bool }

// If that bus was still there when the blamed ferry came in, it's her time to change that lost it.
// The bus that's timed for a ferry is the first that's due out once it's due in.
pub fn near_miss(blamed: Culprit, day: Day) -> NearMiss? {
  if blamed.direction != :homeward or blamed.leg != :ferry { return none }
  later = day.homeward.last_bus.filter(run => run.planned.departs >= blamed.run.planned.arrives)
  bus = try later.min_by(run => run.planned.departs)
  (crossing, ride) = (try blamed.run.times(:actual), try bus.times(:actual))
  if ride.departs < crossing.arrives { return none }
  NearMiss {
    ferry_in: crossing.arrives,
    bus_left: ride.departs,
    bus_waited: ride.departs > bus.planned.departs,
  }
}

// The harms that blame must never do, said without the rule.
pub proof fn never_blames_a_bystander(day: Day, plan: Plan) {
  // A run out is never blamed if it was due after her appointment began, nor a run home that was
  // due to leave before it ended.
  claim if culprit(day, plan) is some(found) {
    if found.direction == :outward {
      found.run.planned.arrives + plan.transfer <= plan.hours.from
    } else {
      found.run.planned.departs >= plan.hours.until + plan.transfer
    }
  }

  // A late run is never blamed unless the next one really left before she could change to it, or
  // it was the bus that got her to town or home too late, or the ferry before such a bus home.
  claim if culprit(day, plan) is some(found) and found.run.fate is :ran(late) {
    if found.held_up is some(bus) {
      bus.fate is :ran(t)
        and t.departs > bus.planned.departs
        and t.arrives > plan.limits.latest() + plan.allowance
    } else if found.leg == :last_bus {
      match found.direction {
        :outward => late.arrives + plan.transfer > plan.hours.from + plan.allowance
        :homeward =>
          judge(day, plan) == :home_late and late.arrives > plan.limits.latest() + plan.allowance
      }
    } else {
      any next in day.way(found.direction)
          .runs(if found.leg == :ferry { :last_bus } else { :ferry }) {
        next.planned.departs >= found.run.planned.arrives + plan.transfer
          and next.fate is :ran(t)
          and t.departs < late.arrives + plan.transfer
      }
    }
  }
}

pub proof fn home_by_never_moves_a_stranded_days_blame(day: Day, plan: Plan) {
  spec any_time = Plan { ..plan, limits: Limits { ..plan.limits, home_by: none } }
  claim if judge(day, plan) == :stranded { culprit(day, plan) == culprit(day, any_time) }
}

// A day that still breaks is blamed as with "Not at all", unless that stopped her on the way out
// and she now gets there.
pub proof fn forgiving_never_moves_the_blame(day: Day, plan: Plan) {
  spec exact = Plan { ..plan, allowance: 0 }
  claim if judge(day, plan) == :no_way_out
      or (judge(day, plan) is :home_late | :stranded and judge(day, exact) != :no_way_out) {
    culprit(day, plan) == culprit(day, exact)
  }
}
