// Which connection broke a trip.
//
// A cancelled bus isn't to blame if she caught the next one and was then stopped by the ferry. So
// this follows her as far as the timetable still promised to get her through, and blames her last
// chance from there. A delay is let off if all that it could have connected with was cancelled.
import ./journey { Need, has_trip, latest_departure, soonest_arrival }
import ./outcome { judge }
import ./plan { Plan }
import ./service { Day, Direction, Leg, Run, Way }

pub data Culprit { direction: Direction, leg: Leg, run: Run }

fn is_chance(run: Run, ready: Int, deadline: Int) -> Bool {
  ready <= run.planned.departs and run.planned.arrives <= deadline
}

// The last of these runs that was timetabled to leave from `ready` on, and arrive by `deadline`.
fn last_chance(runs: [Run], ready: Int, deadline: Int) -> Run? {
  spec chances =
    runs.filter(run => ready <= run.planned.departs and run.planned.arrives <= deadline)
  claim (result is none) == chances.is_empty()
  claim if result is some(last) {
    chances.has(last) and every run in chances { run.planned.departs <= last.planned.departs }
  }

  runs.filter(run => is_chance(run, ready, deadline)).max_by(run => run.planned.departs)
}

// The same, but only if every one of those chances was cancelled.
fn cancelled_anyway(runs: [Run], ready: Int, deadline: Int) -> Run? {
  if runs.any(run => is_chance(run, ready, deadline) and not run.is_cancelled()) { return none }
  last_chance(runs, ready, deadline)
}

spec fn let_her_down(run: Run) -> Bool {
  match run.fate {
    :cancelled(_) => true
    :ran(actual) => actual.arrives > run.planned.arrives
  }
}

fn broken_link(way: Way, need: Need) -> (Leg, Run) {
  proved require has_trip(way, :timetable, need) and not has_trip(way, :actual, need)
  claim way.runs(result.0).has(result.1) and let_her_down(result.1)
  claim never panics

  // By the timetable, she has to be off the ferry by one time, and off the first bus by another.
  last_bus_goes = latest_departure(way.last_bus, :timetable, need.deadline) else never
  ashore_by = last_bus_goes - need.transfer
  ferry_goes = latest_departure(way.ferry, :timetable, ashore_by) else never
  at_ferry_by = ferry_goes - need.transfer

  if soonest_arrival(way.first_bus, :actual, need.ready) is some(at_ferry) {
    boards = at_ferry + need.transfer
    if soonest_arrival(way.ferry, :actual, boards) is some(ashore) {
      bus = last_chance(way.last_bus, ashore + need.transfer, need.deadline)
      if bus is some(run) { return (:last_bus, run) }
    }

    if last_chance(way.ferry, boards, ashore_by) is some(ferry) {
      onward = cancelled_anyway(way.last_bus, ferry.planned.arrives + need.transfer, need.deadline)
      if onward is some(bus) and not ferry.is_cancelled() { return (:last_bus, bus) }
      return (:ferry, ferry)
    }
  }

  bus = last_chance(way.first_bus, need.ready, at_ferry_by) else never
  onward = cancelled_anyway(way.ferry, bus.planned.arrives + need.transfer, ashore_by)
  if onward is some(ferry) and not bus.is_cancelled() { (:ferry, ferry) } else { (:first_bus, bus) }
}

pub fn culprit(day: Day, plan: Plan) -> Culprit? {
  // Every broken day has one, and a day that was possible or never offered has none.
  claim (result is not none) == (judge(day, plan) is :no_way_out | :stranded)
  claim if result is some(found) {
    (found.direction == :homeward) == (judge(day, plan) == :stranded)
  }

  // It's one of that day's runs, and never one that arrived on time.
  claim if result is some(found) {
    day.way(found.direction).runs(found.leg).has(found.run) and let_her_down(found.run)
  }

  direction: Direction = match judge(day, plan) {
    :possible | :not_offered => return none
    :no_way_out => :outward
    :stranded => :homeward
  }

  (leg, run) = broken_link(day.way(direction), plan.need(direction))
  Culprit { direction, leg, run }
}
