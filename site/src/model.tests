// A slow, plain answer to each question, worked out from the brief, for the page to be compared
// with. It tries every combination of runs, and takes only types from rules/.
import ./rules/outcome { Outcome }
import ./rules/plan { Plan }
import ./rules/service { Basis, Day, Run, Times, Way }

// When she can board the first bus, and when she has to be off the last, in minutes after midnight.
// None means any time.
pub data Bounds { earliest: Int?, latest: Int?, transfer: Int }

pub fn bounds_out(plan: Plan) -> Bounds {
  latest = plan.hours.from - plan.transfer
  Bounds { earliest: plan.limits.leave_from, latest, transfer: plan.transfer }
}

pub fn bounds_home(plan: Plan) -> Bounds {
  earliest = plan.hours.until + plan.transfer
  Bounds { earliest, latest: plan.limits.home_by, transfer: plan.transfer }
}

pub fn Bounds.later_by(self, minutes: Int) -> Bounds {
  Bounds { ..self, latest: @latest.map(latest => latest + minutes) }
}

pub fn Bounds.can_start_at(self, minute: Int) -> Bool {
  @earliest is not some(earliest) or minute >= earliest
}

pub fn Bounds.can_end_at(self, minute: Int) -> Bool {
  @latest is not some(latest) or minute <= latest
}

fn times_of(runs: [Run], basis: Basis) -> List<Times> {
  var found = List<Times>()
  for run in runs {
    if basis == :timetable {
      found.push(run.planned)
    } else if run.fate is :ran(times) {
      found.push(times)
    }
  }

  found
}

pub fn connects(way: Way, basis: Basis, bounds: Bounds) -> Bool {
  (ferries, last_buses) = (times_of(way.ferry, basis), times_of(way.last_bus, basis))
  times_of(way.first_bus, basis).any(
    a => bounds.can_start_at(a.departs)
      and ferries.any(
        b => b.departs - a.arrives >= bounds.transfer
          and last_buses.any(
            c => c.departs - b.arrives >= bounds.transfer and bounds.can_end_at(c.arrives)
          )
      )
  )
}

pub fn is_offered(day: Day, plan: Plan) -> Bool {
  connects(day.outward, :timetable, bounds_out(plan))
    and connects(day.homeward, :timetable, bounds_home(plan))
}

pub fn outcome_of(day: Day, plan: Plan) -> Outcome {
  if not is_offered(day, plan) { return :not_offered }
  there = connects(day.outward, :actual, bounds_out(plan).later_by(plan.allowance))
  home = connects(day.homeward, :actual, Bounds { ..bounds_home(plan), latest: none })
  in_time = connects(day.homeward, :actual, bounds_home(plan).later_by(plan.allowance))
  if there and in_time { return :possible }
  if there and home { return :home_late }
  if there { :stranded } else { :no_way_out }
}

// A run that's to blame, where `leg` counts from 0 for the first bus.
pub data Blamed { is_homeward: Bool, leg: Int, run: Run }

// Whether she could really have been ready to board this leg at this minute.
fn can_board(legs: [List<Run>], leg: Int, minute: Int, bounds: Bounds) -> Bool {
  if leg == 0 { return bounds.can_start_at(minute) }
  times_of(legs[leg - 1], :actual).any(
    times => minute - times.arrives >= bounds.transfer
      and can_board(legs, leg - 1, times.departs, bounds)
  )
}

// The runs of this leg from which the timetable had a way to the end in time.
fn promised(legs: [List<Run>], leg: Int, bounds: Bounds) -> List<Run> {
  if leg == 2 {
    return legs[2].filter(run => bounds.can_end_at(run.planned.arrives))
  }

  onward = promised(legs, leg + 1, bounds)
  legs[leg].filter(
    run => onward.any(next => next.planned.departs - run.planned.arrives >= bounds.transfer)
  )
}

fn last_of(runs: [Run]) -> Run {
  runs.max_by(run => run.planned.departs) else panic("there is one")
}

// This follows the README: go as far as the timetable still promised a way on, take the last chance
// from there, and move on from a delay that nothing left without her for.
pub fn blamed_for(day: Day, plan: Plan) -> Blamed? {
  outcome = outcome_of(day, plan)
  bounds = match outcome {
    :possible | :not_offered => return none
    :no_way_out => bounds_out(plan)
    :home_late => bounds_home(plan)
    :stranded => Bounds { ..bounds_home(plan), latest: none }
  }

  is_homeward = outcome != :no_way_out
  way = if is_homeward { day.homeward } else { day.outward }
  legs: List<List<Run>> = [way.first_bus, way.ferry, way.last_bus]
  good = List.filled_by(3, leg => promised(legs, leg, bounds))
  chances = List.filled_by(
    3,
    leg => good[leg].filter(run => can_board(legs, leg, run.planned.departs, bounds)),
  )

  var leg = chances.find_last_where(runs => not runs.is_empty()) else panic("it was offered")
  var run = last_of(chances[leg])
  while leg < 2 and run.fate is :ran(_) {
    meant =
      good[leg + 1].filter(next => next.planned.departs - run.planned.arrives >= bounds.transfer)
    if times_of(meant, :actual).any(times => not can_board(legs, leg + 1, times.departs, bounds)) {
      break
    }

    leg += 1
    run = last_of(meant)
  }

  if outcome == :home_late and leg == 2 and run.fate is :ran(ride) {
    left_late = ride.departs > run.planned.departs
    would_have_done = bounds.can_end_at(run.planned.departs + (ride.arrives - ride.departs))
    latest_first = way.ferry.sorted_by(it => -it.planned.arrives)
    ferry = latest_first.first_where(it => it.planned.arrives <= run.planned.departs)
      else panic("it was offered")
    if left_late
        and would_have_done
        and ferry.fate is :ran(t)
        and t.arrives > ferry.planned.arrives {
      return Blamed { is_homeward, leg: 1, run: ferry }
    }
  }

  Blamed { is_homeward, leg, run }
}

// The fewest minutes that had to be forgiven at her appointment and at home, at each end that she
// reached in time.
pub fn minutes_forgiven(day: Day, plan: Plan) -> (Int, Int) {
  if outcome_of(day, plan) is :not_offered | :no_way_out { return (0, 0) }
  (out, back) = (bounds_out(plan), bounds_home(plan))
  counts = List.filled_by(plan.allowance + 1, count => count)
  there = counts.first_where(count => connects(day.outward, :actual, out.later_by(count)))
  home = counts.first_where(count => connects(day.homeward, :actual, back.later_by(count)))
  (there else 0, home else 0)
}

// Every trip that connects, as the timetabled times of its first bus and its last.
fn all_trips(way: Way, basis: Basis, bounds: Bounds) -> List<(Times, Times)> {
  var found = List<(Times, Times)>()
  for first in way.first_bus {
    for last in way.last_bus {
      just_these = Way { first_bus: [first], ferry: way.ferry, last_bus: [last] }
      if connects(just_these, basis, bounds) { found.push((first.planned, last.planned)) }
    }
  }

  found
}

// The times are those of leaving home, leaving town and getting home.
pub data Planned { times: List<Int>, held: Bool }

pub fn planned_for(day: Day, plan: Plan) -> Planned? {
  out = all_trips(day.outward, :timetable, bounds_out(plan))
  back = all_trips(day.homeward, :timetable, bounds_home(plan))
  leaves = try out.map(trip => trip.0.departs).max()
  home = try back.map(trip => trip.1.arrives).min()
  returns = try back.filter(trip => trip.1.arrives == home).map(trip => trip.0.departs).max()
  held = all_trips(day.outward, :actual, bounds_out(plan).later_by(plan.allowance))
      .any(trip => trip.0.departs == leaves)
    and all_trips(day.homeward, :actual, bounds_home(plan).later_by(plan.allowance))
      .any(trip => trip.0.departs == returns and trip.1.arrives == home)
  Planned { times: [leaves, returns, home], held }
}
