// A slow, plain answer to each question, worked out from the brief, for the page to be compared
// with. It tries every combination of runs, and calls nothing in rules/.
import ./rules/plan { Plan }
import ./rules/service { Day, Run, Times, Way }

fn times_of(runs: [Run], is_actual: Bool) -> List<Times> {
  var found = List<Times>()
  for run in runs {
    if not is_actual {
      found.push(run.planned)
    } else if run.fate is :ran(times) {
      found.push(times)
    }
  }

  found
}

pub fn connects(way: Way, is_actual: Bool, earliest: Int, latest: Int, transfer: Int) -> Bool {
  (ferries, last_buses) = (times_of(way.ferry, is_actual), times_of(way.last_bus, is_actual))
  times_of(way.first_bus, is_actual).any(
    a => a.departs >= earliest
      and ferries.any(
        b => b.departs - a.arrives >= transfer
          and last_buses.any(c => c.departs - b.arrives >= transfer and c.arrives <= latest)
      )
  )
}

// The times are in minutes after midnight.
pub fn is_offered(
  day: Day,
  from: Int,
  until: Int,
  transfer: Int,
  leave: Int = 0,
  home_by: Int = 9999,
) -> Bool {
  connects(day.outward, false, leave, from - transfer, transfer)
    and connects(day.homeward, false, until + transfer, home_by, transfer)
}

pub fn outcome_of(
  day: Day,
  from: Int,
  until: Int,
  transfer: Int = 5,
  leave: Int = 0,
  home_by: Int = 9999,
  forgive: Int = 0,
) -> Text {
  if not is_offered(day, from, until, transfer, leave: leave, home_by: home_by) {
    return "not_offered"
  }

  there = connects(day.outward, true, leave, from + forgive - transfer, transfer)
  home = connects(day.homeward, true, until + transfer, 9999, transfer)
  in_time = connects(day.homeward, true, until + transfer, home_by + forgive, transfer)
  if there and in_time { return "possible" }
  if there and home { return "home_late" }
  if there { "stranded" } else { "no_way_out" }
}

// A run that's to blame, where `leg` counts from 0 for the first bus.
pub data Blamed { is_homeward: Bool, leg: Int, run: Run }

// Every time at which she could really have been ready to board this leg.
fn times_ready(legs: [List<Run>], leg: Int, earliest: Int, transfer: Int) -> List<Int> {
  var ready: List<Int> = [earliest]
  for runs in legs[..leg] {
    caught = times_of(runs, true).filter(times => ready.any(minute => minute <= times.departs))
    ready = caught.map(times => times.arrives + transfer)
  }

  ready
}

// The runs of this leg from which the timetable had a way to the end in time.
fn promised(legs: [List<Run>], leg: Int, latest: Int, transfer: Int) -> List<Run> {
  if leg == 2 { return legs[2].filter(run => run.planned.arrives <= latest) }
  onward = promised(legs, leg + 1, latest, transfer)
  legs[leg].filter(
    run => onward.any(next => next.planned.departs - run.planned.arrives >= transfer)
  )
}

fn last_of(runs: [Run]) -> Run {
  runs.max_by(run => run.planned.departs) else panic("there is one")
}

// This follows the README: go as far as the timetable still promised a way on, take the last chance
// from there, and move on from a delay that nothing left without her for.
pub fn blamed_for(
  day: Day,
  from: Int,
  until: Int,
  transfer: Int = 5,
  leave: Int = 0,
  home_by: Int = 9999,
  forgive: Int = 0,
) -> Blamed? {
  outcome = outcome_of(
    day,
    from,
    until,
    transfer: transfer,
    leave: leave,
    home_by: home_by,
    forgive: forgive,
  )
  if outcome == "possible" or outcome == "not_offered" { return none }
  is_homeward = outcome != "no_way_out"
  way = if is_homeward { day.homeward } else { day.outward }
  (earliest, latest) = match outcome {
    "no_way_out" => (leave, from - transfer)
    "home_late" => (until + transfer, home_by)
    else => (until + transfer, 9999)
  }

  legs: List<List<Run>> = [way.first_bus, way.ferry, way.last_bus]
  ready = List.filled_by(3, leg => times_ready(legs, leg, earliest, transfer).min() else 9999)
  good = List.filled_by(3, leg => promised(legs, leg, latest, transfer))
  chances = List.filled_by(3, leg => good[leg].filter(run => run.planned.departs >= ready[leg]))

  var leg = chances.find_last_where(runs => not runs.is_empty()) else panic("it was offered")
  var run = last_of(chances[leg])
  while leg < 2 and run.fate is :ran(_) {
    meant = good[leg + 1].filter(next => next.planned.departs - run.planned.arrives >= transfer)
    if times_of(meant, true).any(times => times.departs < ready[leg + 1]) { break }
    leg += 1
    run = last_of(meant)
  }

  if outcome == "home_late" and leg == 2 and run.fate is :ran(ride) {
    left_late = ride.departs > run.planned.departs
    would_have_done = run.planned.departs + (ride.arrives - ride.departs) <= home_by
    latest_first = way.ferry.sorted_by(it => -it.planned.arrives)
    ferry = latest_first.first_where(it => it.planned.arrives <= run.planned.departs)
      else panic("it was offered")
    if left_late
        and would_have_done
        and ferry.fate is :ran(t)
        and t.arrives > ferry.planned.arrives {
      return Blamed { is_homeward, leg: 1, run: ferry }
    }
  }

  Blamed { is_homeward, leg, run }
}

// The earliest that she can leave home, and the latest that she can be back.
pub fn limits_of(plan: Plan) -> (Int, Int) {
  (plan.limits.leave_from else 0, plan.limits.home_by else 9999)
}

pub fn outcome_under(day: Day, plan: Plan) -> Text {
  (from, until, (leave, home_by)) = (plan.hours.from, plan.hours.until, limits_of(plan))
  outcome_of(
    day,
    from,
    until,
    transfer: plan.transfer,
    leave: leave,
    home_by: home_by,
    forgive: plan.allowance,
  )
}

pub fn blamed_under(day: Day, plan: Plan) -> Blamed? {
  (from, until, (leave, home_by)) = (plan.hours.from, plan.hours.until, limits_of(plan))
  blamed_for(
    day,
    from,
    until,
    transfer: plan.transfer,
    leave: leave,
    home_by: home_by,
    forgive: plan.allowance,
  )
}

// The fewest minutes that had to be forgiven at her appointment and at home, at each end that she
// reached in time.
pub fn forgiven_under(day: Day, plan: Plan) -> (Int, Int) {
  (transfer, (leave, home_by)) = (plan.transfer, limits_of(plan))
  (due, free) = (plan.hours.from - transfer, plan.hours.until + transfer)
  if outcome_under(day, plan) is "not_offered" | "no_way_out" { return (0, 0) }
  counts = List.filled_by(plan.allowance + 1, count => count)
  there = counts.first_where(count => connects(day.outward, true, leave, due + count, transfer))
  home = counts.first_where(count => connects(day.homeward, true, free, home_by + count, transfer))
  (there else 0, home else 0)
}

// Every trip that connects, as the timetabled times of its first bus and its last.
fn all_trips(
  way: Way,
  is_actual: Bool,
  earliest: Int,
  latest: Int,
  transfer: Int,
) -> List<(Times, Times)> {
  var found = List<(Times, Times)>()
  for first in way.first_bus {
    for last in way.last_bus {
      just_these = Way { first_bus: [first], ferry: way.ferry, last_bus: [last] }
      if connects(just_these, is_actual, earliest, latest, transfer) {
        found.push((first.planned, last.planned))
      }
    }
  }

  found
}

// The times are those of leaving home, leaving town and getting home.
pub data Planned { times: List<Int>, held: Bool }

pub fn planned_under(day: Day, plan: Plan) -> Planned? {
  (transfer, (leave, home_by)) = (plan.transfer, limits_of(plan))
  (due, free) = (plan.hours.from - transfer, plan.hours.until + transfer)
  out = all_trips(day.outward, false, leave, due, transfer)
  back = all_trips(day.homeward, false, free, home_by, transfer)
  leaves = try out.map(trip => trip.0.departs).max()
  home = try back.map(trip => trip.1.arrives).min()
  returns = try back.filter(trip => trip.1.arrives == home).map(trip => trip.0.departs).max()
  held = all_trips(day.outward, true, leave, due + plan.allowance, transfer)
      .any(trip => trip.0.departs == leaves)
    and all_trips(day.homeward, true, free, home_by + plan.allowance, transfer)
      .any(trip => trip.0.departs == returns and trip.1.arrives == home)
  Planned { times: [leaves, returns, home], held }
}
