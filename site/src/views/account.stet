// Why a day had its outcome, in a sentence or two.
import ../rules/blame { Culprit }
import ../rules/itinerary
import ../rules/outcome { Outcome, judge }
import ../rules/plan { Plan }
import ../rules/reach
import ../rules/service { Day, Leg, Reason, Run }
import ./route
import ./words { clock }

pub table verdict(outcome: Outcome) -> Str {
  :possible    => "Possible"
  :not_offered => "Impossible: never offered"
  :no_way_out  => "Impossible: the trip out broke"
  :stranded    => "Stranded overnight"
}

pub table cause(reason: Reason) -> Str {
  :waves     => "high waves"
  :wind      => "strong wind"
  :fault     => "a breakdown"
  :ice       => "ice on the road"
  :no_driver => "want of a driver"
}

pub fn explain(day: Day, plan: Plan) -> Text {
  claim never panics
  claim not result.is_empty()

  if blame.culprit(day, plan) is some(culprit) { return what_broke(culprit) }
  if judge(day, plan) == :possible { how_it_went(day, plan) } else { why_not_offered(day, plan) }
}

fn how_it_went(day: Day, plan: Plan) -> Text {
  times = itinerary.rides(day, plan).filter_map(ride => ride.run.times(:actual))
  [first, .., last] = times else panic("a possible day has rides")
  "You could leave {words.village} at {clock(first.departs)} and be home at {clock(last.arrives)}."
}

fn why_not_offered(day: Day, plan: Plan) -> Text {
  if day.outward.ferry.is_empty() { return "The timetable had no sailings at all on this day." }
  to_change = plan.transfer.with_noun("minute", "minutes")
  too_tight = "No connections in the timetable left {to_change} for every change"
  arrives = reach.first_arrival(day.outward, :timetable, 0, plan.transfer)
    else return "{too_tight} on the way out."
  leaves = reach.last_departure(day.homeward, :timetable, service.last_minute, plan.transfer)
    else return "{too_tight} on the way home."

  var gaps = List<Text>()
  if arrives > plan.outward().deadline {
    gaps.push(
      "The timetable's first way into town arrives at {clock(arrives)}, too late for {clock(plan.hours.from)}."
    )
  }

  if leaves < plan.homeward().ready {
    gaps.push(
      "The timetable's last way home leaves town at {clock(leaves)}, too early for {clock(plan.hours.until)}."
    )
  }

  // Her limits are only named if the timetable had the trip without them.
  if gaps.is_empty() { gaps = limits_in_the_way(day, plan) }
  if gaps.is_empty() {
    panic("a trip that wasn't offered lacks a way there or a way home")
  }

  "{gaps.join(" ")} That allows {to_change} for each change and each walk."
}

fn limits_in_the_way(day: Day, plan: Plan) -> List<Text> {
  var gaps = List<Text>()
  out = plan.outward()
  if reach.last_departure(day.outward, :timetable, out.deadline, plan.transfer) is some(latest)
      and latest < out.ready {
    gaps.push(
      "You can leave home from {clock(out.ready)}, but the latest bus that gets you there leaves at {clock(latest)}."
    )
  }

  gaps
}

fn what_broke(culprit: Culprit) -> Text {
  name = "{clock(culprit.run.planned.departs)} {route.vehicle(culprit.direction, culprit.leg)}"
  goal = if culprit.direction == :outward { "reaching town in time" } else { "getting home" }
  trouble = match culprit.run.fate {
    :cancelled(reason) => "was cancelled for {cause(reason)}"
    :ran(_) => "arrived {minutes_late(culprit.run).with_noun("minute", "minutes")} late, {missed(culprit.leg)}"
  }

  "The {name} was your last chance of {goal}. It {trouble}."
}

table missed(leg: Leg) -> Str {
  :first_bus => "too late to change to the ferry"
  :ferry     => "too late to change to the bus"
  :last_bus  => "too late for your appointment"
}

pub fn minutes_late(run: Run) -> Int {
  actual = run.times(:actual) else return 0
  actual.arrives - run.planned.arrives
}
