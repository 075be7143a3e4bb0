// Why a day had its outcome, in a sentence or two.
import ../rules/blame { Culprit }
import ../rules/itinerary
import ../rules/journey
import ../rules/outcome { Outcome, judge }
import ../rules/plan { Plan }
import ../rules/service { Day, Reason, Run }
import ./route
import ./words { clock }

pub table verdict(outcome: Outcome) -> Str {
  :possible    => "Possible"
  :not_offered => "Impossible: never offered"
  :no_way_out  => "Impossible: the trip out broke"
  :home_late   => "Home late"
  :stranded    => "Stranded overnight"
}

pub table cause(reason: Reason) -> Str {
  :waves     => "high waves"
  :wind      => "strong wind"
  :fault     => "a breakdown"
  :ice       => "ice on the road"
  :no_driver => "want of a driver"
}

pub fn explain(day: Day, plan: Plan) -> Text {
  claim never panics
  claim not result.is_empty()

  match judge(day, plan) {
    :possible => how_it_went(day, plan)
    :not_offered => why_not_offered(day, plan)
    :no_way_out => what_broke(day, plan, "reaching town in time")
    :home_late => "{forgiven_trip_out(day, plan)}{how_late(day, plan)} {what_broke(day, plan, "being home in time")}"
    :stranded => "{forgiven_trip_out(day, plan)}{what_broke(day, plan, "getting home")}"
  }
}

fn how_late(day: Day, plan: Plan) -> Text {
  back = plan.exact(:homeward)
  home = journey.first_arrival(day.homeward, :actual, back.ready, plan.transfer)
    else panic("on a late day she gets home")
  "The soonest you got home was {clock(home)}, {minutes(home - back.deadline)} past your limit of {clock(back.deadline)}."
}

fn how_it_went(day: Day, plan: Plan) -> Text {
  times = itinerary.rides(day, plan).filter_map(ride => ride.run.times(:actual))
  [first, .., last] = times else panic("a possible day has rides")
  there = forgiven_arrival(day, plan).map(arrival => ", get to {arrival},") else ""
  forgiven =
    itinerary.minutes_forgiven(day, plan, :homeward).map(count => with_forgiven(count)) else ""
  "You could leave {words.village} at {clock(first.departs)}{there} and be home at {clock(last.arrives)}{forgiven}."
}

// This opens the story of a day whose trip home broke, so it ends with a space.
fn forgiven_trip_out(day: Day, plan: Plan) -> Text {
  forgiven_arrival(day, plan).map(arrival => "You got to {arrival}. ") else ""
}

fn forgiven_arrival(day: Day, plan: Plan) -> Text? {
  count = try itinerary.minutes_forgiven(day, plan, :outward)
  "your appointment at {clock(plan.hours.from + count)}{with_forgiven(count)}"
}

fn with_forgiven(count: Int) -> Text { ", with {minutes(count)} forgiven" }

fn why_not_offered(day: Day, plan: Plan) -> Text {
  if day.outward.ferry.is_empty() { return "The timetable had no sailings at all on this day." }
  to_change = minutes(plan.transfer)
  too_tight = "No connections in the timetable left {to_change} for every change"
  arrives = journey.first_arrival(day.outward, :timetable, 0, plan.transfer)
    else return "{too_tight} on the way out."
  leaves = journey.last_departure(day.homeward, :timetable, service.last_minute, plan.transfer)
    else return "{too_tight} on the way home."

  var gaps = List<Text>()
  if arrives > plan.exact(:outward).deadline {
    gaps.push(
      "The timetable's first way into town arrives at {clock(arrives)}, too late for {clock(plan.hours.from)}."
    )
  }

  if leaves < plan.exact(:homeward).ready {
    gaps.push(
      "The timetable's last way home leaves town at {clock(leaves)}, too early for {clock(plan.hours.until)}."
    )
  }

  // Her limits are only named if the timetable had the trip without them.
  if gaps.is_empty() { gaps = limits_in_the_way(day, plan) }
  if gaps.is_empty() {
    panic("a trip that wasn't offered lacks a way there or a way home")
  }

  "{gaps.join(" ")} That allows {to_change} for each change and each walk."
}

fn limits_in_the_way(day: Day, plan: Plan) -> List<Text> {
  var gaps = List<Text>()
  out = plan.exact(:outward)
  if journey.last_departure(day.outward, :timetable, out.deadline, plan.transfer) is some(latest)
      and latest < out.ready {
    gaps.push(
      "You can leave home from {clock(out.ready)}, but the latest bus that gets you there leaves at {clock(latest)}."
    )
  }

  back = plan.exact(:homeward)
  if journey.first_arrival(day.homeward, :timetable, back.ready, plan.transfer) is some(soonest)
      and soonest > back.deadline {
    gaps.push(
      "You need to be home by {clock(back.deadline)}, but the soonest you could be home is {clock(soonest)}."
    )
  }

  gaps
}

fn what_broke(day: Day, plan: Plan, goal: Str) -> Text {
  culprit = blame.culprit(day, plan) else panic("a broken day has a culprit")
  name = "{clock(culprit.run.planned.departs)} {route.vehicle(culprit.direction, culprit.leg)}"
  if culprit.held_up is some(bus) and bus.fate is :ran(ride) {
    return "The {name} arrived {minutes(minutes_late(culprit.run))} late, and held up your last chance of {goal}: "
      + "the {clock(bus.planned.departs)} village bus left at {clock(ride.departs)}."
  }

  "The {name} was your last chance of {goal}. It {trouble(culprit, day, plan)}."
}

fn trouble(culprit: Culprit, day: Day, plan: Plan) -> Text {
  left_late_by = match culprit.run.fate {
    :cancelled(reason) => return "was cancelled for {cause(reason)}"
    :ran(actual) => actual.departs - culprit.run.planned.departs
  }

  arrived = "arrived {minutes(minutes_late(culprit.run))} late"
  match culprit.leg {
    :first_bus => "{arrived}, too late to change to the ferry"
    :ferry => "{arrived}, {near_miss(culprit, day, plan) else "too late to change to the bus"}"
    :last_bus if culprit.direction == :outward => "{arrived}, too late for your appointment"
    :last_bus if left_late_by == 0 => "left on time, but {arrived}"
    :last_bus => "left {minutes(left_late_by)} late, and {arrived}"
  }
}

// If the village bus was still there when this ferry came in, it's her time to change that lost it.
fn near_miss(ferry: Culprit, day: Day, plan: Plan) -> Text? {
  if ferry.direction == :outward { return none }
  later = day.homeward.last_bus.filter(run => run.planned.departs >= ferry.run.planned.arrives)
  bus = try later.min_by(run => run.planned.departs)
  (is_in, left) = ((try ferry.run.times(:actual)).arrives, (try bus.times(:actual)).departs)
  if left < is_in { return none }
  how = if left > bus.planned.departs { "waited, and left" } else { "left on time," }
  "and was in at {clock(is_in)}. The village bus {how} at {clock(left)}, but you need {minutes(plan.transfer)} to change"
}

fn minutes(count: Int) -> Text { count.with_noun("minute", "minutes") }

pub fn minutes_late(run: Run) -> Int {
  actual = run.times(:actual) else return 0
  actual.arrives - run.planned.arrives
}
