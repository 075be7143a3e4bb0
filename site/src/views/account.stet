// Why a day had its outcome, in a sentence or two.
import ../rules/blame { Culprit }
import ../rules/itinerary
import ../rules/obstacles { Obstacle }
import ../rules/outcome { Outcome, judge }
import ../rules/plan { Plan }
import ../rules/service { Day, Reason, Run }
import ./route
import ./words { clock }

pub table verdict(outcome: Outcome) -> Str {
  :possible    => "Possible"
  :not_offered => "Impossible: never offered"
  :no_way_out  => "Impossible: the trip out broke"
  :home_late   => "Home late"
  :stranded    => "Stranded overnight"
}

pub table cause(reason: Reason) -> Str {
  :waves     => "high waves"
  :wind      => "strong wind"
  :fault     => "a breakdown"
  :ice       => "ice on the road"
  :no_driver => "want of a driver"
}

pub fn explain(day: Day, plan: Plan) -> Text {
  claim never panics
  claim not result.is_empty()

  match judge(day, plan) {
    :possible => how_it_went(day, plan)
    :not_offered => why_not_offered(day, plan)
    :no_way_out => what_broke(day, plan, "reaching town in time")
    :home_late => "{forgiven_trip_out(day, plan)}{how_late(day, plan)} {what_broke(day, plan, "being home in time")}"
    :stranded => "{forgiven_trip_out(day, plan)}{what_broke(day, plan, "getting home")}"
  }
}

fn how_late(day: Day, plan: Plan) -> Text {
  home = itinerary.soonest_home(day, plan) else panic("on a late day she gets home")
  limit = plan.exact(:homeward).deadline
  "The soonest you got home was {clock(home)}, {minutes(home - limit)} past your limit of {clock(limit)}."
}

fn how_it_went(day: Day, plan: Plan) -> Text {
  times = itinerary.rides(day, plan).filter_map(ride => ride.run.times(:actual))
  [first, .., last] = times else panic("a possible day has rides")
  there = forgiven_arrival(day, plan).map(arrival => ", get to {arrival},") else ""
  forgiven =
    itinerary.minutes_forgiven(day, plan, :homeward).map(count => with_forgiven(count)) else ""
  "You could leave {words.village} at {clock(first.departs)}{there} and be home at {clock(last.arrives)}{forgiven}."
}

// This opens the story of a day whose trip home broke, so it ends with a space.
fn forgiven_trip_out(day: Day, plan: Plan) -> Text {
  forgiven_arrival(day, plan).map(arrival => "You got to {arrival}. ") else ""
}

fn forgiven_arrival(day: Day, plan: Plan) -> Text? {
  count = try itinerary.minutes_forgiven(day, plan, :outward)
  "your appointment at {clock(plan.hours.from + count)}{with_forgiven(count)}"
}

fn with_forgiven(count: Int) -> Text { ", with {minutes(count)} forgiven" }

fn why_not_offered(day: Day, plan: Plan) -> Text {
  found = obstacles.in_the_way(day, plan)
  var sentences = found.map(obstacle => describe(obstacle, plan))
  if found is not [:no_sailings | :no_connections(_)] {
    sentences.push("That allows {minutes(plan.transfer)} for each change and each walk.")
  }

  sentences.join(" ")
}

fn describe(obstacle: Obstacle, plan: Plan) -> Text {
  match obstacle {
    :no_sailings => "The timetable had no sailings at all on this day."
    :no_connections(:outward) => "No connections in the timetable left {minutes(plan.transfer)} for every change on the way out."
    :no_connections(:homeward) => "No connections in the timetable left {minutes(plan.transfer)} for every change on the way home."
    :arrives_too_late(first) => "The timetable's first way into town arrives at {clock(first)}, too late for {clock(plan.hours.from)}."
    :leaves_too_early(last) => "The timetable's last way home leaves town at {clock(last)}, too early for {clock(plan.hours.until)}."
    :leave_from(latest) => "You can leave home from {clock(plan.limits.earliest())}, but the latest bus that gets you there leaves at {clock(latest)}."
    :home_by(soonest) => "You need to be home by {clock(plan.limits.latest())}, but the soonest you could be home is {clock(soonest)}."
  }
}

fn what_broke(day: Day, plan: Plan, goal: Str) -> Text {
  culprit = blame.culprit(day, plan) else panic("a broken day has a culprit")
  name = "{clock(culprit.run.planned.departs)} {route.vehicle(culprit.direction, culprit.leg)}"
  if culprit.held_up is some(bus) and bus.fate is :ran(ride) {
    return "The {name} arrived {minutes(culprit.run.minutes_late())} late, and held up your last chance of {goal}: "
      + "the {clock(bus.planned.departs)} village bus left at {clock(ride.departs)}."
  }

  "The {name} was your last chance of {goal}. It {trouble(culprit, day, plan)}."
}

fn trouble(culprit: Culprit, day: Day, plan: Plan) -> Text {
  left_late_by = match culprit.run.fate {
    :cancelled(reason) => return "was cancelled for {cause(reason)}"
    :ran(actual) => actual.departs - culprit.run.planned.departs
  }

  arrived = "arrived {minutes(culprit.run.minutes_late())} late"
  match culprit.leg {
    :first_bus => "{arrived}, too late to change to the ferry"
    :ferry => "{arrived}, {near_miss(culprit, day, plan) else "too late to change to the bus"}"
    :last_bus if culprit.direction == :outward => "{arrived}, too late for your appointment"
    :last_bus if left_late_by == 0 => "left on time, but {arrived}"
    :last_bus => "left {minutes(left_late_by)} late, and {arrived}"
  }
}

fn near_miss(ferry: Culprit, day: Day, plan: Plan) -> Text? {
  miss = try blame.near_miss(ferry, day)
  how = if miss.bus_waited { "waited, and left" } else { "left on time," }
  "and was in at {clock(miss.ferry_in)}. The village bus {how} at {clock(miss.bus_left)}, but you need {minutes(plan.transfer)} to change"
}

fn minutes(count: Int) -> Text { count.with_noun("minute", "minutes") }
