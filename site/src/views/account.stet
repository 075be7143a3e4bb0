// Why a day had its outcome, in a few sentences. Each is written out whole.
import ../rules/blame { Culprit, NearMiss }
import ../rules/itinerary { minutes_forgiven }
import ../rules/obstacles { Obstacle }
import ../rules/outcome { Outcome, judge }
import ../rules/plan { Plan }
import ../rules/service { Day, Reason, Run }
import ./route
import ./words { clock, village }

pub table verdict(outcome: Outcome) -> Str {
  :possible    => "Possible"
  :not_offered => "Impossible: never offered"
  :no_way_out  => "Impossible: the trip out broke"
  :home_late   => "Home late"
  :stranded    => "Stranded overnight"
}

pub table cause(reason: Reason) -> Str {
  :waves     => "high waves"
  :wind      => "strong wind"
  :fault     => "a breakdown"
  :ice       => "ice on the road"
  :no_driver => "want of a driver"
}

pub fn explain(day: Day, plan: Plan) -> Text {
  claim never panics
  claim not result.is_empty()

  sentences: List<Text> = match judge(day, plan) {
    :possible => [how_it_went(day, plan)]
    :not_offered => why_not_offered(day, plan)
    :no_way_out => what_broke(day, plan, "reaching town in time")
    :home_late => forgiven_trip_out(day, plan)
      + [how_late(day, plan)]
      + what_broke(day, plan, "being home in time")
    :stranded => forgiven_trip_out(day, plan) + what_broke(day, plan, "getting home")
  }

  sentences.join(" ")
}

fn how_it_went(day: Day, plan: Plan) -> Text {
  times = itinerary.rides(day, plan).filter_map(ride => ride.run.times(:actual))
  [first, .., last] = times else panic("a possible day has rides")
  (leaves, home) = (clock(first.departs), clock(last.arrives))
  match (minutes_forgiven(day, plan, :outward), minutes_forgiven(day, plan, :homeward)) {
    (none, none) => "You could leave {village} at {leaves} and be home at {home}."
    (none, some(back)) =>
      "You could leave {village} at {leaves} and be home at {home}, with {minutes(back)} forgiven."
    (some(there), none) => "You could leave {village} at {leaves}, get to your appointment at {clock(plan.hours.from + there)}, with {minutes(there)} forgiven, and be home at {home}."
    (some(there), some(back)) => "You could leave {village} at {leaves}, get to your appointment at {clock(plan.hours.from + there)}, with {minutes(there)} forgiven, and be home at {home}, with {minutes(back)} forgiven."
  }
}

fn why_not_offered(day: Day, plan: Plan) -> List<Text> {
  found = obstacles.in_the_way(day, plan)
  var sentences = found.map(obstacle => describe(obstacle, plan))
  if found is not [:no_sailings | :no_connections(_)] {
    sentences.push("That allows {minutes(plan.transfer)} for each change and each walk.")
  }

  sentences
}

fn describe(obstacle: Obstacle, plan: Plan) -> Text {
  match obstacle {
    :no_sailings => "The timetable had no sailings at all on this day."
    :no_connections(:outward) => "No connections in the timetable left {minutes(plan.transfer)} for every change on the way out."
    :no_connections(:homeward) => "No connections in the timetable left {minutes(plan.transfer)} for every change on the way home."
    :arrives_too_late(first) => "The timetable's first way into town arrives at {clock(first)}, too late for {clock(plan.hours.from)}."
    :leaves_too_early(last) => "The timetable's last way home leaves town at {clock(last)}, too early for {clock(plan.hours.until)}."
    :leave_from(latest) => "You can leave home from {clock(plan.limits.earliest())}, but the latest bus that gets you there leaves at {clock(latest)}."
    :home_by(soonest) => "You need to be home by {clock(plan.limits.latest())}, but the soonest you could be home is {clock(soonest)}."
  }
}

// A trip out that was exactly in time needs no sentence.
fn forgiven_trip_out(day: Day, plan: Plan) -> List<Text> {
  there = minutes_forgiven(day, plan, :outward) else return []
  [
    "You got to your appointment at {clock(plan.hours.from + there)}, with {minutes(there)} forgiven.",
  ]
}

fn how_late(day: Day, plan: Plan) -> Text {
  home = itinerary.soonest_home(day, plan) else panic("on a late day she gets home")
  limit = plan.exact(:homeward).deadline
  "The soonest you got home was {clock(home)}, {minutes(home - limit)} past your limit of {clock(limit)}."
}

fn what_broke(day: Day, plan: Plan, goal: Str) -> List<Text> {
  culprit = blame.culprit(day, plan) else panic("a broken day has a culprit")
  name = "{clock(culprit.run.planned.departs)} {route.vehicle(culprit.direction, culprit.leg)}"
  if culprit.held_up is some(bus) and bus.fate is :ran(ride) {
    return [
      "The {name} arrived {minutes(culprit.run.minutes_late())} late, and held up your last chance of {goal}: the {clock(bus.planned.departs)} village bus left at {clock(ride.departs)}.",
    ]
  }

  last_chance = "The {name} was your last chance of {goal}."
  miss = blame.near_miss(culprit, day) else return [last_chance, trouble(culprit)]
  [
    last_chance,
    "It arrived {minutes(culprit.run.minutes_late())} late, and was in at {clock(miss.ferry_in)}.",
    missed_bus(miss, plan),
  ]
}

fn trouble(culprit: Culprit) -> Text {
  left_late_by = match culprit.run.fate {
    :cancelled(reason) => return "It was cancelled for {cause(reason)}."
    :ran(actual) => actual.departs - culprit.run.planned.departs
  }

  delay = minutes(culprit.run.minutes_late())
  match culprit.leg {
    :first_bus => "It arrived {delay} late, too late to change to the ferry."
    :ferry => "It arrived {delay} late, too late to change to the bus."
    :last_bus if culprit.direction == :outward =>
      "It arrived {delay} late, too late for your appointment."
    :last_bus if left_late_by == 0 => "It left on time, but arrived {delay} late."
    :last_bus => "It left {minutes(left_late_by)} late, and arrived {delay} late."
  }
}

fn missed_bus(miss: NearMiss, plan: Plan) -> Text {
  (left, needed) = (clock(miss.bus_left), minutes(plan.transfer))
  if miss.bus_waited {
    "The village bus waited, and left at {left}, but you need {needed} to change."
  } else {
    "The village bus left on time, at {left}, but you need {needed} to change."
  }
}

fn minutes(count: Int) -> Text { count.with_noun("minute", "minutes") }
