import test_tabs { css, open_tab }
import ../records/history
import ../rules/itinerary { Ride }
import ../rules/outcome { judge }
import ../rules/plan { Plan }
import ../rules/samples { visit }
import ../rules/service { Direction }

// When these rides bring her to the end of the way, if they do.
fn arrival(rides: [Ride], direction: Direction) -> Int? {
  last = try rides.first_where(ride => ride.direction == direction and ride.leg == :last_bus)
  (try last.run.times(:actual)).arrives
}

// What the words under a figure say about a day's rides. New words need a meaning here.
fn is_true_of(meaning: Str, rides: [Ride], plan: Plan) -> Bool {
  is_there = arrival(rides, :outward) is some(minute) and minute + plan.transfer <= plan.hours.from
  is_home = arrival(rides, :homeward) is not none
  match meaning {
    "There, and home that night" => is_there and is_home
    "There, but not back" => is_there and not is_home
    "Appointment not kept" => not is_there
    else => panic("these words have no meaning yet")
  }
}

test "the words under a figure are true of each of its days, and of no other" with test_tabs {
  set_time_limit(120s)
  tab = open_tab("/")
  plan = each(visit(1100, 1500), Plan { ..visit(1930, 2115), transfer: 6 }, visit(830, 1700))
  days = history.invent(1).map(day => (judge(day, plan), itinerary.rides(day, plan)))
  for figure in [Focus.possible, Focus.impossible, Focus.stranded] {
    meaning = tab.texts(css(".outcome.{figure.name} .meaning"))[0]
    for (outcome, rides) in days {
      expect is_true_of(meaning, rides, plan) == covers(figure, outcome)
    }
  }
}
