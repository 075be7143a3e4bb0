import test_tabs { css, open_tab }
import ../reading { limited_page }
import ../records/history
import ../rules/itinerary { Ride }
import ../rules/outcome { judge }
import ../rules/plan { Plan }
import ../rules/samples { changing_in, forgiving, hospital, limited, visit }
import ../rules/service { Direction }

// When these rides bring her to the end of the way, if they do.
fn arrival(rides: [Ride], direction: Direction) -> Int? {
  last = try rides.first_where(ride => ride.direction == direction and ride.leg == :last_bus)
  (try last.run.times(:actual)).arrives
}

// What the words under a figure say about a day's rides. New words need a meaning here.
fn is_true_of(meaning: Str, rides: [Ride], plan: Plan) -> Bool {
  is_there = arrival(rides, :outward) is some(minute)
    and minute + plan.transfer <= plan.hours.from + plan.allowance
  is_home = arrival(rides, :homeward) is not none
  is_late = arrival(rides, :homeward) is some(home) and home > 17 * 60 + 30
  is_later = arrival(rides, :homeward) is some(home) and home > 17 * 60 + 40
  match meaning {
    "There, and home by 17:30" => is_there and is_home and not is_late
    "Home only after 17:30" => is_there and is_late
    "There, and home by 17:40" => is_there and is_home and not is_later
    "Home only after 17:40" => is_there and is_later
    "There, and home that night" => is_there and is_home
    "There, but not back" => is_there and not is_home
    "Appointment not kept" => not is_there
    else => panic("these words have no meaning yet")
  }
}

test "the words under a figure are true of each of its days, and of no other" with test_tabs {
  set_time_limit(120s)
  tab = open_tab("/")
  plan = each(hospital, changing_in(visit(1930, 2115), 6), visit(830, 1700))
  days = history.invent(1).map(day => (judge(day, plan), itinerary.rides(day, plan)))
  for figure in [Focus.possible, Focus.impossible, Focus.stranded] {
    meaning = tab.texts(css(".outcome.{figure.name} .meaning"))[0]
    for (outcome, rides) in days {
      expect is_true_of(meaning, rides, plan) == covers(figure, outcome)
    }
  }
}

test "so are they within limits, and when she forgives" with test_tabs {
  set_time_limit(120s)
  (address, allowance) = each(("", 0), ("&forgive=10", 10))
  tab = open_tab("{limited_page}{address}")
  plan = forgiving(limited, allowance)
  days = history.invent(1).map(day => (judge(day, plan), itinerary.rides(day, plan)))
  for figure in [Focus.possible, Focus.impossible, Focus.home_late, Focus.stranded] {
    meaning = tab.texts(css(".outcome.{figure.name} .meaning"))[0]
    for (outcome, rides) in days {
      expect is_true_of(meaning, rides, plan) == covers(figure, outcome)
    }
  }
}

test "the line above the figures says what she forgives" with test_tabs {
  tab = open_tab("/?forgive=10")
  expect tab.texts(css(".scope p"))
    == ["11:00–15:00 in town, forgiving 10 minutes, on all 2,191 days"]
  tab.visit("/?forgive=5&only=month-1")
  expect tab.texts(css(".scope p"))
    == ["11:00–15:00 in town, forgiving 5 minutes, on 186 days: January"]
}
