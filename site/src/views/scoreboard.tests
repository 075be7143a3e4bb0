import test_tabs { css, open_tab }
import ../reading {
  Counts, counts_of, days_that_were, limited_page, percent_of, shown_counts, usual_outcomes,
}
import ../records/history
import ../rules/itinerary { Ride }
import ../rules/outcome { judge }
import ../rules/plan { Plan }
import ../rules/samples { changing_in, forgiving, hospital, limited, visit }
import ../rules/service { Direction }

with test_tabs

test "the first screen's figures are those of a plain count" {
  expect shown_counts(open_tab("/")) == counts_of(history.invent(1), hospital)
}

test "each figure is named for its own outcome" {
  tab = open_tab("/")
  names = ["possible", "impossible", "not_offered", "no_way_out", "stranded"]
  expect names.flat_map(name => tab.texts(css(".outcome.{name} .name")))
    == ["Possible", "Impossible", "Never offered", "Trip out broke", "Stranded overnight"]
}

test "the strip under the figures is divided as the days are" {
  tab = open_tab("/")
  (days, whole) = (history.invent(1), tab.bounding_box(css(".shares")).width)
  for outcome in usual_outcomes {
    share = F64(days_that_were(outcome, days, hospital).size) / F64(days.size)
    expect tab.bounding_box(css(".shares .{outcome.name}")).width.is_near(whole * share, 1.0)
  }
}

test "the company counts sailings, and the resident counts days" {
  tab = open_tab("/")
  sailings = history.invent(1).flat_map(day => day.outward.ferry + day.homeward.ferry)
  ran = sailings.count(run => run.fate is :ran(_))
  expect tab.texts(css(".company strong")) == [percent_of(ran, sailings.size, decimals: 1)]
  expect tab.texts(css(".company .count")) == ["of {sailings.size.with_commas()} sailings ran"]

  counts = counts_of(history.invent(1), hospital)
  figures = [counts.possible, counts.not_offered + counts.no_way_out, counts.stranded]
  expect figures.sum() == 2191
  expect tab.texts(css(".figure strong"))
    == figures.map(count => percent_of(count, figures.sum(), decimals: 1))
}

test "the company's figure and every share are of the days that the bars leave" {
  tab = open_tab("/?only=month-1")
  days = history.invent(1).filter(day => day.date.month == 1)
  sailings = days.flat_map(day => day.outward.ferry + day.homeward.ferry)
  expect tab.texts(css(".company strong"))
    == [percent_of(sailings.count(run => run.fate is :ran(_)), sailings.size, decimals: 1)]
  for outcome in usual_outcomes {
    count = days_that_were(outcome, days, hospital).size
    expect tab.texts(css(".outcome.{outcome.name} strong"))
      == [percent_of(count, days.size, decimals: 1)]
    if outcome == :possible {
      expect tab.texts(css(".scoreboard [role=status]"))
        == ["Possible on {percent_of(count, days.size)} of 186 days"]
    }
  }
}

test "a day that the timetable didn't offer isn't counted as possible, whatever ran" {
  (address, counts) = each(
    (
      "/?hours=1930-2115&transfer=6",
      Counts { possible: 0, not_offered: 2191, no_way_out: 0, stranded: 0 },
    ),
    ("/?transfer=11", Counts { possible: 1240, not_offered: 634, no_way_out: 173, stranded: 144 }),
    ("/", Counts { possible: 1637, not_offered: 323, no_way_out: 175, stranded: 56 }),
  )

  expect shown_counts(open_tab(address)) == counts
}

test "lateness in the timetable isn't forgiven, but missing the whole of a short visit can be" {
  expect shown_counts(open_tab("/?leave=0800&home=1715&forgive=15"))
    == Counts { possible: 0, not_offered: 2191, no_way_out: 0, home_late: 0, stranded: 0 }
  expect shown_counts(open_tab("/?hours=0900-0915&transfer=10&forgive=15")).possible == 960
}

test "the line above the figures says what she forgives" {
  tab = open_tab("/?forgive=10")
  expect tab.texts(css(".scope p"))
    == ["11:00–15:00 in town, forgiving 10 minutes, on all 2,191 days"]
  tab.visit("/?forgive=5&only=month-1")
  expect tab.texts(css(".scope p"))
    == ["11:00–15:00 in town, forgiving 5 minutes, on 186 days: January"]
}

// When these rides bring her to the end of the way, if they do.
fn arrival(rides: [Ride], direction: Direction) -> Int? {
  last = try rides.first_where(ride => ride.direction == direction and ride.leg == :last_bus)
  (try last.run.times(:actual)).arrives
}

// What the words under a figure say about a day's rides. New words need a meaning here.
fn is_true_of(meaning: Str, rides: [Ride], plan: Plan) -> Bool {
  is_there = arrival(rides, :outward) is some(minute)
    and minute + plan.transfer <= plan.hours.from + plan.allowance
  is_home = arrival(rides, :homeward) is not none
  is_late = arrival(rides, :homeward) is some(home) and home > 17 * 60 + 30
  is_later = arrival(rides, :homeward) is some(home) and home > 17 * 60 + 40
  match meaning {
    "There, and home by 17:30" => is_there and is_home and not is_late
    "Home only after 17:30" => is_there and is_late
    "There, and home by 17:40" => is_there and is_home and not is_later
    "Home only after 17:40" => is_there and is_later
    "There, and home that night" => is_there and is_home
    "There, but not back" => is_there and not is_home
    "Appointment not kept" => not is_there
    else => panic("these words have no meaning yet")
  }
}

test "the words under a figure are true of each of its days, and of no other" {
  set_time_limit(120s)
  (address, plan) = each(
    ("/", hospital),
    ("/?hours=1930-2115&transfer=6", changing_in(visit(1930, 2115), 6)),
    ("/?hours=0830-1700", visit(830, 1700)),
    (limited_page, limited),
    ("{limited_page}&forgive=10", forgiving(limited, 10)),
  )

  tab = open_tab(address)
  days = history.invent(1).map(day => (judge(day, plan), itinerary.rides(day, plan)))
  for figure in [Focus.possible, Focus.impossible, Focus.home_late, Focus.stranded] {
    if figure == :home_late and plan.limits.home_by is none { continue }
    meaning = tab.texts(css(".outcome.{figure.name} .meaning"))[0]
    for (outcome, rides) in days {
      expect is_true_of(meaning, rides, plan) == covers(figure, outcome)
    }
  }
}

test "the Impossible figure doesn't say that no trip was made, since some of its days have rides" {
  tab = open_tab("/?day=2021-03-20")
  expect tab.texts(css(".account h3")) == ["Impossible: the trip out broke"]
  expect tab.texts(css(".rides li small")).has("Island pier → Mainland quay")
  tab.press("escape")
  expect tab.texts(css(".outcome.impossible .meaning")) == ["Appointment not kept"]
}
