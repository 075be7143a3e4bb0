import ../address { Seed }

test "every day of six years is there once, in order" {
  days = invent(1)
  expect days.size == 6 * 365 + 1
  expect "{days[0].date}" == "2021-01-01"
  for i in 1..days.size {
    expect time.days_between(days[i - 1].date, days[i].date) == 1
  }
}

test "a seed always gives the same years, and another seed gives others" {
  expect invent(1) == invent(1)
  expect invent(1) != invent(2)
}

test "most sailings run, as the ferry company says" {
  sailings = invent(each(1..6)).flat_map(day => day.outward.ferry + day.homeward.ferry)
  expect 88 <= sailings.count(run => not run.is_cancelled()) * 100 / sailings.size <= 97
}

fn expect_one_ferry(days: [Day]) {
  for day in days {
    var moored_at = 0
    for i, out in day.outward.ferry {
      back = day.homeward.ferry[i]
      expect out.is_cancelled() == back.is_cancelled()
      for times in [out, back].filter_map(run => run.times(:actual)) {
        expect moored_at < times.departs
        moored_at = times.arrives
      }
    }
  }
}

// The last three seeds each have a round that gets back after the next was due to leave.
test "the one ferry is never in two places at once" {
  expect_one_ferry(invent(each(1, 2, 3, 4, 5, 1143, 1187, 7711)))
}

// A story calls a ride "on time" unless it was late, which relies on nothing being early.
test "any seed's years have one ferry, and no run that arrives early" (seed: Seed) {
  set_time_limit(120s)
  days = invent(seed)
  expect_one_ferry(days)
  for day in days {
    for way in [day.outward, day.homeward] {
      for run in way.first_bus + way.ferry + way.last_bus {
        if run.fate is :ran(actual) { expect actual.arrives >= run.planned.arrives }
      }
    }
  }
}

test "a sailing is only cancelled for the weather on a rough day" {
  for day in invent(1) {
    for run in day.outward.ferry {
      if run.fate == :cancelled(:wind) { expect day.worst_sea().wind >= 19 }
      if run.fate == :cancelled(:waves) { expect day.worst_sea().waves >= 22 }
    }
  }
}

// Of two such runs, blame would go to whichever came first in the records, and the ranking would
// take them for one connection. Every seed has the same timetable.
test "no two runs on one leg are due to leave, or to arrive, in the same minute" {
  for day in invent(1) {
    for way in [day.outward, day.homeward] {
      for runs in [way.first_bus, way.ferry, way.last_bus] {
        expect Set.of(runs.map(run => run.planned.departs)).size == runs.size
        expect Set.of(runs.map(run => run.planned.arrives)).size == runs.size
      }
    }
  }
}
