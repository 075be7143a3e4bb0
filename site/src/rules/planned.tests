import ../model
import ./samples {
  at, calm_day, cancelled, chaotic_days, chaotic_plans, forgiving, home_by, late, leaving_from,
  on_time, sailing, sample_days, visit,
}

const morning = visit(1000, 1200)

fn trip_on(day: Day, plan: Plan) -> RoundTrip? { trip(day, plan, judge(day, plan)) }

test "she plans the last bus out, the soonest arrival home, and the last bus that makes it" {
  var day = calm_day()
  day.outward.first_bus.push(on_time(620, 640))
  day.homeward.first_bus.push(on_time(1400, 1430))
  schedule = Schedule { leaves_home: at(620), leaves_town: at(1530), gets_home: at(1730) }
  expect trip_on(day, morning) == RoundTrip { schedule, held: true }
  expect trip_on(day, leaving_from(morning, 630)) is none
    and trip_on(day, home_by(morning, 1715)) is none
}

test "a trip doesn't hold if the day was only possible by another bus" {
  var day = calm_day()
  match each(0..3) {
    0 => day.outward.first_bus.push(cancelled(620, 640))
    1 => day.homeward.first_bus.push(late(1540, 1610, 1))
    else => day.homeward.last_bus[0] = cancelled(1710, 1730)
  }

  expect judge(day, morning) == :possible and trip_on(day, morning)?.held == false
}

test "a trip holds though it's a little late, unless that makes the day a late one" {
  var day = calm_day()
  day.homeward.last_bus[0] = late(1710, 1730, 1)
  expect trip_on(day, morning)?.held == true
  expect trip_on(day, home_by(morning, 1730))?.held == false
}

test "a planned trip that's past her limit doesn't hold, even if luck made the day possible" {
  var day = sailing(on_time(645, 730), [late(1615, 1700, 5), on_time(1915, 2000)])
  day.homeward.first_bus[0] = late(1530, 1600, 5)
  day.homeward.last_bus[1] = late(2010, 2030, 1)
  plan = home_by(visit(1000, 1530), 2030)
  expect judge(day, plan) == :possible and trip_on(day, plan)?.held == false
}

test "a trip holds if it's late at both ends by no more than she forgives" {
  var day = calm_day()
  day.outward.last_bus[0] = late(745, 810, 10)
  day.homeward.last_bus[0] = late(1710, 1730, 10)
  plan = home_by(visit(815, 1200), 1730)
  expect trip_on(day, forgiving(plan, 10))?.held == true
  expect trip_on(day, forgiving(plan, 5))?.held == false
}

test "she doesn't plan on a later bus that would have to be forgiven" {
  var day = calm_day()
  day.outward.first_bus.push(on_time(620, 640))
  day.outward.ferry[0] = on_time(640, 730)
  day.outward.ferry.push(on_time(655, 745))
  day.outward.last_bus.push(on_time(750, 815))
  expect trip_on(day, forgiving(visit(815, 1200), 15))?.schedule.leaves_home == at(610)
}

fn expect_the_models_answer(day: Day, plan: Plan) {
  found = trip_on(day, plan).map(it => model.Planned {
    times: [it.schedule.leaves_home, it.schedule.leaves_town, it.schedule.gets_home],
    held: it.held,
  })

  expect found == model.planned_for(day, plan)
}

test "for any hours and limits, the planned trip is the slow model's" (seed: u32) {
  for day in sample_days {
    expect_the_models_answer(day, samples.any_limited_plan(seed))
    expect_the_models_answer(day, forgiving(samples.any_limited_plan(seed), 10))
  }
}

test "a chaotic day's planned trip is the slow model's" (seed: u32) {
  for day in chaotic_days(seed) {
    for plan in chaotic_plans(seed) { expect_the_models_answer(day, plan) }
  }
}
