import ../model { Blamed }
import ../records/history
import ./samples {
  calm_day, cancelled, changing_in, chaotic_days, chaotic_plans, doctor, forgiving, home_by,
  hospital, late, leaving_from, limited, on_time, sailing, visit,
}

const morning = visit(1000, 1200)

test "nothing is blamed for a good day, or for a trip that was never offered" {
  storm = sailing(cancelled(645, 730), [cancelled(1615, 1700), cancelled(1915, 2000)])
  expect culprit(calm_day(), morning) is none
  expect culprit(storm, visit(700, 1200)) is none
}

test "when every sailing home is cancelled, the last one is blamed" {
  day = sailing(on_time(645, 730), [cancelled(1615, 1700), cancelled(1915, 2000)])
  expect culprit(day, morning)
    == Culprit { direction: :homeward, leg: :ferry, run: cancelled(1915, 2000) }
}

test "a late ferry is blamed, and not the bus that left on time without her" {
  day = sailing(late(645, 730, 20), [on_time(1615, 1700)])
  expect culprit(day, morning)
    == Culprit { direction: :outward, leg: :ferry, run: late(645, 730, 20) }
}

test "a cancelled bus that she got round isn't blamed" {
  var day = sailing(on_time(645, 730), [on_time(1615, 1700), cancelled(1915, 2000)])
  day.homeward.first_bus[0] = cancelled(1530, 1600)
  expect culprit(day, morning)
    == Culprit { direction: :homeward, leg: :ferry, run: cancelled(1915, 2000) }
}

test "a late bus to the pier is blamed for the ferry that she missed" {
  var day = calm_day()
  day.outward.first_bus = [late(610, 630, 11)]
  expect culprit(day, morning)
    == Culprit { direction: :outward, leg: :first_bus, run: late(610, 630, 11) }
}

test "the last bus is blamed if it was cancelled, or got her to town too late" (
  is_cancelled: Bool,
) {
  run = if is_cancelled { cancelled(745, 810) } else { late(745, 810, 1) }
  var day = calm_day()
  day.outward.last_bus = [run]
  expect culprit(day, visit(815, 1200)) == Culprit { direction: :outward, leg: :last_bus, run }
}

test "a sailing with no bus to meet it was never her last chance" {
  home = [cancelled(1615, 1700), cancelled(1915, 2000), cancelled(2200, 2245)]
  expect culprit(sailing(on_time(645, 730), home), morning)?.run == cancelled(1915, 2000)
}

test "a delay isn't blamed for missing what was cancelled anyway" {
  var no_bus = sailing(late(645, 730, 20), [on_time(1615, 1700)])
  no_bus.outward.last_bus = [cancelled(745, 810)]
  expect culprit(no_bus, morning)?.run == cancelled(745, 810)

  var no_ferry = sailing(cancelled(645, 730), [on_time(1615, 1700)])
  no_ferry.outward.first_bus = [late(610, 630, 20)]
  expect culprit(no_ferry, morning)?.run == cancelled(645, 730)
}

test "of two cancellations that would each have stopped her, the first is blamed" {
  var day = sailing(cancelled(645, 730), [on_time(1615, 1700)])
  day.outward.last_bus = [cancelled(745, 810)]
  expect culprit(day, morning)?.leg == :ferry
  day.outward.first_bus = [cancelled(610, 630)]
  expect culprit(day, morning)?.leg == :first_bus
}

test "a late bus isn't blamed if the ferry was late enough for her to catch it" {
  var day = sailing(late(645, 730, 20), [on_time(1615, 1700)])
  day.outward.first_bus = [late(610, 630, 30)]
  expect culprit(day, morning)?.leg == :ferry
  day.outward.first_bus = [late(610, 630, 31)]
  expect culprit(day, morning)?.leg == :first_bus
}

test "if she made every change after all, it's the last bus that got her there too late" {
  var day = sailing(late(645, 730, 20), [on_time(1615, 1700)])
  day.outward.first_bus = [late(610, 630, 20)]
  day.outward.last_bus = [late(745, 810, 10)]
  expect culprit(day, visit(815, 1200))?.leg == :last_bus
}

test "an evening ferry isn't blamed for a morning appointment" {
  var day = sailing(late(645, 730, 20), [on_time(1615, 1700)])
  day.outward.ferry.push(cancelled(1800, 1845))
  day.outward.last_bus.push(on_time(1855, 1920))
  expect culprit(day, morning)?.run == late(645, 730, 20)
}

test "a late day blames her last chance of being home in time, and a stranded day her last of all" {
  var day = sailing(on_time(645, 730), [cancelled(1615, 1700), on_time(1915, 2000)])
  expect culprit(day, home_by(morning, 1730))?.run == cancelled(1615, 1700)
  day.homeward.ferry[1] = cancelled(1915, 2000)
  expect culprit(day, home_by(morning, 1730))?.run == cancelled(1915, 2000)
}

// The 17:10 village bus leaves and arrives at these times, after this ferry.
fn waiting_day(ferry: Run, departs: Int, arrives: Int) -> Day {
  var day = sailing(on_time(645, 730), [ferry, on_time(1915, 2000)])
  day.homeward.last_bus[0].fate = :ran(samples.times(departs, arrives))
  day
}

const by_half_past_five = home_by(morning, 1730)

test "a late ferry takes the blame from a village bus that only lost time by waiting for it" {
  ferry = late(1615, 1700, 12)
  expect culprit(waiting_day(ferry, 1717, 1737), by_half_past_five)
    == Culprit { direction: :homeward, leg: :ferry, run: ferry, held_up: late(1710, 1730, 7) }
}

test "the village bus keeps the blame if it was too slow anyway, or the ferry wasn't late" {
  day = each(
    waiting_day(late(1615, 1700, 12), 1717, 1738),
    waiting_day(late(1615, 1700, 2), 1710, 1731),
    waiting_day(on_time(1615, 1700), 1717, 1737),
  )

  expect culprit(day, by_half_past_five)?.leg == :last_bus
}

test "it's the last ferry due in that counts, even if she came by an earlier one" {
  var day = waiting_day(late(1615, 1700, 12), 1717, 1737)
  day.homeward.first_bus.push(on_time(1230, 1300))
  day.homeward.ferry.push(late(1315, 1400, 30))
  expect culprit(day, by_half_past_five)?.run == late(1615, 1700, 12)
  day.homeward.ferry[0] = cancelled(1615, 1700)
  expect culprit(day, by_half_past_five)?.leg == :last_bus
}

test "a day that still breaks is blamed by her exact hours, and not on a bus that's due later" {
  var day = calm_day()
  day.outward.last_bus = [cancelled(745, 810), cancelled(750, 815)]
  expect culprit(day, forgiving(visit(815, 1200), 10))?.run == cancelled(745, 810)
}

test "a village bus that was too slow for her exact limit keeps the blame, whatever she forgives" {
  day = waiting_day(late(1615, 1700, 12), 1717, 1738)
  expect culprit(day, forgiving(by_half_past_five, 5))?.leg == :last_bus
}

fn expect_the_models_answer(day: Day, plan: Plan) {
  found = culprit(day, plan)
    .map(it => Blamed { is_homeward: it.direction == :homeward, leg: Int(it.leg), run: it.run })

  expect judge(day, plan) == model.outcome_of(day, plan)
  expect found == model.blamed_for(day, plan)
}

test "every invented day is judged and blamed as the slow model says" {
  plan = each(
    changing_in(visit(each(815, 1100, 1630), each(1700, 2100)), each(0, 5, 10)),
    home_by(
      leaving_from(changing_in(each(hospital, visit(1630, 1700)), each(0, 5, 11)), each(600, 800)),
      each(1730, 2015),
    ),
    forgiving(each(doctor, limited), each(5, 10, 15)),
  )

  for day in history.invent(1) { expect_the_models_answer(day, plan) }
}

// Its runs are out of order, tied, overtaken and in early.
test "a chaotic day is judged and blamed as the slow model says" (seed: u32) {
  for day in chaotic_days(seed) {
    for plan in chaotic_plans(seed) { expect_the_models_answer(day, plan) }
  }
}
