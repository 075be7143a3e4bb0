import ../records/history
import ../rules/plan { Plan }
import ../rules/samples {
  calm_day, cancelled, changing_in, hospital, late, on_time, sailing, visit,
}

test "her path follows the actual times, and stops where a ferry never left" {
  day = sailing(late(645, 730, 4), [cancelled(1615, 1700)])
  expect path(itinerary.rides(day, visit(1000, 1200)))
    == "370,92 390,70 409,70 454,30 465,30 490,8 930,8 960,30 975,30"
}

test "every run of the day has a line" { expect all_rides(calm_day()).size == 9 }

test "if she arrives after a cancelled bus was due to leave, her path ends as she arrives" {
  var day = sailing(late(645, 730, 20), [on_time(1615, 1700)])
  day.outward.last_bus = [cancelled(745, 810)]
  expect path(itinerary.rides(day, visit(1000, 1200))) == "370,92 390,70 425,70 470,30 470,30"
}

// Each corner is a minute and a height.
fn expect_a_path_she_could_take(day: Day, plan: Plan) {
  rides = itinerary.rides(day, plan)
  corners = path(rides).words().list().map(corner => {
    corner.split(',').list().map(number => number.to_int() else panic("it's a number"))
  })

  expect corners.size == rides.sum(ride => if ride.run.is_cancelled() { 1 } else { 2 })
  for i in 1..corners.size {
    expect corners[i - 1][0] <= corners[i][0]

    // Between rides she stays at one stop.
    if i % 2 == 0 { expect corners[i - 1][1] == corners[i][1] }
  }
}

test "on a chaotic day, her path only goes forward in time" (seed: u32) {
  for day in samples.chaotic_days(seed) {
    expect_a_path_she_could_take(day, changing_in(visit(900, 1200), Int(seed % 16)))
  }
}

test "on every invented day, her path only goes forward in time" {
  for day in history.invent(1) { expect_a_path_she_could_take(day, hospital) }
}
