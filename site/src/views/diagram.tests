import ../rules/samples { calm_day, cancelled, late, on_time, sailing, visit }

test "her path follows the actual times, and stops where a ferry never left" {
  day = sailing(late(645, 730, 4), [cancelled(1615, 1700)])
  expect path(itinerary.rides(day, visit(1000, 1200)))
    == "370,92 390,70 409,70 454,30 465,30 490,8 930,8 960,30 975,30"
}

test "every run of the day has a line" { expect all_rides(calm_day()).size == 9 }

test "if she arrives after a cancelled bus was due to leave, her path ends as she arrives" {
  var day = sailing(late(645, 730, 20), [on_time(1615, 1700)])
  day.outward.last_bus = [cancelled(745, 810)]
  expect path(itinerary.rides(day, visit(1000, 1200))) == "370,92 390,70 425,70 470,30 470,30"
}
