import ../rules/samples { calm_day, cancelled, late, sailing, visit }

test "her path follows the actual times, and stops where a ferry never left" {
  day = sailing(late(645, 730, 4), [cancelled(1615, 1700)])
  expect path(itinerary.rides(day, visit(1000, 1200)))
    == "370,92 390,70 409,70 454,30 465,30 490,8 930,8 960,30 975,30"
}

test "every run of the day has a line" { expect all_rides(calm_day()).size == 9 }
