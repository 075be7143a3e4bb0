fn ten_years_of(month: time.Month) -> List<Sea> {
  var weather = Weather(random.new(1)), readings = List<Sea>()
  for day in 0..310 {
    readings.append(weather.pass_day(time.Date { year: 2026, month, day: 1 + day % 31 }))
  }

  readings
}

test "a day has a reading every three hours from 06:00 to midnight" {
  expect ten_years_of(1).size == 310 * 7
}

test "seas of four metres are common in January, and rare in July" {
  (january, july) = (ten_years_of(1), ten_years_of(7))
  expect january.count(sea => sea.waves >= 40) > january.size / 10
  expect july.count(sea => sea.waves >= 40) < july.size / 100
}
