import ./samples {
  calm_day, cancelled, changing_in, forgiving, home_by, late, leaving_from, on_time, sailing, visit,
}

test "a calm day is possible between the first bus in and the last bus out" {
  expect judge(calm_day(), visit(815, 1815)) == :possible
}

test "the walk to and from the appointment takes the transfer time too" {
  expect judge(calm_day(), changing_in(visit(815, 1200), 6)) == :not_offered
  expect judge(calm_day(), visit(1000, 1830)) == :not_offered
}

test "she's stranded only once the last ferry that she could catch is cancelled" {
  out = on_time(645, 730)
  first_off = sailing(out, [cancelled(1615, 1700), on_time(1915, 2000)])
  last_off = sailing(out, [on_time(1615, 1700), cancelled(1915, 2000)])
  expect judge(first_off, visit(1000, 1200)) == :possible
  expect judge(last_off, visit(1000, 1200)) == :possible
  expect judge(last_off, visit(1000, 1600)) == :stranded
}

test "a storm that stops every sailing leaves her at home, and not stranded" {
  storm = sailing(cancelled(645, 730), [cancelled(1615, 1700), cancelled(1915, 2000)])
  expect judge(storm, visit(1000, 1200)) == :no_way_out
}

test "a trip that was never offered isn't put down to the storm" {
  storm = sailing(cancelled(645, 730), [cancelled(1615, 1700), cancelled(1915, 2000)])
  expect judge(storm, visit(700, 1200)) == :not_offered
  expect judge(storm, visit(1000, 2100)) == :not_offered
}

test "every sailing can run and the trip still break" {
  home = [on_time(1615, 1700), late(1915, 2000, 6)]
  expect judge(sailing(late(645, 730, 11), home), visit(1000, 1200)) == :no_way_out
  expect judge(sailing(late(645, 730, 10), home), visit(1000, 1700)) == :stranded
}

test "a trip that the timetable hadn't is never offered, even if a delay made it work" {
  var day = calm_day()
  day.homeward.first_bus[1] = late(1830, 1900, 5)
  expect judge(day, visit(1000, 1830)) == :not_offered
}

test "on a day that was offered, a run counts even if she only caught it because it was late" {
  var day = sailing(on_time(645, 730), [late(1615, 1700, 5), cancelled(1915, 2000)])
  expect judge(day, visit(1000, 1530)) == :stranded
  day.homeward.first_bus[0] = late(1530, 1600, 5)
  expect judge(day, visit(1000, 1530)) == :possible
}

test "she can leave at the exact minute of her limit, and no bus before it can rescue her" {
  var day = calm_day()
  day.outward.first_bus = [on_time(610, 630), on_time(615, 635)]
  expect judge(day, leaving_from(visit(1000, 1200), 615)) == :possible
  expect judge(day, leaving_from(visit(1000, 1200), 630)) == :not_offered
  day.outward.first_bus[1] = cancelled(615, 635)
  expect judge(day, leaving_from(visit(1000, 1200), 600)) == :possible
  expect judge(day, leaving_from(visit(1000, 1200), 615)) == :no_way_out
}

test "she's home in time at the exact minute of her limit, and late a minute after it" {
  var day = calm_day()
  expect judge(day, home_by(visit(1000, 1200), 1730)) == :possible
  expect judge(day, home_by(visit(1000, 1200), 1715)) == :not_offered
  day.homeward.last_bus[0] = late(1710, 1730, 1)
  expect judge(day, home_by(visit(1000, 1200), 1730)) == :home_late
}

test "she's late and not stranded while anything still gets her home that night" {
  var day = sailing(on_time(645, 730), [cancelled(1615, 1700), on_time(1915, 2000)])
  expect judge(day, home_by(visit(1000, 1200), 1730)) == :home_late
  day.homeward.last_bus[1] = cancelled(2010, 2030)
  expect judge(day, home_by(visit(1000, 1200), 1730)) == :stranded
}

test "each end gets the whole allowance, to the minute" {
  allowance = each(5, 10, 15)
  plan = forgiving(home_by(visit(815, 1200), 1730), allowance)
  var day = calm_day()
  day.outward.last_bus[0] = late(745, 810, allowance)
  day.homeward.last_bus[0] = late(1710, 1730, allowance)
  expect judge(day, plan) == :possible
  day.homeward.last_bus[0] = late(1710, 1730, allowance + 1)
  expect judge(day, plan) == :home_late
  day.outward.last_bus[0] = late(745, 810, allowance + 1)
  expect judge(day, plan) == :no_way_out
}

test "forgiving doesn't shorten a change, end her visit sooner or let her leave earlier" {
  missed_change = sailing(late(645, 730, 11), [on_time(1615, 1700)])
  expect judge(missed_change, forgiving(visit(1000, 1200), 15)) == :no_way_out

  last_off = sailing(on_time(645, 730), [on_time(1615, 1700), cancelled(1915, 2000)])
  expect judge(last_off, forgiving(visit(1000, 1530), 15)) == :stranded

  var day = calm_day()
  day.outward.first_bus.push(cancelled(615, 635))
  expect judge(day, forgiving(leaving_from(visit(1000, 1200), 615), 15)) == :no_way_out
}

test "a trip that's late by the timetable itself is still never offered" {
  plan = each(visit(800, 1200), home_by(visit(1000, 1200), 1715))
  expect judge(calm_day(), forgiving(plan, 15)) == :not_offered
}
