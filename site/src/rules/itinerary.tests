import ./samples {
  calm_day, cancelled, changing_in, forgiving, home_by, late, on_time, sailing, visit,
}
import ../records/history

fn departures(day: Day, plan: Plan) -> List<Int> {
  rides(day, plan).map(ride => ride.run.planned.departs / 60 * 100 + ride.run.planned.departs % 60)
}

test "on a good day she leaves as late as she can, and takes the first ferry home" {
  var day = calm_day()
  day.outward.first_bus.push(on_time(855, 915))
  day.outward.ferry.push(on_time(930, 1015))
  day.outward.last_bus.push(on_time(1025, 1050))
  expect departures(day, visit(1100, 1200)) == [855, 930, 1025, 1530, 1615, 1710]
  expect departures(day, visit(1045, 1600)) == [610, 645, 745, 1830, 1915, 2010]
}

test "a broken day's rides end with the one that's to blame" {
  home = [cancelled(1615, 1700), late(1915, 2000, 30)]
  expect departures(sailing(cancelled(645, 730), home), visit(1000, 1200)) == [610, 645]
  expect departures(sailing(on_time(645, 730), home), visit(1000, 1200))
    == [610, 645, 745, 1530, 1915]
  expect departures(calm_day(), visit(700, 1200)).is_empty()
}

test "on every invented day, she can catch each ride from the one before" {
  plan = changing_in(visit(each(830, 1100, 1630), each(1700, 1815, 2100)), each(0, 5, 12))
  for day in history.invent(1) {
    var ready = 0
    for ride in rides(day, plan) {
      times = ride.run.times(:actual) else break
      expect ready <= times.departs
      ready = times.arrives + plan.transfer
      if ride.direction == :homeward { expect plan.hours.until + plan.transfer <= times.departs }
    }
  }
}

test "a late day has both whole trips, and the one home is the one that really got in first" {
  var day = calm_day()
  day.homeward.last_bus[0] = late(1710, 1730, 181)
  expect departures(day, home_by(visit(1000, 1200), 1730)) == [610, 645, 745, 1830, 1915, 2010]
}

test "a forgiven trip out is only taken if none was exactly in time, and is then the soonest" {
  var day = calm_day()
  day.outward.first_bus.push(on_time(620, 640))
  day.outward.ferry = [on_time(640, 730), on_time(650, 745)]
  day.outward.last_bus = [on_time(745, 810), late(750, 810, 4)]
  plan = forgiving(visit(815, 1200), 10)
  expect departures(day, plan)[..3] == [610, 640, 745]
  expect minutes_forgiven(day, plan, :outward) is none

  day.outward.last_bus[0] = late(745, 810, 3)
  expect departures(day, plan)[..3] == [610, 640, 745]
  expect minutes_forgiven(day, plan, :outward) == 3

  day.outward.last_bus[0] = late(745, 810, 5)
  expect departures(day, plan)[..3] == [620, 650, 750]
  expect minutes_forgiven(day, plan, :outward) == 4
}
