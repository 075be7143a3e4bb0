import ./samples { at, cancelled, late, on_time }

fn morning(first: Run, ferry: Run, last: Run) -> Way {
  Way { first_bus: [first], ferry: [ferry], last_bus: [last] }
}

fn by_nine(transfer: Transfer) -> Need { Need { ready: 0, deadline: at(900), transfer } }

test "a change needs the whole transfer time, and not a minute more" {
  way = morning(on_time(600, 620), on_time(630, 715), on_time(730, 800))
  expect can_travel(way, :actual, by_nine(10))
  expect not can_travel(way, :actual, by_nine(11))
}

test "a late ferry misses the bus, unless the bus is late too" {
  missed = morning(on_time(600, 620), late(630, 715, 11), on_time(730, 800))
  expect can_travel(missed, :timetable, by_nine(5))
  expect not can_travel(missed, :actual, by_nine(5))
  expect can_travel(Way { ..missed, last_bus: [late(730, 800, 1)] }, :actual, by_nine(5))
}

test "a cancelled sailing is in the timetable, but carries nobody" {
  way = morning(on_time(600, 620), cancelled(630, 715), on_time(730, 800))
  expect can_travel(way, :timetable, by_nine(5))
  expect not can_travel(way, :actual, by_nine(5))
}

test "a bus that overtakes a late one is the one to take" {
  slow = Run { planned: samples.times(600, 620), fate: :ran(samples.times(600, 700)) }
  expect soonest_arrival([slow, on_time(605, 625)], :actual, 0) == at(625)
}

test "there's no trip on a day with no runs" {
  expect not can_travel(Way { first_bus: [], ferry: [], last_bus: [] }, :timetable, by_nine(0))
}
