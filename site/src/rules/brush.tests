import ./samples { at, hours }

fn dragged(before: Hours, pressed: Int, released: Int) -> Hours {
  drag(before, grab(before, at(pressed), 10), at(released))
}

const morning = hours(1000, 1200)

test "a drag outside the hours draws new ones, in either direction" {
  expect dragged(morning, 1404, 1610) == hours(1400, 1615)
  expect dragged(morning, 1610, 1404) == hours(1400, 1615)
}

test "an edge moves alone, and may cross the other" {
  expect dragged(morning, 955, 830) == hours(830, 1200)
  expect dragged(morning, 1205, 900) == hours(900, 1000)
}

test "the middle slides the visit, which stops at each end of the day" {
  expect dragged(morning, 1100, 1330) == hours(1230, 1430)
  expect dragged(morning, 1100, 0) == hours(600, 800)
  expect dragged(morning, 1100, 2600) == hours(2100, 2300)
}

test "a visit is never shorter than a quarter of an hour, and can still be slid" {
  expect dragged(morning, 1200, 1000) == hours(1000, 1015)
  expect dragged(morning, 2300, 2400) == hours(2245, 2300)
  expect dragged(hours(1000, 1015), 1007, 1107) == hours(1100, 1115)
}

test "an end that passes the other takes the visit with it" {
  expect start_at(morning, at(1400)) == hours(1400, 1600)
  expect start_at(morning, at(2200)) == hours(2200, 2300)
  expect end_at(morning, at(900)) == hours(700, 900)
}
