import ./samples { calm_day, cancelled, late, on_time, sailing, visit }

const morning = visit(1000, 1200)

test "nothing is blamed for a good day, or for a trip that was never offered" {
  storm = sailing(cancelled(645, 730), [cancelled(1615, 1700), cancelled(1915, 2000)])
  expect culprit(calm_day(), morning) is none
  expect culprit(storm, visit(700, 1200)) is none
}

test "when every sailing home is cancelled, the last one is blamed" {
  day = sailing(on_time(645, 730), [cancelled(1615, 1700), cancelled(1915, 2000)])
  expect culprit(day, morning)
    == Culprit { direction: :homeward, leg: :ferry, run: cancelled(1915, 2000) }
}

test "a late ferry is blamed, and not the bus that left on time without her" {
  day = sailing(late(645, 730, 20), [on_time(1615, 1700)])
  expect culprit(day, morning)
    == Culprit { direction: :outward, leg: :ferry, run: late(645, 730, 20) }
}

test "a cancelled bus that she got round isn't blamed" {
  var day = sailing(on_time(645, 730), [on_time(1615, 1700), cancelled(1915, 2000)])
  day.homeward.first_bus[0] = cancelled(1530, 1600)
  expect culprit(day, morning)
    == Culprit { direction: :homeward, leg: :ferry, run: cancelled(1915, 2000) }
}

test "a late bus to the pier is blamed for the ferry that she missed" {
  var day = calm_day()
  day.outward.first_bus = [late(610, 630, 11)]
  expect culprit(day, morning)
    == Culprit { direction: :outward, leg: :first_bus, run: late(610, 630, 11) }
}

test "the last bus is blamed if it was cancelled, or got her to town too late" (
  is_cancelled: Bool,
) {
  run = if is_cancelled { cancelled(745, 810) } else { late(745, 810, 1) }
  var day = calm_day()
  day.outward.last_bus = [run]
  expect culprit(day, visit(815, 1200)) == Culprit { direction: :outward, leg: :last_bus, run }
}

test "a sailing with no bus to meet it was never her last chance" {
  home = [cancelled(1615, 1700), cancelled(1915, 2000), cancelled(2200, 2245)]
  expect culprit(sailing(on_time(645, 730), home), morning)?.run == cancelled(1915, 2000)
}

test "a delay isn't blamed for missing what was cancelled anyway" {
  var no_bus = sailing(late(645, 730, 20), [on_time(1615, 1700)])
  no_bus.outward.last_bus = [cancelled(745, 810)]
  expect culprit(no_bus, morning)?.run == cancelled(745, 810)

  var no_ferry = sailing(cancelled(645, 730), [on_time(1615, 1700)])
  no_ferry.outward.first_bus = [late(610, 630, 20)]
  expect culprit(no_ferry, morning)?.run == cancelled(645, 730)
}

test "of two cancellations that would each have stopped her, the first is blamed" {
  var day = sailing(cancelled(645, 730), [on_time(1615, 1700)])
  day.outward.last_bus = [cancelled(745, 810)]
  expect culprit(day, morning)?.leg == :ferry
  day.outward.first_bus = [cancelled(610, 630)]
  expect culprit(day, morning)?.leg == :first_bus
}
