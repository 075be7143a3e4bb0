import ./samples {
  at, calm_day, cancelled, changing_in, forgiving, home_by, hospital, hours, on_time, sailing,
}

fn stay(from: Int, until: Int) -> Stay? { Stay { from: at(from), until: at(until) } }

test "the longest stay shrinks when the last ferry is cancelled, though the timetable's doesn't" {
  day = sailing(on_time(645, 730), [on_time(1615, 1700), cancelled(1915, 2000)])
  expect longest_stay(day, :timetable, hospital) == stay(815, 1825)
  expect longest_stay(day, :actual, hospital) == stay(815, 1525)
}

test "someone who's too slow for the last bus home has to take the earlier ferry" {
  expect longest_stay(calm_day(), :actual, changing_in(hospital, 11)) == stay(821, 1519)
}

test "what she forgives starts a stay sooner, and only ends it later by way of a later trip home" {
  plan = home_by(hospital, 2015)
  expect longest_stay(calm_day(), :actual, forgiving(plan, 10)) == stay(805, 1525)
  expect longest_stay(calm_day(), :actual, forgiving(plan, 15)) == stay(800, 1825)
}

test "there's no stay without a way there" {
  expect longest_stay(sailing(cancelled(645, 730), [on_time(1615, 1700)]), :actual, hospital)
    is none
}

test "two stays overlap from the later start to the earlier end, and only if there are both" {
  expect overlap(stay(800, 1500), stay(900, 1800)) == stay(900, 1500)
  expect overlap(stay(900, 1800), stay(800, 1500)) == stay(900, 1500)
  expect overlap(none, stay(900, 1800)) is none and overlap(stay(900, 1800), none) is none
}

test "a quarter of an hour counts only if all of it is within the stay" {
  expect profile([stay(610, 645), stay(630, 700), none])[..5] == [0, 1, 2, 1, 0]
}

test "the best hours are the nearest of those that fit the most days" {
  stays = [stay(800, 1800), stay(1200, 1700), none]
  expect best_hours(hours(900, 1100), stays) == hours(1200, 1400)
  expect best_hours(hours(2000, 2200), stays) == hours(1500, 1700)
  expect best_hours(hours(1300, 1500), stays) == hours(1300, 1500)
  expect best_hours(hours(900, 1100), []) == hours(900, 1100)
}
