import ../model { Bounds, bounds_home, bounds_out, connects }
import ../records/history
import ../rules/plan { Limits }
import ../rules/service { Basis, Way }
import ../rules/samples {
  calm_day, cancelled, changing_in, chaotic_days, chaotic_plans, doctor, forgiving, home_by,
  hospital, late, leaving_from, limited, on_time, sailing, sample_days, visit,
}

test "a good day says when she leaves and gets home" {
  expect explain(calm_day(), visit(1000, 1200))
    == "You could leave Lundavík at 06:10 and be home at 17:30."
}

test "a trip that only a delay made work is given the timetable's reason" {
  var day = calm_day()
  day.homeward.first_bus[1] = late(1830, 1900, 5)
  expect explain(day, visit(1000, 1830))
    == "The timetable's last way home leaves town at 18:30, too early for 18:30. That allows 5 minutes for each change and each walk."
}

test "a broken day names the connection, and what went wrong with it" {
  expect explain(sailing(cancelled(645, 730), [on_time(1615, 1700)]), visit(1000, 1200))
    == "The 06:45 ferry was your last chance of reaching town in time. It was cancelled for high waves."
  expect explain(sailing(on_time(645, 730), [late(1915, 2000, 12)]), visit(1000, 1200))
    == "The 19:15 ferry was your last chance of getting home. It arrived 12 minutes late, too late to change to the bus."
}

test "a late bus is too late for the ferry, or for the appointment" {
  var to_pier = calm_day(), to_town = calm_day()
  to_pier.outward.first_bus = [late(610, 630, 11)]
  expect explain(to_pier, visit(1000, 1200))
    == "The 06:10 village bus was your last chance of reaching town in time. It arrived 11 minutes late, too late to change to the ferry."
  to_town.outward.last_bus = [late(745, 810, 1)]
  expect explain(to_town, visit(815, 1200))
    == "The 07:45 town bus was your last chance of reaching town in time. It arrived 1 minute late, too late for your appointment."
}

test "a day that was never offered says what the timetable lacked" {
  expect explain(calm_day(), visit(800, 1200))
    == "The timetable's first way into town arrives at 08:10, too late for 08:00. That allows 5 minutes for each change and each walk."
  expect explain(sailing(on_time(634, 730), [on_time(1615, 1700)]), visit(1000, 1200))
    == "No connections in the timetable left 5 minutes for every change on the way out."
  expect explain(calm_day(), visit(1000, 1900))
    == "The timetable's last way home leaves town at 18:30, too early for 19:00. That allows 5 minutes for each change and each walk."
  expect explain(sailing(on_time(645, 730), [on_time(1915, 2000)]), Plan {
    ..visit(1000, 1200),
    transfer: 11,
  }) == "No connections in the timetable left 11 minutes for every change on the way home."
}

test "a bus that leaves after her appointment is only too early because of the walk" {
  var day = calm_day()
  day.homeward.first_bus[1] = on_time(1833, 1900)
  expect explain(day, visit(1000, 1830))
    == "The timetable's last way home leaves town at 18:33, too early for 18:30. That allows 5 minutes for each change and each walk."
}

test "a limit is named if it's in the way of a trip that the timetable had" {
  expect explain(calm_day(), leaving_from(visit(1000, 1200), 615))
    == "You can leave home from 06:15, but the latest bus that gets you there leaves at 06:10. That allows 5 minutes for each change and each walk."
  expect explain(calm_day(), leaving_from(visit(1000, 1900), 615))
    == explain(calm_day(), visit(1000, 1900))
}

test "a late day says how late she was, and how the village bus lost its time" {
  var day = calm_day()
  day.homeward.last_bus[0] = late(1710, 1730, 2)
  expect explain(day, home_by(visit(1000, 1200), 1730))
    == "The soonest you got home was 17:32, 2 minutes past your limit of 17:30. The 17:10 village bus was your last chance of being home in time. It left 2 minutes late, and arrived 2 minutes late."
}

test "a story says how many minutes were forgiven at each end, even if the trip home broke" {
  var day = calm_day()
  day.outward.last_bus[0] = late(745, 810, 5)
  day.homeward.last_bus[0] = late(1710, 1730, 1)
  plan = forgiving(home_by(visit(815, 1200), 1730), 5)
  expect explain(day, plan)
    == "You could leave Lundavík at 06:10, get to your appointment at 08:20, with 5 minutes forgiven, and be home at 17:31, with 1 minute forgiven."

  day.homeward.last_bus[0] = late(1710, 1730, 6)
  expect explain(day, plan).starts_with(
    "You got to your appointment at 08:20, with 5 minutes forgiven. The soonest you got home was 17:36, 6 minutes past your limit of 17:30. The 17:10 village bus"
  )
}

// The time of day that follows these words, if the story has them.
fn time_after(story: Str, lead: Str) -> Int? {
  rest = try story.cut_text(lead).1
  samples.at(rest.first_bytes(5).replace(":", "").to_int() else panic("it's a time"))
}

// The minutes that are forgiven at the time that follows these words.
fn forgiven_after(story: Str, lead: Str) -> Int {
  rest = story.cut_text(lead).1 else return 0
  count = rest.bytes[5..].strip_prefix(", with ") else return 0
  count.cut(' ').0.parse_digits(10) else panic("it's a number")
}

fn is_soonest_end(minute: Int, way: Way, basis: Basis, bounds: Bounds) -> Bool {
  connects(way, basis, Bounds { ..bounds, latest: minute })
    and not connects(way, basis, Bounds { ..bounds, latest: minute - 1 })
}

fn is_latest_start(minute: Int, way: Way, basis: Basis, bounds: Bounds) -> Bool {
  connects(way, basis, Bounds { ..bounds, earliest: minute })
    and not connects(way, basis, Bounds { ..bounds, earliest: minute + 1 })
}

// This compares every time, reason and count of minutes in a day's story with the slow model.
fn expect_a_true_story(story: Str, day: Day, plan: Plan) {
  expect not story.contains("luck")
  expect_the_minutes_forgiven(story, day, plan)
  unlimited = Plan { ..plan, limits: Limits {} }
  match model.outcome_of(day, plan) {
    :possible => expect_a_trip_she_could_make(story, day, plan)
    :not_offered if model.is_offered(day, unlimited) =>
      expect_the_limits_in_the_way(story, day, plan)
    :not_offered => {
      expect story == explain(day, unlimited)
      expect_what_the_timetable_lacked(story, day, plan)
    }
    :no_way_out | :stranded => expect_what_broke(story, day, plan)
    :home_late => {
      expect_the_soonest_home(story, day, plan)
      expect_what_broke(story, day, plan)
    }
  }
}

fn expect_the_minutes_forgiven(story: Str, day: Day, plan: Plan) {
  (there, back) = (forgiven_after(story, "appointment at "), forgiven_after(story, "be home at "))
  expect (there, back) == model.minutes_forgiven(day, plan)
  expect story.split_text("forgiven").list().size == 1 + [there, back].count(it => it > 0)
  if there > 0 {
    at_the_door = plan.hours.from + there
    expect time_after(story, "appointment at ") == at_the_door
    expect itinerary.rides(day, plan)[2].run.times(:actual)?.arrives == at_the_door - plan.transfer
  }
}

// She really could have left at that minute, and been home at that one.
fn expect_a_trip_she_could_make(story: Str, day: Day, plan: Plan) {
  leaves = time_after(story, "Lundavík at ") else panic("it says when she leaves")
  home = time_after(story, "home at ") else panic("it says when she's home")
  expect day.outward.first_bus.any(run => run.fate is :ran(t) and t.departs == leaves)
  expect day.homeward.last_bus.any(run => run.fate is :ran(t) and t.arrives == home)

  (there, back) = model.minutes_forgiven(day, plan)
  (trip_out, trip_home) = (bounds_out(plan).later_by(there), bounds_home(plan).later_by(back))
  expect connects(day.outward, :actual, Bounds { ..trip_out, earliest: leaves })
  expect connects(day.homeward, :actual, Bounds { ..trip_home, latest: home })
  expect trip_out.can_start_at(leaves) and trip_home.can_end_at(home)
}

fn expect_the_limits_in_the_way(story: Str, day: Day, plan: Plan) {
  if connects(day.outward, :timetable, bounds_out(plan)) {
    expect time_after(story, "leave home from ") is none
  } else {
    latest = time_after(story, "leaves at ") else panic("it names the bus")
    expect time_after(story, "leave home from ") == bounds_out(plan).earliest
    expect is_latest_start(latest, day.outward, :timetable, bounds_out(plan))
  }

  if connects(day.homeward, :timetable, bounds_home(plan)) {
    expect time_after(story, "home by ") is none
  } else {
    soonest = time_after(story, "could be home is ") else panic("it names the time")
    expect time_after(story, "home by ") == bounds_home(plan).latest
    expect is_soonest_end(soonest, day.homeward, :timetable, bounds_home(plan))
  }
}

fn expect_what_the_timetable_lacked(story: Str, day: Day, plan: Plan) {
  if day.outward.ferry.is_empty() {
    expect story.contains("no sailings at all")
    return
  }

  // What the timetable offers depends on how long she needs, so no reason is whole without that.
  (from, until, transfer) = (plan.hours.from, plan.hours.until, plan.transfer)
  expect story.contains(" {transfer} minute")
  any_time = Bounds { earliest: none, latest: none, transfer }
  if time_after(story, "arrives at ") is some(first) {
    expect first + transfer > from and time_after(story, "too late for ") == from
    expect is_soonest_end(first, day.outward, :timetable, any_time)
  } else if time_after(story, "leaves town at ") is none {
    way = if story.ends_with("on the way out.") { day.outward } else { day.homeward }
    expect not connects(way, :timetable, any_time)
  }

  if time_after(story, "leaves town at ") is some(last) {
    expect last - transfer < until and time_after(story, "too early for ") == until
    expect is_latest_start(last, day.homeward, :timetable, any_time)
  }
}

fn expect_the_soonest_home(story: Str, day: Day, plan: Plan) {
  limit = plan.limits.home_by else panic("she's only late if she has a limit")
  home = time_after(story, "got home was ") else panic("it says when she's home")
  expect is_soonest_end(home, day.homeward, :actual, bounds_home(plan))
  expect story.contains(", {home - limit} minute") and time_after(story, "limit of ") == limit
  expect itinerary.rides(day, plan)[5].run.times(:actual)?.arrives == home
}

fn expect_what_broke(story: Str, day: Day, plan: Plan) {
  blamed = model.blamed_for(day, plan) else panic("a broken day has something to blame")
  is_late = model.outcome_of(day, plan) == :home_late
  rest = story.cut_text("forgiven. ").1 else story
  expect time_after(rest, if is_late { ". The " } else { "The " }) == blamed.run.planned.departs
  expect story.contains("getting home") == (blamed.is_homeward and not is_late)
  expect story.contains("being home in time") == is_late
  expect story.contains(match blamed.run.fate {
    :cancelled(_) => "was cancelled"
    :ran(times) => "arrived {times.arrives - blamed.run.planned.arrives} minute"
  })

  expect_the_missed_bus(story, day, plan, blamed)
}

// If a ferry home cost her a change, this is when it was in, and the village bus that's timed for
// it.
fn missed_change(day: Day, blamed: model.Blamed) -> (Int, Run)? {
  if not (blamed.is_homeward and blamed.leg == 1) { return none }
  buses = day.homeward.last_bus.sorted_by(run => run.planned.departs)
  bus = try buses.first_where(run => run.planned.departs >= blamed.run.planned.arrives)
  :ran(crossing) = blamed.run.fate else return none
  (crossing.arrives, bus)
}

fn expect_the_missed_bus(story: Str, day: Day, plan: Plan, blamed: model.Blamed) {
  if not story.contains("held up")
      and missed_change(day, blamed) is some((is_in, bus))
      and bus.fate is :ran(ride)
      and ride.departs >= is_in {
    expect time_after(story, "was in at ") == is_in
    expect story.contains("at {clock(ride.departs)}, but you need {plan.transfer} minute")
    expect story.contains("waited") == (ride.departs > bus.planned.departs)
    expect not story.contains("too late to change")
  } else {
    expect not story.contains("was in at") and not story.contains("waited")
  }
}

test "for any hours and limits, a story agrees with the slow model" (seed: u32) {
  for plan in [samples.any_plan(seed), samples.any_limited_plan(seed)] {
    for day in sample_days { expect_a_true_story(explain(day, plan), day, plan) }
  }
}

test "a chaotic day's story agrees with the slow model" (seed: u32) {
  for day in chaotic_days(seed) {
    for plan in chaotic_plans(seed) { expect_a_true_story(explain(day, plan), day, plan) }
  }
}

test "every invented day's story agrees with the slow model, and shows why she missed a bus" {
  set_time_limit(120s)
  plan = each(
    hospital,
    limited,
    forgiving(each(doctor, limited), each(5, 15)),
    // Only delays make this one work.
    changing_in(visit(1930, 2115), 6),
    // With over 10 minutes to change, the timetable itself has her wait for the next village bus.
    changing_in(each(visit(830, 1700), home_by(hospital, 1730)), each(1, 5, 6, 10, 11)),
  )

  for day in history.invent(1) {
    story = explain(day, plan)
    expect_a_true_story(story, day, plan)
    if time_after(story, "was in at ") is some(is_in) {
      left = time_after(story, "and left at ") else time_after(story, "on time, at ")
      expect left is some(minute) and is_in <= minute < is_in + plan.transfer
    }
  }
}
