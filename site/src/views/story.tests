import random
import test_tabs { BrowserTab, css, open_blank_tab, open_tab, role, wait }
import ../model
import ../reading { limited_page }
import ../records/history
import ../rules/samples { changing_in, doctor, hospital }
import ../rules/service { Reason }

with test_tabs

// The place is counted in weeks across and days down.
fn point_at_square(tab: BrowserTab, year: Int, week: F64, weekday: F64) {
  tab.point_at(css("[data-year='{year}'] svg"), week * 10.0 + 4.5, weekday * 10.0 + 4.5)
}

fn click_square(tab: BrowserTab, year: Int, week: F64, weekday: F64) {
  point_at_square(tab, year, week, weekday)
  tab.pointer_down()
  tab.pointer_up()
}

fn title(tab: BrowserTab) -> Text { tab.texts(css("#story-title")).join("") }

test "pointing at a square names its day, and a click tells its story" {
  tab = open_tab("/")
  point_at_square(tab, 2021, 1.0, 6.0)
  expect tab.texts(css(".readout")) == ["Sunday 10 January 2021 · Impossible: never offered"]
  click_square(tab, 2021, 1.0, 6.0)
  expect title(tab) == "Sunday 10 January 2021"
  expect tab.is_visible(
    "The timetable's first way into town arrives at 13:35, too late for 11:00. That allows 5 minutes for each change and each walk."
  )
  expect tab.count(css(".rides")) == 0
  tab.press("escape")
  expect not tab.is_visible(role(:dialog))
}

test "on a scaled screen, a click just inside a square's top or left edge opens that day" {
  (ratio, (x, y)) = (each(1.25, 2.0), each((494.0, 50.1), (490.1, 54.0)))
  tab = open_tab("/")
  tab.resize(1440, 900, pixel_ratio: ratio)
  tab.point_at(css("[data-year='2023'] svg"), x, y)
  expect tab.texts(css(".readout")) == ["Saturday 9 December 2023 · Stranded overnight"]
  tab.pointer_down()
  tab.pointer_up()
  expect title(tab) == "Saturday 9 December 2023"
}

test "the corner before New Year's Day is no day at all" {
  tab = open_tab("/")
  click_square(tab, 2021, 0.0, 0.0)
  expect not tab.is_visible(role(:dialog))
}

test "stepping through the days stops at the first, and shows each one's outcome" {
  set_time_limit(120s)
  tab = open_tab("/")
  click_square(tab, 2021, 0.0, 4.0)
  tab.click("Day before")
  expect title(tab) == "Friday 1 January 2021"
  expect tab.is_visible("The timetable had no sailings at all on this day.")
  for day in history.invent(1)[1..20] {
    tab.press("right")
    expect title(tab).ends_with(" {day.date.day} January 2021")
    expect tab.count(css("dialog.{model.outcome_of(day, hospital).name}")) == 1
  }
}

test "the calendar can be walked with the keys" {
  tab = open_tab("/")
  tab.focus(css(".years"))
  for key in ["left", "up", "right", "down", "enter"] { tab.press(key) }
  expect title(tab) == "Saturday 9 January 2021"
}

test "a ranked connection opens the last day that it broke, with the times that were recorded" {
  tab = open_tab("/")
  tab.click(css(".outcome.stranded"))
  name = tab.texts(css(".connection b"))[0]
  date = tab.texts(css(".culprits td button"))[0]
  tab.click(css(".culprits td button", text: date))
  expect title(tab).ends_with(date)
  expect tab.texts(css(".account h3")) == ["Stranded overnight"]
  expect "{tab.texts(css(".rides.homeward li > div:not(.fate) b")).last() else ""} home" == name

  day = history.invent(1).first_where(day => words.date(day.date) == date) else panic("it's a day")
  sailed = day.outward.ferry.filter_map(run => run.times(:actual))
  shown = tab.texts(css(".rides.outward .fate span"))
  expect shown.size == 3
  ferry = sailed.first_where(times => shown[1] == "{clock(times.departs)}–{clock(times.arrives)}")
    else panic("the times shown are those of a sailing")

  // The 09:30 was due in at 10:15.
  expect tab.texts(css(".rides.outward .fate small"))[1] == "{ferry.arrives - 615} min late"
}

// On this day the 07:25 bus was late, and so was the 08:00 ferry, which she caught.
test "a story blames the ferry that she caught late, and not the bus that she came by" {
  tab = open_tab("/?day=2021-03-20")
  expect tab.texts(css(".rides li > div:not(.fate) b")) == ["07:25 village bus", "08:00 ferry"]
  expect tab.has_text(css(".account p"), "The 08:00 ferry was your last chance of reaching town")
}

test "a story is told for the hours and the time to change that she chose" {
  day = history.invent(1).first_where(day => {
    model.outcome_of(day, changing_in(doctor, 10)) == :no_way_out
      and model.outcome_of(day, doctor) == :possible
      and model.outcome_of(day, changing_in(hospital, 10)) == :possible
  }) else panic("there is one")

  tab = open_tab("/?hours=0900-1000&transfer=10&day={day.date}")
  expect tab.is_visible("09:00–10:00 in town, with 10 min for each change and each walk")
  expect tab.texts(css(".account h3")) == ["Impossible: the trip out broke"]
  expect tab.has_text(css(".account p"), "your last chance of reaching town in time")
  expect tab.count(css(".rides.outward")) == 1 and tab.count(css(".rides.homeward")) == 0
}

test "a day's drawing shows its cancellations, the hours in town and the sea" {
  tab = open_tab("/")
  day = history.invent(1).last_where(day => model.outcome_of(day, hospital) == :no_way_out)
    else panic("there is one")
  tab.click(css(".outcome.no_way_out"))
  tab.click(css(".culprits td button", text: words.date(day.date)))

  runs = [day.outward, day.homeward].flat_map(way => way.first_bus + way.ferry + way.last_bus)
  expect tab.count(css(".diagram .run")) == runs.size
  expect tab.count(css(".diagram .cancelled")) == runs.count(run => run.fate is :cancelled(_))
  expect tab.attribute(css(".diagram .visit"), "x") == "660"
  expect tab.attribute(css(".diagram .visit"), "width") == "240"
  noon = day.readings[2]
  expect tab.texts(css(".reading"))[2] == "12:00 {(F64(noon.waves) / 10.0).to_fixed(1)} {noon.wind}"
}

test "the buttons step to the day after, and back" {
  tab = open_tab("/?day=2024-02-28")
  tab.click("Day after")
  expect title(tab) == "Thursday 29 February 2024"
  tab.click("Day before")
  expect title(tab) == "Wednesday 28 February 2024"
}

test "Alt+Left leaves a story on its day, and Left by itself steps back" {
  tab = open_tab("/?day=2024-02-28")
  tab.press("alt+left")
  expect title(tab) == "Wednesday 28 February 2024"
  tab.press("left")
  expect title(tab) == "Tuesday 27 February 2024"
}

test "a possible day is called possible, and has both trips" {
  day = history.invent(1).first_where(day => model.outcome_of(day, hospital) == :possible)
    else panic("there is one")
  tab = open_tab("/?day={day.date}")
  expect tab.texts(css(".account h3")) == ["Possible"]
  expect tab.count(css(".rides.outward li")) == 3 and tab.count(css(".rides.homeward li")) == 3
}

test "a day that only a delay made work has the timetable's reason, and no rides" {
  (address, reason) = each(
    (
      "/?hours=1930-2115&transfer=6&day=2026-12-11",
      "The timetable's last way home leaves town at 21:20, too early for 21:15. That allows 6 minutes for each change and each walk.",
    ),
    (
      "/?transfer=11&day=2026-09-26",
      "The timetable's first way into town arrives at 13:35, too late for 11:00. That allows 11 minutes for each change and each walk.",
    ),
  )

  tab = open_tab(address)
  expect tab.texts(css(".account h3, .account p")) == ["Impossible: never offered", reason]
  expect tab.count(css(".rides")) == 0
  expect tab.attribute(css(".diagram .journey"), "points") == ""
}

test "on a day that was offered, she takes a bus that she only catches because it's late" {
  tab = open_tab("/?transfer=11&day=2023-06-06")
  expect tab.texts(css(".account h3")) == ["Possible"]
  expect tab.texts(css(".rides.outward li > div:not(.fate) b"))[2] == "07:40 town bus"
  expect tab.texts(css(".rides.outward .fate span"))[2].starts_with("07:42–")
}

test "a cancellation is given the reason that was recorded" {
  (reason, cause) = each(
    (Reason.waves, "high waves"),
    (Reason.wind, "strong wind"),
    (Reason.fault, "a breakdown"),
    (Reason.ice, "ice on the road"),
    (Reason.no_driver, "want of a driver"),
  )

  day = history.invent(1)
      .first_where(day => model.blamed_for(day, doctor)?.run.fate == :cancelled(reason))
    else panic("there is one")
  tab = open_tab("/?hours=0900-1000&day={day.date}")
  expect tab.has_text(css(".account p"), "It was cancelled for {cause}.")
  expect tab.texts(css(".rides .fate")).last() == "Cancelled {cause}"
}

// On this day she took the 18:20 bus and the 19:00 ferry, which landed at 19:57.
test "a story's rides and her line on the drawing are those of her journey" {
  tab = open_tab("/?day=2023-02-21")
  expect tab.texts(css(".rides.outward h3")) == ["There"]
  expect tab.texts(css(".rides.homeward h3")) == ["And back"]
  expect tab.texts(css(".rides li > div:not(.fate) small")) == [
    "Lundavík → Island pier", "Island pier → Mainland quay", "Mainland quay → Tórshavn",
    "Tórshavn → Mainland quay", "Mainland quay → Island pier", "Island pier → Lundavík",
  ]

  line = tab.attribute(css(".diagram .journey"), "points") else panic("it's drawn")
  drawn =
    line.words().list().map(corner => clock(corner.cut(',').0.to_int() else panic("it's a number")))
  listed = tab.texts(css(".rides .fate span"))
    .flat_map(times => times.split_text("–").list().map(it => Text(it)))
  expect drawn == listed + ["19:57"]
}

test "the drawing's stops and times are written beside their places" {
  tab = open_tab("/?hours=0900-1800&day=2021-03-20")
  (visit, times) = (tab.bounding_box(css(".diagram .visit")), tab.bounding_boxes(css(".reading")))
  expect (times[1].x + times[1].width / 2.0).is_near(visit.x, 1.0)
  expect (times[4].x + times[4].width / 2.0).is_near(visit.x + visit.width, 1.0)

  town = tab.bounding_box(css(".plot .place", text: "Tórshavn"))
  expect (town.y + town.height / 2.0).is_near(visit.y + visit.height / 2.0, 1.0)
  sea = tab.bounding_box(css(".diagram .sea"))
  pier = tab.bounding_box(css(".plot .place", text: "Island pier"))
  expect (pier.y + pier.height / 2.0).is_near(sea.y + sea.height, 1.0)
}

test "a day that the 06:10 bus rescued is broken for someone who leaves from 08:00" {
  tab = open_tab("/?day=2026-12-24")
  expect tab.texts(css(".account h3")) == ["Possible"]
  expect tab.texts(css(".rides b"))[0] == "06:10 village bus"
  tab.visit("/?leave=0800&day=2026-12-24")
  expect tab.texts(css(".account h3, .account p")) == [
    "Impossible: the trip out broke",
    "The 09:30 ferry was your last chance of reaching town in time. It arrived 9 minutes late, too late to change to the bus.",
  ]
}

test "with a time to be home by, a story says how late she was and what's to blame" {
  (date, verdict, story) = each(
    ("12-29", "Possible", "You could leave Lundavík at 08:55 and be home at 17:30."),
    (
      "11-10",
      "Home late",
      "The soonest you got home was 17:31, 1 minute past your limit of 17:30. The 17:10 village bus was your last chance of being home in time. It left on time, but arrived 1 minute late.",
    ),
    (
      "12-21",
      "Home late",
      "The soonest you got home was 17:37, 7 minutes past your limit of 17:30. The 16:15 ferry arrived 12 minutes late, and held up your last chance of being home in time: the 17:10 village bus left at 17:17.",
    ),
    (
      "12-22",
      "Stranded overnight",
      "The 19:00 ferry was your last chance of getting home. It was cancelled for high waves.",
    ),
  )

  tab = open_tab("{limited_page}&day=2026-{date}")
  expect tab.texts(css(".account h3, .account p")) == [verdict, story]
}

test "a late day shows both whole trips, though the one home isn't the one that's blamed" {
  tab = open_tab("{limited_page}&day=2026-12-18")
  expect tab.has_text(
    css("dialog.home_late .account p"),
    "was 20:15, 165 minutes past your limit of 17:30. The 15:35 town bus was",
  )
  expect tab.count(css(".rides.outward li")) == 3
  expect tab.texts(css(".rides.homeward b"))
    == ["18:20 town bus", "19:00 ferry", "19:55 village bus"]
}

test "a story names both limits if both are in the way, and none if the timetable had no trip" {
  tab = open_tab("/?leave=0800&home=1715&day=2026-12-16")
  expect tab.texts(css(".account p")) == [
    "You can leave home from 08:00, but the latest bus that gets you there leaves at 06:10. You need to be home by 17:15, but the soonest you could be home is 17:30. That allows 5 minutes for each change and each walk.",
  ]

  tab.visit("/?leave=0800&home=1715&day=2026-12-20")
  expect tab.has_text(css(".account p"), "The timetable's first way into town arrives at 13:35")
  expect tab.texts(css("dialog")) == open_tab("/?day=2026-12-20").texts(css("dialog"))
}

test "a few minutes past her limit are forgiven, and any more count from the limit itself" {
  (forgive, date, verdict, story) = each(
    (
      5,
      "11-10",
      "Possible",
      "You could leave Lundavík at 08:55 and be home at 17:31, with 1 minute forgiven.",
    ),
    (
      5,
      "12-21",
      "Home late",
      "The soonest you got home was 17:37, 7 minutes past your limit of 17:30. The 16:15 ferry arrived 12 minutes late, and held up your last chance of being home in time: the 17:10 village bus left at 17:17.",
    ),
    (
      10,
      "12-21",
      "Possible",
      "You could leave Lundavík at 08:55 and be home at 17:37, with 7 minutes forgiven.",
    ),
  )

  tab = open_tab("{limited_page}&forgive={forgive}&day=2026-{date}")
  expect tab.texts(css(".account h3, .account p")) == [verdict, story]
}

test "a late trip out is forgiven after the walk, unless an earlier one was exactly in time" {
  tab = open_tab("{limited_page}&forgive=5&day=2026-07-15")
  expect tab.texts(css(".account h3")) == ["Impossible: the trip out broke"]
  expect tab.has_text(css(".account p"), "The 10:25 town bus was your last chance")

  tab.visit("{limited_page}&forgive=10&day=2026-07-15")
  expect tab.texts(css(".account h3")) == ["Possible"]
  expect tab.has_text(css(".account p"), "your appointment at 11:10, with 10 minutes forgiven")
  expect tab.texts(css(".rides.outward .fate span"))[2].ends_with("–11:05")

  tab.visit("/?home=1730&forgive=10&day=2026-07-15")
  expect tab.texts(css(".rides b"))[0] == "06:10 village bus"
  expect not tab.has_text(css("dialog"), "forgiven")
}

test "a trip out that's forgiven can leave her stranded" {
  tab = open_tab("/?hours=0900-1000&day=2026-12-22")
  expect tab.texts(css(".account h3")) == ["Impossible: the trip out broke"]
  tab.visit("/?hours=0900-1000&forgive=15&day=2026-12-22")
  expect tab.texts(css(".account h3, .account p")) == [
    "Stranded overnight",
    "You got to your appointment at 09:10, with 10 minutes forgiven. The 19:00 ferry was your last chance of getting home. It was cancelled for high waves.",
  ]

  expect tab.texts(css(".rides.outward .fate span"))[2].ends_with("–09:05")
}

// This is empty if no day is named, as `title` is if no story is open.
fn named_day(tab: BrowserTab) -> Text {
  (date, verdict) = tab.texts(css(".readout"))[0].cut_text(" · ")
  if verdict is none { "" } else { date }
}

fn expect_a_click_to_open_the_named_day(tab: BrowserTab) {
  named = named_day(tab)
  expect tab.count(css(".cursor")) == if named.is_empty() { 0 } else { 1 }
  tab.pointer_down()
  tab.pointer_up()
  expect title(tab) == named
  if not named.is_empty() { tab.press("escape") }
  wait(1s)
}

test "at any scaling, wherever the pointer is in the calendar, a click opens the day that it names" {
  set_time_limit(180s)
  ratio = each(1.0, 1.25, 2.0)
  tab = open_tab("/")
  tab.resize(1440, 900, pixel_ratio: ratio)
  var rng = random.new(1)
  for _ in 0..8 {
    year = rng.between(2021, 2026)
    (week, weekday) = (F64(rng.between(1, 51)), F64(rng.between(1, 6)))
    tab.point_at(
      css("[data-year='{year}'] svg"),
      week * 10.0 + rng.float() - 0.5,
      weekday * 10.0 + rng.float() - 0.5,
    )
    expect not named_day(tab).is_empty()
    expect_a_click_to_open_the_named_day(tab)

    // She may also move from a square on to the words round it.
    point_at_square(tab, year, week, weekday)
    tab.hover(css("[data-year='{year}'] {["h3", ".weekdays", "svg"][rng.below(3)]}"))
    expect_a_click_to_open_the_named_day(tab)
  }
}

test "so it does once the calendar has been scrolled under a resting mouse" {
  tab = open_tab("/")
  tab.hover(css("[data-year='2023'] svg"))
  before = named_day(tab)
  tab.scroll_by(css("[data-year='2023'] svg"), 0.0, 25.0)
  wait(1s)
  expect not named_day(tab).is_empty() and named_day(tab) != before
  expect_a_click_to_open_the_named_day(tab)
}

test "a tap opens the day that her finger landed on, right up to its edges, whichever day was outlined" {
  set_time_limit(120s)
  tab = open_blank_tab()
  tab.add_touch_screen()
  tab.visit("/")
  tab.resize(390, 844, pixel_ratio: 3.0)
  tab.press_in(css(".years"), "down")
  for (x, y) in [(490.3, 50.3), (494.5, 54.5), (498.9, 58.9)] {
    tab.finger_down(css("[data-year='2023'] svg"), x, y)
    tab.finger_move(css("[data-year='2023'] svg"), x + 6.0, y + 6.0)
    tab.finger_up()
    expect title(tab) == "Saturday 9 December 2023"
    tab.press("escape")
    wait(1s)
  }
}

test "after the keys, a click without moving goes back to the day under the mouse" {
  tab = open_tab("/")
  tab.focus(css(".years"))
  point_at_square(tab, 2023, 49.0, 5.0)
  tab.press("left")
  tab.pointer_down()
  expect named_day(tab) == "Saturday 9 December 2023"
  tab.pointer_up()
  expect title(tab) == "Saturday 9 December 2023"
}

test "a village bus that left too soon after the ferry is given its time, and the ferry's" {
  (date, story) = each(
    (
      "2026-12-16",
      "It arrived 7 minutes late, and was in at 19:52. The village bus waited, and left at 19:57",
    ),
    (
      "2026-02-02",
      "It arrived 5 minutes late, and was in at 19:50. The village bus left on time, at 19:55",
    ),
  )

  tab = open_tab("/?hours=0830-1700&transfer=6&day={date}")
  expect tab.texts(css(".account h3, .account p")) == [
    "Stranded overnight",
    "The 19:00 ferry was your last chance of getting home. {story}, but you need 6 minutes to change.",
  ]

  tab.press("escape")
  expect tab.texts(css(".outcome.stranded .count")) == ["125 days"]
}

test "with a minute less to change, she catches the bus that waited" {
  tab = open_tab("/?hours=0830-1700&day=2026-12-16")
  expect tab.texts(css(".account h3")) == ["Possible"]
  expect tab.has_text(css(".account p"), "be home at 20:17.")
}

test "a visit that's too long at both ends is given both of the timetable's reasons" {
  expect open_tab("/?hours=0600-2300&day=2026-12-16").texts(css(".account p")) == [
    "The timetable's first way into town arrives at 08:05, too late for 06:00. The timetable's last way home leaves town at 18:20, too early for 23:00. That allows 5 minutes for each change and each walk.",
  ]
}

test "stepping through the days stops at the last" {
  tab = open_tab("/?day=2026-12-31")
  tab.press("right")
  expect title(tab) == "Thursday 31 December 2026"
}
