import test_tabs { css, open_tab }
import ../model
import ../reading { limited_page, shown_day }
import ../records/history
import ../rules/samples { changing_in, doctor, hospital }
import ../rules/service { Reason }

with test_tabs

test "stepping through the days stops at the first, and shows each one's outcome" {
  set_time_limit(120s)
  tab = open_tab("/?day=2021-01-01")
  tab.click("Day before")
  expect shown_day(tab) == "Friday 1 January 2021"
  expect tab.is_visible("The timetable had no sailings at all on this day.")
  for day in history.invent(1)[1..20] {
    tab.press("right")
    expect shown_day(tab).ends_with(" {day.date.day} January 2021")
    expect tab.count(css("dialog.{model.outcome_of(day, hospital).name}")) == 1
  }
}

test "stepping through the days stops at the last" {
  tab = open_tab("/?day=2026-12-31")
  tab.press("right")
  expect shown_day(tab) == "Thursday 31 December 2026"
}

test "the buttons step to the day after, and back" {
  tab = open_tab("/?day=2024-02-28")
  tab.click("Day after")
  expect shown_day(tab) == "Thursday 29 February 2024"
  tab.click("Day before")
  expect shown_day(tab) == "Wednesday 28 February 2024"
}

test "Alt+Left leaves a story on its day, and Left by itself steps back" {
  tab = open_tab("/?day=2024-02-28")
  tab.press("alt+left")
  expect shown_day(tab) == "Wednesday 28 February 2024"
  tab.press("left")
  expect shown_day(tab) == "Tuesday 27 February 2024"
}

test "a ranked connection opens the last day that it broke, with the times that were recorded" {
  tab = open_tab("/")
  tab.click(css(".outcome.stranded"))
  name = tab.texts(css(".connection b"))[0]
  date = tab.texts(css(".culprits td button"))[0]
  tab.click(css(".culprits td button", text: date))
  expect shown_day(tab).ends_with(date)
  expect tab.texts(css(".account h3")) == ["Stranded overnight"]
  expect "{tab.texts(css(".rides.homeward li > div:not(.fate) b")).last() else ""} home" == name

  day = history.invent(1).first_where(day => words.date(day.date) == date) else panic("it's a day")
  sailed = day.outward.ferry.filter_map(run => run.times(:actual))
  shown = tab.texts(css(".rides.outward .fate span"))
  expect shown.size == 3
  ferry = sailed.first_where(times => shown[1] == "{clock(times.departs)}–{clock(times.arrives)}")
    else panic("the times shown are those of a sailing")

  // The 09:30 was due in at 10:15.
  expect tab.texts(css(".rides.outward .fate small"))[1] == "{ferry.arrives - 615} min late"
}

// On this day the 07:25 bus was late, and so was the 08:00 ferry, which she caught.
test "a story blames the ferry that she caught late, and not the bus that she came by" {
  tab = open_tab("/?day=2021-03-20")
  expect tab.texts(css(".rides li > div:not(.fate) b")) == ["07:25 village bus", "08:00 ferry"]
  expect tab.has_text(css(".account p"), "The 08:00 ferry was your last chance of reaching town")
}

test "a story is told for the hours and the time to change that she chose" {
  day = history.invent(1).first_where(day => {
    model.outcome_of(day, changing_in(doctor, 10)) == :no_way_out
      and model.outcome_of(day, doctor) == :possible
      and model.outcome_of(day, changing_in(hospital, 10)) == :possible
  }) else panic("there is one")

  tab = open_tab("/?hours=0900-1000&transfer=10&day={day.date}")
  expect tab.is_visible("09:00–10:00 in town, with 10 min for each change and each walk")
  expect tab.texts(css(".account h3")) == ["Impossible: the trip out broke"]
  expect tab.has_text(css(".account p"), "your last chance of reaching town in time")
  expect tab.count(css(".rides.outward")) == 1 and tab.count(css(".rides.homeward")) == 0
}

test "a day's drawing shows its cancellations, the hours in town and the sea" {
  tab = open_tab("/")
  day = history.invent(1).last_where(day => model.outcome_of(day, hospital) == :no_way_out)
    else panic("there is one")
  tab.click(css(".outcome.no_way_out"))
  tab.click(css(".culprits td button", text: words.date(day.date)))

  runs = [day.outward, day.homeward].flat_map(way => way.first_bus + way.ferry + way.last_bus)
  expect tab.count(css(".diagram .run")) == runs.size
  expect tab.count(css(".diagram .cancelled")) == runs.count(run => run.fate is :cancelled(_))
  expect tab.attribute(css(".diagram .visit"), "x") == "660"
  expect tab.attribute(css(".diagram .visit"), "width") == "240"
  noon = day.readings[2]
  expect tab.texts(css(".reading"))[2] == "12:00 {(F64(noon.waves) / 10.0).to_fixed(1)} {noon.wind}"
}

test "a possible day is called possible, and has both trips" {
  day = history.invent(1).first_where(day => model.outcome_of(day, hospital) == :possible)
    else panic("there is one")
  tab = open_tab("/?day={day.date}")
  expect tab.texts(css(".account h3")) == ["Possible"]
  expect tab.count(css(".rides.outward li")) == 3 and tab.count(css(".rides.homeward li")) == 3
}

test "a day that only a delay made work has the timetable's reason, and no rides" {
  (address, reason) = each(
    (
      "/?hours=1930-2115&transfer=6&day=2026-12-11",
      "The timetable's last way home leaves town at 21:20, too early for 21:15. That allows 6 minutes for each change and each walk.",
    ),
    (
      "/?transfer=11&day=2026-09-26",
      "The timetable's first way into town arrives at 13:35, too late for 11:00. That allows 11 minutes for each change and each walk.",
    ),
  )

  tab = open_tab(address)
  expect tab.texts(css(".account h3, .account p")) == ["Impossible: never offered", reason]
  expect tab.count(css(".rides")) == 0
  expect tab.attribute(css(".diagram .journey"), "points") == ""
}

test "a visit that's too long at both ends is given both of the timetable's reasons" {
  expect open_tab("/?hours=0600-2300&day=2026-12-16").texts(css(".account p")) == [
    "The timetable's first way into town arrives at 08:05, too late for 06:00. The timetable's last way home leaves town at 18:20, too early for 23:00. That allows 5 minutes for each change and each walk.",
  ]
}

test "on a day that was offered, she takes a bus that she only catches because it's late" {
  tab = open_tab("/?transfer=11&day=2023-06-06")
  expect tab.texts(css(".account h3")) == ["Possible"]
  expect tab.texts(css(".rides.outward li > div:not(.fate) b"))[2] == "07:40 town bus"
  expect tab.texts(css(".rides.outward .fate span"))[2].starts_with("07:42–")
}

test "a cancellation is given the reason that was recorded" {
  (reason, cause) = each(
    (Reason.waves, "high waves"),
    (Reason.wind, "strong wind"),
    (Reason.fault, "a breakdown"),
    (Reason.ice, "ice on the road"),
    (Reason.no_driver, "want of a driver"),
  )

  day = history.invent(1)
      .first_where(day => model.blamed_for(day, doctor)?.run.fate == :cancelled(reason))
    else panic("there is one")
  tab = open_tab("/?hours=0900-1000&day={day.date}")
  expect tab.has_text(css(".account p"), "It was cancelled for {cause}.")
  expect tab.texts(css(".rides .fate")).last() == "Cancelled {cause}"
}

// On this day she took the 18:20 bus and the 19:00 ferry, which landed at 19:57.
test "a story's rides and her line on the drawing are those of her journey" {
  tab = open_tab("/?day=2023-02-21")
  expect tab.texts(css(".rides.outward h3")) == ["There"]
  expect tab.texts(css(".rides.homeward h3")) == ["And back"]
  expect tab.texts(css(".rides li > div:not(.fate) small")) == [
    "Lundavík → Island pier", "Island pier → Mainland quay", "Mainland quay → Tórshavn",
    "Tórshavn → Mainland quay", "Mainland quay → Island pier", "Island pier → Lundavík",
  ]

  line = tab.attribute(css(".diagram .journey"), "points") else panic("it's drawn")
  drawn =
    line.words().list().map(corner => clock(corner.cut(',').0.to_int() else panic("it's a number")))
  listed = tab.texts(css(".rides .fate span"))
    .flat_map(times => times.split_text("–").list().map(it => Text(it)))
  expect drawn == listed + ["19:57"]
}

test "the drawing's stops and times are written beside their places" {
  tab = open_tab("/?hours=0900-1800&day=2021-03-20")
  (visit, times) = (tab.bounding_box(css(".diagram .visit")), tab.bounding_boxes(css(".reading")))
  expect (times[1].x + times[1].width / 2.0).is_near(visit.x, 1.0)
  expect (times[4].x + times[4].width / 2.0).is_near(visit.x + visit.width, 1.0)

  town = tab.bounding_box(css(".plot .place", text: "Tórshavn"))
  expect (town.y + town.height / 2.0).is_near(visit.y + visit.height / 2.0, 1.0)
  sea = tab.bounding_box(css(".diagram .sea"))
  pier = tab.bounding_box(css(".plot .place", text: "Island pier"))
  expect (pier.y + pier.height / 2.0).is_near(sea.y + sea.height, 1.0)
}

test "a day that the 06:10 bus rescued is broken for someone who leaves from 08:00" {
  tab = open_tab("/?day=2026-12-24")
  expect tab.texts(css(".account h3")) == ["Possible"]
  expect tab.texts(css(".rides b"))[0] == "06:10 village bus"
  tab.visit("/?leave=0800&day=2026-12-24")
  expect tab.texts(css(".account h3, .account p")) == [
    "Impossible: the trip out broke",
    "The 09:30 ferry was your last chance of reaching town in time. It arrived 9 minutes late, too late to change to the bus.",
  ]
}

test "with a time to be home by, a story says how late she was and what's to blame" {
  (date, verdict, story) = each(
    ("12-29", "Possible", "You could leave Lundavík at 08:55 and be home at 17:30."),
    (
      "11-10",
      "Home late",
      "The soonest you got home was 17:31, 1 minute past your limit of 17:30. The 17:10 village bus was your last chance of being home in time. It left on time, but arrived 1 minute late.",
    ),
    (
      "12-21",
      "Home late",
      "The soonest you got home was 17:37, 7 minutes past your limit of 17:30. The 16:15 ferry arrived 12 minutes late, and held up your last chance of being home in time: the 17:10 village bus left at 17:17.",
    ),
    (
      "12-22",
      "Stranded overnight",
      "The 19:00 ferry was your last chance of getting home. It was cancelled for high waves.",
    ),
  )

  tab = open_tab("{limited_page}&day=2026-{date}")
  expect tab.texts(css(".account h3, .account p")) == [verdict, story]
}

test "a late day shows both whole trips, though the one home isn't the one that's blamed" {
  tab = open_tab("{limited_page}&day=2026-12-18")
  expect tab.has_text(
    css("dialog.home_late .account p"),
    "was 20:15, 165 minutes past your limit of 17:30. The 15:35 town bus was",
  )
  expect tab.count(css(".rides.outward li")) == 3
  expect tab.texts(css(".rides.homeward b"))
    == ["18:20 town bus", "19:00 ferry", "19:55 village bus"]
}

test "a story names both limits if both are in the way, and none if the timetable had no trip" {
  tab = open_tab("/?leave=0800&home=1715&day=2026-12-16")
  expect tab.texts(css(".account p")) == [
    "You can leave home from 08:00, but the latest bus that gets you there leaves at 06:10. You need to be home by 17:15, but the soonest you could be home is 17:30. That allows 5 minutes for each change and each walk.",
  ]

  tab.visit("/?leave=0800&home=1715&day=2026-12-20")
  expect tab.has_text(css(".account p"), "The timetable's first way into town arrives at 13:35")
  expect tab.texts(css("dialog")) == open_tab("/?day=2026-12-20").texts(css("dialog"))
}

test "a few minutes past her limit are forgiven, and any more count from the limit itself" {
  (forgive, date, verdict, story) = each(
    (
      5,
      "11-10",
      "Possible",
      "You could leave Lundavík at 08:55 and be home at 17:31, with 1 minute forgiven.",
    ),
    (
      5,
      "12-21",
      "Home late",
      "The soonest you got home was 17:37, 7 minutes past your limit of 17:30. The 16:15 ferry arrived 12 minutes late, and held up your last chance of being home in time: the 17:10 village bus left at 17:17.",
    ),
    (
      10,
      "12-21",
      "Possible",
      "You could leave Lundavík at 08:55 and be home at 17:37, with 7 minutes forgiven.",
    ),
  )

  tab = open_tab("{limited_page}&forgive={forgive}&day=2026-{date}")
  expect tab.texts(css(".account h3, .account p")) == [verdict, story]
}

test "a late trip out is forgiven after the walk, unless an earlier one was exactly in time" {
  tab = open_tab("{limited_page}&forgive=5&day=2026-07-15")
  expect tab.texts(css(".account h3")) == ["Impossible: the trip out broke"]
  expect tab.has_text(css(".account p"), "The 10:25 town bus was your last chance")

  tab.visit("{limited_page}&forgive=10&day=2026-07-15")
  expect tab.texts(css(".account h3")) == ["Possible"]
  expect tab.has_text(css(".account p"), "your appointment at 11:10, with 10 minutes forgiven")
  expect tab.texts(css(".rides.outward .fate span"))[2].ends_with("–11:05")

  tab.visit("/?home=1730&forgive=10&day=2026-07-15")
  expect tab.texts(css(".rides b"))[0] == "06:10 village bus"
  expect not tab.has_text(css("dialog"), "forgiven")
}

test "a trip out that's forgiven can leave her stranded" {
  tab = open_tab("/?hours=0900-1000&day=2026-12-22")
  expect tab.texts(css(".account h3")) == ["Impossible: the trip out broke"]
  tab.visit("/?hours=0900-1000&forgive=15&day=2026-12-22")
  expect tab.texts(css(".account h3, .account p")) == [
    "Stranded overnight",
    "You got to your appointment at 09:10, with 10 minutes forgiven. The 19:00 ferry was your last chance of getting home. It was cancelled for high waves.",
  ]

  expect tab.texts(css(".rides.outward .fate span"))[2].ends_with("–09:05")
}

test "a village bus that left too soon after the ferry is given its time, and the ferry's" {
  (date, story) = each(
    (
      "2026-12-16",
      "It arrived 7 minutes late, and was in at 19:52. The village bus waited, and left at 19:57",
    ),
    (
      "2026-02-02",
      "It arrived 5 minutes late, and was in at 19:50. The village bus left on time, at 19:55",
    ),
  )

  tab = open_tab("/?hours=0830-1700&transfer=6&day={date}")
  expect tab.texts(css(".account h3, .account p")) == [
    "Stranded overnight",
    "The 19:00 ferry was your last chance of getting home. {story}, but you need 6 minutes to change.",
  ]

  tab.press("escape")
  expect tab.texts(css(".outcome.stranded .count")) == ["125 days"]
}

test "with a minute less to change, she catches the bus that waited" {
  tab = open_tab("/?hours=0830-1700&day=2026-12-16")
  expect tab.texts(css(".account h3")) == ["Possible"]
  expect tab.has_text(css(".account p"), "be home at 20:17.")
}
