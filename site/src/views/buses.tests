import test_tabs { BrowserTab, css, open_tab }
import time
import ../address { HoursParameter, LimitParameter }
import ../model
import ../reading { Counts, limited_page, shown_counts }
import ../records/history
import ../rules/samples

with test_tabs

const no_trip = "There's no trip to take: the timetable offered none on these days."

const hospital_weekdays =
  "Monday, Tuesday, Thursday and Friday all year; Wednesday from May to September"

fn shown_rows(tab: BrowserTab) -> List<Text> { tab.texts(css(".buses tbody tr")) }

test "the first screen has a trip for weekdays, one for Saturdays and one for winter Wednesdays" {
  tab = open_tab(each("/", "/?leave=0807&home=2500&show=home_late"))
  expect tab.texts(css(".buses th"))
    == ["Weekdays", "Leave home", "Leave town", "Get home", "Time away", "Days", "Held on"]
  expect shown_rows(tab) == [
    "{hospital_weekdays} 08:55 15:35 17:30 8 h 35 min 1,377 970 (70%)",
    "Saturday 07:25 15:35 17:30 10 h 5 min 311 233 (75%)",
    "Wednesday from October to April 06:10 15:35 17:30 11 h 20 min 180 128 (71%)",
  ]

  expect not tab.is_visible(no_trip)
}

test "the panel follows the limits, but not a clicked outcome" {
  tab = open_tab(limited_page)
  rows = shown_rows(tab)
  expect rows == ["{hospital_weekdays} 08:55 15:35 17:30 8 h 35 min 1,377 865 (63%)"]
  tab.click(css(".outcome.home_late"))
  expect shown_rows(tab) == rows
}

test "the panel follows the chosen bars" {
  tab = open_tab("/")
  tab.click("Doctor")
  expect shown_rows(tab) == [
    "Monday to Friday from October to April 06:10 15:35 17:30 11 h 20 min 901 603 (67%)",
    "Monday to Friday from May to September 06:10 12:35 14:30 8 h 20 min 656 582 (89%)",
  ]

  for month in [12, 1, 2] { tab.click(css(".chart-month .bar:nth-child({month})")) }
  expect shown_rows(tab)
    == ["Monday to Friday from October to April 06:10 15:35 17:30 11 h 20 min 379 231 (61%)"]
}

test "to be home from the doctor by 15:00, only the summer trip is left" {
  tab = open_tab("/?hours=0900-1000&home=1500")
  expect shown_counts(tab)
    == Counts { possible: 600, not_offered: 1535, no_way_out: 48, home_late: 5, stranded: 3 }
  expect shown_rows(tab)
    == ["Monday to Friday from May to September 06:10 12:35 14:30 8 h 20 min 656 582 (89%)"]
}

test "with no offered day, the panel says that there's no trip" {
  (address, not_offered, home_late) =
    each(("/?leave=0800&home=1715", 2191, some(0)), ("/?only=month-7.waves-7", 0, none))
  tab = open_tab(address)
  expect shown_counts(tab)
    == Counts { possible: 0, not_offered, no_way_out: 0, home_late, stranded: 0 }
  expect tab.is_visible(no_trip) and shown_rows(tab).is_empty()
}

fn days_held(tab: BrowserTab) -> List<Text> {
  tab.texts(css(".buses tbody td:last-child")).map(held => Text(held.cut(' ').0))
}

test "a trip that got her home after her limit didn't hold, though the day was possible" {
  tab = open_tab("/?hours=1100-1530&transfer=6&home=2015")
  expect shown_counts(tab)
    == Counts { possible: 1402, not_offered: 503, no_way_out: 131, home_late: 62, stranded: 93 }
  expect days_held(tab) == ["919", "118", "106"]
}

test "a trip holds on more days when she forgives, and its row has the same days" {
  tab = open_tab("{limited_page}&forgive=10")
  expect shown_rows(tab) == ["{hospital_weekdays} 08:55 15:35 17:30 8 h 35 min 1,377 956 (69%)"]
  tab.visit("/?hours=1100-1530&transfer=6&home=2015&forgive=10")
  expect days_held(tab) == ["961", "120", "107"]
}

fn shown_weekdays(tab: BrowserTab) -> List<Text> {
  tab.texts(css(".buses tbody tr > :first-child"))
}

test "a trip that's only planned for part of the year names its months" {
  (address, weekdays, days) = each(
    ("/?leave=0800", hospital_weekdays, "1,377"),
    ("/?hours=1930-2115", "Monday to Thursday from May to September; Friday all year", "836"),
    ("/?hours=0830-1700", "Monday to Friday", "1,557"),
    ("/?hours=0900-1000&only=wind-7", "Monday to Friday from October to April", "35"),
  )

  tab = open_tab(address)
  expect shown_weekdays(tab) == [weekdays]
  expect tab.texts(css(".buses tbody td:nth-child(6)")) == [days]
}

// Whether a list such as "Monday to Wednesday and Sunday" has this one of the names, counted from
// 1. A range may go round the end of the year.
fn lists(list: Str, names: [Str], number: Int) -> Bool {
  list.replace(" and ", ", ").split_text(", ").list().any(range => {
    (from, to) = range.cut_text(" to ")
    first = names.find(from) else panic("it's a name")
    last = names.find(to else from) else panic("it's a name")
    (number - 1 - first).floor_mod(names.size) <= (last - first).floor_mod(names.size)
  })
}

// Whether she would take a row's first cell to mean this date.
fn offers(cell: Str, date: time.Date) -> Bool {
  cell.replace(" all year", "").split_text("; ").list().any(part => {
    (weekdays, months) = part.cut_text(" from ")
    lists(weekdays, words.weekday_names, date.weekday())
      and lists(months else "January to December", time.month_names, date.month)
  })
}

// These have each weekday of each month, and the timetable is the same every year.
const second_weeks = history.invent(1)[..365].filter(day => 8 <= day.date.day <= 14)

test "for drawn plans and bars, a row offers its trip on just the dates when it's the planned one" {
  set_time_limit(120s)
  seed = each(0..90)
  (plan, month) = (samples.any_limited_plan(seed), [none, some(1), some(7)][seed % 3])
  trips = second_weeks.filter_map(
    day => model.planned_for(day, plan).map(trip => (day.date, trip.times.map(it => clock(it))))
  )

  counted = trips.filter(((date, _)) => month is none or month == date.month)
  if counted.is_empty() { return }
  tab = open_tab(
    "/?hours={HoursParameter { value: plan.hours }}&transfer={plan.transfer}"
      + "&leave={LimitParameter { value: plan.limits.leave_from }}"
      + "&home={LimitParameter { value: plan.limits.home_by }}"
      + "&only={month.map(it => "month-{it}") else ""}"
  )

  cells = shown_weekdays(tab)
  expect cells.size == Set.of(counted.map(trip => trip.1)).size
  for i, cell in cells {
    times = tab.texts(css(".buses tbody tr:nth-child({i + 1}) b"))
    weekdays = counted.filter(trip => trip.1 == times).map(trip => trip.0.weekday())
    for day in second_weeks {
      expect offers(cell, day.date)
        == (weekdays.has(day.date.weekday()) and trips.has((day.date, times)))
    }
  }
}

test "the bars narrow a row's weekdays and its days, but not its months" {
  tab = open_tab("/?only=weekday-3")
  expect shown_rows(tab) == [
    "Wednesday from October to April 06:10 15:35 17:30 11 h 20 min 180 128 (71%)",
    "Wednesday from May to September 08:55 15:35 17:30 8 h 35 min 131 101 (77%)",
  ]

  tab.visit("/?only=month-1")
  expect shown_weekdays(tab)
    == ["Monday, Tuesday, Thursday and Friday", "Saturday", "Wednesday from October to April"]
}

test "the longest weekdays are all in sight, and so are the counts, at any width" {
  tab = open_tab("/")
  for width in [340, 390, 780, 1030, 1280] {
    tab.resize(width, 800)
    expect not tab.overflows_horizontally(css(".buses, .buses div, .buses td"))
  }
}
