import random
import test_tabs { BrowserTab, css, open_blank_tab, open_tab, role, wait }
import ../model
import ../reading { counts_of, days_that_were, limited_page, percent_of, shown_day, usual_outcomes }
import ../rules/samples { hospital, limited }

with test_tabs

// The corners of the squares that a year's drawing has in one colour, as in "10 0".
fn squares_drawn(tab: BrowserTab, year: Int, outcome: Outcome) -> List<Text> {
  path =
    tab.attribute(css("[data-year='{year}'] .days.{outcome.name}"), "d") else panic("it's drawn")
  path.split('M')
    .list()
    .filter(square => not square.is_empty())
    .map(square => Text(square.cut('h').0))
}

test "every day is drawn once, in its place and in its outcome's colour" {
  tab = open_tab("/")
  for year in 2021..=2026 {
    days = history.invent(1).filter(day => day.date.year == year)
    for outcome in usual_outcomes {
      var wanted = List<Text>(), week = 0
      for i, day in days {
        if i > 0 and day.date.weekday() == 1 { week += 1 }
        if model.outcome_of(day, hospital) != outcome { continue }
        wanted.push("{week * 10} {(day.date.weekday() - 1) * 10}")
      }

      expect squares_drawn(tab, year, outcome) == wanted
      if outcome == :possible {
        share = percent_of(wanted.size, days.size)
        expect tab.texts(css("[data-year='{year}'] h3")) == ["{year} {share} possible"]
      }
    }
  }
}

test "within limits, every day is drawn in its outcome's colour, and late days in their own" {
  tab = open_tab(limited_page)
  days = history.invent(1).filter(day => day.date.year == 2026)
  for outcome in Outcome.all {
    corners = days_that_were(outcome, days, limited).map(day => grid.corner(day.date))
    expect squares_drawn(tab, 2026, outcome) == corners.map(((x, y)) => "{x} {y}")
  }
}

test "a year whose only trips were down to delays has no possible square" {
  tab = open_tab("/?hours=1930-2115&transfer=6")
  expect squares_drawn(tab, 2026, :not_offered).size == 365
  expect squares_drawn(tab, 2026, :possible).is_empty()
}

test "clicking an outcome fades the other days, and clicking it again brings them back" {
  tab = open_tab("/")
  tab.click(css(".outcome.impossible"))
  expect tab.count(css(".days.faded")) == 18
  expect tab.count(css(".days.not_offered.faded, .days.no_way_out.faded")) == 0
  tab.click(css(".outcome.impossible"))
  expect tab.count(css(".days.faded")) == 0
}

test "days that aren't counted have no colour" {
  tab = open_tab("/?only=weekday-7")
  expect squares_drawn(tab, 2021, :not_offered).size == 52
  expect squares_drawn(tab, 2021, :possible).is_empty()
}

test "a year's share, and the day under the cursor, are of the days that are counted" {
  tab = open_tab("/?only=month-2")
  days = history.invent(1).filter(day => day.date.year == 2021 and day.date.month == 2)
  possible = counts_of(days, hospital).possible
  expect tab.texts(css("[data-year='2021'] h3"))
    == ["2021 {percent_of(possible, days.size)} possible"]
  tab.focus(css(".years"))
  tab.press("down")
  expect tab.texts(css(".readout")) == ["Saturday 2 January 2021 · Not counted"]
}

test "each row of a year has its weekday beside it" {
  tab = open_tab("/")
  expect tab.texts(css(".weekdays span")).join(" ")
    == List.filled(6, "Mon Tue Wed Thu Fri Sat Sun").join(" ")
  for (width, step) in [(1280, 1), (340, 2)] {
    tab.resize(width, 800)
    year = tab.bounding_box(css("[data-year='2024'] svg"))
    for row in 0..7 by step {
      name = tab.bounding_box(css("[data-year='2024'] .weekdays span:nth-child({row + 1})"))
      expect (name.y + name.height / 2.0).is_near(
        year.y + year.height * (F64(row) + 0.5) / 7.0,
        1.0,
      )
      expect name.x + name.width <= year.x
    }
  }
}

// The place is counted in weeks across and days down.
fn point_at_square(tab: BrowserTab, year: Int, week: F64, weekday: F64) {
  tab.point_at(css("[data-year='{year}'] svg"), week * 10.0 + 4.5, weekday * 10.0 + 4.5)
}

fn click_square(tab: BrowserTab, year: Int, week: F64, weekday: F64) {
  point_at_square(tab, year, week, weekday)
  tab.pointer_down()
  tab.pointer_up()
}

test "pointing at a square names its day, and a click tells its story" {
  tab = open_tab("/")
  point_at_square(tab, 2021, 1.0, 6.0)
  expect tab.texts(css(".readout")) == ["Sunday 10 January 2021 · Impossible: never offered"]
  click_square(tab, 2021, 1.0, 6.0)
  expect shown_day(tab) == "Sunday 10 January 2021"
  expect tab.is_visible(
    "The timetable's first way into town arrives at 13:35, too late for 11:00. That allows 5 minutes for each change and each walk."
  )
  expect tab.count(css(".rides")) == 0
  tab.press("escape")
  expect not tab.is_visible(role(:dialog))
}

test "the corner before New Year's Day is no day at all" {
  tab = open_tab("/")
  click_square(tab, 2021, 0.0, 0.0)
  expect not tab.is_visible(role(:dialog))
  click_square(tab, 2021, 0.0, 4.0)
  expect shown_day(tab) == "Friday 1 January 2021"
}

test "on a scaled screen, a click just inside a square's top or left edge opens that day" {
  (ratio, (x, y)) = (each(1.25, 2.0), each((494.0, 50.1), (490.1, 54.0)))
  tab = open_tab("/")
  tab.resize(1440, 900, pixel_ratio: ratio)
  tab.point_at(css("[data-year='2023'] svg"), x, y)
  expect tab.texts(css(".readout")) == ["Saturday 9 December 2023 · Stranded overnight"]
  tab.pointer_down()
  tab.pointer_up()
  expect shown_day(tab) == "Saturday 9 December 2023"
}

// This is empty if no day is named, as `shown_day` is if no story is open.
fn named_day(tab: BrowserTab) -> Text {
  (date, verdict) = tab.texts(css(".readout"))[0].cut_text(" · ")
  if verdict is none { "" } else { date }
}

fn expect_a_click_to_open_the_named_day(tab: BrowserTab) {
  named = named_day(tab)
  expect tab.count(css(".cursor")) == if named.is_empty() { 0 } else { 1 }
  tab.pointer_down()
  tab.pointer_up()
  expect shown_day(tab) == named
  if not named.is_empty() { tab.press("escape") }
  wait(1s)
}

test "at any scaling, wherever the pointer is in the calendar, a click opens the day that it names" {
  set_time_limit(180s)
  ratio = each(1.0, 1.25, 2.0)
  tab = open_tab("/")
  tab.resize(1440, 900, pixel_ratio: ratio)
  var rng = random.new(1)
  for _ in 0..8 {
    year = rng.between(2021, 2026)
    (week, weekday) = (F64(rng.between(1, 51)), F64(rng.between(1, 6)))
    tab.point_at(
      css("[data-year='{year}'] svg"),
      week * 10.0 + rng.float() - 0.5,
      weekday * 10.0 + rng.float() - 0.5,
    )
    expect not named_day(tab).is_empty()
    expect_a_click_to_open_the_named_day(tab)

    // She may also move from a square on to the words round it.
    point_at_square(tab, year, week, weekday)
    tab.hover(css("[data-year='{year}'] {["h3", ".weekdays", "svg"][rng.below(3)]}"))
    expect_a_click_to_open_the_named_day(tab)
  }
}

test "once the calendar is scrolled under a resting mouse, a click opens the day that it now names" {
  tab = open_tab("/")
  tab.hover(css("[data-year='2023'] svg"))
  before = named_day(tab)
  tab.scroll_by(css("[data-year='2023'] svg"), 0.0, 25.0)
  wait(1s)
  expect not named_day(tab).is_empty() and named_day(tab) != before
  expect_a_click_to_open_the_named_day(tab)
}

test "a tap opens the day that her finger landed on, right up to its edges, whichever day was outlined" {
  set_time_limit(120s)
  tab = open_blank_tab()
  tab.add_touch_screen()
  tab.visit("/")
  tab.resize(390, 844, pixel_ratio: 3.0)
  tab.press_in(css(".years"), "down")
  for (x, y) in [(490.3, 50.3), (494.5, 54.5), (498.9, 58.9)] {
    tab.finger_down(css("[data-year='2023'] svg"), x, y)
    tab.finger_move(css("[data-year='2023'] svg"), x + 6.0, y + 6.0)
    tab.finger_up()
    expect shown_day(tab) == "Saturday 9 December 2023"
    tab.press("escape")
    wait(1s)
  }
}

test "after the keys, a click without moving goes back to the day under the mouse" {
  tab = open_tab("/")
  tab.focus(css(".years"))
  point_at_square(tab, 2023, 49.0, 5.0)
  tab.press("left")
  tab.pointer_down()
  expect named_day(tab) == "Saturday 9 December 2023"
  tab.pointer_up()
  expect shown_day(tab) == "Saturday 9 December 2023"
}

test "the calendar can be walked with the keys" {
  tab = open_tab("/")
  tab.focus(css(".years"))
  for key in ["left", "up", "right", "down", "enter"] { tab.press(key) }
  expect shown_day(tab) == "Saturday 9 January 2021"
}

test "Page Down and Page Up move 52 weeks" {
  tab = open_tab("/")
  tab.focus(css(".years"))
  for key in ["right", "pagedown", "pagedown", "pageup"] { tab.press(key) }
  expect tab.has_text(css(".readout"), "Friday 7 January 2022")
}

test "Page Down stops short of the end of the records, and Space opens the day" {
  tab = open_tab("/")
  tab.focus(css(".years"))
  for _ in 0..6 { tab.press("pagedown") }
  expect tab.has_text(css(".readout"), "Friday 25 December 2026")
  tab.press("pagedown")
  expect tab.has_text(css(".readout"), "Friday 25 December 2026")
  tab.press("space")
  expect shown_day(tab) == "Friday 25 December 2026"
}

test "on a short screen, the keys' day and its name are in sight" {
  tab = open_tab("/")
  tab.resize(1000, 600)
  tab.press_in(css(".years"), "down")
  expect tab.bounding_box(css(".cursor")).y >= 0.0
  expect tab.bounding_box(css(".readout")).y >= 0.0
}

test "the keys go on from the same day after its story, though the mouse rests on the calendar" {
  tab = open_tab("/")
  tab.point_at(css("[data-year='2022'] svg"), 105.0, 15.0)
  tab.focus(css(".years"))
  for key in ["right", "enter", "escape", "right"] { tab.press(key) }
  expect tab.has_text(css(".readout"), "Tuesday 22 March 2022")
}

test "wherever the keys lead, the day and its name are in sight" {
  set_time_limit(120s)
  (width, height) = each((1366, 650), (640, 400))
  tab = open_tab("/")
  tab.resize(width, height)
  tab.focus(css(".years"))
  for key in ["down", "pagedown", "pageup"].flat_map(key => List.filled(6, key)) {
    tab.press(key)
    (name, square) = (tab.bounding_box(css(".readout")), tab.bounding_box(css(".cursor")))
    expect 0.0 <= name.y and name.y + name.height <= square.y
    expect square.y + square.height <= F64(height)
  }
}

test "whatever comes between two keys, the second goes on from the first" {
  set_time_limit(120s)
  tab = open_tab("/")
  tab.focus(css(".years"))
  for i, between in ["a story", "the mouse passing", "a story under the mouse", "another control"] {
    tab.press("down")
    if between.contains("mouse") { tab.hover(css("[data-year='2023'] h3")) }
    if between == "the mouse passing" {
      tab.hover(css("[data-year='2023'] svg"))
      tab.hover(css("#charts-title"))
    }

    if between.contains("story") {
      for key in ["enter", "escape"] { tab.press(key) }
    }

    if between == "another control" {
      for key in ["tab", "shift+tab"] { tab.press(key) }
    }

    tab.press("down")
    expect tab.has_text(css(".readout"), " {3 + 2 * i} January 2021")
  }
}

test "a year that's scrolled under a resting mouse doesn't take the day from the keys" {
  tab = open_tab("/")
  tab.resize(640, 400)
  tab.focus(css(".years"))
  tab.point_at(css("[data-year='2022'] svg"), 105.0, 15.0)
  tab.press("down")
  from = tab.texts(css(".readout"))
  for key in ["pagedown", "pageup"].flat_map(key => List.filled(4, key)) { tab.press(key) }
  expect tab.texts(css(".readout")) == from and from[0].contains("2022")
}

test "Alt+Left and Ctrl+Page Down leave the keys' day alone, and Left by itself moves it" {
  tab = open_tab("/")
  tab.focus(css(".years"))
  for key in ["right", "right"] { tab.press(key) }
  for key in ["alt+left", "ctrl+pagedown"] {
    tab.press(key)
    expect tab.has_text(css(".readout"), "Friday 15 January 2021")
  }

  tab.press("left")
  expect tab.has_text(css(".readout"), "Friday 8 January 2021")
}
