import test_tabs { BrowserTab, css, open_tab }
import ../model
import ../reading { counts_of, days_that_were, limited_page, percent_of, usual_outcomes }
import ../rules/samples { hospital, limited }

with test_tabs

// The corners of the squares that a year's drawing has in one colour, as in "10 0".
fn squares_drawn(tab: BrowserTab, year: Int, outcome: Outcome) -> List<Text> {
  path =
    tab.attribute(css("[data-year='{year}'] .days.{outcome.name}"), "d") else panic("it's drawn")
  path.split('M')
    .list()
    .filter(square => not square.is_empty())
    .map(square => Text(square.cut('h').0))
}

test "every day is drawn once, in its place and in its outcome's colour" {
  tab = open_tab("/")
  for year in 2021..=2026 {
    days = history.invent(1).filter(day => day.date.year == year)
    for outcome in usual_outcomes {
      var wanted = List<Text>(), week = 0
      for i, day in days {
        if i > 0 and day.date.weekday() == 1 { week += 1 }
        if model.outcome_of(day, hospital) != outcome { continue }
        wanted.push("{week * 10} {(day.date.weekday() - 1) * 10}")
      }

      expect squares_drawn(tab, year, outcome) == wanted
      if outcome == :possible {
        share = percent_of(wanted.size, days.size)
        expect tab.texts(css("[data-year='{year}'] h3")) == ["{year} {share} possible"]
      }
    }
  }
}

test "a year whose only trips were down to delays has no possible square" {
  tab = open_tab("/?hours=1930-2115&transfer=6")
  expect squares_drawn(tab, 2026, :not_offered).size == 365
  expect squares_drawn(tab, 2026, :possible).is_empty()
}

test "clicking an outcome fades the other days, and clicking it again brings them back" {
  tab = open_tab("/")
  tab.click(css(".outcome.impossible"))
  expect tab.count(css(".days.faded")) == 18
  expect tab.count(css(".days.not_offered.faded, .days.no_way_out.faded")) == 0
  tab.click(css(".outcome.impossible"))
  expect tab.count(css(".days.faded")) == 0
}

test "days that aren't counted have no colour" {
  tab = open_tab("/?only=weekday-7")
  expect squares_drawn(tab, 2021, :not_offered).size == 52
  expect squares_drawn(tab, 2021, :possible).is_empty()
}

test "a year's share, and the day under the cursor, are of the days that are counted" {
  tab = open_tab("/?only=month-2")
  days = history.invent(1).filter(day => day.date.year == 2021 and day.date.month == 2)
  possible = counts_of(days, hospital).possible
  expect tab.texts(css("[data-year='2021'] h3"))
    == ["2021 {percent_of(possible, days.size)} possible"]
  tab.focus(css(".years"))
  tab.press("down")
  expect tab.texts(css(".readout")) == ["Saturday 2 January 2021 · Not counted"]
}

test "on a short screen, the keys' day and its name are in sight" {
  tab = open_tab("/")
  tab.resize(1000, 600)
  tab.press_in(css(".years"), "down")
  expect tab.bounding_box(css(".cursor")).y >= 0.0
  expect tab.bounding_box(css(".readout")).y >= 0.0
}

test "the keys go on from the same day after its story, though the mouse rests on the calendar" {
  tab = open_tab("/")
  tab.point_at(css("[data-year='2022'] svg"), 105.0, 15.0)
  tab.focus(css(".years"))
  for key in ["right", "enter", "escape", "right"] { tab.press(key) }
  expect tab.has_text(css(".readout"), "Tuesday 22 March 2022")
}

test "wherever the keys lead, the day and its name are in sight" {
  set_time_limit(120s)
  (width, height) = each((1366, 650), (640, 400))
  tab = open_tab("/")
  tab.resize(width, height)
  tab.focus(css(".years"))
  for key in ["down", "pagedown", "pageup"].flat_map(key => List.filled(6, key)) {
    tab.press(key)
    (name, square) = (tab.bounding_box(css(".readout")), tab.bounding_box(css(".cursor")))
    expect 0.0 <= name.y and name.y + name.height <= square.y
    expect square.y + square.height <= F64(height)
  }
}

test "whatever comes between two keys, the second goes on from the first" {
  set_time_limit(120s)
  tab = open_tab("/")
  tab.focus(css(".years"))
  for i, between in ["a story", "the mouse passing", "a story under the mouse", "another control"] {
    tab.press("down")
    if between.contains("mouse") { tab.hover(css("[data-year='2023'] h3")) }
    if between == "the mouse passing" {
      tab.hover(css("[data-year='2023'] svg"))
      tab.hover(css("#charts-title"))
    }

    if between.contains("story") {
      for key in ["enter", "escape"] { tab.press(key) }
    }

    if between == "another control" {
      for key in ["tab", "shift+tab"] { tab.press(key) }
    }

    tab.press("down")
    expect tab.has_text(css(".readout"), " {3 + 2 * i} January 2021")
  }
}

test "a year that's scrolled under a resting mouse doesn't take the day from the keys" {
  tab = open_tab("/")
  tab.resize(640, 400)
  tab.focus(css(".years"))
  tab.point_at(css("[data-year='2022'] svg"), 105.0, 15.0)
  tab.press("down")
  from = tab.texts(css(".readout"))
  for key in ["pagedown", "pageup"].flat_map(key => List.filled(4, key)) { tab.press(key) }
  expect tab.texts(css(".readout")) == from and from[0].contains("2022")
}

test "Page Down and Page Up move 52 weeks" {
  tab = open_tab("/")
  tab.focus(css(".years"))
  for key in ["right", "pagedown", "pagedown", "pageup"] { tab.press(key) }
  expect tab.has_text(css(".readout"), "Friday 7 January 2022")
}

test "Alt+Left and Ctrl+Page Down leave the keys' day alone, and Left by itself moves it" {
  tab = open_tab("/")
  tab.focus(css(".years"))
  for key in ["right", "right"] { tab.press(key) }
  for key in ["alt+left", "ctrl+pagedown"] {
    tab.press(key)
    expect tab.has_text(css(".readout"), "Friday 15 January 2021")
  }

  tab.press("left")
  expect tab.has_text(css(".readout"), "Friday 8 January 2021")
}

test "within limits, every day is drawn in its outcome's colour, and late days in their own" {
  tab = open_tab(limited_page)
  days = history.invent(1).filter(day => day.date.year == 2026)
  for outcome in Outcome.all {
    corners = days_that_were(outcome, days, limited).map(day => grid.corner(day.date))
    expect squares_drawn(tab, 2026, outcome) == corners.map(((x, y)) => "{x} {y}")
  }
}

test "each row of a year has its weekday beside it" {
  tab = open_tab("/")
  expect tab.texts(css(".weekdays span")).join(" ")
    == List.filled(6, "Mon Tue Wed Thu Fri Sat Sun").join(" ")
  for (width, step) in [(1280, 1), (340, 2)] {
    tab.resize(width, 800)
    year = tab.bounding_box(css("[data-year='2024'] svg"))
    for row in 0..7 by step {
      name = tab.bounding_box(css("[data-year='2024'] .weekdays span:nth-child({row + 1})"))
      expect (name.y + name.height / 2.0).is_near(
        year.y + year.height * (F64(row) + 0.5) / 7.0,
        1.0,
      )
      expect name.x + name.width <= year.x
    }
  }
}

test "Page Down stops short of the end of the records, and Space opens the day" {
  tab = open_tab("/")
  tab.focus(css(".years"))
  for _ in 0..6 { tab.press("pagedown") }
  expect tab.has_text(css(".readout"), "Friday 25 December 2026")
  tab.press("pagedown")
  expect tab.has_text(css(".readout"), "Friday 25 December 2026")
  tab.press("space")
  expect tab.texts(css("#story-title")) == ["Friday 25 December 2026"]
}
