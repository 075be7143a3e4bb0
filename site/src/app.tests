import test_tabs { BrowserTab, css, open_tab, wait }
import ./model
import ./reading { Counts, counts_of, days_that_were, limited_page, shown_counts, usual_outcomes }
import ./rules/outcome { Outcome }
import ./rules/samples { hospital }

with test_tabs

test "a click on an outcome picks out the same days in every panel" {
  (clicked, picked) = each(
    ("possible", "possible"),
    ("impossible", "not_offered no_way_out"),
    ("not_offered", "not_offered"),
    ("no_way_out", "no_way_out"),
    ("stranded", "stranded"),
  )

  tab = open_tab("/")
  tab.click(css(".culprits footer button"))
  tab.click(css(".outcome.{clicked}"))
  expect tab.count(css(".outcome[aria-pressed=true]")) == 1
  expect tab.attribute(css(".outcome.{clicked}"), "aria-pressed") == "true"

  for outcome in usual_outcomes {
    (name, is_picked) = (outcome.name, picked.contains(outcome.name))
    expect tab.count(css(".shares .{name}.faded")) == if is_picked { 0 } else { 1 }
    expect tab.count(css(".days.{name}.faded")) == if is_picked { 0 } else { 6 }
    expect (tab.count(css(".part.{name}")) > 0) == is_picked
  }

  for outcome in [Outcome.no_way_out, Outcome.stranded] {
    days = days_that_were(outcome, history.invent(1), hospital)
    lost = tab.texts(css(".lost.{outcome.name} b"))
      .sum(text => text.to_int() else panic("it's a number"))
    expect lost == if picked.contains(outcome.name) { days.size } else { 0 }
  }

  expect tab.count(css(".apart")) == if picked.contains("not_offered") { 1 } else { 0 }
}

test "the address keeps every choice, so a reload shows the same" {
  set_time_limit(120s)
  tab = open_tab("/")
  tab.click("Doctor")
  tab.type("Time to change", "8")
  tab.click(css(".outcome.stranded"))
  tab.click(css(".chart-month .bar:nth-child(2)"))
  wait(1s)
  expect tab.address() == "/?hours=0900-1000&transfer=8&show=stranded&only=month-2"
  before = tab.screen()
  tab.reload()
  expect tab.screen() == before
}

test "a link can open a day" {
  expect open_tab("/?day=2024-02-29").is_visible("Thursday 29 February 2024")
}

test "a damaged link shows the first screen" {
  tab = open_tab("/?hours=1500-1100&transfer=99&show=x&only=month-13&day=1999-01-01&seed=0")
  expect shown_counts(tab) == counts_of(history.invent(1), hospital)
  expect tab.count(css("dialog[open]")) == 0
}

test "the page fits a phone and a tablet, even with its widest figures" {
  set_time_limit(120s)
  tab = open_tab(
    each(
      "/?hours=0600-2300",
      "/?hours=0600-2300&home=2345",
      limited_page,
      "{limited_page}&forgive=15",
    )
  )
  for width in [340, 390, 740, 1030, 1280] {
    tab.resize(width, 800)
    expect not tab.overflows_horizontally(css("html, .outcome"))
  }

  tab.visit("/?day=2026-12-22")
  tab.resize(340, 800)
  expect not tab.overflows_horizontally(css("html, dialog"))
}

test "clicking about at random breaks nothing" {
  set_time_limit(180s)
  open_tab("/").run_random_steps(60)
}

test "a day's story is from the years that were invented" {
  (first, second) = (history.invent(1), history.invent(2))
  at = first.find_where(day => {
    other = second[time.days_between(history.first_date, day.date)]
    model.outcome_of(day, hospital) == :possible and model.outcome_of(other, hospital) == :stranded
  }) else panic("there is one")

  expect open_tab("/?seed=2&day={first[at].date}").texts(css(".account h3"))
    == ["Stranded overnight"]
}

const page_keys = ["left", "right", "up", "down", "pageup", "pagedown", "enter", "space", "escape"]

test "with Alt, Ctrl or Meta, no key changes anything on the timeline or in the calendar" {
  set_time_limit(120s)
  tab = open_tab("/")
  tab.press_in(css(each(".timeline", ".years")), "right")
  wait(1s)
  before = (tab.address(), tab.screen())
  for held in ["alt", "ctrl", "meta", "ctrl+shift"] {
    for key in page_keys {
      tab.press("{held}+{key}")
      expect (tab.address(), tab.screen()) == before
    }
  }
}

fn below_the_address(tab: BrowserTab) -> Text { tab.screen().lines()[1..].join("\n") }

test "bad limits mean any time, and then Home late is hidden and its filter means all days" {
  tab = open_tab("/?leave=0807&home=2500&show=home_late")
  expect shown_counts(tab)
    == Counts { possible: 1637, not_offered: 323, no_way_out: 175, stranded: 56 }
  expect tab.count(css("button.home_late, .faded")) == 0
  expect below_the_address(tab) == below_the_address(open_tab("/"))
}

test "Home late has a figure and a key, which go with its filter once any time will do" {
  tab = open_tab(limited_page)
  expect tab.texts(css(".figure .count")) == ["865 days", "1,060 days", "240 days", "26 days"]
  expect tab.texts(css(".outcome.home_late .name, .outcome.home_late strong"))
    == ["Home late", "11.0%"]
  tab.click(css(".outcome.home_late"))
  expect tab.attribute("Chart: Home late", "aria-pressed") == "true"
  expect tab.count(css(".shares .faded")) == 4 and tab.count(css(".days.faded")) == 24
  expect tab.count(css(".home_late.faded")) == 0
  wait(1s)
  expect tab.address() == "{limited_page}&show=home_late"

  tab.type("Home by", "Any time")
  expect tab.count(css("button.home_late, .faded")) == 0
  expect below_the_address(tab) == below_the_address(open_tab("/?leave=0800"))
}

test "the keys reach both limits, what she forgives, and Home late" {
  tab = open_tab(limited_page)
  tab.focus("Time to change")
  for label in ["Leave home from", "Home by", "Forgive being late"] {
    tab.press("tab")
    expect tab.is_focused(label)
  }

  tab.press_in(css(".outcome.no_way_out"), "tab")
  tab.press("enter")
  expect tab.attribute(css(".outcome.home_late"), "aria-pressed") == "true"
}

test "the filter for Home late comes back with the next limit" {
  tab = open_tab("{limited_page}&show=home_late")
  tab.type("Home by", "Any time")
  tab.type("Home by", "20:15")
  expect tab.attribute(css(".outcome.home_late"), "aria-pressed") == "true"
  expect tab.texts(css(".outcome.home_late .count")) == ["22 days"]
  expect tab.texts(css(".connection b")) == ["19:00 ferry home", "19:55 village bus home"]
  expect tab.texts(css(".lost b")) == ["14", "8"]
}

test "when the bars leave no day, the calendar, the charts and the ranking say so" {
  tab = open_tab("/?only=month-7.waves-7")
  expect tab.texts(css(".year h3 small")) == List.filled(6, Text("no days"))
  expect tab.attribute(css(".chart-wind .bar:first-child"), "aria-label") == "Wind 0–5 m/s: no days"
  expect tab.texts(css(".culprits .empty")) == ["No connection broke a trip on these days."]
}
