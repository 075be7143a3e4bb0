import random
import test_tabs { BrowserTab, css, open_tab, wait }
import ../reading { Counts, counts_of, limited_page, shown_counts, shown_hours }
import ../records/history
import ../rules/samples { changing_in, doctor, hospital, visit }

with test_tabs

test "an errand sets the hours, and every day is judged again" {
  tab = open_tab("/")
  tab.click("Doctor")
  expect shown_hours(tab) == "09:00–10:00"
  expect tab.texts(css(".errands [aria-pressed=true]")) == ["Doctor"]
  expect shown_counts(tab) == counts_of(history.invent(1), doctor)
}

test "the hours can be picked from lists, even with the start after the end" {
  tab = open_tab("/")
  tab.type("From", "17:00")
  expect shown_hours(tab) == "17:00–21:00"
  tab.type("Until", "18:00")
  expect shown_hours(tab) == "17:00–18:00"
  expect shown_counts(tab) == counts_of(history.invent(1), visit(1700, 1800))
}

test "someone who needs longer to change has fewer days" {
  tab = open_tab("/")
  tab.type("Time to change", "9")
  expect tab.is_visible("9 min")
  expect shown_counts(tab) == counts_of(history.invent(1), changing_in(hospital, 9))
  expect shown_counts(tab) != counts_of(history.invent(1), hospital)
}

test "a limit is any time at first, and can be any quarter hour from 06:00 to 23:45" {
  tab = open_tab("/")
  times = List.filled_by(72, i => "{(6 + i / 4).zero_pad(2)}:{(i % 4 * 15).zero_pad(2)}")
  choices = [Text("Any time")] + times
  for place in [1, 2] {
    expect tab.texts(css(".limits label:nth-child({place}) option")) == choices
  }

  expect tab.value("Leave home from") == "" and tab.value("Home by") == ""
}

test "leaving from 08:00 loses the days that needed an earlier bus" {
  tab = open_tab("/")
  tab.type("Leave home from", "08:00")
  expect shown_counts(tab)
    == Counts { possible: 1105, not_offered: 814, no_way_out: 246, stranded: 26 }
  wait(1s)
  expect tab.address() == "/?leave=0800"
  tab.type("Leave home from", "Any time")
  expect shown_counts(tab) == counts_of(history.invent(1), hospital)
  wait(1s)
  expect tab.address() == "/"
}

fn shown_limits(tab: BrowserTab) -> List<Text> {
  ["Leave home from", "Home by"].map(
    label => words.clock(tab.value(label).to_int() else panic("it's set"))
  )
}

test "being home by 17:30 makes some possible days late, and no more of them stranded" {
  tab = open_tab("/?leave=0800")
  expect shown_counts(tab)
    == Counts { possible: 1105, not_offered: 814, no_way_out: 246, stranded: 26 }
  tab.type("Home by", "17:30")
  expect shown_counts(tab)
    == Counts { possible: 865, not_offered: 814, no_way_out: 246, home_late: 240, stranded: 26 }
  wait(1s)
  expect tab.address() == limited_page
}

test "the suggestion counts within the limits, and neither it nor an errand moves them" {
  tab = open_tab(limited_page)
  expect tab.has_text(css(".advice"), ": 41% of days")
  tab.click("Try 11:15–15:15")
  expect shown_counts(tab).possible == 895 and shown_limits(tab) == ["08:00", "17:30"]
  tab.click("Cinema")
  expect shown_hours(tab) == "19:30–21:15" and shown_limits(tab) == ["08:00", "17:30"]
}

test "limits that cross each other and the hours stay as they were set" {
  tab = open_tab("/")
  tab.type("Leave home from", "12:00")
  tab.type("Home by", "11:00")
  expect shown_hours(tab) == "11:00–15:00" and shown_limits(tab) == ["12:00", "11:00"]
  expect shown_counts(tab)
    == Counts { possible: 0, not_offered: 2191, no_way_out: 0, home_late: 0, stranded: 0 }
}

test "she forgives nothing at first, and each choice judges the days again and is in the address" {
  tab = open_tab(limited_page)
  expect tab.texts(css(".limits label:nth-child(3) option"))
    == ["Not at all", "5 minutes", "10 minutes", "15 minutes"]
  expect tab.value("Forgive being late") == "0"
  for (choice, possible, no_way_out, home_late, address) in [
    ("5 minutes", 918, 229, 204, "&forgive=5"),
    ("10 minutes", 956, 214, 181, "&forgive=10"),
    ("15 minutes", 984, 209, 158, "&forgive=15"),
    ("Not at all", 865, 246, 240, ""),
  ] {
    tab.type("Forgive being late", choice)
    expect shown_counts(tab)
      == Counts { possible, not_offered: 814, no_way_out, home_late, stranded: 26 }
    wait(1s)
    expect tab.address() == "{limited_page}{address}"
  }
}

test "any other value in the address means not at all" {
  tab = open_tab("{limited_page}&forgive={each("7", "20", "010", "")}")
  expect shown_counts(tab)
    == Counts { possible: 865, not_offered: 814, no_way_out: 246, home_late: 240, stranded: 26 }
  expect tab.value("Forgive being late") == "0"
}

test "the suggestion counts what she forgives, and neither it nor an errand changes that" {
  tab = open_tab("{limited_page}&forgive=10")
  expect tab.has_text(css(".advice"), ": 44% of days")
  tab.click("Try 11:15–15:15")
  expect shown_counts(tab).possible == 960 and tab.value("Forgive being late") == "10"
  tab.click("Cinema")
  expect tab.value("Forgive being late") == "10"
}

test "without limits, she's still forgiven at her appointment" {
  tab = open_tab("/?forgive=15")
  tab.click("Doctor")
  expect shown_counts(tab)
    == Counts { possible: 1370, not_offered: 634, no_way_out: 151, stranded: 36 }
  expect tab.count(css("button.home_late")) == 0
}

test "on a phone, the limits and what she forgives line up inside the panel" {
  tab = open_tab("{limited_page}&forgive=10")
  tab.resize(340, 800)
  (panel, lists) = (tab.bounding_box(css(".planner")), tab.bounding_boxes(css(".limits select")))
  expect lists.size == 3
  for list in lists {
    expect list.x.is_near(lists[0].x, 1.0) and list.x + list.width <= panel.x + panel.width
  }
}

// This presses the keys on the closed list, where `tab.type` would pick from it. A space is a
// pause of two seconds.
fn type_and_leave(tab: BrowserTab, label: Str, keys: Str) {
  tab.focus(label)
  for key in keys.chars {
    if key == ' ' { wait(2s) } else { tab.press("{key}") }
  }

  tab.press("tab")
}

test "typing a time in one list doesn't throw away the other's" {
  (hours, label, keys, wanted) = each(
    ("1100-2000", "Until", "17", "11:00–17:00"),
    ("1100-2000", "Until", "17:00", "11:00–17:00"),
    ("0800-0900", "From", "16:30", "16:30–17:30"),
    ("1100-1500", "Until", "10:30", "06:30–10:30"),
  )

  tab = open_tab("/?hours={hours}")
  type_and_leave(tab, label, keys)
  expect shown_hours(tab) == wanted
  if wanted == "11:00–17:00" { expect shown_counts(tab).possible == 1480 }
}

test "she can type slowly, or think again, and a time that isn't in the list changes nothing" {
  set_time_limit(120s)
  tab = open_tab("/")
  for (keys, until) in [
    ("1 7 :3 0", "17:30"), ("10 17", "17:00"), ("17 14", "14:00"), ("10:40", "15:00"),
  ] {
    tab.click("Hospital")
    type_and_leave(tab, "Until", keys)
    expect shown_hours(tab) == "11:00–{until}"
    expect tab.value("Until").to_int().map(it => words.clock(it)) == until
  }
}

test "a pick, or leaving the list, is the end of what she was typing" {
  tab = open_tab("/")
  type_and_leave(tab, "Until", "10")
  type_and_leave(tab, "Until", "17")
  expect shown_hours(tab) == "06:00–17:00"

  tab.click("Hospital")
  tab.focus("Until")
  for key in ["1", "0", "down"] { tab.press(key) }
  expect shown_hours(tab) == "06:00–10:15"
  type_and_leave(tab, "Until", "17")
  expect shown_hours(tab) == "06:00–17:00"
}

test "a time can be typed in each list in turn" {
  tab = open_tab("/")
  tab.click("Cinema")
  type_and_leave(tab, "From", "14")
  type_and_leave(tab, "Until", "18")
  expect shown_hours(tab) == "14:00–18:00" and shown_counts(tab).possible == 1725
}

fn pick_hours(tab: BrowserTab, hours: Hours) {
  tab.type("From", words.clock(hours.from))
  tab.type("Until", words.clock(hours.until))
  expect shown_hours(tab) == words.span(hours)
}

test "from any hours, a time in any hour of the day does the same when it's typed as when picked" {
  set_time_limit(180s)
  label = each("From", "Until")
  tab = open_tab("/")
  var rng = random.new(label.size)
  for hour in 7..=22 {
    (hours, time) = (samples.any_plan(rng.below(1000)).hours, hour * 60 + rng.below(4) * 15)
    for (meant, keys) in [(time, words.clock(time)), (hour * 60, hour.zero_pad(2))] {
      pick_hours(tab, hours)
      tab.type(label, words.clock(meant))
      picked = shown_hours(tab)
      pick_hours(tab, hours)
      type_and_leave(tab, label, keys)
      expect (label, keys, shown_hours(tab)) == (label, keys, picked)
    }
  }
}

test "each list reads only its own times, at either end of the day" {
  (label, keys, wanted) = each(
    ("Until", "6", "06:00–06:15"),
    ("Until", "23", "11:00–23:00"),
    ("From", "23", "11:00–15:00"),
  )

  tab = open_tab("/?hours=1100-1500")
  type_and_leave(tab, label, keys)
  expect shown_hours(tab) == wanted
}
