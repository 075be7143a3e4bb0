import test_tabs { BrowserTab, css, open_tab }
import ../reading { counts_of, shown_counts, shown_hours }
import ../records/history
import ../rules/samples { visit }

with test_tabs

fn x_of(tab: BrowserTab, hour: F64) -> F64 {
  tab.bounding_box(css(".timeline")).width * (hour - 6.0) / 17.0
}

fn point_at_hour(tab: BrowserTab, hour: F64) {
  tab.point_at(css(".timeline"), x_of(tab, hour), 30.0)
}

fn begin_drag(tab: BrowserTab, from: F64, to: F64) {
  point_at_hour(tab, from)
  tab.pointer_down()
  point_at_hour(tab, to)
}

test "brushing draws, stretches and slides the hours, and the figures follow" {
  tab = open_tab("/")
  begin_drag(tab, 18.0, 16.0)
  expect shown_counts(tab) == counts_of(history.invent(1), visit(1600, 1800))
  tab.pointer_up()
  begin_drag(tab, 16.0, 15.5)
  tab.pointer_up()
  expect shown_hours(tab) == "15:30–18:00"
  begin_drag(tab, 17.0, 10.0)
  tab.pointer_up()
  point_at_hour(tab, 20.0)
  expect shown_hours(tab) == "08:30–11:00"

  (day, drawn) = (tab.bounding_box(css(".timeline")), tab.bounding_box(css(".brush")))
  expect (drawn.x - day.x).is_near(x_of(tab, 8.5), 1.0)
  expect (drawn.x + drawn.width - day.x).is_near(x_of(tab, 11.0), 1.0)
}

test "a click moves the visit there, and the arrow keys nudge it" {
  tab = open_tab("/")
  begin_drag(tab, 19.0, 19.02)
  tab.pointer_up()
  expect shown_hours(tab) == "17:00–21:00"
  tab.press("left")
  expect shown_hours(tab) == "16:45–20:45"
}

test "Alt+Left and Ctrl+Right leave the hours alone, and Left by itself moves them" {
  tab = open_tab("/")
  for key in ["alt+left", "ctrl+right"] {
    tab.press_in(css(".timeline"), key)
    expect shown_hours(tab) == "11:00–15:00"
  }

  tab.press("left")
  expect shown_hours(tab) == "10:45–14:45"
}

test "Escape undoes a drag, even if the pointer goes on" {
  tab = open_tab("/")
  begin_drag(tab, 17.0, 20.0)
  tab.press("escape")
  point_at_hour(tab, 21.0)
  tab.pointer_up()
  expect shown_hours(tab) == "11:00–15:00"
}

test "Escape with Alt, Ctrl or Meta doesn't undo a drag" {
  tab = open_tab("/")
  begin_drag(tab, 17.0, 20.0)
  for held in ["alt", "ctrl", "meta"] {
    tab.press("{held}+escape")
    expect shown_hours(tab) == "17:00–20:00"
  }
}

test "a second finger is ignored, and an interrupted touch is undone" {
  tab = open_tab("/")
  tab.finger_down(css(".timeline"), x_of(tab, 17.0), 30.0)
  tab.finger_move(css(".timeline"), x_of(tab, 20.0), 30.0)
  tab.finger_down(css(".timeline"), x_of(tab, 8.0), 30.0, finger: 2)
  tab.finger_up(finger: 2)
  expect shown_hours(tab) == "17:00–20:00"
  tab.cancel_touch()
  expect shown_hours(tab) == "11:00–15:00"
}

test "a click on the outer half of a handle leaves the visit where it is" {
  tab = open_tab("/")
  tab.point_at(css(".timeline"), x_of(tab, 11.0) - 2.0, 50.0)
  tab.pointer_down()
  tab.pointer_up()
  expect shown_hours(tab) == "11:00–15:00"
}

test "a short visit can be slid by the end of its label" {
  tab = open_tab("/?hours=1100-1115")
  start = tab.bounding_box(css(".brush .label")).x - tab.bounding_box(css(".timeline")).x + 5.0
  tab.point_at(css(".timeline"), start, -10.0)
  tab.pointer_down()
  tab.point_at(css(".timeline"), start + x_of(tab, 9.0), -10.0)
  tab.pointer_up()
  expect shown_hours(tab) == "14:00–14:15"
}

test "a click on anything that's drawn as the visit leaves it where it is" {
  set_time_limit(120s)
  (hours, width) =
    each(("0600-0615", 390), ("1100-1130", 1280), ("0900-1700", 740), ("2200-2300", 390))
  tab = open_tab("/?hours={hours}")
  tab.resize(width, 800)
  before = shown_hours(tab)

  // A handle sticks out 4 pixels from each side of the brush.
  for (part, margin) in [(".brush", 3.5), (".brush .label", -3.0)] {
    box = tab.bounding_box(css(part))
    for x in [-margin, box.width / 2.0, box.width + margin] {
      tab.point_at(css(part), x, box.height / 2.0)
      tab.pointer_down()
      tab.pointer_up()
      expect shown_hours(tab) == before
    }
  }
}

test "a visit at the end of the day doesn't make a phone's page scroll sideways" {
  tab = open_tab("/?hours=2245-2300")
  tab.resize(390, 800)
  expect not tab.overflows_horizontally(css("html"))
}

test "wherever a visit is, its label is over all of it and within the day" {
  set_time_limit(120s)
  tab = open_tab("/")
  tab.resize(each(340, 1280), 800)
  for (from, until) in [
    ("06:00", "06:15"), ("06:00", "23:00"), ("09:00", "15:00"), ("14:30", "15:00"),
    ("22:45", "23:00"),
  ] {
    tab.type("Until", until)
    tab.type("From", from)
    expect shown_hours(tab) == "{from}–{until}"
    expect is_within(tab, ".brush", ".brush .label")
      and is_within(tab, ".brush .label", ".timeline")
  }
}

// From side to side, to within a pixel.
fn is_within(tab: BrowserTab, inner: Str, outer: Str) -> Bool {
  (a, b) = (tab.bounding_box(css(inner)), tab.bounding_box(css(outer)))
  b.x - 1.0 <= a.x and a.x + a.width <= b.x + b.width + 1.0
}

test "each hour of the axis is written under its place" {
  tab = open_tab("/")
  left = tab.bounding_box(css(".timeline")).x
  names = tab.texts(css(".hours-axis span"))
  expect names == List.filled_by(18, i => (6 + i).zero_pad(2))
  for i, box in tab.bounding_boxes(css(".hours-axis span")) {
    expect (box.x + box.width / 2.0 - left).is_near(x_of(tab, F64(6 + i)), 1.0)
  }
}
