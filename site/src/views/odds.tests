import test_tabs { BrowserTab, css, open_tab }
import ../model
import ../reading { days_that_were, limited_page, percent_of, shown_counts, shown_hours }
import ../records/history
import ../rules/plan { Plan }
import ../rules/samples { at, changing_in, doctor, forgiving, hospital, limited, visit }
import ../rules/service { Day }

with test_tabs

// How far below the top of the drawing a hill is, in each quarter of an hour from 06:00.
fn depths(tab: BrowserTab, name: Str) -> List<Text> {
  path = tab.attribute(css(".timeline path.{name}"), "d") else panic("it's drawn")
  steps = path.split('V').list()
  steps[1..steps.size - 1].map(step => Text(step.cut('h').0))
}

fn depth_at(tab: BrowserTab, name: Str, hour: Int) -> Text { depths(tab, name)[(hour - 6) * 4] }

fn depth_of(part: Int, whole: Int) -> Text { (F64(whole - part) * 100.0 / F64(whole)).to_fixed(1) }

// The same plan at every time of day, for a visit of this many minutes.
fn at_every_time(plan: Plan, minutes: Int) -> List<Plan> {
  List.filled_by((at(2300) - at(600) - minutes) / 15 + 1, step => {
    from = at(600) + step * 15
    Plan { ..plan, hours: Hours { from, until: from + minutes } }
  })
}

fn days_offered(days: [Day], plan: Plan) -> Int { days.count(day => model.is_offered(day, plan)) }

test "the hill is as high as the share of days, by the timetable and as things ran" {
  tab = open_tab("/")
  days = history.invent(1)
  for hour in [7, 9, 12, 17, 20] {
    plan = visit(hour * 100, hour * 100 + 15)
    expect depth_at(tab, "actual", hour)
      == depth_of(days_that_were(:possible, days, plan).size, days.size)
    expect depth_at(tab, "promised", hour) == depth_of(days_offered(days, plan), days.size)
  }
}

test "the time that's suggested is the best there is, and taking it gives the share it promised" {
  tab = open_tab("/")
  tab.click("Doctor")
  days = history.invent(1)
  most =
    at_every_time(doctor, 60).map(plan => days_that_were(:possible, days, plan).size).max() else 0
  expect tab.has_text(css(".advice"), ": {percent_of(most, days.size)} of days")

  suggestion = tab.texts(css(".advice button"))
  tab.click(css(".advice button"))
  expect suggestion == ["Try {shown_hours(tab)}"]
  expect shown_counts(tab).possible == most
  expect tab.is_visible("No other time does better for a visit this long.")
}

test "every step of the hill follows the time to change" {
  set_time_limit(120s)
  tab = open_tab("/?transfer=10&only=month-1")
  days = history.invent(1).filter(day => day.date.month == 1)
  quarters = at_every_time(changing_in(hospital, 10), 15)
  expect depths(tab, "actual")
    == quarters.map(plan => depth_of(days_that_were(:possible, days, plan).size, days.size))
  expect depths(tab, "promised")
    == quarters.map(plan => depth_of(days_offered(days, plan), days.size))
}

test "the suggestion follows the time to change, and the chosen bars" {
  tab = open_tab("/?hours=0900-1000&transfer=10&only=month-1")
  days = history.invent(1).filter(day => day.date.month == 1)
  visits = at_every_time(changing_in(doctor, 10), 60)
  most = visits.map(plan => days_that_were(:possible, days, plan).size).max() else 0
  expect tab.has_text(css(".advice"), ": {percent_of(most, days.size)} of days")
  tab.click(css(".advice button"))
  expect shown_counts(tab).possible == most
}

test "nothing is suggested for a visit that never fits" {
  tab = open_tab("/")
  tab.type("From", "06:00")
  tab.type("Until", "23:00")
  expect tab.texts(css(".advice")) == ["A visit this long was never possible, at any time of day."]
}

test "a delay that lets her stay later than the timetable did adds nothing to the hill" {
  tab = open_tab("/?hours=1930-2115&transfer=6")

  // These steps are 20:45–21:00 and 21:00–21:15.
  expect depths(tab, "promised")[59..61] == [depth_of(836, 2191), "100.0"]
  expect depths(tab, "actual")[59..61] == [depth_of(695, 2191), "100.0"]
  expect tab.texts(css(".advice span, .advice button"))
    == ["Best for a visit this long: 77% of days", "Try 13:45–15:30"]
}

test "the suggestion counts no days that only a delay made work" {
  tab = open_tab("/?hours=0900-1000&transfer=11")
  expect shown_counts(tab).possible == 0
  tab.click("Try 14:00–15:00")
  expect shown_hours(tab) == "14:00–15:00" and shown_counts(tab).possible == 1382
}

test "nothing is suggested for a visit so long that the timetable never offered it" {
  tab = open_tab("/?hours=0845-1730&transfer=11")
  expect shown_counts(tab).possible == 0
  expect tab.texts(css(".advice")) == ["A visit this long was never possible, at any time of day."]
}

test "the hill is of the days that the charts have narrowed the page to" {
  tab = open_tab("/?only=weekday-7")
  expect depth_at(tab, "promised", 11) == "100.0"
}

test "the key names each hill" {
  tab = open_tab("/")
  expect tab.texts(css(".key .promised")) == ["by the timetable"]
  expect tab.texts(css(".key .actual")) == ["as things ran"]
}

test "the hill counts within the limits" {
  tab = open_tab(limited_page)

  // These steps are 15:15–15:30 and 15:30–15:45.
  expect depths(tab, "promised")[37..39] == [depth_of(1508, 2191), "100.0"]
  expect depths(tab, "actual")[37..39] == [depth_of(1066, 2191), "100.0"]

  // Only the 06:10 and 07:25 buses reach town by 10:00.
  expect depth_at(tab, "promised", 10) == "100.0"
}

test "limits that leave no time flatten both hills, and nothing is suggested" {
  tab = open_tab("/?leave=1200&home=1100")
  expect depths(tab, "promised") + depths(tab, "actual") == List.filled(2 * 68, Text("100.0"))
  expect tab.texts(css(".advice")) == ["A visit this long was never possible, at any time of day."]
}

test "the hill follows what she forgives as things ran, but not by the timetable" {
  set_time_limit(120s)
  tab = open_tab("{limited_page}&forgive=15&only=month-1")
  days = history.invent(1).filter(day => day.date.month == 1)
  quarters = at_every_time(forgiving(limited, 15), 15)
  expect depths(tab, "actual")
    == quarters.map(plan => depth_of(days_that_were(:possible, days, plan).size, days.size))
  expect depths(tab, "promised") == depths(open_tab("{limited_page}&only=month-1"), "promised")
}
