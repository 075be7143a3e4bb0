import test_tabs { BrowserTab, css, open_tab }
import ../reading { counts_of, limited_page }
import ../records/history
import ../model
import ../rules/plan { Plan }
import ../rules/samples { changing_in, doctor, home_by, hospital, visit }
import ../rules/service { Day, Run }

with test_tabs

fn days_lost(tab: BrowserTab) -> List<Int> {
  tab.texts(css(".lost b")).map(text => text.to_int() else panic("it's a number"))
}

test "the ranking has every broken day once, worst first, and none that was never offered" {
  tab = open_tab("/")
  expect days_lost(tab).size == 6
  tab.click(css(".culprits footer button"))
  lost = days_lost(tab)
  expect lost == lost.sorted().reversed()
  counts = counts_of(history.invent(1), hospital)
  expect lost.sum() == counts.no_way_out + counts.stranded
  expect tab.texts(css(".apart"))
    == ["Not in this ranking: {counts.not_offered} days when the timetable never offered the trip."]
}

test "stranded days are put down to connections on the way home" {
  tab = open_tab("/")
  tab.click(css(".culprits footer button"))
  tab.click(css(".outcome.stranded"))
  expect days_lost(tab).sum() == counts_of(history.invent(1), hospital).stranded
  expect tab.texts(css(".connection b")).all(name => name.ends_with(" home"))
  expect tab.count(css(".apart")) == 0
}

// Only one sailing reaches town by 09:00, so its row can be worked out without the rules of blame.
test "the first ferry's row counts the days when it let down a doctor's appointment" {
  tab = open_tab("/")
  tab.click("Doctor")
  lost = history.invent(1).filter(day => {
    if model.outcome_of(day, doctor) != :no_way_out { return false }
    :ran(bus) = day.outward.first_bus[0].fate else return false
    :ran(ferry) = day.outward.ferry[0].fate else return true
    :ran(onward) = day.outward.last_bus[0].fate else return false
    bus.arrives + 5 <= ferry.departs and ferry.arrives + 5 > onward.departs
  })

  cancelled = lost.count(day => day.outward.ferry[0].fate is :cancelled(_))
  last = lost.last() else panic("some days were lost")
  expect tab.texts(css(".culprits tbody tr"))[0]
    == "06:45 ferry out Island pier → Mainland quay {lost.size} {cancelled} {lost.size - cancelled} {words.date(last.date)}"
}

// What each row should say, in any order, with the names of the legs written out.
fn plain_rows(days: [Day], plan: Plan) -> List<Text> {
  names = [
    "village bus out Lundavík → Island pier",
    "ferry out Island pier → Mainland quay",
    "town bus out Mainland quay → Tórshavn",
    "town bus home Tórshavn → Mainland quay",
    "ferry home Mainland quay → Island pier",
    "village bus home Island pier → Lundavík",
  ]

  var lost = Map<Text, List<(time.Date, Run)>>()
  for day in days {
    blamed = model.blamed_for(day, plan) else continue
    name = names[blamed.leg + if blamed.is_homeward { 3 } else { 0 }]
    lost.get_or_insert("{words.clock(blamed.run.planned.departs)} {name}", [])
      .push((day.date, blamed.run))
  }

  lost.map((name, runs) => {
    late = runs.count(((_, run)) => run.fate is :ran(_))
    "{name} {runs.size} {runs.size - late} {late} {words.date(runs[runs.size - 1].0)}"
  })
}

test "every row of the ranking is that of a plain count" {
  transfer = each(5, 10)
  tab = open_tab("/?transfer={transfer}")
  short_list = tab.texts(css(".culprits tbody tr"))
  tab.click(css(".culprits footer button"))
  rows = tab.texts(css(".culprits tbody tr"))
  expect rows.sorted() == plain_rows(history.invent(1), changing_in(hospital, transfer)).sorted()
  expect short_list == rows[..6]
}

test "days that nothing broke have no ranking, and the page says why" {
  tab = open_tab("/")
  tab.click(css(".outcome.possible"))
  expect tab.is_visible("These trips worked, so no connection is to blame.")
  tab.click(css(".outcome.not_offered"))
  expect tab.is_visible("These trips weren't in the timetable, so no cancellation is to blame.")
  expect days_lost(tab).is_empty()
}

test "the ranking is of the days that the charts have narrowed the page to" {
  tab = open_tab("/?only=weekday-6&show=stranded")
  saturdays = history.invent(1).filter(day => day.date.weekday() == 6)
  expect days_lost(tab).sum() == counts_of(saturdays, hospital).stranded
}

test "each connection's bar is as long as its days" {
  tab = open_tab("/")
  (lost, bars) = (days_lost(tab), tab.bounding_boxes(css(".track span")))
  for i, bar in bars {
    expect bar.width.is_near(bars[0].width * F64(lost[i]) / F64(lost[0]), 1.0)
  }
}

// The rows above are read in this order.
test "each column has its own heading" {
  expect open_tab("/").texts(css(".culprits th"))
    == ["Connection", "Days lost", "Cancelled", "Ran late", "Last time"]
}

test "late days rank what kept her from being home in time" {
  tab = open_tab("{limited_page}&show=home_late")
  expect tab.texts(css(".endings")) == ["125 home late", "80 home late", "35 home late"]
  expect tab.texts(css(".connection b"))
    == ["15:35 town bus home", "16:15 ferry home", "17:10 village bus home"]
  expect days_lost(tab) == [125, 80, 35]
  expect tab.texts(css(".culprits tbody tr > :nth-child(3)")) == ["4", "1", "8"]
}

// In winter the 19:00 ferry is mostly the last, and in summer there's one after it.
test "a connection keeps one row, which tells its late days from its stranded ones" {
  tab = open_tab("/?hours=1100-1700")
  expect tab.count(css(".endings")) == 0
  tab.type("Home by", "20:15")
  plan = home_by(visit(1100, 1700), 2015)
  outcomes = history.invent(1)
    .filter(day => model.blamed_for(day, plan)?.run.planned.departs == 19 * 60)
    .map(day => model.outcome_of(day, plan))
  (late, stranded) = (outcomes.count(it => it == :home_late), outcomes.count(it => it == :stranded))

  rows = tab.texts(css(".culprits tbody tr"))
  expect rows.count(row => row.starts_with("19:00 ferry home")) == 1
  expect rows[0].contains("Island pier {outcomes.size} {late} home late, {stranded} stranded ")

  bars = tab.bounding_boxes(css(".track span"))
  expect tab.bounding_boxes(css(".track .home_late"))[0].width == bars[0].width
  expect bars[1].width.is_near(bars[0].width * F64(stranded) / F64(late), 1.0)
}

test "with limits, the ranking has every broken, late and stranded day once" {
  tab = open_tab(limited_page)
  tab.click(css(".culprits footer button"))
  expect days_lost(tab).sum() == 246 + 240 + 26
}

test "with late days in it, the ranking's last column is still inside its panel" {
  set_time_limit(120s)
  tab = open_tab("/?hours=1100-1700&home=2015")
  for width in [340, 390, 800, 1100, 1280] {
    tab.resize(width, 800)
    panel = tab.bounding_box(css(".culprits"))
    for date in tab.bounding_boxes(css(".culprits td button")) {
      expect date.x + date.width <= panel.x + panel.width
    }
  }
}

test "the days that are still late when she forgives are ranked by her exact limit" {
  tab = open_tab("{limited_page}&forgive=10")
  tab.click(css(".outcome.home_late"))
  expect tab.texts(css(".connection b"))
    == ["15:35 town bus home", "16:15 ferry home", "17:10 village bus home"]
  expect days_lost(tab) == [129, 35, 17]
}

test "connections that tie go by the time that they leave, and the top six can be had back" {
  tab = open_tab("/")
  tab.click("Show all 14 connections")
  expect days_lost(tab) == [93, 43, 23, 17, 16, 8, 8, 7, 5, 4, 3, 2, 1, 1]
  names = tab.texts(css(".connection b"))
  expect names[5..7] == ["06:10 village bus out", "15:35 town bus home"]
  expect names[12..] == ["08:40 town bus out", "08:55 town bus out"]
  tab.click("Show the top 6")
  expect tab.texts(css(".connection b")) == names[..6]
}

test "with a time to be home by, a connection out says that the trip out broke" {
  tab = open_tab(limited_page)
  expect tab.texts(css(".connection b"))[0] == "09:30 ferry out"
  expect tab.texts(css(".endings"))[0] == "171 trip out broke"
}
