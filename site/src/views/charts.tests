import test_tabs { BrowserTab, css, open_tab, wait }
import ../reading {
  counts_of, days_that_were, limited_page, percent_of, shown_counts, usual_outcomes,
}
import ../records/history
import ../rules/samples { hospital, limited }
import ../rules/service { Day }

with test_tabs

fn januaries() -> List<Day> { history.invent(1).filter(day => day.date.month == 1) }

// How many readings fall between each edge and the next.
fn count_between(readings: [Int], edges: [Int]) -> List<Text> {
  List.filled_by(edges.size - 1, i => "{readings.count(it => edges[i] <= it < edges[i + 1])}")
}

fn values(tab: BrowserTab, chart: Str) -> List<Text> { tab.texts(css(".chart-{chart} .value")) }

fn click_bar(tab: BrowserTab, chart: Str, position: Int) {
  tab.click(css(".chart-{chart} .bar:nth-child({position})"))
}

fn expect_charts_of(tab: BrowserTab, days: [Day]) {
  winds = days.map(day => day.readings.map(sea => Int(sea.wind)).max() else 0)
  waves = days.map(day => day.readings.map(sea => Int(sea.waves)).max() else 0)
  expect values(tab, "wind") == count_between(winds, [0, 6, 9, 12, 15, 18, 21, 999])
  expect values(tab, "waves") == count_between(waves, [0, 10, 20, 30, 40, 50, 60, 999])
  months = days.map(day => Int(day.date.month))
  expect values(tab, "month") == count_between(months, List.filled_by(13, i => i + 1))
  weekdays = days.map(day => day.date.weekday())
  expect values(tab, "weekday") == count_between(weekdays, List.filled_by(8, i => i + 1))
}

test "the charts file a day that only a delay made work under never offered" {
  tab = open_tab("/?hours=1930-2115&transfer=6&show=not_offered")
  tab.click("Days")
  expect_charts_of(tab, history.invent(1))
  tab.click(css(".outcome.possible"))
  expect_charts_of(tab, [])
}

test "clicking an outcome filters every chart to its days" {
  (tab, days) = (open_tab("/"), history.invent(1))
  tab.click("Days")
  expect_charts_of(tab, days)
  tab.click(css(".outcome.stranded"))
  expect_charts_of(tab, days_that_were(:stranded, days, hospital))
  tab.click(css(".outcome.impossible"))
  broken = days_that_were(:no_way_out, days, hospital)
  expect_charts_of(tab, days_that_were(:not_offered, days, hospital) + broken)
  tab.click("Chart: Trip out broke")
  expect_charts_of(tab, broken)
  tab.click(css(".outcome.no_way_out"))
  expect_charts_of(tab, days)
}

test "a bar shows the share of its days that were possible" {
  tab = open_tab("/")
  possible = counts_of(januaries(), hospital).possible
  share = percent_of(possible, januaries().size)
  expect values(tab, "month")[0] == share
  expect tab.is_visible("January: possible on {possible} of 186 days ({share})")
}

test "once an outcome is clicked, a bar shows that outcome's share" {
  tab = open_tab("/?show=stranded")
  stranded = counts_of(januaries(), hospital).stranded
  share = percent_of(stranded, januaries().size)
  expect values(tab, "month")[0] == share
  expect tab.is_visible("January: stranded overnight on {stranded} of 186 days ({share})")
}

// The edges are those that `expect_charts_of` counts between.
test "each bar is labelled with the days that it holds" {
  tab = open_tab("/")
  expect tab.texts(css(".chart-wind .band")).join(" ") == "0–5 6–8 9–11 12–14 15–17 18–20 21+"
  expect tab.texts(css(".chart-waves .band")).join(" ") == "0–1 1–2 2–3 3–4 4–5 5–6 6+"
  expect tab.texts(css(".chart-month .band")).join(" ")
    == "Jan Feb Mar Apr May Jun Jul Aug Sep Oct Nov Dec"
  expect tab.texts(css(".chart-weekday .band")).join(" ") == "Mon Tue Wed Thu Fri Sat Sun"
}

test "only the chosen bars are pressed, and a second click lets one go" {
  tab = open_tab("/")
  click_bar(tab, "wind", 2)
  click_bar(tab, "wind", 4)
  click_bar(tab, "waves", 2)
  click_bar(tab, "wind", 2)
  expect tab.texts(css(".bar[aria-pressed=true] .band")) == ["12–14", "1–2"]
  expect tab.has_text(css(".scope p"), ": Wind 12–14 m/s; Waves 1–2 m")
}

// Expects each month's bar to have this height, compared with the tallest.
fn expect_heights(tab: BrowserTab, sizes: [F64]) {
  full = tab.bounding_boxes(css(".chart-month .column"))[0].height - 1.0
  for i, part in tab.bounding_boxes(css(".chart-month .part")) {
    expect part.height.is_near(full * sizes[i] / (sizes.max() else 0.0), 0.5)
  }
}

test "a bar is as tall as its days, on either scale" {
  tab = open_tab("/")
  tab.click(css(".outcome.possible"))
  all = history.invent(1)
  possible = days_that_were(:possible, all, hospital)
  counts = List.filled_by(12, i => F64(possible.count(day => day.date.month == i + 1)))
  expect_heights(
    tab,
    List.filled_by(12, i => counts[i] / F64(all.count(day => day.date.month == i + 1))),
  )
  tab.click("Days")
  expect_heights(tab, counts)
}

test "clicking bars counts only their days, until all days are asked for" {
  tab = open_tab("/")
  click_bar(tab, "month", 12)
  click_bar(tab, "month", 1)
  click_bar(tab, "weekday", 3)
  days = history.invent(1).filter(day => day.date.month is 1 | 12 and day.date.weekday() == 3)
  expect shown_counts(tab) == counts_of(days, hospital)
  expect tab.texts(css(".scope p"))
    == ["11:00–15:00 in town, on {days.size} days: January or December; Wednesday"]

  tab.click("Count all days")
  tab.click("Days")
  expect_charts_of(tab, history.invent(1))
}

test "bars that have no day in common give no percentages" {
  tab = open_tab("/")
  click_bar(tab, "month", 7)
  click_bar(tab, "waves", 7)
  expect shown_counts(tab) == counts_of([], hospital)
  expect tab.texts(css(".company strong, .figure strong")) == ["–", "–", "–", "–"]
  expect tab.texts(css(".advice")) == ["No day matches the bars that you've chosen."]
}

test "a chart is narrowed by the other charts, and keeps its own bars" {
  tab = open_tab("/?only=month-2")
  tab.click("Days")
  expect values(tab, "month")[..3] == ["186", "169", "186"]

  // The leap day of 2024 was a Thursday.
  expect values(tab, "weekday") == ["24", "24", "24", "25", "24", "24", "24"]
}

test "each part of a bar has its own outcome's colour and height" {
  tab = open_tab("/")
  full = tab.bounding_boxes(css(".chart-month .column"))[0].height - 1.0
  for outcome in usual_outcomes {
    share = F64(days_that_were(outcome, januaries(), hospital).size) / F64(januaries().size)
    part = tab.bounding_box(css(".chart-month .bar:first-child .part.{outcome.name}"))
    expect part.height.is_near(full * share, 0.5)
  }
}

test "each chart has its own title" {
  tab = open_tab("/")
  expect ["wind", "waves", "month", "weekday"].flat_map(
    name => tab.texts(css(".chart-{name} figcaption"))
  ) == ["Strongest wind, in m/s", "Highest waves, in metres", "Season", "Day of the week"]
}

test "the caption says which days are charted, and how" {
  (show, days) = each(
    ("possible", "days when the trip was possible"),
    ("impossible", "days when the trip was impossible"),
    ("not_offered", "days when the trip was never offered"),
    ("no_way_out", "days when the trip out broke"),
    ("stranded", "days that ended stranded overnight"),
  )

  tab = open_tab("/?show={show}")
  expect tab.has_text(css(".caption"), "The share of {days}.")
  tab.click("Days")
  expect tab.has_text(css(".caption"), "The number of {days}.")
}

test "the key for Home late filters every chart to the late days" {
  tab = open_tab(limited_page)
  tab.click("Days")
  tab.click("Chart: Home late")
  expect_charts_of(tab, days_that_were(:home_late, history.invent(1), limited))
  expect tab.has_text(css(".caption"), "The number of days when you got home late.")
  expect tab.count(css(".part")) == tab.count(css(".part.home_late"))
}

// Scrolls until the bar is this far from the top of the window, or as near as the page allows.
fn scroll_bar_to(tab: BrowserTab, bar: Str, top: F64) {
  tab.hover(bar)
  tab.scroll_by(bar, 0.0, tab.bounding_box(bar).y - top)
  wait(1s)
}

fn expect_to_stay_put(tab: BrowserTab, bar: Str, press: fn()) {
  before = tab.bounding_box(bar)
  press()
  wait(1s)
  after = tab.bounding_box(bar)
  expect after.y.is_near(before.y, 2.0) and after.x.is_near(before.x, 2.0)
  expect after.height.is_near(before.height, 2.0)
}

test "two presses on one spot choose a bar and let go of it" {
  set_time_limit(120s)
  (width, height, chart, position, top, name) = each(
    (390, 844, "month", 7, 100.0, "July"),
    (390, 844, "weekday", 1, 376.0, "Monday"),
    (1920, 1080, "weekday", 1, 850.0, "Monday"),
  )

  (tab, bar) = (open_tab("/"), css(".chart-{chart} .bar:nth-child({position})"))
  tab.resize(width, height)
  scroll_bar_to(tab, bar, top)
  expect tab.bounding_box(bar).y.is_near(top, 1.0)
  for scope in [" days: {name}", "on all 2,191 days"] {
    expect_to_stay_put(tab, bar, () => if width == 390 { tab.tap(bar) } else { tab.click(bar) })
    expect tab.texts(css(".scope p"))[0].ends_with(scope)
  }
}

// The panels above and below shrink until no day is left, and then grow again.
const bars_in_turn = [("month", 7), ("weekday", 3), ("waves", 7), ("wind", 7)]

// The last two windows are so tall that the page can't scroll far enough to make up for a change.
test "a bar stays put, wherever it is on whichever screen, as the page shrinks and grows" {
  set_time_limit(180s)
  (width, height, share) = each(
    (390, 844, 0.05),
    (390, 844, 0.8),
    (844, 390, 0.4),
    (1920, 1080, 0.05),
    (1920, 1080, 0.8),
    (1440, 2000, 0.0),
    (1440, 2000, 1.0),
  )

  tab = open_tab("/")
  tab.resize(width, height)
  for (chart, position) in bars_in_turn + bars_in_turn.reversed() {
    bar = css(".chart-{chart} .bar:nth-child({position})")
    scroll_bar_to(tab, bar, share * F64(height))
    expect_to_stay_put(tab, bar, () => if position == 3 {
      tab.press_in(bar, "enter")
    } else {
      tab.click(bar)
    })
  }

  expect tab.count(css(".bar[aria-pressed=true]")) == 0
}

test "an outcome's key stays put, though the caption above it and the ranking below it change" {
  set_time_limit(120s)
  (width, height) = each((340, 844), (1440, 2000))
  tab = open_tab(limited_page)
  tab.resize(width, height)
  for name in ["possible", "stranded", "stranded"] {
    key = css(".legend .{name}")
    scroll_bar_to(tab, key, 200.0)
    expect_to_stay_put(tab, key, () => tab.click(key))
  }
}
