// What the page tests share: reading figures off the page, and working out what they should be.
import test_tabs { BrowserTab, css }
import ./model
import ./rules/outcome { Outcome }
import ./rules/plan { Plan }
import ./rules/service { Day }

// The address at which the page has the plan `samples.limited`.
pub const limited_page = "/?leave=0800&home=1730"

// Those that a day can have without "Home by".
pub const usual_outcomes = Outcome.all.filter(outcome => outcome != :home_late)

pub fn shown_hours(tab: BrowserTab) -> Text { tab.texts(css(".brush")).join("") }

// The heading of the open story, which is empty if there's none.
pub fn shown_day(tab: BrowserTab) -> Text { tab.texts(css("#story-title")).join("") }

// The days of each outcome. Without "Home by", there's no figure for Home late.
pub data Counts {
  possible: Int,
  not_offered: Int,
  no_way_out: Int,
  home_late: Int? = none,
  stranded: Int,
}

// This also expects the figures to be in the order of the outcomes.
pub fn shown_counts(tab: BrowserTab) -> Counts {
  figures = Outcome.all.map(outcome => tab.texts(css(".outcome.{outcome.name} .count")))
  expect figures.flat_map(texts => texts) == tab.texts(css(".outcome:not(.impossible) .count"))
  counts = figures.map(texts => texts.map(days_in))
  [[possible], [not_offered], [no_way_out], late, [stranded]] =
    counts else panic("each outcome has one figure")
  Counts { possible, not_offered, no_way_out, home_late: late.first(), stranded }
}

fn days_in(text: Str) -> Int {
  count = text.cut(' ').0.replace(",", "").to_int() else panic("it begins with a number")
  expect text == if count == 1 { "1 day" } else { "{count.with_commas()} days" }
  count
}

// What the figures should be, by the slow model.
pub fn counts_of(days: [Day], plan: Plan) -> Counts {
  Counts {
    possible: days_that_were(:possible, days, plan).size,
    not_offered: days_that_were(:not_offered, days, plan).size,
    no_way_out: days_that_were(:no_way_out, days, plan).size,
    home_late: plan.limits.home_by.map(_ => Int(days_that_were(:home_late, days, plan).size)),
    stranded: days_that_were(:stranded, days, plan).size,
  }
}

pub fn days_that_were(outcome: Outcome, days: [Day], plan: Plan) -> List<Day> {
  days.filter(day => model.outcome_of(day, plan) == outcome)
}

pub fn percent_of(part: Int, whole: Int, decimals: u8 = 0) -> Text {
  "{(F64(part) * 100.0 / F64(whole)).to_fixed(decimals)}%"
}
