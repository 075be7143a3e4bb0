// What the page tests share: reading figures off the page, and working out what they should be.
import test_tabs { BrowserTab, css }
import ./model
import ./records/history
import ./rules/service { Day }

const outcome_names = ["possible", "not_offered", "no_way_out", "stranded"]

pub fn shown_hours(tab: BrowserTab) -> Text { tab.texts(css(".brush")).join("") }

pub fn shown_counts(tab: BrowserTab) -> List<Text> {
  outcome_names.flat_map(name => tab.texts(css(".outcome.{name} .count")))
}

// With "Home by" there's a fifth figure. These are in the order of the page.
pub fn shown_totals(tab: BrowserTab) -> Text {
  tab.texts(css(".outcome:not(.impossible) .count")).map(count => Text(count.cut(' ').0)).join(" ")
}

// The address that most tests of the limits open, and a day's outcome there.
pub const limited = "/?leave=0800&home=1730"

pub fn limited_outcome(day: Day) -> Text {
  model.outcome_of(day, 660, 900, leave: 480, home_by: 1050)
}

pub fn counts_of(outcomes: [Text]) -> List<Text> {
  outcome_names
    .map(name => outcomes.count(outcome => outcome == name))
    .map(count => if count == 1 { "1 day" } else { "{count.with_commas()} days" })
}

// The hours are whole, so `outcomes_for(9, 10)` is for 09:00 to 10:00.
pub fn outcomes_for(from: Int, until: Int, transfer: Int = 5) -> List<Text> {
  history.invent(1).map(day => model.outcome_of(day, from * 60, until * 60, transfer: transfer))
}
