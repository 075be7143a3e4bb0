// What the page tests share: reading figures off the page, and working out what they should be.
import test_tabs { BrowserTab, css }
import ./model
import ./records/history

const outcome_names = ["possible", "not_offered", "no_way_out", "stranded"]

pub fn shown_hours(tab: BrowserTab) -> Text { tab.texts(css(".brush")).join("") }

pub fn shown_counts(tab: BrowserTab) -> List<Text> {
  outcome_names.flat_map(name => tab.texts(css(".outcome.{name} .count")))
}

pub fn counts_of(outcomes: [Text]) -> List<Text> {
  outcome_names
    .map(name => outcomes.count(outcome => outcome == name))
    .map(count => if count == 1 { "1 day" } else { "{count.with_commas()} days" })
}

// The hours are whole, so `outcomes_for(9, 10)` is for 09:00 to 10:00.
pub fn outcomes_for(from: Int, until: Int, transfer: Int = 5) -> List<Text> {
  history.invent(1).map(day => model.outcome_of(day, from * 60, until * 60, transfer: transfer))
}
