// What the page tests share: reading figures off the page, and working out what they should be.
import test_tabs { BrowserTab, css }
import ./model
import ./records/history
import ./rules/outcome { Outcome }
import ./rules/plan { Plan }

// The address at which the page has the plan `samples.limited`.
pub const limited_page = "/?leave=0800&home=1730"

// Those that a day can have without "Home by".
pub const usual_outcomes = Outcome.all.filter(outcome => outcome != :home_late)

pub fn shown_hours(tab: BrowserTab) -> Text { tab.texts(css(".brush")).join("") }

pub fn shown_counts(tab: BrowserTab) -> List<Text> {
  usual_outcomes.flat_map(outcome => tab.texts(css(".outcome.{outcome.name} .count")))
}

// With "Home by" there's a fifth figure. These are in the order of the page.
pub fn shown_totals(tab: BrowserTab) -> Text {
  tab.texts(css(".outcome:not(.impossible) .count")).map(count => Text(count.cut(' ').0)).join(" ")
}

pub fn counts_of(outcomes: [Outcome]) -> List<Text> {
  usual_outcomes
    .map(counted => outcomes.count(outcome => outcome == counted))
    .map(count => if count == 1 { "1 day" } else { "{count.with_commas()} days" })
}

pub fn outcomes_for(plan: Plan) -> List<Outcome> {
  history.invent(1).map(day => model.outcome_of(day, plan))
}
