import test_tabs { css, open_tab }
import ./model

test "the first screen's figures are those of a plain count" with test_tabs {
  tab = open_tab("/")
  outcomes = history.invent(1).map(day => model.outcome_of(day, 600, 960))
  for name in ["possible", "not_offered", "no_way_out", "stranded"] {
    count = outcomes.count(outcome => outcome == name)
    expect tab.texts(css(".outcome.{name} .count")) == ["{count.with_commas()} days"]
  }
}
