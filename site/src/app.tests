import test_tabs { css, open_tab }
import ./reading { counts_of, outcomes_for, shown_counts }

with test_tabs

test "the first screen's figures are those of a plain count" {
  expect shown_counts(open_tab("/")) == counts_of(outcomes_for(11, 15))
}

fn share(part: Int, whole: Int) -> Text { "{(F64(part) * 100.0 / F64(whole)).to_fixed(0)}%" }

test "the company counts sailings, and the resident counts days" {
  tab = open_tab("/")
  sailings = history.invent(1).flat_map(day => day.outward.ferry + day.homeward.ferry)
  ran = sailings.count(run => run.fate is :ran(_))
  expect tab.texts(css(".company strong")) == [share(ran, sailings.size)]
  expect tab.texts(css(".company .count")) == ["of {sailings.size.with_commas()} sailings ran"]

  outcomes = outcomes_for(11, 15)
  counts = [
    outcomes.count(name => name == "possible"),
    outcomes.count(name => name == "not_offered" or name == "no_way_out"),
    outcomes.count(name => name == "stranded"),
  ]
  expect counts.sum() == 2191
  expect tab.texts(css(".figure strong")) == counts.map(count => share(count, 2191))
}
