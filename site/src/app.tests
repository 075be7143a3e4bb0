import test_tabs { open_tab }
import ./reading { counts_of, outcomes_for, shown_counts }

with test_tabs

test "the first screen's figures are those of a plain count" {
  expect shown_counts(open_tab("/")) == counts_of(outcomes_for(11, 15))
}
