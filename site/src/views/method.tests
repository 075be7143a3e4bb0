import test_tabs { css, open_tab }
import ../reading { shown_counts, shown_hours }

with test_tabs

test "after the last invention comes the first, for the same hours" {
  tab = open_tab("/?hours=0900-1000&seed=9999")
  expect shown_counts(tab).possible == 1246
  tab.click("Invent another six years")
  expect tab.has_text(css(".method footer"), "This is invention number 1.")
  expect shown_hours(tab) == "09:00–10:00" and shown_counts(tab).possible == 1295
}
