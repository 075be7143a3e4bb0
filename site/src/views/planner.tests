import test_tabs { css, open_tab, wait }
import ../reading { counts_of, outcomes_for, shown_counts, shown_hours }

with test_tabs

test "an errand sets the hours, and every day is judged again" {
  tab = open_tab("/")
  tab.click("Doctor")
  expect shown_hours(tab) == "09:00–10:00"
  expect tab.texts(css(".errands [aria-pressed=true]")) == ["Doctor"]
  expect shown_counts(tab) == counts_of(outcomes_for(9, 10))
}

test "the hours can be picked from lists, even with the start after the end" {
  tab = open_tab("/")
  tab.type("From", "17:00")
  expect shown_hours(tab) == "17:00–21:00"
  tab.type("Until", "18:00")
  expect shown_hours(tab) == "17:00–18:00"
  expect shown_counts(tab) == counts_of(outcomes_for(17, 18))
}

test "someone who needs longer to change has fewer days" {
  tab = open_tab("/")
  tab.type("Time to change", "9")
  expect tab.is_visible("9 min")
  expect shown_counts(tab) == counts_of(outcomes_for(11, 15, transfer: 9))
  expect shown_counts(tab) != counts_of(outcomes_for(11, 15))
}

test "a limit is any time at first, and can be any quarter hour from 06:00 to 23:45" {
  tab = open_tab("/")
  times = List.filled_by(72, i => "{(6 + i / 4).zero_pad(2)}:{(i % 4 * 15).zero_pad(2)}")
  expect tab.texts(css(".limits option")) == [Text("Any time")] + times
  expect tab.value("Leave home from") == ""
}

test "leaving from 08:00 loses the days that needed an earlier bus" {
  tab = open_tab("/")
  tab.type("Leave home from", "08:00")
  expect shown_counts(tab) == ["1,105 days", "814 days", "246 days", "26 days"]
  wait(1s)
  expect tab.address() == "/?leave=0800"
  tab.type("Leave home from", "Any time")
  expect shown_counts(tab) == counts_of(outcomes_for(11, 15))
  wait(1s)
  expect tab.address() == "/"
}
