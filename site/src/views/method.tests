import test_tabs { css, open_tab }
import ../reading { counts_of, shown_counts, shown_hours }
import ../records/history
import ../rules/samples { doctor }

with test_tabs

test "the page says that a day has to be offered to be possible, and that luck doesn't count" {
  tab = open_tab("/")
  expect tab.has_text(css(".method .possible"), "The timetable promised the round trip and, by")
  expect tab.has_text(css(".method .possible"), "catch something only because it was late")
  expect tab.has_text(css(".method .not_offered"), "a lucky delay doesn't count")
}

test "the page says how the limits change each outcome, and what a late day is" {
  tab = open_tab("/")
  expect tab.has_text(css(".method"), "The exact minute is within a limit.")
  expect tab.has_text(css(".method .possible"), "home by your limit")
  expect tab.has_text(css(".method .not_offered"), "within your limits")
  expect tab.has_text(css(".method .no_way_out"), "before your leaving time")
  expect tab.has_text(css(".method .home_late"), "that night, but only after your limit")
  expect tab.has_text(css(".method .stranded"), "as if you had no time to be home by")
}

test "the page says what's forgiven, and what stays exact" {
  tab = open_tab("/")
  expect tab.has_text(css(".method"), "at your appointment, after the walk, and again at “Home by”")
  expect tab.has_text(css(".method"), "blamed by your exact hours and limit")
  expect tab.has_text(css(".method .not_offered"), "the timetable has to fit exactly")
  for name in ["possible", "no_way_out", "home_late"] {
    expect tab.has_text(css(".method .{name}"), "you forgive")
  }
}

test "the page says how long the village bus waits, and how little time it leaves" {
  expect open_tab("/").has_text(
    css(".method"),
    "The village bus waits up to 20 minutes for a late ferry, but only leaves 5 minutes to board, however long you need to change.",
  )
}

test "another six years can be invented, and are judged for the same hours" {
  tab = open_tab("/?hours=0900-1000")
  tab.click("Invent another six years")
  expect shown_counts(tab) == counts_of(history.invent(2), doctor)
}

test "after the last invention comes the first, for the same hours" {
  tab = open_tab("/?hours=0900-1000&seed=9999")
  expect shown_counts(tab).possible == 1246
  tab.click("Invent another six years")
  expect tab.has_text(css(".method footer"), "This is invention number 1.")
  expect shown_hours(tab) == "09:00–10:00" and shown_counts(tab).possible == 1295
}
