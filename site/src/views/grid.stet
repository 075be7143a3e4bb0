// Where each day lies in its year's grid, which has a column for each week.
import time

pub const cell = 10
pub const square = 9
pub const width = 54 * cell
pub const height = 7 * cell

fn new_year(year: time.Year) -> time.Date { time.Date { year, month: 1, day: 1 } }

pub fn dates_of(year: time.Year) -> List<time.Date> {
  new_year(year).through(time.Date { year, month: 12, day: 31 })
}

// The top left corner of a day's square.
pub fn corner(date: time.Date) -> (Int, Int) {
  row = date.weekday() - 1
  column = (date.day_of_year() - 1 - row + 6) / 7
  (column * cell, row * cell)
}

// Two thousand elements would redraw too slowly under the brush, so many days share one path.
pub fn squares(dates: [time.Date]) -> Text {
  var path = ""
  for date in dates {
    (x, y) = corner(date)
    path.add("M{x} {y}h{square}v{square}h-{square}z")
  }

  path
}

test "a year starts in the first column, and each Monday starts another" {
  expect corner(new_year(2021)) == (0, 40)
  expect corner(time.Date { year: 2021, month: 1, day: 4 }) == (10, 0)
  expect corner(new_year(2024)) == (0, 0)
  expect corner(time.Date { year: 2024, month: 12, day: 31 }) == (520, 10)
}
