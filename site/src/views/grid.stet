// Where each day lies in its year's grid, which has a column for each week.
import time

pub const cell = 10
pub const square = 9
pub const width = 54 * cell
pub const height = 7 * cell

fn new_year(year: time.Year) -> time.Date { time.Date { year, month: 1, day: 1 } }

pub fn dates_of(year: time.Year) -> List<time.Date> {
  new_year(year).through(time.Date { year, month: 12, day: 31 })
}

// The top left corner of a day's square.
pub fn corner(date: time.Date) -> (Int, Int) {
  row = date.weekday() - 1
  column = (date.day_of_year() - 1 - row + 6) / 7
  (column * cell, row * cell)
}

// The day whose square has this point, if there's one.
pub fn date_at(year: time.Year, x: Int, y: Int) -> time.Date? {
  if not (0 <= x < width and 0 <= y < height) { return none }
  date = try new_year(year).monday().plus_days(x / cell * 7 + y / cell)
  if date.year == year { date } else { none }
}

// Two thousand elements would redraw too slowly under the brush, so many days share one path.
pub fn squares(dates: [time.Date]) -> Text {
  var path = ""
  for date in dates {
    (x, y) = corner(date)
    path.add("M{x} {y}h{square}v{square}h-{square}z")
  }

  path
}

test "a year starts in the first column, and each Monday starts another" {
  expect corner(new_year(2021)) == (0, 40)
  expect corner(time.Date { year: 2021, month: 1, day: 4 }) == (10, 0)
  expect corner(new_year(2024)) == (0, 0)
  expect corner(time.Date { year: 2024, month: 12, day: 31 }) == (520, 10)
}

test "every day's square is inside the grid, and leads back to that day" {
  for date in dates_of(each(2012, 2021, 2024)) {
    (x, y) = corner(date)
    expect date_at(date.year, x, y) == date and date_at(date.year, x + 9, y + 9) == date
  }
}
