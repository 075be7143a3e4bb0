import time
import ./samples { at, calm_day, cancelled, on_time, visit }
import ./service { Day, Run }

// 2 March 2026 was a Monday.
fn march(day: time.Day, out: Run, back: Run, home: Run) -> Day {
  var made = Day { ..calm_day(), date: time.Date { year: 2026, month: 3, day } }
  made.outward.first_bus = [out]
  made.homeward.first_bus = [back]
  made.homeward.last_bus = [home]
  made
}

fn times(leaves_home: Int, leaves_town: Int, gets_home: Int) -> Schedule {
  Schedule { leaves_home: at(leaves_home), leaves_town: at(leaves_town), gets_home: at(gets_home) }
}

test "rows go by most days, and then by each of the three times" {
  days = [
    march(2, on_time(610, 630), on_time(1530, 1600), on_time(1710, 1740)),
    march(3, on_time(610, 630), on_time(1530, 1600), on_time(1710, 1730)),
    march(4, on_time(610, 630), on_time(1520, 1600), on_time(1710, 1750)),
    march(5, on_time(600, 630), on_time(1540, 1600), on_time(1710, 1750)),
    march(6, on_time(900, 930), on_time(1540, 1600), on_time(1710, 1750)),
    march(8, on_time(620, 630), on_time(1540, 1600), on_time(1710, 1750)),
    march(9, cancelled(620, 630), on_time(1540, 1600), on_time(1710, 1750)),
  ]

  expect gather(ledger.entries(days, visit(1000, 1200))) == [
    Routine { schedule: times(620, 1540, 1750), weekdays: [1, 7], days: 2, held: 1 },
    Routine { schedule: times(600, 1540, 1750), weekdays: [4], days: 1, held: 1 },
    Routine { schedule: times(610, 1520, 1750), weekdays: [3], days: 1, held: 1 },
    Routine { schedule: times(610, 1530, 1730), weekdays: [2], days: 1, held: 1 },
    Routine { schedule: times(610, 1530, 1740), weekdays: [1], days: 1, held: 1 },
  ]
}

expect gather([]).is_empty()
