import ./samples { at, cancelled, late, on_time, sailing, visit }
import ./service { Day }

fn march(day: time.Day) -> time.Date { time.Date { year: 2026, month: 3, day } }

fn ranked(days: [Day]) -> List<Standing> {
  dated = List.filled_by(days.size, i => Day { ..days[i], date: march(i + 1) })
  rank(ledger.entries(dated, visit(1000, 1200)))
}

test "connections are ranked by days lost, with cancellations counted apart from delays" {
  home = [on_time(1915, 2000)]
  days = [
    sailing(cancelled(645, 730), home),
    sailing(on_time(645, 730), [cancelled(1915, 2000)]),
    sailing(on_time(645, 730), [late(1915, 2000, 30)]),
    sailing(on_time(645, 730), home),
    sailing(on_time(645, 730), []),
  ]

  ferry_home = Connection { direction: :homeward, leg: :ferry, departs: at(1915) }
  ferry_out = Connection { direction: :outward, leg: :ferry, departs: at(645) }
  expect ranked(days) == [
    Standing { connection: ferry_home, lost: 2, cancelled: 1, home_late: 0, latest: march(3) },
    Standing { connection: ferry_out, lost: 1, cancelled: 1, home_late: 0, latest: march(1) },
  ]
}

expect ranked([]).is_empty()
