// The connections that broke the most trips.
import time
import ./focus { Focus, covers }
import ./ledger { Entry }
import ./service { Direction, Leg, Minute }

// A run is the same connection from day to day if it's on the same leg at the same time.
pub data Connection { direction: Direction, leg: Leg, departs: Minute }

// `lost` counts all the days that it broke, which are those when it was cancelled or ran late.
// `home_late` counts those of them when she still got home that night.
pub data Standing {
  connection: Connection,
  lost: Size,
  cancelled: Size,
  home_late: Size,
  latest: time.Date?,
}

pub spec fn is_blamed(day: Entry, connection: Connection) -> Bool {
  day.culprit is some(culprit)
    and culprit.direction == connection.direction
    and culprit.leg == connection.leg
    and culprit.run.planned.departs == connection.departs
}

pub fn blamed_connection(day: Entry) -> Connection? {
  claim every connection: Connection { (result == connection) == is_blamed(day, connection) }

  culprit = try day.culprit
  Connection {
    direction: culprit.direction,
    leg: culprit.leg,
    departs: culprit.run.planned.departs,
  }
}

fn was_cancelled(day: Entry) -> Bool {
  claim result == (day.culprit is some(culprit) and culprit.run.fate is :cancelled(_))

  day.culprit is some(culprit) and culprit.run.is_cancelled()
}

spec fn days_lost_to(connection: Connection, days: [Entry]) -> [Entry] {
  days.filter(day => blamed_connection(day) == connection)
}

// A row's figures are those of the days that it lost, of which there's at least one.
spec fn sums_up(row: Standing, lost: [Entry]) -> Bool {
  row.lost == lost.size
    and row.cancelled == lost.count(day => was_cancelled(day))
    and row.home_late == lost.count(day => day.outcome == :home_late)
    and row.latest is some(latest)
    and (any day in lost { day.date == latest })
    and (every day in lost { day.date <= latest })
}

pub fn rank(days: [Entry]) -> List<Standing> {
  claim never panics
  claim every i in 1..result.size { result[i - 1].lost >= result[i].lost }
  claim every row in result { sums_up(row, days_lost_to(row.connection, days)) }
  claim every day in days {
    if blamed_connection(day) is some(blamed) { result.count(row => row.connection == blamed) == 1 }
  }

  broken = days.filter(day => day.culprit is not none)
  connections = connections_blamed(broken)
  prove every one: Connection { days_lost_to(one, broken) == days_lost_to(one, days) }
  var rows = connections.map(connection => standing(broken, connection))
  prove every blamed: Connection {
    rows.count(row => row.connection == blamed) == connections.count(one => one == blamed)
  }

  rows.sort_by(row => (-row.lost, row.connection.departs))
  rows
}

fn connections_blamed(days: [Entry]) -> List<Connection> {
  claim every day in days {
    if blamed_connection(day) is some(blamed) { result.count(one => one == blamed) == 1 }
  }

  claim every one in result {
    any day in days { blamed_connection(day) == one }
  }

  var found = List<Connection>()
  for at, day in days {
    invariant every one: Connection { found.count(other => other == one) <= 1 }
    invariant every seen in days[..at] {
      if blamed_connection(seen) is some(one) { found.has(one) }
    }

    connection = blamed_connection(day) else continue
    if not found.has(connection) { found.push(connection) }
  }

  found
}

fn standing(days: [Entry], connection: Connection) -> Standing {
  proved require any day in days { blamed_connection(day) == connection }
  claim result.connection == connection and sums_up(result, days_lost_to(connection, days))

  lost = days.filter(day => blamed_connection(day) == connection)
  Standing {
    connection,
    lost: lost.size,
    cancelled: lost.count(day => was_cancelled(day)),
    home_late: lost.count(day => day.outcome == :home_late),
    latest: lost.map(day => day.date).max(),
  }
}

// The days lost add up to the broken days, so none is dropped or blamed twice.
pub proof fn accounts_for_every_broken_day(days: [Entry]) {
  claim rank(days).sum(row => Int(row.lost))
    == days.count(day => day.outcome is :no_way_out | :home_late | :stranded)

  spec rows = rank(days)
  shares_out(days, rows)
  prove rows.sum(row => Int(row.lost)) == rows.sum(row => days_lost_to(row.connection, days).size)
}

proof fn shares_out(days: [Entry], rows: [Standing]) {
  require every day in days {
    if blamed_connection(day) is some(blamed) { rows.count(row => row.connection == blamed) == 1 }
  }

  claim rows.sum(row => days_lost_to(row.connection, days).size)
    == days.count(day => day.culprit is not none)

  if days.last() is some(last) {
    spec earlier = days[..days.size - 1]
    shares_out(earlier, rows)
    prove rows.sum(row => days_lost_to(row.connection, days).size)
      == rows.sum(row => days_lost_to(row.connection, earlier).size)
        + rows.count(row => blamed_connection(last) == row.connection)
  }
}

// What a click on an outcome does to the ranking, said without the rules above.
pub proof fn follows_the_focus(days: [Entry], focus: Focus) {
  spec rows = rank(focus.pick(days))
  claim if focus is :possible | :not_offered { rows.is_empty() }
  claim if focus is :home_late | :stranded {
    every row in rows { row.connection.direction == :homeward }
  }

  claim if focus is :impossible | :no_way_out {
    every row in rows { row.connection.direction == :outward }
  }

  prove every row in rows {
    any day in days {
      covers(focus, day.outcome) and is_blamed(day, row.connection)
    }
  }
}
