// The connections that broke the most trips.
import time
import ./ledger { Entry }
import ./service { Direction, Leg, Minute }

// A run is the same connection from day to day if it's on the same leg at the same time.
pub data Connection { direction: Direction, leg: Leg, departs: Minute }

// `lost` counts all the days that it broke, which are those when it was cancelled or ran late.
pub data Standing { connection: Connection, lost: Size, cancelled: Size, latest: time.Date? }

pub fn blamed_connection(day: Entry) -> Connection? {
  culprit = try day.culprit
  Connection {
    direction: culprit.direction,
    leg: culprit.leg,
    departs: culprit.run.planned.departs,
  }
}

fn was_cancelled(day: Entry) -> Bool { day.culprit is some(culprit) and culprit.run.is_cancelled() }

pub fn rank(days: [Entry]) -> List<Standing> {
  claim every i in 1..result.size { result[i - 1].lost >= result[i].lost }
  claim every row in result {
    row.lost == days.count(day => blamed_connection(day) == row.connection)
      and row.cancelled <= row.lost
  }

  claim every day in days {
    if blamed_connection(day) is some(blamed) { result.count(row => row.connection == blamed) == 1 }
  }

  broken = days.filter(day => day.culprit is not none)
  connections = connections_blamed(broken)
  var rows = connections.map(connection => standing(broken, connection))
  prove every blamed: Connection {
    rows.count(row => row.connection == blamed) == connections.count(one => one == blamed)
  }

  rows.sort_by(row => (-row.lost, row.connection.departs))
  rows
}

fn connections_blamed(days: [Entry]) -> List<Connection> {
  claim every day in days {
    if blamed_connection(day) is some(blamed) { result.count(one => one == blamed) == 1 }
  }

  var found = List<Connection>()
  for at, day in days {
    invariant every one: Connection { found.count(other => other == one) <= 1 }
    invariant every seen in days[..at] {
      if blamed_connection(seen) is some(one) { found.has(one) }
    }

    connection = blamed_connection(day) else continue
    if not found.has(connection) { found.push(connection) }
  }

  found
}

fn standing(days: [Entry], connection: Connection) -> Standing {
  lost = days.filter(day => blamed_connection(day) == connection)
  Standing {
    connection,
    lost: lost.size,
    cancelled: lost.count(day => was_cancelled(day)),
    latest: lost.map(day => day.date).max(),
  }
}
