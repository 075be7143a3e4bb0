// The planned trips of many days, gathered by their three times.
import ./ledger { Entry }
import ./planned { Schedule }

// `weekdays` count from 1 for Monday, and are in order.
pub data Routine { schedule: Schedule, weekdays: List<Int>, days: Size, held: Size }

const every_month = [1, 2, 3, 4, 5, 6, 7, 8, 9, 10, 11, 12]

fn follows(day: Entry, schedule: Schedule) -> Bool {
  day.trip is some(trip) and trip.schedule == schedule
}

// A row's figures are those of its days, of which there's at least one.
spec fn sums_up(row: Routine, its_days: [Entry]) -> Bool {
  0 < row.days == its_days.size
    and row.held == its_days.count(day => day.trip is some(trip) and trip.held)
    and (every weekday: Int {
      row.weekdays.has(weekday) == any day in its_days { day.date.weekday() == weekday }
    })
}

spec fn goes_before(one: Routine, other: Routine) -> Bool {
  (a, b) = (one.schedule, other.schedule)
  one.days > other.days
    or (one.days == other.days
      and (a.leaves_home, a.leaves_town, a.gets_home)
        <= (b.leaves_home, b.leaves_town, b.gets_home))
}

pub fn gather(days: [Entry]) -> List<Routine> {
  claim never panics
  claim every i in 1..result.size { goes_before(result[i - 1], result[i]) }
  claim every row in result { sums_up(row, days.filter(day => follows(day, row.schedule))) }
  claim every day in days {
    if day.trip is some(trip) { result.count(row => row.schedule == trip.schedule) == 1 }
  }

  var rows = schedules(days).map(schedule => routine(days, schedule))
  rows.sort_by(
    row => (-row.days, row.schedule.leaves_home, row.schedule.leaves_town, row.schedule.gets_home)
  )
  rows
}

fn schedules(days: [Entry]) -> List<Schedule> {
  claim every day in days {
    if day.trip is some(trip) { result.count(one => one == trip.schedule) == 1 }
  }

  claim every one in result {
    any day in days { follows(day, one) }
  }

  var found = List<Schedule>()
  for day in days {
    invariant every one: Schedule { found.count(other => other == one) <= 1 }

    trip = day.trip else continue
    if not found.has(trip.schedule) { found.push(trip.schedule) }
  }

  found
}

fn routine(days: [Entry], schedule: Schedule) -> Routine {
  proved require any day in days { follows(day, schedule) }
  claim result.schedule == schedule and sums_up(result, days.filter(day => follows(day, schedule)))

  its_days = days.filter(day => follows(day, schedule))
  Routine {
    schedule,
    weekdays: [1, 2, 3, 4, 5, 6, 7].filter(
      weekday => its_days.any(day => day.date.weekday() == weekday)
    ),
    days: its_days.size,
    held: its_days.count(day => day.trip is some(trip) and trip.held),
  }
}

// Some of a row's weekdays, and the months in which its trip is the planned one on each of them.
// Both count from 1, and are in order.
pub data Season { weekdays: List<Int>, months: List<Int> }

fn months_planned(days: [Entry], schedule: Schedule, weekday: Int) -> List<Int> {
  claim every month: Int {
    result.has(month) == any day in days {
      follows(day, schedule) and day.date.weekday() == weekday and day.date.month == month
    }
  }

  its_days = days.filter(day => follows(day, schedule) and day.date.weekday() == weekday)
  every_month.filter(month => its_days.any(day => day.date.month == month))
}

// `all_days` isn't narrowed by the bars, which would hide months in which the trip is planned.
pub fn seasons(row: Routine, all_days: [Entry]) -> List<Season> {
  claim never panics

  // Each of the row's weekdays is named, with just its own months.
  claim every weekday: Int {
    row.weekdays.has(weekday) == any season in result { season.weekdays.has(weekday) }
  }

  claim every season in result {
    every weekday in season.weekdays {
      season.months == months_planned(all_days, row.schedule, weekday)
    }
  }

  // Weekdays with the same months are named together.
  claim every season in result { result.count(other => other.months == season.months) == 1 }

  var found = List<Season>()
  for weekday in row.weekdays {
    months = months_planned(all_days, row.schedule, weekday)
    if found.find_where(season => season.months == months) is some(at) {
      found[at].weekdays.push(weekday)
    } else {
      found.push(Season { weekdays: [weekday], months })
    }
  }

  found
}

// The rows add up to the offered days, and none held on more days than were possible with its
// times.
pub proof fn counts_each_offered_day_once(days: [Entry]) {
  claim gather(days).sum(row => Int(row.days)) == days.count(day => day.outcome != :not_offered)
  claim every row in gather(days) {
    row.held <= days.count(day => follows(day, row.schedule) and day.outcome == :possible)
  }

  spec rows = gather(days)
  prove every row in rows {
    row.held <= days.count(day => follows(day, row.schedule) and day.outcome == :possible)
  } by {
    its_days = days.filter(day => follows(day, row.schedule))
    prove every day in its_days {
      if day.trip is some(trip) and trip.held { day.outcome == :possible }
    }

    prove row.held <= its_days.count(day => day.outcome == :possible)
  }

  shares_out(days, rows)
}

proof fn shares_out(days: [Entry], rows: [Routine]) {
  require every day in days {
    if day.trip is some(trip) { rows.count(row => row.schedule == trip.schedule) == 1 }
  }

  claim rows.sum(row => days.count(day => follows(day, row.schedule)))
    == days.count(day => day.outcome != :not_offered)

  if days.last() is some(last) {
    spec earlier = days[..days.size - 1]
    shares_out(earlier, rows)
    prove rows.sum(row => days.count(day => follows(day, row.schedule)))
      == rows.sum(row => earlier.count(day => follows(day, row.schedule)))
        + rows.count(row => follows(last, row.schedule))
  }
}
