// The invented timetable of an invented island, with a ferry that sleeps at its pier.
import time
import ../rules/service { Minute, Times }

const village_ride = 20
const crossing = 45
const turnaround = 15
const town_ride = 25

// The minutes that the timetable leaves for each change.
const bus_to_ferry = 15
const ferry_to_bus = 10

// One round of the ferry, from the island and back, with the buses that are timed for it.
pub data Round {
  to_pier: Times,
  out: Times,
  to_town: Times,
  to_quay: Times,
  back: Times,
  to_village: Times,
}

// A town bus that isn't timed for the ferry. It can still rescue someone whose ferry was late.
pub data Extra { to_town: Times, to_quay: Times }

pub fn rounds(date: time.Date) -> List<Round> { sailings(date).map(clock => round(minute(clock))) }

pub fn extras(date: time.Date) -> List<Extra> {
  if is_closed(date) or date.weekday() >= 6 { return [] }
  [840, 1140, 1440, 1740].map(clock => Extra {
    to_town: ride(minute(clock), town_ride),
    to_quay: ride(minute(clock) - 35, town_ride),
  })
}

// When the ferry leaves the island, written as on a timetable, so that 645 is 06:45.
fn sailings(date: time.Date) -> List<Int> {
  if is_closed(date) { return [] }
  is_summer = 5 <= date.month <= 9
  match date.weekday() {
    7 => [1215, 1800]
    6 => if is_summer { [800, 1215, 1515, 1800] } else { [800, 1515] }
    _ if is_summer => [645, 930, 1215, 1515, 1800, 2100]
    5 => [645, 930, 1515, 1800, 2100]
    // On a winter Wednesday the second round carries fuel, and takes no passengers.
    3 => [645, 1515, 1800]
    else => [645, 930, 1515, 1800]
  }
}

fn is_closed(date: time.Date) -> Bool { (date.month, date.day) is (1, 1) | (12, 25) }

fn round(sails: Minute) -> Round {
  out = ride(sails, crossing)
  back = ride(out.arrives + turnaround, crossing)
  Round {
    to_pier: ride(out.departs - bus_to_ferry - village_ride, village_ride),
    out,
    to_town: ride(out.arrives + ferry_to_bus, town_ride),
    to_quay: ride(back.departs - bus_to_ferry - town_ride, town_ride),
    back,
    to_village: ride(back.arrives + ferry_to_bus, village_ride),
  }
}

fn ride(departs: Minute, minutes: Int) -> Times { Times { departs, arrives: departs + minutes } }

fn minute(clock: Int) -> Minute { clock / 100 * 60 + clock % 100 }
