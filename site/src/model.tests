// A slow, plain answer to each question, worked out from the brief, for the page to be compared
// with. It tries every combination of runs, and calls nothing in rules/.
import ./rules/service { Day, Run, Times, Way }

fn times_of(runs: [Run], is_actual: Bool) -> List<Times> {
  var found = List<Times>()
  for run in runs {
    if not is_actual {
      found.push(run.planned)
    } else if run.fate is :ran(times) {
      found.push(times)
    }
  }

  found
}

fn connects(way: Way, is_actual: Bool, earliest: Int, latest: Int, transfer: Int) -> Bool {
  (ferries, last_buses) = (times_of(way.ferry, is_actual), times_of(way.last_bus, is_actual))
  times_of(way.first_bus, is_actual).any(
    a => a.departs >= earliest
      and ferries.any(
        b => b.departs - a.arrives >= transfer
          and last_buses.any(c => c.departs - b.arrives >= transfer and c.arrives <= latest)
      )
  )
}

// The times are in minutes after midnight.
pub fn is_offered(day: Day, from: Int, until: Int, transfer: Int) -> Bool {
  connects(day.outward, false, 0, from - transfer, transfer)
    and connects(day.homeward, false, until + transfer, 9999, transfer)
}

pub fn outcome_of(day: Day, from: Int, until: Int, transfer: Int = 5) -> Text {
  there = connects(day.outward, true, 0, from - transfer, transfer)
  home = connects(day.homeward, true, until + transfer, 9999, transfer)
  if there and home { return "possible" }
  if not is_offered(day, from, until, transfer) { return "not_offered" }
  if there { "stranded" } else { "no_way_out" }
}
