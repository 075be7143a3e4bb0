// Runs for tests to build days from. A time is written as on a timetable, so 745 is 07:45.
import ./service { Minute, Run, Times }

pub fn at(clock: Int) -> Minute { clock / 100 * 60 + clock % 100 }

pub fn times(departs: Int, arrives: Int) -> Times {
  Times { departs: at(departs), arrives: at(arrives) }
}

pub fn on_time(departs: Int, arrives: Int) -> Run { late(departs, arrives, 0) }

pub fn late(departs: Int, arrives: Int, minutes: Int) -> Run {
  planned = times(departs, arrives)
  actual = Times { departs: planned.departs + minutes, arrives: planned.arrives + minutes }
  Run { planned, fate: :ran(actual) }
}

pub fn cancelled(departs: Int, arrives: Int) -> Run {
  Run { planned: times(departs, arrives), fate: :cancelled(:waves) }
}
