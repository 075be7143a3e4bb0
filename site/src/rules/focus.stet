// The outcomes that a resident can click, to look at just those days.
import ./ledger { Entry, Tally }
import ./outcome { Outcome }
import ./plan { Limits }

pub table Focus | label: Str {
  every_day     | "All days"
  possible      | "Possible"
  impossible    | "Impossible"
  not_offered   | "Never offered"
  no_way_out    | "Trip out broke"
  home_late     | "Home late"
  stranded      | "Stranded overnight"
}

pub table covers(focus: Focus, outcome: Outcome) -> Bool {
  :every_day                  | _            => true
  :possible                   | :possible    => true
  :impossible or :not_offered | :not_offered => true
  :impossible or :no_way_out  | :no_way_out  => true
  :home_late                  | :home_late   => true
  :stranded                   | :stranded    => true
  _                           | _            => false
}

// Every day is exactly one of possible, impossible, home late and stranded.
claim every outcome: Outcome {
  [Focus.possible, Focus.impossible, Focus.home_late, Focus.stranded].count(
    focus => covers(focus, outcome)
  ) == 1
}

// An outcome's own button picks just that outcome, and "impossible" is both of its kinds.
claim every outcome: Outcome {
  covers(:every_day, outcome)
    and covers(:possible, outcome) == (outcome == :possible)
    and covers(:impossible, outcome) == (outcome is :not_offered | :no_way_out)
    and covers(:not_offered, outcome) == (outcome == :not_offered)
    and covers(:no_way_out, outcome) == (outcome == :no_way_out)
    and covers(:home_late, outcome) == (outcome == :home_late)
    and covers(:stranded, outcome) == (outcome == :stranded)
}

// The days that a click on this outcome leaves.
pub fn Focus.pick(self, days: [Entry]) -> List<Entry> {
  claim every day: Entry {
    result.has(day) == (days.has(day) and covers(self, day.outcome))
  }

  days.filter(day => covers(self, day.outcome))
}

pub fn Focus.count(self, tally: Tally) -> Int {
  Outcome.all.sum(outcome => if covers(self, outcome) { Int(tally.of(outcome)) } else { 0 })
}

// The figure on an outcome's button, or over a bar, is the number of days that a click leaves.
pub proof fn counts_the_days_that_it_picks(focus: Focus, days: [Entry]) {
  claim focus.count(ledger.tally(days)) == focus.pick(days).size

  if not days.is_empty() { counts_the_days_that_it_picks(focus, days[..days.size - 1]) }
}

// She can't be home late unless she has a time to be home by.
pub fn Focus.applies(self, limits: Limits) -> Bool {
  self != :home_late or limits.home_by is not none
}

// A second click on the same outcome lets go of it.
pub fn Focus.toggled(self, clicked: Focus) -> Focus {
  if self == clicked { :every_day } else { clicked }
}
