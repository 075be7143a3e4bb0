// The outcomes that a resident can click, to look at just those days.
import ./ledger { Tally }
import ./outcome { Outcome }

pub table Focus | label: Str {
  every_day     | "All days"
  possible      | "Possible"
  impossible    | "Impossible"
  not_offered   | "Never offered"
  no_way_out    | "Trip out broke"
  stranded      | "Stranded overnight"
}

pub table covers(focus: Focus, outcome: Outcome) -> Bool {
  :every_day                  | _            => true
  :possible                   | :possible    => true
  :impossible or :not_offered | :not_offered => true
  :impossible or :no_way_out  | :no_way_out  => true
  :stranded                   | :stranded    => true
  _                           | _            => false
}

// Every day is exactly one of possible, impossible and stranded.
claim every outcome: Outcome {
  [Focus.possible, Focus.impossible, Focus.stranded].count(focus => covers(focus, outcome)) == 1
}

pub fn Focus.count(self, tally: Tally) -> Int {
  Outcome.all.sum(outcome => if covers(self, outcome) { Int(tally.of(outcome)) } else { 0 })
}

// A second click on the same outcome lets go of it.
pub fn Focus.toggled(self, clicked: Focus) -> Focus {
  if self == clicked { :every_day } else { clicked }
}
