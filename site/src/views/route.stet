// The names of the stops, and of what runs between them.
import ../rules/service { Direction, Leg }
import ./words

// From the village to town.
pub const stops: [Str; 4] = [words.village, "Island pier", "Mainland quay", words.town]

// The positions in `stops` where a leg starts and ends.
pub fn ends(direction: Direction, leg: Leg) -> (Int, Int) {
  if direction == :outward { (Int(leg), Int(leg) + 1) } else { (3 - Int(leg), 2 - Int(leg)) }
}

pub fn stretch(direction: Direction, leg: Leg) -> Text {
  (from, to) = ends(direction, leg)
  "{stops[from]} → {stops[to]}"
}

pub table vehicle(direction: Direction, leg: Leg) -> Str {
  _         | :ferry     => "ferry"
  :outward  | :first_bus => "village bus"
  :homeward | :last_bus  => "village bus"
  _         | _          => "town bus"
}

expect stretch(:homeward, :first_bus) == "Tórshavn → Mainland quay"
expect stretch(:outward, :first_bus) == "Lundavík → Island pier"
