// How times, shares and places are written.
import ../rules/plan { Hours }

pub const village = "Lundavík"
pub const town = "Tórshavn"

pub fn clock(minute: Int) -> Text {
  "{(minute / 60 % 24).zero_pad(2)}:{(minute % 60).zero_pad(2)}"
}

expect clock(405) == "06:45" and clock(24 * 60 + 5) == "00:05"

pub fn span(hours: Hours) -> Text { "{clock(hours.from)}–{clock(hours.until)}" }

pub fn days(count: Int) -> Text {
  "{count.with_commas()} {if count == 1 { "day" } else { "days" }}"
}

// Rounding never turns "rarely" into "never", or "nearly always" into "always".
pub fn percent(part: Int, whole: Int) -> Text {
  if whole == 0 { return "–" }
  rounded = (200 * part + whole) / (2 * whole)
  if rounded == 0 and part > 0 { return "<1%" }
  if rounded == 100 and part < whole { return ">99%" }
  "{rounded}%"
}

expect [0, 1, 5, 334, 335, 999, 1000].map(part => percent(part, 1000))
  == ["0%", "<1%", "1%", "33%", "34%", ">99%", "100%"]

expect percent(0, 0) == "–"
