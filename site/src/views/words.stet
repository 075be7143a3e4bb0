// How times, shares and places are written.
import time
import ../rules/bands { Band, Facet }
import ../rules/focus { Focus }
import ../rules/ledger { Tally }
import ../rules/plan { Hours }
import ../rules/routines { Season }

pub const village = "Lundavík"
pub const town = "Tórshavn"

pub const weekday_names: [Str; 7] = [
  "Monday", "Tuesday", "Wednesday", "Thursday", "Friday", "Saturday", "Sunday",
]

const wind_labels: [Str; 7] = ["0–5", "6–8", "9–11", "12–14", "15–17", "18–20", "21+"]
const wave_labels: [Str; 7] = ["0–1", "1–2", "2–3", "3–4", "4–5", "5–6", "6+"]

pub fn clock(minute: Int) -> Text {
  "{(minute / 60 % 24).zero_pad(2)}:{(minute % 60).zero_pad(2)}"
}

expect clock(405) == "06:45" and clock(24 * 60 + 5) == "00:05"

pub fn span(hours: Hours) -> Text { "{clock(hours.from)}–{clock(hours.until)}" }

pub fn duration(minutes: Int) -> Text { "{minutes / 60} h {minutes % 60} min" }

pub fn date(day: time.Date) -> Text { "{day.day} {time.month_names[day.month - 1]} {day.year}" }

expect date(time.Date { year: 2024, month: 2, day: 29 }) == "29 February 2024"

pub fn full_date(day: time.Date) -> Text { "{weekday_names[day.weekday() - 1]} {date(day)}" }

// The first and the last of each unbroken range in `numbers`, where `next` gives what follows one.
fn ranges(numbers: [Int], next: fn(Int) -> Int) -> List<(Int, Int)> {
  firsts = numbers.filter(number => not numbers.any(before => next(before) == number))
  firsts.map(first => {
    var last = first
    while numbers.has(next(last)) { last = next(last) }
    (first, last)
  })
}

// These count from 1 for Monday, and are in order. Three or more in a row are written as a range.
pub fn weekdays(numbers: [Int]) -> Text {
  var names = List<Text>()
  for (first, last) in ranges(numbers, weekday => weekday + 1) {
    if last - first >= 2 {
      names.push("{weekday_names[first - 1]} to {weekday_names[last - 1]}")
    } else {
      for number in first..=last { names.push(weekday_names[number - 1]) }
    }
  }

  listed(names)
}

fn listed(take names: List<Text>) -> Text {
  final = names.pop() else return ""
  if names.is_empty() { final } else { "{names.join(", ")} and {final}" }
}

expect weekdays([3]) == "Wednesday" and weekdays([6, 7]) == "Saturday and Sunday"
expect weekdays([1, 2, 4, 5]) == "Monday, Tuesday, Thursday and Friday"
expect weekdays([1, 2, 3, 7]) == "Monday to Wednesday and Sunday"

// These count from 1 for January, and are in order. A range may go on past December.
fn months(numbers: [Int]) -> Text {
  if numbers.size == 12 { return "all year" }
  names = ranges(numbers, month => month % 12 + 1).map(((first, last)) => {
    (from, to) = (time.month_names[first - 1], time.month_names[last - 1])
    if first == last { "in {from}" } else { "from {from} to {to}" }
  })

  listed(names)
}

expect months([1, 2, 3, 4, 10, 11, 12]) == "from October to April"
expect months([1, 5, 6, 9]) == "in January, from May to June and in September"

// "All year" is only said to tell some weekdays from others that have months.
pub fn seasons(all: [Season]) -> Text {
  if all is [only] and only.months.size == 12 { return weekdays(only.weekdays) }
  all.map(season => "{weekdays(season.weekdays)} {months(season.months)}").join("; ")
}

pub fn days(count: Int) -> Text {
  "{count.with_commas()} {if count == 1 { "day" } else { "days" }}"
}

// Rounding never turns "rarely" into "never", or "nearly always" into "always".
pub fn percent(part: Int, whole: Int, with_tenths: Bool = false) -> Text {
  if whole == 0 { return "–" }
  steps = if with_tenths { 1000 } else { 100 }
  rounded = (2 * steps * part + whole) / (2 * whole)
  if rounded == 0 and part > 0 { return "<{steps_as_percent(1, with_tenths)}" }
  if rounded == steps and part < whole { return ">{steps_as_percent(steps - 1, with_tenths)}" }
  steps_as_percent(rounded, with_tenths)
}

fn steps_as_percent(steps: Int, are_tenths: Bool) -> Text {
  if are_tenths { "{steps / 10}.{steps % 10}%" } else { "{steps}%" }
}

expect [0, 1, 5, 334, 335, 999, 1000].map(part => percent(part, 1000))
  == ["0%", "<1%", "1%", "33%", "34%", ">99%", "100%"]

expect [1, 56, 2190].map(part => percent(part, 2191, with_tenths: true))
  == ["<0.1%", "2.6%", ">99.9%"]

expect percent(0, 0) == "–"

test "a share is the nearest there is, but is only 0% for none and 100% for all" {
  (whole, with_tenths) = (each(1, 7, 186, 365, 2191), each(false, true))
  half_step = if with_tenths { 0.0501 } else { 0.501 }
  for part in 0..=whole {
    (shown, exact) =
      (percent(part, whole, with_tenths: with_tenths), F64(part) * 100.0 / F64(whole))
    if shown.starts_with("<") {
      expect 0.0 < exact < half_step
    } else if shown.starts_with(">") {
      expect 100.0 - half_step < exact < 100.0
    } else {
      number = shown.cut('%').0.to_float() else panic("it's a number")
      expect number.is_near(exact, half_step)
      expect (number == 0.0) == (part == 0) and (number == 100.0) == (part == whole)
    }
  }
}

pub table days_in(focus: Focus) -> Str {
  :every_day   => "days of each outcome"
  :possible    => "days when the trip was possible"
  :impossible  => "days when the trip was impossible"
  :not_offered => "days when the trip was never offered"
  :no_way_out  => "days when the trip out broke"
  :home_late   => "days when you got home late"
  :stranded    => "days that ended stranded overnight"
}

// For example, "possible on 120 of 186 days (65%)".
pub fn share_of(focus: Focus, tally: Tally) -> Text {
  (part, whole) = (focus.count(tally), tally.total())
  if whole == 0 { return "no days" }
  "{focus.label.lower_ascii()} on {part.with_commas()} of {days(whole)} ({percent(part, whole)})"
}

// What's written under a bar.
pub fn band_label(band: Band) -> Text {
  match band.facet {
    :wind => wind_labels[band.index]
    :waves => wave_labels[band.index]
    :month => time.month_names[band.index].first_bytes(3)
    :weekday => weekday_names[band.index].first_bytes(3)
  }
}

pub fn band_name(band: Band) -> Text {
  match band.facet {
    :wind => "Wind {band_label(band)} m/s"
    :waves => "Waves {band_label(band)} m"
    :month => time.month_names[band.index]
    :weekday => weekday_names[band.index]
  }
}

// For example, "January or February; Monday".
pub fn narrowing(chosen: [Band]) -> Text {
  Facet.all
    .map(
      facet => chosen.filter(band => band.facet == facet).map(band => band_name(band)).join(" or ")
    )
    .filter(names => not names.is_empty())
    .join("; ")
}
