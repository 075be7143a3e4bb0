// How dragging along the day changes the hours. Positions are in minutes after midnight.
import ./plan { Hours, TownTime, closing, opening, quarter_hour }
import ./service

// What the pointer took hold of. A drag draws from the anchor, which is the other edge, or the
// place outside the visit where she pressed.
pub type Grip =
  | edge(anchor: TownTime)
  | middle(pressed_at: service.Minute)
  | outside(anchor: TownTime)

// The nearest quarter of an hour that's within the day.
pub fn snap(minute: Int) -> TownTime {
  claim if opening <= minute <= closing { (result - minute).abs() <= quarter_hour / 2 }

  (minute.clamp(opening, closing) + quarter_hour / 2) / quarter_hour * quarter_hour
}

// `reach` is how near to an edge a press has to be. A short visit keeps a middle to hold it by.
pub fn grab(hours: Hours, minute: service.Minute, reach: service.Minute) -> Grip {
  claim never panics
  claim (result is :outside(_)) == (minute < hours.from - reach or minute > hours.until + reach)
  claim match result {
    :outside(anchor) => anchor == snap(minute)
    :middle(pressed_at) => pressed_at == minute and hours.from < minute < hours.until
    :edge(anchor) => (anchor == hours.until and (minute - hours.from).abs() <= reach)
      or (anchor == hours.from and (minute - hours.until).abs() <= reach)
  }

  inside = min(reach, hours.length() / 4)
  if hours.from - reach <= minute <= hours.from + inside { return :edge(hours.until) }
  if hours.until - inside <= minute <= hours.until + reach { return :edge(hours.from) }
  if hours.from < minute < hours.until { :middle(minute) } else { :outside(snap(minute)) }
}

// `before` is the hours as they were at the press.
pub fn drag(before: Hours, grip: Grip, minute: service.Minute) -> Hours {
  claim never panics
  claim if grip is :middle(_) { result.length() == before.length() }
  claim if grip is :middle(pressed_at) {
    result == slide(before, before.from + (minute - pressed_at))
  }

  // The edge that she isn't holding stays put, and the other follows the pointer.
  claim if (grip is :edge(anchor) | :outside(anchor)) and snap(minute) != anchor {
    (result.from, result.until) == (min(anchor, snap(minute)), max(anchor, snap(minute)))
  }

  match grip {
    :middle(pressed_at) => slide(before, before.from + minute - pressed_at)
    :edge(anchor) | :outside(anchor) => between(anchor, snap(minute))
  }
}

// From the press to the release: the edge that she pulls goes to the pointer, and the other stays.
pub proof fn pulls_only_that_edge(hours: Hours, reach: service.Minute, to: TownTime) {
  claim if to < hours.until {
    drag(hours, grab(hours, hours.from, reach), to) == Hours { from: to, until: hours.until }
  }

  claim if to > hours.from {
    drag(hours, grab(hours, hours.until, reach), to) == Hours { from: hours.from, until: to }
  }
}

// The same length of visit, starting as near to `from` as the day allows.
pub fn slide(hours: Hours, from: Int) -> Hours {
  claim result.length() == hours.length()
  claim every other: Hours {
    if other.length() == hours.length() { (result.from - from).abs() <= (other.from - from).abs() }
  }

  start = min(snap(from), closing - hours.length())
  Hours { from: start, until: start + hours.length() }
}

fn between(a: TownTime, b: TownTime) -> Hours {
  if a != b { return Hours { from: min(a, b), until: max(a, b) } }
  start = min(a, closing - quarter_hour)
  Hours { from: start, until: start + quarter_hour }
}

// An end that's set past the other end takes the visit along with it.
fn start_at(hours: Hours, from: TownTime) -> Hours {
  claim if from < closing { result.from == from }
  claim if from < hours.until { result.until == hours.until }

  between(from, if from < hours.until { hours.until } else { snap(from + hours.length()) })
}

fn end_at(hours: Hours, until: TownTime) -> Hours {
  claim if until > opening { result.until == until }
  claim if until > hours.from { result.from == hours.from }

  between(if until > hours.from { hours.from } else { snap(until - hours.length()) }, until)
}

// Each end of a visit has a list, whose times go from `first` to `last`.
pub table End | label: Str | first: TownTime        | last: TownTime {
  from        | "From"     | opening                | closing - quarter_hour
  until       | "Until"    | opening + quarter_hour | closing
}

pub fn End.choices(self) -> List<Int> {
  List.filled_by((@last - @first) / quarter_hour + 1, step => @first + step * quarter_hour)
}

pub fn End.of(self, hours: Hours) -> TownTime {
  if self == :from { hours.from } else { hours.until }
}

// The hours, once this end of them is put at one of its times.
pub fn End.set(self, hours: Hours, minute: Int) -> Hours {
  if self == :from { start_at(hours, snap(minute)) } else { end_at(hours, snap(minute)) }
}
