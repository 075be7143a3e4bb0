// How the page's choices are written in its address, so that a link shows what its sender saw.
import ./rules/bands { Band, Facet }
import ./rules/plan { Allowance, Hours, Limit, TownTime }

// Which six years to invent.
pub type Seed = Int where 1 <= it <= last_seed
pub const last_seed = 9999

// This is written as 1100-1500.
pub data HoursParameter { value: Hours }

pub HoursParameter is Shown {
  fn text(self) -> Text { "{digits(@value.from)}-{digits(@value.until)}" }
}

pub HoursParameter is FromText {
  fn read(text: Str) -> HoursParameter? {
    (first, some(second)) = text.cut('-') else return none
    (from, until) = (try TownTime.of(try read_time(first)), try TownTime.of(try read_time(second)))
    if from < until { HoursParameter { value: Hours { from, until } } } else { none }
  }
}

// This is written as 0800, and is left out for any time.
pub data LimitParameter { value: Limit? = none }

pub LimitParameter is Shown {
  fn text(self) -> Text { @value.map(limit => digits(limit)) else "" }
}

pub LimitParameter is FromText {
  fn read(text: Str) -> LimitParameter? {
    limit = try Limit.of(try read_time(text))
    LimitParameter { value: limit }
  }
}

// This is written as 10, and is left out for not at all. No other spelling, such as 010, is read.
pub data AllowanceParameter { value: Allowance = 0 }

pub AllowanceParameter is Shown {
  fn text(self) -> Text { "{@value}" }
}

pub AllowanceParameter is FromText {
  fn read(text: Str) -> AllowanceParameter? {
    value = try Allowance.of(try text.to_int())
    if text == "{value}" { AllowanceParameter { value } } else { none }
  }
}

fn digits(minute: Int) -> Text { (minute / 60 * 100 + minute % 60).zero_pad(4) }

fn read_time(text: Str) -> Int? {
  if text.size != 4 { return none }
  (hour, minute) = (try text.bytes[..2].parse_digits(10), try text.bytes[2..].parse_digits(10))
  if minute < 60 { hour * 60 + minute } else { none }
}

// This is written as month-1.month-2.weekday-5, where each chart's bars count from 1.
pub data BandsParameter { value: List<Band> = [] }

pub BandsParameter is Shown {
  fn text(self) -> Text {
    @value.map(band => "{band.facet.name}-{band.index + 1}").join(".")
  }
}

pub BandsParameter is FromText {
  fn read(text: Str) -> BandsParameter? {
    var value = List<Band>()
    for part in text.split('.') {
      if part.is_empty() { continue }
      band = try read_band(part)
      if not value.has(band) { value.push(band) }
    }

    BandsParameter { value }
  }
}

fn read_band(text: Str) -> Band? {
  (name, some(number)) = text.cut('-') else return none
  (facet, position) = (try Facet.from_name(name), try number.to_int())
  if 1 <= position <= facet.band_count { Band { facet, index: position - 1 } } else { none }
}
