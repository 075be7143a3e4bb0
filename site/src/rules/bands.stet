// The bars that the charts sort days into, and narrowing the page to some of them.
import ./ledger { Entry, Tally, tally }

pub table Facet | band_count: Size {
  wind          | 7
  waves         | 7
  month         | 12
  weekday       | 7
}

pub data Band { facet: Facet, index: Int } where 0 <= index < facet.band_count

// What each bar stands for. Wind goes in steps of 3 m/s from 6, and waves in whole metres. The last
// band has no top.
pub spec fn falls_in(day: Entry, facet: Facet, index: Int) -> Bool {
  match facet {
    :wind =>
      (index == 0 or 3 + 3 * index <= day.sea.wind) and (index == 6 or day.sea.wind < 6 + 3 * index)
    :waves => 10 * index <= day.sea.waves and (index == 6 or day.sea.waves < 10 + 10 * index)
    :month => day.date.month == index + 1
    :weekday => day.date.weekday() == index + 1
  }
}

pub fn band_of(day: Entry, facet: Facet) -> Int {
  claim 0 <= result < facet.band_count
  claim every index in 0..facet.band_count { falls_in(day, facet, index) == (index == result) }

  match facet {
    :wind => (Int(day.sea.wind) / 3 - 1).clamp(0, 6)
    :waves => min(Int(day.sea.waves) / 10, 6)
    :month => day.date.month - 1
    :weekday => day.date.weekday() - 1
  }
}

// One tally for each bar of a chart.
pub fn histogram(days: [Entry], facet: Facet) -> List<Tally> {
  claim result.size == facet.band_count
  claim every index, bar in result {
    bar == tally(days.filter(day => band_of(day, facet) == index))
  }

  List.filled_by(facet.band_count, index => tally(days.filter(day => band_of(day, facet) == index)))
}

// A chart lets a day through if none of its bars is chosen, or if the day is in one that is.
pub spec fn lets_through(facet: Facet, chosen: [Band], day: Entry) -> Bool {
  (every band in chosen { band.facet != facet })
    or (any band in chosen { band.facet == facet and falls_in(day, facet, band.index) })
}

pub fn is_counted(day: Entry, chosen: [Band]) -> Bool {
  claim result == every facet: Facet { lets_through(facet, chosen, day) }

  chosen.all(band => chosen.has(Band { facet: band.facet, index: band_of(day, band.facet) }))
}

pub fn narrow(days: [Entry], chosen: [Band]) -> List<Entry> {
  claim if chosen.is_empty() { result == days }
  claim result == days.filter(day => every facet: Facet { lets_through(facet, chosen, day) })

  days.filter(day => is_counted(day, chosen))
}

// A chart is narrowed by the other charts alone, so that its other bars are still there to click.
pub spec fn others_let_through(facet: Facet, chosen: [Band], day: Entry) -> Bool {
  every other: Facet { other == facet or lets_through(other, chosen, day) }
}

pub fn bars(days: [Entry], chosen: [Band], facet: Facet) -> List<Tally> {
  spec left = days.filter(day => others_let_through(facet, chosen, day))
  claim never panics
  claim result.size == facet.band_count
  claim every index, bar in result {
    bar == tally(left.filter(day => falls_in(day, facet, index)))
  }

  others = chosen.filter(band => band.facet != facet)
  prove every day: Entry {
    is_counted(day, others) == others_let_through(facet, chosen, day)
  }

  prove narrow(days, others) == left

  histogram(narrow(days, others), facet)
}

pub fn toggled(chosen: [Band], clicked: Band) -> List<Band> {
  claim every band: Band { result.has(band) == (chosen.has(band) != (band == clicked)) }

  if chosen.has(clicked) { return chosen.filter(band => band != clicked) }
  (chosen + [clicked]).sorted_by(band => (Int(band.facet), band.index))
}
