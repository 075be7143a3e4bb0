// The bars that the charts sort days into, and narrowing the page to some of them.
import ./ledger { Entry, Tally, tally }

pub table Facet | band_count: Size {
  wind          | 7
  waves         | 7
  month         | 12
  weekday       | 7
}

pub data Band { facet: Facet, index: Int }

// Wind goes in steps of 3 m/s from 6, and waves in whole metres. The last band has no top.
pub fn band_of(day: Entry, facet: Facet) -> Int {
  claim 0 <= result < facet.band_count

  match facet {
    :wind => (Int(day.sea.wind) / 3 - 1).clamp(0, 6)
    :waves => min(Int(day.sea.waves) / 10, 6)
    :month => day.date.month - 1
    :weekday => day.date.weekday() - 1
  }
}

// One tally for each bar of a chart.
pub fn histogram(days: [Entry], facet: Facet) -> List<Tally> {
  claim result.size == facet.band_count
  claim every index, bar in result {
    bar == tally(days.filter(day => band_of(day, facet) == index))
  }

  List.filled_by(facet.band_count, index => tally(days.filter(day => band_of(day, facet) == index)))
}

// A day has to be in one of the chosen bars of each chart that has any.
pub fn is_counted(day: Entry, chosen: [Band]) -> Bool {
  chosen.all(band => chosen.has(Band { facet: band.facet, index: band_of(day, band.facet) }))
}

pub fn narrow(days: [Entry], chosen: [Band]) -> List<Entry> {
  claim if chosen.is_empty() { result == days }

  days.filter(day => is_counted(day, chosen))
}

// A chart is narrowed by the other charts alone, so that its other bars are still there to click.
pub fn bars(days: [Entry], chosen: [Band], facet: Facet) -> List<Tally> {
  histogram(narrow(days, chosen.filter(band => band.facet != facet)), facet)
}

pub fn toggled(chosen: [Band], clicked: Band) -> List<Band> {
  if chosen.has(clicked) { return chosen.filter(band => band != clicked) }
  (chosen + [clicked]).sorted_by(band => (Int(band.facet), band.index))
}
