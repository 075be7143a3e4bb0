import time
import ./service { Sea }

fn entry(month: time.Month, wind: u8, waves: u8) -> Entry {
  Entry {
    date: time.Date { year: 2026, month, day: 1 },
    sea: Sea { wind, waves },
    outcome: :not_offered,
    culprit: none,
    trip: none,
    promised_stay: none,
    possible_stay: none,
    sailings: 0,
    sailings_run: 0,
  }
}

test "a reading on the edge of a band belongs to the higher one" {
  winds: List<u8> = [0, 5, 6, 8, 9, 20, 21, 255]
  expect winds.map(wind => band_of(entry(1, wind, 0), :wind)) == [0, 0, 1, 1, 2, 5, 6, 6]
  heights: List<u8> = [0, 9, 10, 59, 60, 255]
  expect heights.map(waves => band_of(entry(1, 0, waves), :waves)) == [0, 0, 1, 5, 6, 6]
}

test "bars of one chart add days, and bars of another take them away" {
  days = [entry(1, 4, 0), entry(2, 4, 0), entry(2, 25, 0), entry(3, 25, 0)]
  winter: List<Band> = [Band { facet: :month, index: 0 }, Band { facet: :month, index: 1 }]
  expect narrow(days, winter) == days[..3]

  winter_storms = toggled(winter, Band { facet: :wind, index: 6 })
  expect narrow(days, winter_storms) == [days[2]]
  expect bars(days, winter_storms, :wind).map(bar => bar.total()) == [2, 0, 0, 0, 0, 0, 1]
  expect toggled(winter_storms, Band { facet: :wind, index: 6 }) == winter
}
