import ../rules/samples { times }

fn count_rounds(month: time.Month, day: time.Day) -> Int {
  rounds(time.Date { year: 2026, month, day }).size
}

test "the first round of a weekday connects from end to end" {
  expect rounds(time.Date { year: 2026, month: 3, day: 2 })[0] == Round {
    to_pier: times(610, 630),
    out: times(645, 730),
    to_town: times(740, 805),
    to_quay: times(705, 730),
    back: times(745, 830),
    to_village: times(840, 900),
  }
}

test "a week has more rounds in summer than in winter" {
  expect [2, 3, 4, 5, 6, 7, 8].map(day => count_rounds(3, day)) == [4, 4, 3, 4, 5, 2, 2]
  expect [1, 2, 3, 4, 5, 6, 7].map(day => count_rounds(6, day)) == [6, 6, 6, 6, 6, 4, 2]
}

test "nothing runs on Christmas Day or New Year's Day" {
  expect count_rounds(12, 25) == 0 and count_rounds(1, 1) == 0
  expect extras(time.Date { year: 2026, month: 12, day: 25 }).is_empty()
}
