import ../rules/samples { at, hospital }

const choices = List.filled_by(69, i => at(600) + i * 15)

// A space is a pause.
fn meant_by(keys: Str) -> Int? {
  var typed = Typing(hospital.hours), now = 0.0
  for key in keys.chars {
    now += if key == ' ' { 2000.0 } else { 100.0 }
    if key != ' ' { typed.add("{key}", now) }
  }

  typed.time(choices)
}

fn spellings(time: Int) -> List<Text> {
  hours = ["{time / 60}", (time / 60).zero_pad(2)]
  minutes = (time % 60).zero_pad(2)
  hours.flat_map(hour => {
    with_minutes: List<Text> = ["{hour}:{minutes}", "{hour}{minutes}"]
    if time % 60 == 0 { with_minutes + [hour] } else { with_minutes }
  })
}

test "every time is read, however it's spelled, and whichever time was typed before it" {
  for time in choices {
    for keys in spellings(time) {
      expect meant_by(keys) == time
      for earlier in choices.flat_map(spellings) { expect meant_by("{earlier} {keys}") == time }
    }
  }
}

test "every time is read with a pause after any of its keys" {
  for time in choices {
    for pauses in 0..16 {
      keys = List.filled_by(
        5,
        i => "{Char(clock(time)[i])}{if (pauses >> i) & 1 == 1 { " " } else { "" }}",
      )
      expect meant_by(keys.join("")) == time
    }
  }
}

test "a stray first digit is no time, and she can begin again after it" {
  expect ["", "0", "1", "2", ":"].all(keys => meant_by(keys) is none)
  expect meant_by("1 17") == at(1700) and meant_by("1 11") == at(1100)
}

test "a time that isn't in the list is none, even though it began as one" {
  expect ["17:10", "1 7 : 2 0", "1720", "23:15", "24", "5"].all(keys => meant_by(keys) is none)
}
