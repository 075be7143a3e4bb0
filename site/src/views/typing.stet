// Which time she means by the keys that she has typed on a closed list.
//
// The browser would pick a time at every key, and takes 11 for "the second that starts with 1".
import ./words { clock }

const pause_ms = 1000.0

// The keys are split where she paused, since she may have begun again there, or may just be slow.
pub type Typed { runs: List<Text> = [], last_key_ms: F64 = 0.0 }

pub fn Typed.new() -> Typed { Typed {} }

pub fn is_part_of_a_time(key: Str) -> Bool { key.size == 1 and key[0] is '0'..='9' | ':' }

pub fn Typed.add(edit self, key: Str, at_ms: F64) {
  // Nobody begins again halfway through the minutes.
  if @runs.last() is some(run)
      and (at_ms - @last_key_ms < pause_ms
        or (run.cut(':').1 is some(minutes) and minutes.size < 2)) {
    @runs[@runs.size - 1].add(key)
  } else {
    @runs.push(key)
  }

  @last_key_ms = at_ms
}

// This reads as many of the last runs as make a time. The colon can only be left out within one,
// so that 17 and then 15 is 15:00.
pub fn Typed.time(self, choices: [Int]) -> Int? {
  claim if result is some(time) { choices.has(time) }

  for start in 0..@runs.size {
    keys = @runs[start..].join("")
    if choices.first_where(time => begins(keys, clock(time))) is some(time) { return time }
  }

  last = try @runs.last()
  choices.first_where(time => begins(last, clock(time).replace(":", "")))
}

// The hour has to be whole, though 9 will do for 09.
fn begins(keys: Str, written: Str) -> Bool {
  (keys.size >= 2 and written.starts_with(keys)) or written.starts_with("0{keys}")
}
