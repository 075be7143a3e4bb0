// Which hours she means by the keys that she has typed on a closed list of times.
//
// The browser would pick a time at every key, and takes 11 for "the second that starts with 1".
import ../rules/brush { End }
import ../rules/plan { Hours }
import ./keys
import ./words { clock }

const pause_ms = 1000.0

// What she has typed in one list, with the hours before she began and the hours that it gave. The
// keys are split into runs where she paused, since she may have begun again there, or may be slow.
pub type Typing { before: Hours, after: Hours, runs: List<Text> = [], last_key_ms: F64 = 0.0 }

pub fn Typing.new(hours: Hours) -> Typing { Typing { before: hours, after: hours } }

pub fn is_part_of_a_time(event: KeyEvent) -> Bool {
  not keys.is_for_browser(event) and event.key.size == 1 and event.key[0] is '0'..='9' | ':'
}

// Returns the hours after one more key. The 10 on the way to 10:30 can take the other end along, so
// each key starts from the same hours, unless something else has changed them since the last.
pub fn Typing.press(edit self, event: KeyEvent, end: End, hours: Hours) -> Hours {
  if hours != @after { self = Typing(hours) }
  @add(event.key, event.time_stamp)
  @after = @time(end.choices()).map(time => end.set(@before, time)) else @before
  @after
}

fn Typing.add(edit self, key: Str, at_ms: F64) {
  // Nobody begins again halfway through the minutes.
  if @runs.last() is some(run)
      and (at_ms - @last_key_ms < pause_ms
        or (run.cut(':').1 is some(minutes) and minutes.size < 2)) {
    @runs[@runs.size - 1].add(key)
  } else {
    @runs.push(key)
  }

  @last_key_ms = at_ms
}

// This reads as many of the last runs as make a time. The colon can only be left out within one,
// so that 17 and then 15 is 15:00.
fn Typing.time(self, choices: [Int]) -> Int? {
  claim if result is some(time) { choices.has(time) }

  for start in 0..@runs.size {
    typed = @runs[start..].join("")
    if choices.first_where(time => begins(typed, clock(time))) is some(time) { return time }
  }

  last = try @runs.last()
  choices.first_where(time => begins(last, clock(time).replace(":", "")))
}

// The hour has to be whole, though 9 will do for 09.
fn begins(typed: Str, written: Str) -> Bool {
  (typed.size >= 2 and written.starts_with(typed)) or written.starts_with("0{typed}")
}
