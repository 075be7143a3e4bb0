// The day from 06:00 to 23:00, on which a resident brushes her hours.
import ../rules/brush { Grip }
import ../rules/plan { Hours, closing, opening, quarter_hour }
import ../rules/service { Minute }
import ./keys
import ./words

const day_length = closing - opening

data Gesture { pointer: Int, before: Hours, grip: Grip, pressed_x: F64, has_moved: Bool = false }

// How far across the timeline a time is, in percent.
fn across(minute: Int) -> F64 { F64(minute - opening) * 100.0 / F64(day_length) }

// How far a visit has been slid, from 0 at the start of the day to 1 at its end.
fn along(hours: Hours) -> F64 {
  room = day_length - hours.length()
  if room == 0 { 0.5 } else { F64(hours.from - opening) / F64(room) }
}

fn minutes_in(pixels: F64, width: F64) -> Minute {
  (pixels / width * F64(day_length)).round().to_int_clamped(0, day_length)
}

fn minute_under(event: PointerEvent) -> Minute { opening + minutes_in(event.x, event.width) }

// `children` is drawn behind the brush.
pub view Timeline(edit hours: Hours, children: view()) {
  var gesture: Gesture? = none

  fn press(event: PointerEvent) {
    if event.button != 0 or @gesture is not none { return }
    reach = minutes_in(if event.touch { 18.0 } else { 9.0 }, event.width)
    minute = minute_under(event)

    // Only the label is above the timeline. It holds the whole visit, and may be wider than that.
    grip = if event.y < 0.0 { Grip.middle(minute) } else { brush.grab(@hours, minute, reach) }
    @gesture = Gesture { pointer: event.id, before: @hours, grip, pressed_x: event.x }
  }

  fn move(event: PointerEvent) {
    held = @gesture else return

    // A hand shakes a little in a click, and that shouldn't draw a visit of fifteen minutes.
    is_still = not held.has_moved and (event.x - held.pressed_x).abs() < 4.0
    if event.id != held.pointer or is_still { return }
    @hours = brush.drag(held.before, held.grip, minute_under(event))
    @gesture = Gesture { ..held, has_moved: true }
  }

  // A click outside the hours moves them there.
  fn release(event: PointerEvent) {
    held = @gesture else return
    if event.id != held.pointer { return }
    if not held.has_moved and held.grip is :outside(_) {
      @hours = brush.slide(@hours, minute_under(event) - @hours.length() / 2)
    }

    @gesture = none
  }

  fn abandon() {
    held = @gesture else return
    @hours = held.before
    @gesture = none
  }

  fn nudge(event: KeyEvent, minutes: Int) {
    if keys.is_for_browser(event) { return }
    @hours = brush.slide(@hours, @hours.from + minutes)
    event.prevent_default()
  }

  <div
    class="timeline"
    role="slider"
    tabindex="0"
    aria-label="Hours in town"
    aria-valuemin={opening}
    aria-valuemax={closing - @hours.length()}
    aria-valuenow={@hours.from}
    aria-valuetext={words.span(@hours)}
    on.pointerdown={press(event)}
    on.pointermove={move(event)}
    on.pointerup={release(event)}
    on.pointercancel={abandon()}
    on.keydown.escape={if not keys.is_for_browser(event) { abandon() }}
    on.keydown.left={nudge(event, -quarter_hour)}
    on.keydown.right={nudge(event, quarter_hour)}
  >
    children()
    <div
      class="brush"
      style.left="{across(@hours.from)}%"
      style.right="{100.0 - across(@hours.until)}%"
    >
      <span class="label" style.--along={along(@hours)}>{words.span(@hours)}</span>
    </div>
  </div>
  <div class="hours-axis" aria-hidden="true">
    for hour in opening / 60..=closing / 60 {
      <span style.left="{across(hour * 60)}%">{hour.zero_pad(2)}</span>
    }
  </div>
}
