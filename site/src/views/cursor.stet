// Which day of the calendar is outlined, and which one a click or a key opens.
//
// The pointer and the keys each keep a day. The pointer's wins whenever it has one, and otherwise
// the keys' shows. A key goes on from the day that's outlined and takes the pointer's away, until
// the pointer next moves or is pressed.
import page
import time
import ../records/history { first_year, last_year }
import ./grid
import ./keys

pub type Cursor {
  pointed_at: time.Date? = none,
  walked_to: time.Date? = none,
  // A click opens this day, since its own position is rounded, and by then a finger has left.
  released_on: time.Date? = none,
}

pub fn Cursor.new() -> Cursor { Cursor {} }

pub fn Cursor.outlined(self) -> time.Date? {
  if @pointed_at is none { @walked_to } else { @pointed_at }
}

// The date is none if the pointer is on no square.
fn Cursor.point_at(edit self, date: time.Date?) { @pointed_at = date }

fn Cursor.release(edit self) { @released_on = @pointed_at }

// Returns the day to open, if the pointer was let go on one.
fn Cursor.click(edit self) -> time.Date? { @released_on.take() }

// Returns the day that the keys have reached.
fn Cursor.walk(edit self, days: Int) -> time.Date {
  date = history.step(@outlined() else history.first_date, days)
  (@pointed_at, @walked_to) = (none, date)
  date
}

table days_moved_by(key: Str) -> Int? {
  "ArrowUp"    => -1
  "ArrowDown"  => 1
  "ArrowLeft"  => -7
  "ArrowRight" => 7
  "PageUp"     => -364
  "PageDown"   => 364
  else         => none
}

// This is measured from the top left corner of the window.
data Point { x: F64, y: F64 }

// Passes the pointer, the keys and scrolling on to the cursor. Each year in `children` has to have
// its `year_id`, and its squares in an svg.
pub view DayPicker(edit cursor: Cursor, on.open: time.Date, children: view()) {
  // Where the pointer rests. Any edit to the cursor draws the calendar again, so this is kept out
  // of it, and a move within one square leaves it alone.
  var pointer: Point? = none

  fn point(at: Point?) {
    @pointer = at
    date = if at is some(place) { date_under(place) } else { none }
    if date != @cursor.pointed_at { @cursor.point_at(date) }
  }

  // A finger makes no move before it presses, and nor may a mouse after the keys or a story.
  fn press(event: PointerEvent) {
    if event.touch or event.pen or @cursor.pointed_at is none { point(point_of(event)) }
  }

  // A finger rolls as it lifts, so a tap goes by where it landed.
  fn move(event: PointerEvent) {
    if not event.touch { point(point_of(event)) }
  }

  // The browser reports no move when the calendar is scrolled under a resting mouse. Tabbing to it
  // or pressing a key can scroll it too, so those forget where the pointer is.
  task follow_scrolling {
    run while @pointer is not none

    loop {
      await Window.wait_for(["scroll"])
      point(@pointer)
    }
  }

  fn press_key(event: KeyEvent) {
    if keys.is_for_browser(event) { return }
    opens = event.key is "Enter" | " "
    moved = if opens { 0 } else { days_moved_by(event.key) else return }
    date = @cursor.walk(moved)
    @pointer = none
    Window.scroll_into_view(year_id(date.year))
    if opens { on.open(date) }
    event.prevent_default()
  }

  <div
    class="years"
    role="application"
    tabindex="0"
    aria-label="Calendar. The arrow keys choose a day, and Enter opens it."
    on.keydown={press_key(event)}
    on.focus={@pointer = none}
  >
    <div
      role="presentation"
      on.pointerdown={press(event)}
      on.pointermove={move(event)}
      on.pointerleave={point(none)}
      on.pointerup={@cursor.release()}
      on.click={if @cursor.click() is some(date) { on.open(date) }}
    >
      children()
    </div>
  </div>
}

pub fn year_id(year: time.Year) -> HtmlName { "year-{year}" }

fn point_of(event: PointerEvent) -> Point { Point { x: event.client_x, y: event.client_y } }

// The day whose square is at this point.
fn date_under(point: Point) -> time.Date? {
  for year in first_year..=last_year {
    box = page.rect("#{year_id(year)} svg") else continue
    scale = F64(grid.width) / box.width
    (across, down) = ((point.x - box.x) * scale, (point.y - box.y) * scale)
    date = grid.date_at(year, try across.floor().to_int(), try down.floor().to_int())
    if date is not none { return date }
  }

  none
}
