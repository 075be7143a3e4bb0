// Every day of every year, as a square in the colour of its outcome.
import page
import time
import ../rules/focus { Focus, covers }
import ../rules/ledger { Entry }
import ../rules/outcome { Outcome }
import ../records/history { first_year, last_year }
import ./account
import ./grid
import ./keys
import ./words

table days_moved_by(key: Str) -> Int? {
  "ArrowUp"    => -1
  "ArrowDown"  => 1
  "ArrowLeft"  => -7
  "ArrowRight" => 7
  "PageUp"     => -364
  "PageDown"   => 364
  else         => none
}

pub view Calendar(days: [Entry], focus: Focus, on.open: time.Date) {
  // The keys keep their own day, so a pointer that leaves the calendar doesn't take it along.
  var pointed_at: time.Date? = none
  var walked_to: time.Date? = none
  var pointer: (F64, F64)? = none

  // A click opens this day, since its own position is rounded, and by then a finger has left.
  var released_on: time.Date? = none

  live cursor = if @pointed_at is none { @walked_to } else { @pointed_at }

  fn point(at: (F64, F64)?) {
    @pointer = at
    @pointed_at = if at is some((x, y)) { date_under(x, y) } else { none }
  }

  // A finger makes no move before it presses, and nor may a mouse after the keys or a story.
  fn press(event: PointerEvent) {
    if event.touch or event.pen or @pointed_at is none { point((event.client_x, event.client_y)) }
  }

  // A finger rolls as it lifts, so a tap goes by where it landed.
  fn move(event: PointerEvent) {
    if not event.touch { point((event.client_x, event.client_y)) }
  }

  // The browser reports no move when the calendar is scrolled under a resting mouse. Tabbing to it
  // scrolls it too, but forgets the pointer, so that the keys go on from the day that was outlined.
  task follow_scrolling {
    run while @pointer is not none

    loop {
      await Window.wait_for(["scroll"])
      point(@pointer)
    }
  }

  fn walk(event: KeyEvent) {
    if keys.is_for_browser(event) { return }
    opens = event.key is "Enter" | " "
    moved = if opens { 0 } else { days_moved_by(event.key) else return }
    date = history.step(@cursor else history.first_date, moved)
    point(none)
    @walked_to = date
    Window.scroll_into_view("year-{date.year}")
    if opens { on.open(date) }
    event.prevent_default()
  }

  <section class="panel calendar" aria-labelledby="calendar-title">
    <header>
      <hgroup>
        <h2 id="calendar-title">"Day by day"</h2>
        <p class="readout" aria-live="polite">{readout(days, @cursor)}</p>
      </hgroup>
    </header>
    <div class="months" aria-hidden="true">
      for name in time.month_names { <span>{name.first_bytes(3)}</span> }
    </div>
    <div
      class="years"
      role="application"
      tabindex="0"
      aria-label="Calendar. The arrow keys choose a day, and Enter opens it."
      on.keydown={walk(event)}
      on.focus={@pointer = none}
    >
      <div
        role="presentation"
        on.pointerdown={press(event)}
        on.pointermove={move(event)}
        on.pointerleave={point(none)}
        on.pointerup={@released_on = @pointed_at}
        on.click={if @released_on.take() is some(date) { on.open(date) }}
      >
        for year in first_year..=last_year {
          <Year
            year={year}
            days={days.filter(day => day.date.year == year)}
            focus={focus}
            cursor={@cursor}
          />
        }
      </div>
    </div>
  </section>
}

fn readout(days: [Entry], cursor: time.Date?) -> Text {
  date = cursor else return "Each column is a week, from Monday down. Click a day for its story."
  day = days.first_where(it => it.date == date) else return "{words.full_date(date)} · Not counted"
  "{words.full_date(date)} · {account.verdict(day.outcome)}"
}

// The day whose square is at this point of the window.
fn date_under(x: F64, y: F64) -> time.Date? {
  for year in first_year..=last_year {
    box = page.rect("#year-{year} svg") else continue
    scale = F64(grid.width) / box.width
    (across, down) = ((x - box.x) * scale, (y - box.y) * scale)
    date = grid.date_at(year, try across.floor().to_int(), try down.floor().to_int())
    if date is not none { return date }
  }

  none
}

view Year(year: time.Year, days: [Entry], focus: Focus, cursor: time.Date?) {
  live share = words.percent(ledger.tally(days).possible, days.size)

  <div class="year" id="year-{year}" data-year={year}>
    <h3>
      "{year} "
      <small>
        if days.is_empty() { "no days" } else { "{@share} possible" }
      </small>
    </h3>
    <div class="weekdays" aria-hidden="true">
      for name in words.weekday_names { <span>{name.first_bytes(3)}</span> }
    </div>
    <svg viewBox="0 0 {grid.width} {grid.height}" role="presentation">
      <path class="blank" d={grid.squares(grid.dates_of(year))}/>
      for outcome in Outcome.all {
        <path
          class="days {outcome.name}"
          class.faded={not covers(focus, outcome)}
          d={grid.squares(days.filter(day => day.outcome == outcome).map(day => day.date))}
        />
      }
      if cursor is some(date) and date.year == year {
        <path class="cursor" d={grid.squares([date])}/>
      }
    </svg>
  </div>
}
