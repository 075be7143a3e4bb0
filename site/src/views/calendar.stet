// Every day of every year, as a square in the colour of its outcome.
import time
import ../rules/focus { Focus, covers }
import ../rules/ledger { Entry }
import ../rules/outcome { Outcome }
import ../records/history { first_year, last_year }
import ./account
import ./grid
import ./keys
import ./words

table days_moved_by(key: Str) -> Int? {
  "ArrowUp"    => -1
  "ArrowDown"  => 1
  "ArrowLeft"  => -7
  "ArrowRight" => 7
  "PageUp"     => -364
  "PageDown"   => 364
  else         => none
}

pub view Calendar(days: [Entry], focus: Focus, on.open: time.Date) {
  // The keys keep their own day, so a pointer that leaves the calendar doesn't take it along.
  var pointed_at: time.Date? = none
  var walked_to: time.Date? = none

  live cursor = if @pointed_at is none { @walked_to } else { @pointed_at }

  fn walk(event: KeyEvent) {
    if keys.is_for_browser(event) { return }
    opens = event.key is "Enter" | " "
    moved = if opens { 0 } else { days_moved_by(event.key) else return }
    date = history.step(@cursor else history.first_date, moved)
    (@pointed_at, @walked_to) = (none, date)
    Window.scroll_into_view("year-{date.year}")
    if opens { on.open(date) }
    event.prevent_default()
  }

  <section class="panel calendar" aria-labelledby="calendar-title">
    <header>
      <hgroup>
        <h2 id="calendar-title">"Day by day"</h2>
        <p class="readout" aria-live="polite">{readout(days, @cursor)}</p>
      </hgroup>
    </header>
    <div class="months" aria-hidden="true">
      for name in time.month_names { <span>{name.first_bytes(3)}</span> }
    </div>
    <div
      class="years"
      role="application"
      tabindex="0"
      aria-label="Calendar. The arrow keys choose a day, and Enter opens it."
      on.keydown={walk(event)}
      on.pointerleave={@pointed_at = none}
    >
      for year in first_year..=last_year {
        <Year
          year={year}
          days={days.filter(day => day.date.year == year)}
          focus={focus}
          cursor={@cursor}
          on.point={@pointed_at = value}
          on.open={on.open(value)}
        />
      }
    </div>
  </section>
}

fn readout(days: [Entry], cursor: time.Date?) -> Text {
  date = cursor else return "Each column is a week, from Monday down. Click a day for its story."
  day = days.first_where(it => it.date == date) else return "{words.full_date(date)} · Not counted"
  "{words.full_date(date)} · {account.verdict(day.outcome)}"
}

fn date_under(year: time.Year, event: PointerEvent) -> time.Date? {
  scale = F64(grid.width) / event.width
  grid.date_at(year, try (event.x * scale).floor().to_int(), try (event.y * scale).floor().to_int())
}

view Year(
  year: time.Year,
  days: [Entry],
  focus: Focus,
  cursor: time.Date?,
  on.point: time.Date?,
  on.open: time.Date,
) {
  live share = words.percent(ledger.tally(days).possible, days.size)

  <div class="year" id="year-{year}" data-year={year}>
    <h3>
      "{year} "
      <small>
        if days.is_empty() { "no days" } else { "{@share} possible" }
      </small>
    </h3>
    <div class="weekdays" aria-hidden="true">
      for name in words.weekday_names { <span>{name.first_bytes(3)}</span> }
    </div>
    <svg
      viewBox="0 0 {grid.width} {grid.height}"
      role="presentation"
      on.pointermove={on.point(date_under(year, event))}
      on.click={if date_under(year, event) is some(date) { on.open(date) }}
    >
      <path class="blank" d={grid.squares(grid.dates_of(year))}/>
      for outcome in Outcome.all {
        <path
          class="days {outcome.name}"
          class.faded={not covers(focus, outcome)}
          d={grid.squares(days.filter(day => day.outcome == outcome).map(day => day.date))}
        />
      }
      if cursor is some(date) and date.year == year {
        <path class="cursor" d={grid.squares([date])}/>
      }
    </svg>
  </div>
}
