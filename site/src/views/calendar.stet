// Every day of every year, as a square in the colour of its outcome.
import time
import ../rules/focus { Focus, covers }
import ../rules/ledger { Entry }
import ../rules/outcome { Outcome }
import ../records/history { first_year, last_year }
import ./account
import ./cursor { Cursor, DayPicker, year_id }
import ./grid
import ./words

pub view Calendar(days: [Entry], focus: Focus, on.open: time.Date) {
  var cursor = Cursor()

  live outlined = @cursor.outlined()

  <section class="panel calendar" aria-labelledby="calendar-title">
    <header>
      <hgroup>
        <h2 id="calendar-title">"Day by day"</h2>
        <p class="readout" aria-live="polite">{readout(days, @outlined)}</p>
      </hgroup>
    </header>
    <div class="months" aria-hidden="true">
      for name in time.month_names { <span>{name.first_bytes(3)}</span> }
    </div>
    <DayPicker cursor={edit @cursor} on.open={on.open(value)}>
      for year in first_year..=last_year {
        <Year
          year={year}
          days={days.filter(day => day.date.year == year)}
          focus={focus}
          outlined={@outlined}
        />
      }
    </DayPicker>
  </section>
}

fn readout(days: [Entry], outlined: time.Date?) -> Text {
  date = outlined else return "Each column is a week, from Monday down. Click a day for its story."
  day = days.first_where(it => it.date == date) else return "{words.full_date(date)} · Not counted"
  "{words.full_date(date)} · {account.verdict(day.outcome)}"
}

view Year(year: time.Year, days: [Entry], focus: Focus, outlined: time.Date?) {
  live share = words.percent(ledger.tally(days).possible, days.size)

  <div class="year" id={year_id(year)} data-year={year}>
    <h3>
      "{year} "
      <small>
        if days.is_empty() { "no days" } else { "{@share} possible" }
      </small>
    </h3>
    <div class="weekdays" aria-hidden="true">
      for name in words.weekday_names { <span>{name.first_bytes(3)}</span> }
    </div>
    <svg viewBox="0 0 {grid.width} {grid.height}" role="presentation">
      <path class="blank" d={grid.squares(grid.dates_of(year))}/>
      for outcome in Outcome.all {
        <path
          class="days {outcome.name}"
          class.faded={not covers(focus, outcome)}
          d={grid.squares(days.filter(day => day.outcome == outcome).map(day => day.date))}
        />
      }
      if outlined is some(date) and date.year == year {
        <path class="cursor" d={grid.squares([date])}/>
      }
    </svg>
  </div>
}
