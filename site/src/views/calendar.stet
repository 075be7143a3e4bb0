// Every day of every year, as a square in the colour of its outcome.
import time
import ../rules/focus { Focus, covers }
import ../rules/ledger { Entry }
import ../rules/outcome { Outcome }
import ../records/history { first_year, last_year }
import ./grid
import ./words

pub view Calendar(days: [Entry], focus: Focus) {
  <section class="panel calendar" aria-labelledby="calendar-title">
    <header>
      <hgroup>
        <h2 id="calendar-title">"Day by day"</h2>
        <p>"Each column is a week, from Monday at the top to Sunday."</p>
      </hgroup>
    </header>
    <div class="months" aria-hidden="true">
      for name in time.month_names { <span>{name.first_bytes(3)}</span> }
    </div>
    for year in first_year..=last_year {
      <Year year={year} days={days.filter(day => day.date.year == year)} focus={focus}/>
    }
  </section>
}

view Year(year: time.Year, days: [Entry], focus: Focus) {
  live tally = ledger.tally(days)
  live share = words.percent(@tally.possible, days.size)

  <div class="year" data-year={year}>
    <h3>
      "{year} "
      <small>
        if days.is_empty() { "no days" } else { "{@share} possible" }
      </small>
    </h3>
    <svg viewBox="0 0 {grid.width} {grid.height}" role="img" aria-label="The days of {year}">
      <path class="blank" d={grid.squares(grid.dates_of(year))}/>
      for outcome in Outcome.all {
        <path
          class="days {outcome.name}"
          class.faded={not covers(focus, outcome)}
          d={grid.squares(days.filter(day => day.outcome == outcome).map(day => day.date))}
        />
      }
    </svg>
  </div>
}
