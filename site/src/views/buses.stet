// The table of which buses to take, and how often each such trip held.
import fields
import extra/data_table
import ../rules/ledger { Entry }
import ../rules/routines { Routine }
import ./words { clock }

pub data Row {
  leaves_home: Text,
  leaves_town: Text,
  gets_home: Text,
  away: Text,
  weekdays: Text,
  days: Text,
  held: Text,
}

pub Row is fields.Fields

fn row_of(routine: Routine, all_days: [Entry]) -> Row {
  times = routine.schedule
  Row {
    leaves_home: clock(times.leaves_home),
    leaves_town: clock(times.leaves_town),
    gets_home: clock(times.gets_home),
    away: words.duration(times.gets_home - times.leaves_home),
    weekdays: words.seasons(routines.seasons(routine, all_days)),
    days: routine.days.with_commas(),
    held: "{routine.held.with_commas()} ({words.percent(routine.held, routine.days)})",
  }
}

// The rows count `days`, which the bars have left, but their months go by `all_days`.
pub view Buses(days: [Entry], all_days: [Entry]) {
  live rows = routines.gather(days).map(routine => row_of(routine, all_days))

  <section class="panel buses" aria-labelledby="buses-title">
    <header>
      <hgroup>
        <h2 id="buses-title">"Which buses to take"</h2>
        <p>
          "By the timetable: the last bus that gets you there, and the last from town that gets you home soonest. "
          "A trip held if those buses got you there and home in time."
        </p>
      </hgroup>
    </header>
    if @rows.is_empty() {
      <p class="empty">"There's no trip to take: the timetable offered none on these days."</p>
    } else {
      <Trips rows={@rows}/>
    }
  </section>
}

view Trips(rows: [Row]) {
  // On a phone the first column is a card's title and has no label, which a time would need.
  live columns = [
    data_table.column("weekdays", "Weekdays", sortable: false),
    data_table.column("leaves_home", "Leave home", sortable: false),
    data_table.column("leaves_town", "Leave town", sortable: false),
    data_table.column("gets_home", "Get home", sortable: false),
    data_table.column("away", "Time away", sortable: false),
    data_table.column("days", "Days", sortable: false, numeric: true),
    data_table.column("held", "Held on", sortable: false, numeric: true),
  ]

  // Each of the timetable's few kinds of day has one trip, so one page holds them all.
  live table = data_table.table(
    rows,
    row => "{row.leaves_home} {row.leaves_town} {row.gets_home}",
    @columns,
    data_table.Query { page_size: 1000 },
  )

  <data_table.Table table={@table} label="Planned trips">
    view cell(row, field) {
      match field {
        "weekdays" => <span class="weekdays">{row.weekdays}</span>
        "leaves_home" | "leaves_town" | "gets_home" => <b>{@table.cell_text(row, field)}</b>
        else => "{@table.cell_text(row, field)}"
      }
    }
  </data_table.Table>
}
