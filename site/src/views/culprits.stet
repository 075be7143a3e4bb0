// The table of the connections that most often broke the trip.
import fields
import icons { Icon }
import time
import extra/data_table
import ../rules/focus { Focus }
import ../rules/ledger { Entry }
import ../rules/outcome { Outcome }
import ../rules/plan { Limits }
import ../rules/ranking { Standing }
import ../rules/service { Direction }
import ./route
import ./words

const short_list = 6

// The days lost are split in two ways: by what the connection did, and by how her day ended.
pub data Row {
  name: Text,
  stretch: Text,
  is_ferry: Bool,
  direction: Direction,
  lost: Int,
  cancelled: Int,
  ran_late: Int,
  home_late: Int,
  // The days when she didn't reach her appointment, or didn't get home at all.
  cut_off: Int,
  latest: time.Date?,
}

pub Row is fields.Fields

fn row_of(standing: Standing) -> Row {
  (direction, leg) = (standing.connection.direction, standing.connection.leg)
  way = if direction == :outward { "out" } else { "home" }
  Row {
    name: "{words.clock(standing.connection.departs)} {route.vehicle(direction, leg)} {way}",
    stretch: route.stretch(direction, leg),
    is_ferry: leg == :ferry,
    direction,
    lost: standing.lost,
    cancelled: standing.cancelled,
    ran_late: standing.lost - standing.cancelled,
    home_late: standing.home_late,
    cut_off: standing.lost - standing.home_late,
    latest: standing.latest,
  }
}

fn Row.cut_off_outcome(self) -> Outcome {
  if @direction == :outward { :no_way_out } else { :stranded }
}

// For example, "80 home late, 2 stranded".
fn Row.endings(self) -> Text {
  cut_off_ending = if @direction == :outward { "trip out broke" } else { "stranded" }
  [(@home_late, "home late"), (@cut_off, cut_off_ending)]
    .filter(((count, _)) => count > 0)
    .map(((count, ending)) => "{count} {ending}")
    .join(", ")
}

pub view Culprits(days: [Entry], limits: Limits, focus: Focus, on.open: time.Date) {
  var shows_all = false

  live can_be_late = limits.home_by is not none
  live focused = focus.pick(days)
  live rows = ranking.rank(@focused).map(standing => row_of(standing))
  live not_offered = ledger.tally(@focused).not_offered

  <section class="panel culprits" aria-labelledby="culprits-title">
    <header>
      <hgroup>
        <h2 id="culprits-title">"What broke the trip"</h2>
        <p>
          "{subject(focus)} Each day is put down to one connection: the last chance that the timetable gave you."
          if @can_be_late {
            " If only a village bus's wait made you late, its ferry is blamed."
          }
        </p>
      </hgroup>
    </header>
    if @rows.is_empty() {
      <p class="empty">{why_empty(focus)}</p>
    } else {
      <Ranking
        rows={if @shows_all { @rows } else { @rows[..min(short_list, @rows.size)] }}
        can_be_late={@can_be_late}
        on.open={on.open(value)}
      />
    }
    <footer>
      if @not_offered > 0 {
        <p class="apart not_offered">
          "Not in this ranking: {words.days(@not_offered)} when the timetable never offered the trip."
        </p>
      }
      if @rows.size > short_list {
        <button class="small" on.click={@shows_all = not @shows_all}>
          if @shows_all { "Show the top {short_list}" } else { "Show all {@rows.size} connections" }
        </button>
      }
    </footer>
  </section>
}

fn subject(focus: Focus) -> Text {
  if focus == :every_day {
    "On the way out, and on the way home."
  } else {
    "On {words.days_in(focus)}."
  }
}

table why_empty(focus: Focus) -> Str {
  :possible    => "These trips worked, so no connection is to blame."
  :not_offered => "These trips weren't in the timetable, so no cancellation is to blame."
  else         => "No connection broke a trip on these days."
}

fn width_of(days: Int, most: Int) -> F64 { F64(days) * 100.0 / F64(most) }

view Ranking(rows: [Row], can_be_late: Bool, on.open: time.Date) {
  live columns = [
    data_table.column("name", "Connection", sortable: false),
    data_table.column("lost", "Days lost", sortable: false),
    data_table.column("cancelled", "Cancelled", sortable: false),
    data_table.column("ran_late", "Ran late", sortable: false),
    data_table.column("latest", "Last time", sortable: false),
  ]

  // There are a few dozen connections at most, so one page holds them all.
  live table =
    data_table.table(rows, row => row.name, @columns, data_table.Query { page_size: 1000 })
  live most = rows.map(row => row.lost).max() else 1

  <data_table.Table table={@table} label="Connections that broke the trip">
    view cell(row, field) {
      match field {
        "name" => {
          <span class="connection">
            <Icon name={if row.is_ferry { icons.ship } else { icons.bus }}/>
            <b>{row.name}</b>
            <small>{row.stretch}</small>
          </span>
        }
        "lost" => {
          <span class="lost {row.cut_off_outcome().name}">
            <span class="track">
              if row.home_late > 0 {
                <span class="home_late" style.width="{width_of(row.home_late, @most)}%"></span>
              }
              if row.cut_off > 0 {
                <span style.width="{width_of(row.cut_off, @most)}%"></span>
              }
            </span>
            <b>{row.lost}</b>
          </span>
          if can_be_late { <small class="endings">{row.endings()}</small> }
        }
        "latest" => if row.latest is some(date) {
          <button class="link" on.click={on.open(date)}>{words.date(date)}</button>
        }
        else => "{@table.cell_text(row, field)}"
      }
    }
  </data_table.Table>
}
