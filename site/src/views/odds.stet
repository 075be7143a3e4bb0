// What each time of day is worth: the hill behind the brush, and a better time for the visit.
import ../rules/ledger { Entry }
import ../rules/plan { Hours }
import ../rules/reach
import ./words

pub view Hill(days: [Entry]) {
  live promised = ledger.stays(days, :timetable)
  live actual = ledger.stays(days, :actual)
  live promised_counts = reach.profile(@promised)
  live actual_counts = reach.profile(@actual)

  <svg viewBox="0 0 {@actual_counts.size} 100" preserveAspectRatio="none" aria-hidden="true">
    <path class="promised" d={steps(@promised_counts, days.size)}/>
    <path class="actual" d={steps(@actual_counts, days.size)}/>
  </svg>
  <span class="tick top" aria-hidden="true">"every day"</span>
  <span class="tick half" aria-hidden="true">"half"</span>
}

// An outline with a step for each count, whose height is its percentage of `total`.
fn steps(counts: [Size], total: Size) -> Text {
  if total == 0 { return "" }
  treads = counts.map(count => "V{(100.0 - F64(count) * 100.0 / F64(total)).to_fixed(1)}h1")
  "M0 100{treads.join("")}V100"
}

pub view HillKey() {
  <p class="key">
    "Days you could be in town at each hour and still get home: "
    <span class="promised">"by the timetable"</span>
    " "
    <span class="actual">"as things ran"</span>
  </p>
}

pub view Advice(days: [Entry], edit hours: Hours) {
  live stays = ledger.stays(days, :actual)
  live best = reach.best_hours(@hours, @stays)
  live best_count = reach.days_fitting(@best, @stays)

  <p class="advice" tabindex="-1">
    if days.is_empty() {
      "No day matches the bars that you've chosen."
    } else if @best_count == 0 {
      "A visit this long was never possible, at any time of day."
    } else if @best == @hours {
      "No other time does better for a visit this long."
    } else {
      <span>"Best for a visit this long: {words.percent(@best_count, days.size)} of days"</span>
      <button class="small" on.click={@hours = @best}>"Try {words.span(@best)}"</button>
    }
  </p>
}
