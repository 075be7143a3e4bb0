// The company's figure beside the resident's, and the days of each outcome.
import ../rules/focus { Focus }
import ../rules/ledger { Entry, Tally }
import ../rules/plan { Hours }
import ./words

pub view Headline(days: [Entry], hours: Hours) {
  live sailings = days.sum(day => day.sailings)
  live sailings_run = days.sum(day => day.sailings_run)
  live possible = ledger.tally(days).possible

  <div class="headline">
    <p class="company">
      <span class="kicker">"The ferry company says"</span>
      <strong>{words.percent(@sailings_run, @sailings)}</strong>
      <span>"of {@sailings.with_commas()} sailings ran"</span>
    </p>
    <p class="resident" role="status">
      <span class="kicker">"There and back for {words.span(hours)}"</span>
      <strong>{words.percent(@possible, days.size)}</strong>
      <span>"of {words.days(days.size)}"</span>
    </p>
  </div>
}

pub view Outcomes(tally: Tally) {
  <div class="outcomes">
    for focus in [
      Focus.possible,
      Focus.impossible,
      Focus.not_offered,
      Focus.no_way_out,
      Focus.stranded,
    ] {
      <p class="outcome {focus.name}">
        <span class="name">{focus.label}</span>
        <strong>{words.percent(focus.count(tally), tally.total())}</strong>
        <span class="count">{words.days(focus.count(tally))}</span>
      </p>
    }
  </div>
}
