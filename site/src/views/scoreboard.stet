// The company's figure beside the resident's, and the days of each outcome.
import ../rules/focus { Focus, covers }
import ../rules/ledger { Entry, Tally }
import ../rules/outcome { Outcome }
import ./words

pub view Scoreboard(days: [Entry], edit focus: Focus) {
  live sailings = days.sum(day => day.sailings)
  live sailings_run = days.sum(day => day.sailings_run)
  live tally = ledger.tally(days)

  <section class="scoreboard" aria-label="Outcomes">
    <p class="company">
      <span class="name">"The ferry company says"</span>
      <strong>{words.percent(@sailings_run, @sailings)}</strong>
      <span class="count">"of {@sailings.with_commas()} sailings ran"</span>
    </p>
    <div class="resident">
      <div class="outcomes">
        <Figure of={:possible} tally={@tally} focus={edit @focus}>
          "There, and home that night"
        </Figure>
        <div class="split">
          <Figure of={:impossible} tally={@tally} focus={edit @focus}>"No trip was made"</Figure>
          <div class="reasons">
            <Reason of={:not_offered} tally={@tally} focus={edit @focus}/>
            <Reason of={:no_way_out} tally={@tally} focus={edit @focus}/>
          </div>
        </div>
        <Figure of={:stranded} tally={@tally} focus={edit @focus}>"There, but not back"</Figure>
      </div>
      <div class="shares" aria-hidden="true">
        for outcome in Outcome.all {
          <span
            class="{outcome.name}"
            class.faded={not covers(@focus, outcome)}
            style.flex-grow={@tally.of(outcome)}
          ></span>
        }
      </div>
    </div>
    <p class="sr-only" role="status">
      "Possible on {words.percent(@tally.possible, days.size)} of {words.days(days.size)}"
    </p>
  </section>
}

view Figure(of: Focus, tally: Tally, edit focus: Focus, children: view()) {
  <button
    class="plain outcome figure {of.name}"
    aria-pressed={@focus == of}
    on.click={@focus = @focus.toggled(of)}
  >
    <span class="name">{of.label}</span>
    <strong>{words.percent(of.count(tally), tally.total())}</strong>
    <span class="count">{words.days(of.count(tally))}</span>
    <span class="meaning">children()</span>
  </button>
}

view Reason(of: Focus, tally: Tally, edit focus: Focus) {
  <button
    class="plain outcome reason {of.name}"
    aria-pressed={@focus == of}
    on.click={@focus = @focus.toggled(of)}
  >
    <span class="name">{of.label}</span>
    <strong>{words.percent(of.count(tally), tally.total())}</strong>
    <span class="count">{words.days(of.count(tally))}</span>
  </button>
}
