// The company's figure beside the resident's, and the days of each outcome.
import ../rules/focus { Focus, covers }
import ../rules/ledger { Entry, Tally }
import ../rules/outcome { Outcome }
import ../rules/bands { Band }
import ../rules/plan { Plan }
import ./words

pub view Scoreboard(
  days: [Entry],
  plan: Plan,
  focus: Focus,
  edit chosen: List<Band>,
  on.pick: Focus,
) {
  live sailings = days.sum(day => day.sailings)
  live sailings_run = days.sum(day => day.sailings_run)
  live tally = ledger.tally(days)
  live can_be_late = Focus.home_late.applies(plan.limits)
  live home_by = words.clock(plan.forgiving(:homeward).deadline)

  <section class="scoreboard" aria-label="Outcomes">
    <p class="company">
      <span class="name">"The ferry company says"</span>
      <strong>{words.percent(@sailings_run, @sailings, with_tenths: true)}</strong>
      <span class="count">"of {@sailings.with_commas()} sailings ran"</span>
    </p>
    <div class="resident">
      <Scope plan={plan} day_count={days.size} chosen={edit @chosen}/>
      <div class="outcomes" class.with-late={@can_be_late}>
        <Figure of={:possible} tally={@tally} focus={focus} on.pick={on.pick(value)}>
          if @can_be_late { "There, and home by {@home_by}" } else { "There, and home that night" }
        </Figure>
        <div class="split">
          <Figure of={:impossible} tally={@tally} focus={focus} on.pick={on.pick(value)}>
            "Appointment not kept"
          </Figure>
          <div class="reasons">
            <Reason of={:not_offered} tally={@tally} focus={focus} on.pick={on.pick(value)}/>
            <Reason of={:no_way_out} tally={@tally} focus={focus} on.pick={on.pick(value)}/>
          </div>
        </div>
        if @can_be_late {
          <Figure of={:home_late} tally={@tally} focus={focus} on.pick={on.pick(value)}>
            "Home only after {@home_by}"
          </Figure>
        }
        <Figure of={:stranded} tally={@tally} focus={focus} on.pick={on.pick(value)}>
          "There, but not back"
        </Figure>
      </div>
      <div class="shares" aria-hidden="true">
        for outcome in Outcome.all {
          <span
            class="{outcome.name}"
            class.faded={not covers(focus, outcome)}
            style.flex-grow={@tally.of(outcome)}
          ></span>
        }
      </div>
    </div>
    <p class="sr-only" role="status">
      "Possible on {words.percent(@tally.possible, days.size)} of {words.days(days.size)}"
    </p>
  </section>
}

// Says which days the figures are about, since the charts can narrow them.
view Scope(plan: Plan, day_count: Int, edit chosen: List<Band>) {
  live forgiving = if plan.allowance > 0 { ", forgiving {plan.allowance} minutes" } else { "" }
  live visit = "{words.span(plan.hours)} in town{@forgiving}"

  <div class="scope">
    if @chosen.is_empty() {
      <p>"{@visit}, on all {words.days(day_count)}"</p>
      <span>"Click an outcome to see only its days"</span>
    } else {
      <p>"{@visit}, on {words.days(day_count)}: {words.narrowing(@chosen)}"</p>
      <button class="link" on.click={@chosen = []}>"Count all days"</button>
    }
  </div>
}

view Figure(of: Focus, tally: Tally, focus: Focus, on.pick: Focus, children: view()) {
  <button
    class="plain outcome figure {of.name}"
    aria-pressed={focus == of}
    on.click={on.pick(focus.toggled(of))}
  >
    <span class="name">{of.label}</span>
    <strong>{words.percent(of.count(tally), tally.total(), with_tenths: true)}</strong>
    <span class="count">{words.days(of.count(tally))}</span>
    <span class="meaning">children()</span>
  </button>
}

view Reason(of: Focus, tally: Tally, focus: Focus, on.pick: Focus) {
  <button
    class="plain outcome reason {of.name}"
    aria-pressed={focus == of}
    on.click={on.pick(focus.toggled(of))}
  >
    <span class="name">{of.label}</span>
    <strong>{words.percent(of.count(tally), tally.total(), with_tenths: true)}</strong>
    <span class="count">{words.days(of.count(tally))}</span>
  </button>
}
