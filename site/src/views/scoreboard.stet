// The company's figure beside the resident's, and the days of each outcome.
import ../rules/focus { Focus, covers }
import ../rules/ledger { Entry, Tally }
import ../rules/outcome { Outcome }
import ../rules/bands { Band }
import ../rules/plan { Plan }
import ./words

pub view Scoreboard(
  days: [Entry],
  plan: Plan,
  focus: Focus,
  edit chosen: List<Band>,
  on.pick: Focus,
) {
  live sailings = days.sum(day => day.sailings)
  live sailings_run = days.sum(day => day.sailings_run)
  live tally = ledger.tally(days)
  live can_be_late = Focus.home_late.applies(plan.limits)

  <section class="scoreboard" aria-label="Outcomes">
    <p class="company">
      <span class="name">"The ferry company says"</span>
      <strong>{words.percent(@sailings_run, @sailings, with_tenths: true)}</strong>
      <span class="count">"of {@sailings.with_commas()} sailings ran"</span>
    </p>
    <div class="resident">
      <Scope plan={plan} day_count={days.size} chosen={edit @chosen}/>
      <div class="outcomes" class.with-late={@can_be_late}>
        <Figure of={:possible} tally={@tally} plan={plan} focus={focus} on.pick={on.pick(value)}/>
        <div class="split">
          <Figure
            of={:impossible}
            tally={@tally}
            plan={plan}
            focus={focus}
            on.pick={on.pick(value)}
          />
          <div class="reasons">
            for kind in [Focus.not_offered, Focus.no_way_out] {
              <Figure of={kind} tally={@tally} plan={plan} focus={focus} on.pick={on.pick(value)}/>
            }
          </div>
        </div>
        if @can_be_late {
          <Figure
            of={:home_late}
            tally={@tally}
            plan={plan}
            focus={focus}
            on.pick={on.pick(value)}
          />
        }
        <Figure of={:stranded} tally={@tally} plan={plan} focus={focus} on.pick={on.pick(value)}/>
      </div>
      <div class="shares" aria-hidden="true">
        for outcome in Outcome.all {
          <span
            class="{outcome.name}"
            class.faded={not covers(focus, outcome)}
            style.flex-grow={@tally.of(outcome)}
          ></span>
        }
      </div>
    </div>
    <p class="sr-only" role="status">
      "Possible on {words.percent(@tally.possible, days.size)} of {words.days(days.size)}"
    </p>
  </section>
}

// Says which days the figures are about, since the charts can narrow them.
view Scope(plan: Plan, day_count: Int, edit chosen: List<Band>) {
  live forgiving = if plan.allowance > 0 { ", forgiving {plan.allowance} minutes" } else { "" }
  live visit = "{words.span(plan.hours)} in town{@forgiving}"

  <div class="scope">
    if @chosen.is_empty() {
      <p>"{@visit}, on all {words.days(day_count)}"</p>
      <span>"Click an outcome to see only its days"</span>
    } else {
      <p>"{@visit}, on {words.days(day_count)}: {words.narrowing(@chosen)}"</p>
      <button class="link" on.click={@chosen = []}>"Count all days"</button>
    }
  </div>
}

// The words under a large figure. The two kinds of impossible day have small figures, with none.
fn meaning(of: Focus, plan: Plan) -> Text? {
  home_by = words.clock(plan.forgiving(:homeward).deadline)
  match of {
    :possible if plan.limits.home_by is none => "There, and home that night"
    :possible => "There, and home by {home_by}"
    :impossible => "Appointment not kept"
    :home_late => "Home only after {home_by}"
    :stranded => "There, but not back"
    :not_offered | :no_way_out | :every_day => none
  }
}

view Figure(of: Focus, tally: Tally, plan: Plan, focus: Focus, on.pick: Focus) {
  live words_under = meaning(of, plan)

  <button
    class="plain outcome {if @words_under is none { "reason" } else { "figure" }} {of.name}"
    aria-pressed={focus == of}
    on.click={on.pick(focus.toggled(of))}
  >
    <span class="name">{of.label}</span>
    <strong>{words.percent(of.count(tally), tally.total(), with_tenths: true)}</strong>
    <span class="count">{words.days(of.count(tally))}</span>
    if @words_under is some(text) { <span class="meaning">{text}</span> }
  </button>
}
