// The controls with which a resident says what she needs of a day.
import ../rules/brush { End }
import ../rules/journey { Transfer }
import ../rules/plan { Allowance, Hours, Limit, last_limit, opening, quarter_hour }
import ../rules/ledger { Entry }
import ./odds { Advice, Hill, HillKey }
import ./timeline { Timeline }
import ./typing { Typing }
import ./words

table Errand | label: Str | hours: Hours {
  doctor     | "Doctor"   | Hours { from: 9 * 60, until: 10 * 60 }
  hospital   | "Hospital" | Hours { from: 11 * 60, until: 15 * 60 }
  work       | "Work day" | Hours { from: 8 * 60 + 30, until: 17 * 60 }
  cinema     | "Cinema"   | Hours { from: 19 * 60 + 30, until: 21 * 60 + 15 }
}

pub view Planner(
  days: [Entry],
  edit hours: Hours,
  edit transfer: Transfer,
  edit leave_from: Limit?,
  edit home_by: Limit?,
  edit allowance: Allowance,
) {
  <section class="panel planner" aria-labelledby="planner-title">
    <header>
      <hgroup>
        <h2 id="planner-title">"When do you need to be in {words.town}?"</h2>
        <p>"Drag across the day, or pull the edges of your visit."</p>
      </hgroup>
      <div class="errands" role="group" aria-label="Usual errands">
        for errand in Errand.all {
          <button
            class="small"
            aria-pressed={@hours == errand.hours}
            on.click={@hours = errand.hours}
          >
            {errand.label}
          </button>
        }
      </div>
    </header>
    <Timeline hours={edit @hours}><Hill days={days}/></Timeline>
    <HillKey/>
    <div class="fields">
      <TimeField end={:from} hours={edit @hours}/>
      <TimeField end={:until} hours={edit @hours}/>
      <label class="transfer">
        "Time to change"
        <input
          type="range"
          aria-label="Time to change"
          min="0"
          max={journey.longest_transfer}
          value={edit @transfer}
        />
        <output>"{@transfer} min"</output>
      </label>
    </div>
    <div class="fields limits">
      <LimitField label="Leave home from" limit={edit @leave_from}/>
      <LimitField label="Home by" limit={edit @home_by}/>
      <AllowanceField allowance={edit @allowance}/>
      <Advice days={days} hours={edit @hours}/>
    </div>
  </section>
}

view TimeField(end: End, edit hours: Hours) {
  var typed = Typing(@hours)

  live choices = end.choices()

  <label>
    {end.label}
    <select
      value={end.of(@hours)}
      on.change={@hours = end.set(@hours, value)}
      on.keydown={
        if not typing.is_part_of_a_time(event) { return }
        event.prevent_default()
        @hours = @typed.press(event, end, @hours)
      }
      on.blur={@typed = Typing(@hours)}
    >
      for choice in @choices { <option value={choice}>{words.clock(choice)}</option> }
    </select>
  </label>
}

view LimitField(label: Str, edit limit: Limit?) {
  <label>
    {label}
    <select value={edit @limit}>
      <option value="">"Any time"</option>
      for choice in opening..=last_limit by quarter_hour {
        <option value={choice}>{words.clock(choice)}</option>
      }
    </select>
  </label>
}

view AllowanceField(edit allowance: Allowance) {
  <label>
    "Forgive being late"
    <select value={edit @allowance}>
      for choice in 0..=plan.longest_allowance by plan.allowance_step {
        <option value={choice}>
          if choice == 0 { "Not at all" } else { "{choice} minutes" }
        </option>
      }
    </select>
  </label>
}
