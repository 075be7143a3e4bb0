// The controls with which a resident says what she needs of a day.
import ../rules/brush
import ../rules/journey { Transfer }
import ../rules/plan {
  Allowance, Hours, Limit, TownTime, closing, last_limit, opening, quarter_hour,
}
import ../rules/ledger { Entry }
import ./keys
import ./odds { Advice, Hill, HillKey }
import ./timeline { Timeline }
import ./typing { Typed }
import ./words

table Errand | label: Str | hours: Hours {
  doctor     | "Doctor"   | Hours { from: 9 * 60, until: 10 * 60 }
  hospital   | "Hospital" | Hours { from: 11 * 60, until: 15 * 60 }
  work       | "Work day" | Hours { from: 8 * 60 + 30, until: 17 * 60 }
  cinema     | "Cinema"   | Hours { from: 19 * 60 + 30, until: 21 * 60 + 15 }
}

pub view Planner(
  days: [Entry],
  edit hours: Hours,
  edit transfer: Transfer,
  edit leave_from: Limit?,
  edit home_by: Limit?,
  edit allowance: Allowance,
) {
  <section class="panel planner" aria-labelledby="planner-title">
    <header>
      <hgroup>
        <h2 id="planner-title">"When do you need to be in {words.town}?"</h2>
        <p>"Drag across the day, or pull the edges of your visit."</p>
      </hgroup>
      <div class="errands" role="group" aria-label="Usual errands">
        for errand in Errand.all {
          <button
            class="small"
            aria-pressed={@hours == errand.hours}
            on.click={@hours = errand.hours}
          >
            {errand.label}
          </button>
        }
      </div>
    </header>
    <Timeline hours={edit @hours}><Hill days={days}/></Timeline>
    <HillKey/>
    <div class="fields">
      <TimeField
        label="From"
        minute={@hours.from}
        first={opening}
        last={closing - quarter_hour}
        hours={edit @hours}
        set={brush.start_at}
      />
      <TimeField
        label="Until"
        minute={@hours.until}
        first={opening + quarter_hour}
        last={closing}
        hours={edit @hours}
        set={brush.end_at}
      />
      <label class="transfer">
        "Time to change"
        <input
          type="range"
          aria-label="Time to change"
          min="0"
          max={journey.longest_transfer}
          value={edit @transfer}
        />
        <output>"{@transfer} min"</output>
      </label>
    </div>
    <div class="fields limits">
      <LimitField label="Leave home from" limit={edit @leave_from}/>
      <LimitField label="Home by" limit={edit @home_by}/>
      <AllowanceField allowance={edit @allowance}/>
      <Advice days={days} hours={edit @hours}/>
    </div>
  </section>
}

// What she has typed in a list, with the hours before she began and the hours that it gave.
data Typing { keys: Typed, before: Hours, after: Hours }

// `set` gives the hours once this list's end of them is put at a time.
view TimeField(
  label: Str,
  minute: Int,
  first: Int,
  last: Int,
  edit hours: Hours,
  set: fn(Hours, TownTime) -> Hours,
) {
  var typed: Typing? = none

  live choices = List.filled_by((last - first) / quarter_hour + 1, i => first + i * quarter_hour)

  // The 10 on the way to 10:30 can take the other end along, so each key starts from the same
  // hours.
  fn type_key(event: KeyEvent) {
    if keys.is_for_browser(event) or not typing.is_part_of_a_time(event.key) { return }
    event.prevent_default()
    var so_far = Typed(), before = @hours
    if @typed is some(earlier) and earlier.after == @hours {
      (so_far, before) = (earlier.keys, earlier.before)
    }

    so_far.add(event.key, event.time_stamp)
    @hours = so_far.time(@choices).map(time => set(before, brush.snap(time))) else before
    @typed = Typing { keys: so_far, before, after: @hours }
  }

  <label>
    {label}
    <select
      value={minute}
      on.change={@hours = set(@hours, brush.snap(value))}
      on.keydown={type_key(event)}
      on.blur={@typed = none}
    >
      for choice in @choices { <option value={choice}>{words.clock(choice)}</option> }
    </select>
  </label>
}

view LimitField(label: Str, edit limit: Limit?) {
  <label>
    {label}
    <select value={edit @limit}>
      <option value="">"Any time"</option>
      for choice in opening..=last_limit by quarter_hour {
        <option value={choice}>{words.clock(choice)}</option>
      }
    </select>
  </label>
}

view AllowanceField(edit allowance: Allowance) {
  <label>
    "Forgive being late"
    <select value={edit @allowance}>
      for choice in 0..=plan.longest_allowance by plan.allowance_step {
        <option value={choice}>
          if choice == 0 { "Not at all" } else { "{choice} minutes" }
        </option>
      }
    </select>
  </label>
}
