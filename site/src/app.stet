// The page. All that a resident chooses is kept in the address, and the rest is worked out from it.
import time
import widgets/tooltips
import ./address { AllowanceParameter, BandsParameter, HoursParameter, LimitParameter, Seed }
import ./records/history
import ./rules/bands
import ./rules/focus { Focus }
import ./rules/journey { Transfer }
import ./rules/ledger
import ./rules/plan { Hours, Limits, Plan }
import ./views/anchor
import ./views/buses { Buses }
import ./views/calendar { Calendar }
import ./views/charts { Charts }
import ./views/culprits { Culprits }
import ./views/masthead { Masthead }
import ./views/method { Method }
import ./views/planner { Planner }
import ./views/scoreboard { Scoreboard }
import ./views/story { Story }

const first_hours = HoursParameter { value: Hours { from: 11 * 60, until: 15 * 60 } }

view Dashboard(
  edit hours: HoursParameter = first_hours,
  edit transfer: Transfer = 5,
  edit leave: LimitParameter = LimitParameter {},
  edit home: LimitParameter = LimitParameter {},
  edit forgive: AllowanceParameter = AllowanceParameter {},
  edit show: Focus = :every_day,
  edit only: BandsParameter = BandsParameter {},
  edit day: time.Date? = none,
  edit seed: Seed = 1,
) at "/" {
  live days = history.invent(@seed)
  live limits = Limits { leave_from: @leave.value, home_by: @home.value }
  live plan = Plan {
    hours: @hours.value,
    transfer: @transfer,
    limits: @limits,
    allowance: @forgive.value,
  }

  live entries = ledger.entries(@days, @plan)
  live counted = bands.narrow(@entries, @only.value)
  live focus = if @show.applies(@limits) { @show } else { Focus.every_day }

  <title>"There and Back Today"</title>
  <Masthead/>
  <anchor.Main class="dashboard">
    <Planner
      days={@counted}
      hours={edit @hours.value}
      transfer={edit @transfer}
      leave_from={edit @leave.value}
      home_by={edit @home.value}
      allowance={edit @forgive.value}
    />
    <Scoreboard
      days={@counted}
      plan={@plan}
      focus={@focus}
      chosen={edit @only.value}
      on.pick={@show = value}
    />
    <anchor.Slack><Buses days={@counted} all_days={@entries}/></anchor.Slack>
    <div class="explore">
      <Calendar days={@counted} focus={@focus} on.open={@day = value}/>
      <Charts
        days={@entries}
        limits={@limits}
        focus={@focus}
        chosen={edit @only.value}
        on.pick={@show = value}
      />
    </div>
    <Culprits days={@counted} limits={@limits} focus={@focus} on.open={@day = value}/>
    <Method seed={edit @seed}/>
    if @days.first_where(it => it.date == @day) is some(opened) {
      <Story
        day={opened}
        plan={@plan}
        on.step={@day = history.step(opened.date, value)}
        on.close={@day = none}
      />
    }
    <tooltips.Tooltips/>
  </anchor.Main>
}

view Lost() at else {
  <title>"There and Back Today"</title>
  <main class="empty">
    <h1>"No ferry goes to this address"</h1>
    <a href="/">"Go to the dashboard"</a>
  </main>
}
