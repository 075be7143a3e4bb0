import time
import widgets/tooltips
import ./records/history
import ./rules/journey { Transfer }
import ./rules/ledger
import ./rules/plan { Hours, Plan }
import ./views/planner { Planner }
import ./views/scoreboard { Scoreboard }
import ./views/calendar { Calendar }
import ./views/charts { Charts }
import ./views/story { Story }
import ./views/culprits { Culprits }
import ./rules/bands { Band }
import ./rules/focus { Focus }

view Page() {
  var hours = Hours { from: 11 * 60, until: 15 * 60 }
  var transfer: Transfer = 5
  var focus = Focus.every_day
  var chosen: List<Band> = []
  var opened: time.Date? = none

  live days = history.invent(1)
  live plan = Plan { hours: @hours, transfer: @transfer }
  live entries = ledger.entries(@days, @plan)
  live counted = bands.narrow(@entries, @chosen)

  <main>
    <h1>"There and Back Today"</h1>
    <Planner days={@counted} hours={edit @hours} transfer={edit @transfer}/>
    <Scoreboard days={@counted} hours={@hours} focus={edit @focus} chosen={edit @chosen}/>
    <div class="explore">
      <Calendar days={@counted} focus={@focus} on.open={@opened = value}/>
      <Charts days={@entries} focus={edit @focus} chosen={edit @chosen}/>
    </div>
    <Culprits days={@counted} focus={@focus} on.open={@opened = value}/>
    if @opened is some(date) and @days.first_where(it => it.date == date) is some(day) {
      <Story
        day={day}
        plan={@plan}
        on.step={@opened = history.step(date, value)}
        on.close={@opened = none}
      />
    }
    <tooltips.Tooltips/>
  </main>
}
