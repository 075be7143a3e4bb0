import ./records/history
import ./rules/ledger
import ./rules/plan { Hours, Plan }
import ./views/scoreboard { Headline, Outcomes }

view Page() {
  var hours = Hours { from: 10 * 60, until: 16 * 60 }

  live days = history.invent(1)
  live entries = ledger.entries(@days, Plan { hours: @hours, transfer: 5 })

  <main class="flow">
    <h1>"There and Back Today"</h1>
    <Headline days={@entries} hours={@hours}/>
    <Outcomes tally={ledger.tally(@entries)}/>
  </main>
}
