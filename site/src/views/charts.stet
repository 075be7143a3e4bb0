// The wind, wave, season and weekday charts of the days that are picked out.
import ../rules/bands { Band, Facet }
import ../rules/focus { Focus, covers }
import ../rules/ledger { Entry, Tally }
import ../rules/outcome { Outcome }
import ../rules/plan { Limits }
import ./anchor
import ./words

table Scale | label: Str {
  share     | "Share"
  days      | "Days"
}

table title(facet: Facet) -> Str {
  :wind    => "Strongest wind, in m/s"
  :waves   => "Highest waves, in metres"
  :month   => "Season"
  :weekday => "Day of the week"
}

pub view Charts(
  days: [Entry],
  limits: Limits,
  focus: Focus,
  edit chosen: List<Band>,
  on.pick: Focus,
) {
  var scale = Scale.share

  <section class="panel charts" aria-labelledby="charts-title">
    <header>
      <h2 id="charts-title">"Weather and season"</h2>
      <div class="segmented" role="group" aria-label="Scale">
        for choice in Scale.all {
          <button class="small" aria-pressed={@scale == choice} on.click={@scale = choice}>
            {choice.label}
          </button>
        }
      </div>
    </header>
    <p class="caption">"{caption(focus, @scale)} Click a bar to count only its days."</p>
    <Legend limits={limits} focus={focus} on.pick={on.pick(value)}/>
    for facet in Facet.all {
      <Chart
        facet={facet}
        bars={bands.bars(days, @chosen, facet)}
        focus={focus}
        scale={@scale}
        chosen={edit @chosen}
      />
    }
  </section>
}

fn caption(focus: Focus, scale: Scale) -> Text {
  if scale == :share { return "The share of {words.days_in(quoted(focus))}." }
  "The number of {words.days_in(focus)}."
}

// All days are always 100% of a bar, so there the figure to quote is the possible ones.
fn quoted(focus: Focus) -> Focus {
  if focus == :every_day { :possible } else { focus }
}

const charted = [
  Focus.possible,
  Focus.not_offered,
  Focus.no_way_out,
  Focus.home_late,
  Focus.stranded,
]

view Legend(limits: Limits, focus: Focus, on.pick: Focus) {
  <div class="legend" role="group" aria-label="Outcome to chart">
    for choice in charted if choice.applies(limits) {
      <button
        class="small ghost {choice.name}"
        aria-label="Chart: {choice.label}"
        aria-pressed={focus == choice}
        on.click={
          anchor.hold(".legend")
          on.pick(focus.toggled(choice))
        }
      >
        {choice.label}
      </button>
    }
  </div>
}

view Chart(facet: Facet, bars: [Tally], focus: Focus, scale: Scale, edit chosen: List<Band>) {
  live tallest = bars.map(bar => F64(focus.count(bar)) * weight(bar, scale)).max() else 0.0
  live is_narrowed = @chosen.any(band => band.facet == facet)

  <figure class="chart chart-{facet.name}" class.narrowed={@is_narrowed}>
    <figcaption>{title(facet)}</figcaption>
    <div class="bars">
      for index, bar in bars key index {
        band = Band { facet, index }
        <Bar
          band={band}
          tally={bar}
          focus={focus}
          day_height={100.0 * weight(bar, scale) / @tallest}
          figure={figure(bar, focus, scale)}
          aria-pressed={@chosen.has(band)}
          on.click={
            anchor.hold(".chart-{facet.name}")
            @chosen = bands.toggled(@chosen, band)
          }
        />
      }
    </div>
  </figure>
}

// What one day adds to a bar.
fn weight(bar: Tally, scale: Scale) -> F64 {
  if scale == :share and bar.total() > 0 { 1.0 / F64(bar.total()) } else { 1.0 }
}

fn figure(bar: Tally, focus: Focus, scale: Scale) -> Text {
  match scale {
    :days => focus.count(bar).with_commas()
    :share => words.percent(quoted(focus).count(bar), bar.total())
  }
}

// `day_height` is how much of the chart's height one day takes, in percent.
view Bar(band: Band, tally: Tally, focus: Focus, day_height: F64, figure: Str, ...button) {
  live summary = "{words.band_name(band)}: {words.share_of(quoted(focus), tally)}"

  <button class="plain bar" aria-label={@summary} data-tip={@summary} ...>
    <span class="column">
      for outcome in Outcome.all if covers(focus, outcome) and tally.of(outcome) > 0 {
        <span
          class="part {outcome.name}"
          style.height="{F64(tally.of(outcome)) * day_height}%"
        ></span>
      }
      <span class="value">{figure}</span>
    </span>
    <span class="band">{words.band_label(band)}</span>
  </button>
}
