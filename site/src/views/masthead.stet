// The title, over a picture of the crossing.
import ../records/history { first_year, last_year }
import ./words

pub view Masthead() {
  <header class="masthead">
    <div class="inner">
      <hgroup>
        <h1>"There and Back Today"</h1>
        <p>
          "From {words.village}, it's a bus, a ferry and a bus to {words.town}. Most sailings run. "
          "But how often could you keep an appointment and sleep in your own bed?"
        </p>
        <small>"An invented Faroese village and its records, {first_year}–{last_year}"</small>
      </hgroup>
      <Crossing/>
    </div>
  </header>
}

view Crossing() {
  <svg viewBox="0 20 600 130" aria-hidden="true">
    <path
      class="far"
      d="M150 150l50-46 22 6 44-52 20 18 18-8 52 52 36-30 30 8 58-62 40 22 70-30 120 50 200-40 500 112z"
    />
    <path class="land" d="M0 152l10-50 8-8 7-48 15-14 34 26 40 34 52 26 56 16 22 18z"/>
    <path class="cliff" d="M0 152l10-50 8-8 7-48 15-14-2 42 10 26-4 52z"/>
    <path class="land" d="M410 152l30-16 60-14 70-30 90-22 150 20 200-30 400 92z"/>
    <House x={108} y={122} wall="#22282b"/>
    <House x={134} y={132} wall="#f3efe4"/>
    <House x={160} y={138} wall="#22282b"/>
    <House x={186} y={144} wall="#c2412f"/>
    <House x={462} y={146} wall="#c2412f"/>
    <House x={486} y={143} wall="#c2412f"/>
    <House x={510} y={146} wall="#f3efe4"/>
    <House x={518} y={128} wall="#e8b04a"/>
    <House x={542} y={140} wall="#22282b"/>
    <House x={552} y={120} wall="#f3efe4"/>
    <House x={572} y={134} wall="#c2412f"/>
    <g class="ferry">
      <path fill="#e8b04a" d="M316 118h7l1 10h-9z"/>
      <path fill="#f3efe4" d="M304 140v-8h6v-6h26l4 6h5l4 8z"/>
      <path stroke="#22404d" stroke-width="2.5" stroke-dasharray="3 3" d="M309 135.5h33"/>
      <path fill="#c2412f" d="M294 140h68l-10 14h-54z"/>
    </g>
  </svg>
}

// A house with a turf roof, which stands with its bottom left corner at this point.
view House(x: Int, y: Int, wall: Literal) {
  <g transform="translate({x} {y})">
    <path fill={wall} d="M0 0v-10h19v10z"/>
    <path class="turf" d="M-2-10l5-7h13l5 7z"/>
    <path fill="#ffe9a8" d="M4-7h3v3h-3zM12-7h3v3h-3z"/>
  </g>
}
