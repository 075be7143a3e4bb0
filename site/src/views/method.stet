// How days are judged, and where the records come from.
import ../address { Seed }
import ../records/history { longest_wait, walk_to_bus }
import ./words

pub view Method(edit seed: Seed) {
  <section class="method" aria-labelledby="method-title">
    <h2 id="method-title">"How a day is judged"</h2>
    <p>
      "A round trip has to fit your limits, “Leave home from” and “Home by”, if you've set them. The exact minute is within a limit."
    </p>
    <p>
      "With “Forgive being late”, a trip is still in time if it made you late by that many minutes or fewer, at your appointment, after the walk, and again at “Home by”. "
      "Your visit ends when it did, changes take as long, and “Leave home from” stays exact. "
      "A day that still breaks is blamed by your exact hours and limit."
    </p>
    <p>
      "The village bus waits up to {longest_wait} minutes for a late ferry, but only leaves {walk_to_bus} minutes to board, however long you need to change."
    </p>
    <dl>
      <div class="possible">
        <dt>"Possible"</dt>
        <dd>
          "The timetable promised the round trip and, by the times that things really ran, some bus, ferry and bus got you to town in time, and others got you home by your limit, apart from the minutes that you forgive. "
          "That's with hindsight: you may have had to guess right and take an earlier ferry, or catch something only because it was late."
        </dd>
      </div>
      <div class="not_offered">
        <dt>"Impossible: never offered"</dt>
        <dd>
          "The timetable had no way there in time, or no way home afterwards, within your limits, whatever really ran. "
          "You wouldn't have set out, so a lucky delay doesn't count and no cancellation is blamed. "
          "Only real trips are forgiven, so the timetable has to fit exactly."
        </dd>
      </div>
      <div class="no_way_out">
        <dt>"Impossible: the trip out broke"</dt>
        <dd>
          "The timetable promised the round trip, but a cancellation or a missed change kept you from your appointment, or made you later than you forgive. "
          "A bus before your leaving time is no help."
        </dd>
      </div>
      <div class="home_late">
        <dt>"Home late"</dt>
        <dd>
          "The timetable promised the round trip and you got there. You could get home that night, but only after your limit, by more than you forgive. "
          "Your last chance of being in time is blamed, unless that was a village bus that was only too late because a late ferry held it up. Then the ferry is."
        </dd>
      </div>
      <div class="stranded">
        <dt>"Stranded overnight"</dt>
        <dd>
          "The timetable promised the round trip and you got there. Then every way home broke, even if it was only the last bus from the pier. "
          "It's blamed as if you had no time to be home by."
        </dd>
      </div>
    </dl>
    <footer>
      <p>
        "{words.village}, its timetable and its weather are made up. This is invention number {@seed}."
      </p>
      <button class="small" on.click={@seed = @seed % address.last_seed + 1}>
        "Invent another six years"
      </button>
    </footer>
  </section>
}
