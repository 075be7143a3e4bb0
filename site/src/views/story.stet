// One day, told in full.
import icons { Icon }
import widgets/dialog
import ../rules/itinerary { Ride }
import ../rules/outcome { judge }
import ../rules/plan { Plan }
import ../rules/service { Day, Direction }
import ./account
import ./diagram { Diagram }
import ./keys
import ./route
import ./words { clock }

// `on.step` is sent -1 for the day before, and 1 for the day after.
pub view Story(day: Day, plan: Plan, on.step: Int, on.close) {
  live outcome = judge(day, plan)
  live rides = itinerary.rides(day, plan)

  <dialog.Dialog
    class="story {@outcome.name}"
    aria-labelledby="story-title"
    on.close={on.close()}
    on.keydown.left={if not keys.is_for_browser(event) { on.step(-1) }}
    on.keydown.right={if not keys.is_for_browser(event) { on.step(1) }}
  >
    <header>
      <hgroup>
        <h2 id="story-title">{words.full_date(day.date)}</h2>
        <p>
          "{words.span(plan.hours)} in town, with {plan.transfer} min for each change and each walk"
        </p>
      </hgroup>
      <div class="steps">
        <button class="icon ghost" aria-label="Day before" on.click={on.step(-1)}>
          <Icon name={icons.chevron_left}/>
        </button>
        <button class="icon ghost" aria-label="Day after" on.click={on.step(1)}>
          <Icon name={icons.chevron_right}/>
        </button>
        <button class="icon ghost" aria-label="Close" autofocus on.click={on.close()}>
          <Icon name={icons.x}/>
        </button>
      </div>
    </header>
    <div class="account" role="status">
      <h3>{account.verdict(@outcome)}</h3>
      <p>{account.explain(day, plan)}</p>
    </div>
    <Diagram day={day} hours={plan.hours} rides={@rides}/>
    <div class="ways">
      for direction in Direction.all {
        <Rides direction={direction} rides={@rides.filter(ride => ride.direction == direction)}/>
      }
    </div>
  </dialog.Dialog>
}

view Rides(direction: Direction, rides: [Ride]) {
  if not rides.is_empty() {
    <div class="rides {direction.name}">
      <h3>
        if direction == :outward { "There" } else { "And back" }
      </h3>
      <ol>
        for ride in rides key ride.leg { <RideRow ride={ride}/> }
      </ol>
    </div>
  }
}

view RideRow(ride: Ride) {
  live minutes_late = ride.run.minutes_late()

  <li>
    <Icon name={if ride.leg == :ferry { icons.ship } else { icons.bus }}/>
    <div>
      <b>"{clock(ride.run.planned.departs)} {route.vehicle(ride.direction, ride.leg)}"</b>
      <small>{route.stretch(ride.direction, ride.leg)}</small>
    </div>
    <div class="fate">
      match ride.run.fate {
        :cancelled(reason) => {
          <b class="danger">"Cancelled"</b>
          <small>{account.cause(reason)}</small>
        }
        :ran(times) => {
          <span>"{clock(times.departs)}–{clock(times.arrives)}"</span>
          <small>
            if @minutes_late > 0 { "{@minutes_late} min late" } else { "on time" }
          </small>
        }
      }
    </div>
  </li>
}
