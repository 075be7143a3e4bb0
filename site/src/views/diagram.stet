// A day as a graph of time against place, in which each run is a line from one stop to the next.
import ../rules/itinerary { Ride }
import ../rules/plan { Hours }
import ../rules/service { Day, Direction, Leg, Times }
import ./route
import ./words

// The drawing's x is in minutes, and its y in percent from the top.
const start = 5 * 60
const length = 20 * 60
const stop_heights = [92, 70, 30, 8]

fn across(minute: Int) -> F64 { F64(minute - start) * 100.0 / F64(length) }

// The two ends of a ride's line. One that was cancelled is drawn where it should have run.
fn points(ride: Ride) -> Text {
  times: Times = ride.run.times(:actual) else ride.run.planned
  (from, to) = route.ends(ride.direction, ride.leg)
  "{times.departs},{stop_heights[from]} {times.arrives},{stop_heights[to]}"
}

fn all_rides(day: Day) -> List<Ride> {
  Direction.all.flat_map(direction => Leg.all.flat_map(leg => {
    day.way(direction).runs(leg).map(run => Ride { direction, leg, run })
  }))
}

// Her path runs through each ride, and waits at the stop where a cancelled one should have left. If
// she only got there after that, it ends as she arrives.
fn path(rides: [Ride]) -> Text {
  var pieces = List<Text>(), arrived = 0
  for ride in rides {
    if ride.run.times(:actual) is some(times) {
      pieces.push(points(ride))
      arrived = times.arrives
    } else {
      stop = route.ends(ride.direction, ride.leg).0
      pieces.push("{max(arrived, ride.run.planned.departs)},{stop_heights[stop]}")
    }
  }

  pieces.join(" ")
}

pub view Diagram(day: Day, hours: Hours, rides: [Ride]) {
  <figure class="diagram">
    <div class="plot">
      <svg
        viewBox="{start} 0 {length} 100"
        preserveAspectRatio="none"
        role="img"
        aria-label="The day's buses and sailings, by time and place"
      >
        <rect
          class="sea"
          x={start}
          y={stop_heights[2]}
          width={length}
          height={stop_heights[1] - stop_heights[2]}
        />
        <rect class="visit" x={hours.from} y="1" width={hours.length()} height="14"/>
        for height in stop_heights { <path class="stop" d="M{start} {height}h{length}"/> }
        for i, ride in all_rides(day) key i {
          <polyline class="run" class.cancelled={ride.run.is_cancelled()} points={points(ride)}/>
        }
        <polyline class="journey" points={path(rides)}/>
      </svg>
      for i, name in route.stops key i {
        <span class="place" style.top="{stop_heights[i]}%">{name}</span>
      }
    </div>
    <Readings day={day}/>
    <figcaption>
      <span class="key-journey">"Your journey"</span>
      <span class="key-ran">"Ran"</span>
      <span class="key-cancelled">"Cancelled"</span>
      <span class="key-visit">"Your hours"</span>
    </figcaption>
  </figure>
}

// The time axis, with the sea as it was read at each mark.
view Readings(day: Day) {
  <div class="readings">
    <div class="place"><b>"Time"</b><span>"Waves, m"</span><span>"Wind, m/s"</span></div>
    for i, sea in day.readings key i {
      minute = service.first_reading + i * service.reading_gap
      <div class="reading" style.left="{across(minute)}%">
        <b>{words.clock(minute)}</b>
        <span>"{sea.waves / 10}.{sea.waves % 10}"</span>
        <span>{sea.wind}</span>
      </div>
    }
  </div>
}
