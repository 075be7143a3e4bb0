// The buses and sailings that she would have taken on one day, up to the one that let her down.
import ./blame
import ./journey { Need, is_trip }
import ./outcome { judge }
import ./plan { Plan }
import ./service { Day, Direction, Leg, Run, Way }

pub data Ride { direction: Direction, leg: Leg, run: Run }

data Trip { first: Run, ferry: Run, last: Run }

fn Trip.connects(self, need: Need) -> Bool {
  claim result == is_trip(@first, @ferry, @last, :actual, need)

  first = @first.times(:actual) else return false
  ferry = @ferry.times(:actual) else return false
  last = @last.times(:actual) else return false
  need.ready <= first.departs
    and last.arrives <= need.deadline
    and first.arrives + need.transfer <= ferry.departs
    and ferry.arrives + need.transfer <= last.departs
}

fn trips(way: Way, need: Need) -> List<Trip> {
  way.first_bus
    .flat_map(first => way.ferry.flat_map(ferry => way.last_bus.map(last => Trip {
      first,
      ferry,
      last,
    })))
    .filter(trip => trip.connects(need))
}

// She leaves home as late as she can, and gets back as early as she can.
fn best_trip(way: Way, need: Need, direction: Direction) -> Trip? {
  claim if result is some(trip) { is_trip(trip.first, trip.ferry, trip.last, :actual, need) }

  trips(way, need).min_by(trip => {
    (starts, sails, ends) =
      (trip.first.planned.departs, trip.ferry.planned.departs, trip.last.planned.arrives)
    if direction == :outward { (-starts, ends, sails) } else { (ends, -starts, sails) }
  })
}

// A day that was never offered has no rides, since she didn't set out.
pub fn rides(day: Day, plan: Plan) -> List<Ride> {
  match judge(day, plan) {
    :possible => whole_trip(day, plan, :outward) + whole_trip(day, plan, :homeward)
    :not_offered => []
    :no_way_out => broken_trip(day, plan)
    :stranded => whole_trip(day, plan, :outward) + broken_trip(day, plan)
  }
}

fn whole_trip(day: Day, plan: Plan, direction: Direction) -> List<Ride> {
  trip = best_trip(day.way(direction), plan.need(direction), direction)
    else panic("the day's outcome says that there was a trip")
  [
    Ride { direction, leg: :first_bus, run: trip.first },
    Ride { direction, leg: :ferry, run: trip.ferry },
    Ride { direction, leg: :last_bus, run: trip.last },
  ]
}

// She presses on by the soonest run of each leg, until she comes to the one that's to blame.
fn broken_trip(day: Day, plan: Plan) -> List<Ride> {
  culprit = blame.culprit(day, plan) else panic("a broken day has a culprit")
  direction = culprit.direction
  var taken = List<Ride>(), ready = plan.need(direction).ready
  for leg in Leg.all[..Int(culprit.leg)] {
    (run, arrives) =
      soonest_run(day.way(direction).runs(leg), ready) else panic("she got as far as the culprit")
    taken.push(Ride { direction, leg, run })
    ready = arrives + plan.transfer
  }

  taken + [Ride { direction, leg: culprit.leg, run: culprit.run }]
}

fn soonest_run(runs: [Run], ready: Int) -> (Run, Int)? {
  arrives = try journey.soonest_arrival(runs, :actual, ready)
  run = try runs.first_where(
    it => it.fate is :ran(times) and ready <= times.departs and times.arrives == arrives
  )
  (run, arrives)
}
