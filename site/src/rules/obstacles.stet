// What kept the timetable from offering a day.
import ./journey { first_arrival, last_departure }
import ./outcome { is_offered }
import ./plan { Plan }
import ./service { Day, Direction, Minute }

pub type Obstacle =
  | no_sailings
  // No runs in this direction left her enough time to change, at any time of day.
  | no_connections(Direction)
  | arrives_too_late(first_in_town: Minute)
  | leaves_too_early(last_from_town: Minute)
  | leave_from(latest_bus: Minute)
  | home_by(soonest_home: Minute)

// Her limits are only named if the timetable had the trip without them.
pub fn in_the_way(day: Day, plan: Plan) -> List<Obstacle> {
  claim never panics
  claim result.is_empty() == is_offered(day, plan)

  lacks = in_the_timetable(day, plan)
  if lacks.is_empty() { in_her_limits(day, plan) } else { lacks }
}

fn in_the_timetable(day: Day, plan: Plan) -> List<Obstacle> {
  if day.outward.ferry.is_empty() { return [:no_sailings] }
  arrives =
    first_arrival(day.outward, :timetable, 0, plan.transfer) else return [:no_connections(:outward)]
  leaves = last_departure(day.homeward, :timetable, service.last_minute, plan.transfer)
    else return [:no_connections(:homeward)]

  var found = List<Obstacle>()
  if arrives > plan.exact(:outward).deadline { found.push(:arrives_too_late(arrives)) }
  if leaves < plan.exact(:homeward).ready { found.push(:leaves_too_early(leaves)) }
  found
}

fn in_her_limits(day: Day, plan: Plan) -> List<Obstacle> {
  (out, back) = (plan.exact(:outward), plan.exact(:homeward))
  var found = List<Obstacle>()
  if last_departure(day.outward, :timetable, out.deadline, plan.transfer) is some(latest)
      and latest < out.ready {
    found.push(:leave_from(latest))
  }

  if first_arrival(day.homeward, :timetable, back.ready, plan.transfer) is some(soonest)
      and soonest > back.deadline {
    found.push(:home_by(soonest))
  }

  found
}
