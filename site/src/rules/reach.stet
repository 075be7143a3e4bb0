// The longest that she could stay in town on a day, which answers for all hours at once.
import ./journey { first_arrival, last_departure }
import ./outcome { gets_home_in_time, gets_there, is_offered }
import ./plan { Hours, Plan, closing, opening, quarter_hour }
import ./service { Basis, Day }

// The walks from and to the bus are already taken off, and what she forgives is added.
pub data Stay { from: Int, until: Int }

// Her hours, stretched by the time that she has to spare at each end, or cut by what she lacks.
pub fn longest_stay(day: Day, basis: Basis, plan: Plan) -> Stay? {
  (out, back) = match basis {
    :timetable => (plan.exact(:outward), plan.exact(:homeward))
    :actual => (plan.forgiving(:outward), plan.forgiving(:homeward))
  }

  arrives = try first_arrival(day.outward, basis, out.ready, plan.transfer)
  leaves = try last_departure(day.homeward, basis, back.deadline, plan.transfer)
  Stay {
    from: plan.hours.from - (out.deadline - arrives),
    until: plan.hours.until + (leaves - back.ready),
  }
}

pub fn fits(hours: Hours, longest: Stay?) -> Bool {
  longest is some(stay) and stay.from <= hours.from and hours.until <= stay.until
}

// So this short cut always agrees with the way that days are judged.
pub proof fn fits_exactly_the_round_trips(day: Day, plan: Plan) {
  claim fits(plan.hours, longest_stay(day, :timetable, plan)) == is_offered(day, plan)
  claim fits(plan.hours, longest_stay(day, :actual, plan))
    == (gets_there(day, plan) and gets_home_in_time(day, plan))
}

// The time that two stays have in common.
pub fn overlap(one: Stay?, other: Stay?) -> Stay? {
  claim every hours: Hours {
    fits(hours, result) == (fits(hours, one) and fits(hours, other))
  }

  (a, b) = (try one, try other)
  Stay { from: max(a.from, b.from), until: min(a.until, b.until) }
}

pub fn days_fitting(hours: Hours, stays: [Stay?]) -> Size { stays.count(stay => fits(hours, stay)) }

// For each quarter of an hour, the number of days when she could have spent it in town.
pub fn profile(stays: [Stay?]) -> List<Size> {
  claim never panics
  claim opening + result.size * quarter_hour == closing
  claim every quarter: Hours {
    if quarter.length() == quarter_hour {
      result[(quarter.from - opening) / quarter_hour] == days_fitting(quarter, stays)
    }
  }

  List.filled_by((closing - opening) / quarter_hour, step => {
    from = opening + step * quarter_hour
    days_fitting(Hours { from, until: from + quarter_hour }, stays)
  })
}

// The visit of the same length that fits the most days. Of several, it's the nearest to `hours`.
pub fn best_hours(hours: Hours, stays: [Stay?]) -> Hours {
  claim never panics
  claim result.length() == hours.length()
  claim every other: Hours {
    if other.length() == hours.length() {
      days_fitting(other, stays) <= days_fitting(result, stays)
    }
  }

  claim result == hours or days_fitting(result, stays) > days_fitting(hours, stays)
  claim every other: Hours {
    if other.length() == hours.length()
        and days_fitting(other, stays) == days_fitting(result, stays) {
      (result.from - hours.from).abs() <= (other.from - hours.from).abs()
    }
  }

  var best = hours, most = days_fitting(hours, stays)
  for step in 0..=(closing - opening - hours.length()) / quarter_hour {
    invariant best.length() == hours.length() and most == days_fitting(best, stays)
    invariant every other: Hours {
      if other.length() == hours.length() and other.from < opening + step * quarter_hour {
        days_fitting(other, stays) < most
          or (days_fitting(other, stays) == most
            and (best.from - hours.from).abs() <= (other.from - hours.from).abs())
      }
    }

    from = opening + step * quarter_hour
    candidate = Hours { from, until: from + hours.length() }
    count = days_fitting(candidate, stays)
    is_nearer = (from - hours.from).abs() < (best.from - hours.from).abs()
    if count > most or (count == most and is_nearer) { (best, most) = (candidate, count) }
  }

  best
}
