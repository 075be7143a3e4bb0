// What a resident asks of a day.
import ./journey { Need, Transfer }
import ./service

pub const opening = 6 * 60
pub const closing = 23 * 60
pub const quarter_hour = 15

pub type TownTime = Int where opening <= it <= closing and it % quarter_hour == 0

// The hours that she needs in town.
pub data Hours { from: TownTime, until: TownTime } where from < until

pub fn Hours.length(self) -> Int {
  claim @from + result == @until

  @until - @from
}

pub const last_limit = 23 * 60 + 45
pub type Limit = Int where opening <= it <= last_limit and it % quarter_hour == 0

// The part of the day that she can be away from home. None means any time.
pub data Limits { leave_from: Limit? = none, home_by: Limit? = none }

pub fn Limits.earliest(self) -> service.Minute { @leave_from else 0 }

pub fn Limits.latest(self) -> service.Minute { @home_by else service.last_minute }

// The minutes by which she may be late, at her appointment and again at home.
pub const longest_allowance = 15
pub const allowance_step = 5
pub type Allowance = Int where 0 <= it <= longest_allowance and it % allowance_step == 0

pub data Plan { hours: Hours, transfer: Transfer, limits: Limits, allowance: Allowance = 0 }

// She may leave home from her limit on, and needs time to walk from the bus.
pub fn Plan.outward(self) -> Need {
  claim result.ready == (@limits.leave_from else 0) and result.transfer == @transfer
  claim result.deadline + @transfer == @hours.from

  Need { ready: @limits.earliest(), deadline: @hours.from - @transfer, transfer: @transfer }
}

// She needs time to walk back to the bus, and any run that gets her home that night will do.
pub fn Plan.homeward(self) -> Need {
  claim result.deadline == service.last_minute and result.transfer == @transfer
  claim result.ready == @hours.until + @transfer

  Need { ready: @hours.until + @transfer, deadline: service.last_minute, transfer: @transfer }
}

// The same, if she's to be home by her limit.
pub fn Plan.home_in_time(self) -> Need {
  claim result.deadline == (@limits.home_by else service.last_minute)
  claim result.ready == @hours.until + @transfer and result.transfer == @transfer

  Need { ..@homeward(), deadline: @limits.latest() }
}

// Needs are exact, as the timetable and the blame take them. This is what a real trip has to meet.
pub fn Plan.forgiving(self, need: Need) -> Need {
  proved require need.deadline <= service.last_minute
  claim never panics
  claim result.deadline == need.deadline + @allowance
  claim result.ready == need.ready and result.transfer == need.transfer

  Need { ..need, deadline: need.deadline + @allowance }
}

pub fn Plan.need(self, direction: service.Direction) -> Need {
  if direction == :outward { @outward() } else { @homeward() }
}
