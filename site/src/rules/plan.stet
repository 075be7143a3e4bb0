// What a resident asks of a day.
import ./journey { Need, Transfer }
import ./service { Direction }

pub const opening = 6 * 60
pub const closing = 23 * 60
pub const quarter_hour = 15

pub type TownTime = Int where opening <= it <= closing and it % quarter_hour == 0

// The hours that she needs in town.
pub data Hours { from: TownTime, until: TownTime } where from < until

pub fn Hours.length(self) -> Int {
  claim @from + result == @until

  @until - @from
}

pub const last_limit = 23 * 60 + 45
pub type Limit = Int where opening <= it <= last_limit and it % quarter_hour == 0

// The part of the day that she can be away from home. None means any time.
pub data Limits { leave_from: Limit? = none, home_by: Limit? = none }

pub fn Limits.earliest(self) -> service.Minute { @leave_from else 0 }

pub fn Limits.latest(self) -> service.Minute { @home_by else service.last_minute }

// The minutes by which she may be late, at her appointment and again at home.
pub const longest_allowance = 15
pub const allowance_step = 5
pub type Allowance = Int where 0 <= it <= longest_allowance and it % allowance_step == 0

pub data Plan { hours: Hours, transfer: Transfer, limits: Limits, allowance: Allowance = 0 }

// A trip is judged against one of the three needs below.

// Her hours and her limits to the minute, with time to walk between the bus and her appointment.
// The timetable has to meet this, and a day that broke is blamed by it.
pub fn Plan.exact(self, direction: Direction) -> Need {
  claim result.transfer == @transfer
  claim if direction == :outward {
    result.ready == (@limits.leave_from else 0) and result.deadline + @transfer == @hours.from
  } else {
    result.ready == @hours.until + @transfer
      and result.deadline == (@limits.home_by else service.last_minute)
  }

  (ready, deadline) = match direction {
    :outward => (Int(@limits.earliest()), @hours.from - @transfer)
    :homeward => (@hours.until + @transfer, Int(@limits.latest()))
  }

  Need { ready, deadline, transfer: @transfer }
}

// The same, with her allowance. A real trip that meets this is in time.
pub fn Plan.forgiving(self, direction: Direction) -> Need {
  spec strict = @exact(direction)
  claim never panics
  claim result.deadline == strict.deadline + @allowance
  claim result.ready == strict.ready and result.transfer == strict.transfer

  need = @exact(direction)
  Need { ..need, deadline: need.deadline + @allowance }
}

// The trip home as if she had no "Home by". If no real trip meets this, she's stranded.
pub fn Plan.home_that_night(self) -> Need {
  claim result.deadline == service.last_minute and result.transfer == @transfer
  claim result.ready == @hours.until + @transfer

  Need { ..@exact(:homeward), deadline: service.last_minute }
}
