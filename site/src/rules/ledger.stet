// Every day's outcome for one plan, and the totals that the page shows.
import time
import ./blame { Culprit }
import ./outcome { Outcome, judge }
import ./plan { Hours, Plan }
import ./planned
import ./reach { Stay, days_fitting }
import ./service { Basis, Day, Sea, Way }

// One day as it's judged for a plan. The hill, the figures, the calendar, the charts and both
// tables are worked out from these.
pub data Entry {
  date: time.Date,
  sea: Sea,
  outcome: Outcome,
  culprit: Culprit?,
  trip: planned.RoundTrip?,
  promised_stay: Stay?,
  // The part of that stay which she could really have had. No delay makes it longer.
  possible_stay: Stay?,
  sailings: Int,
  sailings_run: Int,
} where is_explained_by(outcome, culprit) and goes_with(outcome, trip)

// Just the offered days have a planned trip, and it only holds on a possible one.
fn goes_with(outcome: Outcome, trip: planned.RoundTrip?) -> Bool {
  match outcome {
    :not_offered => trip is none
    :possible => trip is not none
    :no_way_out | :home_late | :stranded => trip is some(found) and not found.held
  }
}

// Only a broken day has anything to blame, and that's in the direction that broke.
fn is_explained_by(outcome: Outcome, culprit: Culprit?) -> Bool {
  match outcome {
    :possible | :not_offered => culprit is none
    :no_way_out => culprit is some(found) and found.direction == :outward
    :home_late | :stranded => culprit is some(found) and found.direction == :homeward
  }
}

pub fn entries(days: [Day], plan: Plan) -> List<Entry> {
  claim never panics

  // No day is left out or counted twice.
  claim result.size == days.size
  claim every i, day in days {
    result[i].date == day.date
      and result[i].outcome == judge(day, plan)
      and result[i].sea == day.worst_sea()
      and result[i].culprit == blame.culprit(day, plan)
      and result[i].trip == planned.trip(day, plan, judge(day, plan))
  }

  claim every i, day in days {
    result[i].promised_stay == reach.longest_stay(day, :timetable, plan)
      and result[i].possible_stay
        == reach.overlap(result[i].promised_stay, reach.longest_stay(day, :actual, plan))
  }

  // The company counts its sailings in both directions, and a late one as having run.
  claim every i, day in days {
    sailings = day.outward.ferry + day.homeward.ferry
    result[i].sailings == sailings.size
      and result[i].sailings_run == sailings.count(run => run.fate is :ran(_))
  }

  days.map(day => {
    outcome = judge(day, plan)
    promised_stay = reach.longest_stay(day, :timetable, plan)
    Entry {
      date: day.date,
      sea: day.worst_sea(),
      outcome,
      culprit: blame.culprit(day, plan),
      trip: planned.trip(day, plan, outcome),
      promised_stay,
      possible_stay: reach.overlap(promised_stay, reach.longest_stay(day, :actual, plan)),
      sailings: day.outward.ferry.size + day.homeward.ferry.size,
      sailings_run: sailings_run(day.outward) + sailings_run(day.homeward),
    }
  })
}

fn sailings_run(way: Way) -> Size { way.ferry.count(run => not run.is_cancelled()) }

// What the hill and the suggested hours are worked out from.
pub fn stays(days: [Entry], basis: Basis) -> List<Stay?> {
  days.map(day => if basis == :timetable { day.promised_stay } else { day.possible_stay })
}

// The entries for one plan also answer for any other hours, if the rest of it is the same.
pub proof fn stays_answer_for_all_hours(days: [Day], plan: Plan, hours: Hours) {
  spec other = Plan { ..plan, hours }
  claim days_fitting(hours, stays(entries(days, plan), :actual))
    == days.count(day => judge(day, other) == :possible)
  claim days_fitting(hours, stays(entries(days, plan), :timetable))
    == days.count(day => judge(day, other) != :not_offered)
}

pub data Tally {
  possible: Size,
  not_offered: Size,
  no_way_out: Size,
  home_late: Size,
  stranded: Size,
}

pub fn tally(days: [Entry]) -> Tally {
  claim every outcome: Outcome {
    result.of(outcome) == days.count(day => day.outcome == outcome)
  }

  claim result.total() == days.size

  var counts = Tally { possible: 0, not_offered: 0, no_way_out: 0, home_late: 0, stranded: 0 }
  for day in days {
    match day.outcome {
      :possible => counts.possible += 1
      :not_offered => counts.not_offered += 1
      :no_way_out => counts.no_way_out += 1
      :home_late => counts.home_late += 1
      :stranded => counts.stranded += 1
    }
  }

  counts
}

pub fn Tally.of(self, outcome: Outcome) -> Size {
  match outcome {
    :possible => @possible
    :not_offered => @not_offered
    :no_way_out => @no_way_out
    :home_late => @home_late
    :stranded => @stranded
  }
}

pub fn Tally.total(self) -> Int {
  Int(@possible) + @not_offered + @no_way_out + @home_late + @stranded
}
