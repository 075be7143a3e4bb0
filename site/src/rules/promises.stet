// What the hill and the suggested hours promise her. These are only proofs, and none of it runs.
import ./bands { Band, is_counted, narrow }
import ./ledger { tally }
import ./outcome
import ./plan { Hours, Plan, opening, quarter_hour }
import ./reach
import ./service { Day }

// Whichever bars are chosen, the days that the hill or the suggestion promises for some hours are
// the possible days that she's shown once she takes those hours.
pub proof fn promises_are_kept(days: [Day], plan: Plan, chosen: [Band], hours: Hours) {
  spec before = narrow(ledger.entries(days, plan), chosen)
  spec after = narrow(ledger.entries(days, Plan { ..plan, hours }), chosen)
  claim reach.days_fitting(hours, ledger.stays(before, :actual)) == tally(after).possible

  spec (ours, theirs) = (ledger.entries(days, plan), ledger.entries(days, Plan { ..plan, hours }))
  prove every i in 0..days.size { is_counted(ours[i], chosen) == is_counted(theirs[i], chosen) }
  prove every i in 0..days.size {
    reach.fits(hours, ours[i].possible_stay) == (theirs[i].outcome == :possible)
  }

  prove ours.count(day => is_counted(day, chosen) and reach.fits(hours, day.possible_stay))
    == theirs.count(day => is_counted(day, chosen) and day.outcome == :possible)
  prove tally(after).of(:possible)
    == theirs.count(day => is_counted(day, chosen) and day.outcome == :possible)
}

// Whichever bars are chosen, the hill's "as things ran" is never above its "by the timetable".
pub proof fn luck_never_raises_the_hill(days: [Day], plan: Plan, chosen: [Band]) {
  spec counted = narrow(ledger.entries(days, plan), chosen)
  spec (promised, actual) = (ledger.stays(counted, :timetable), ledger.stays(counted, :actual))
  claim every step, count in reach.profile(actual) { count <= reach.profile(promised)[step] }

  prove every step in 0..reach.profile(actual).size {
    reach.profile(actual)[step] <= reach.profile(promised)[step]
  } by {
    from = opening + step * quarter_hour
    quarter = Hours { from, until: from + quarter_hour }
    prove every day in counted {
      if reach.fits(quarter, day.possible_stay) { reach.fits(quarter, day.promised_stay) }
    }

    prove reach.days_fitting(quarter, actual) <= reach.days_fitting(quarter, promised)
  }
}

// Whichever bars are chosen, she's never pointed to other hours that no day offered.
pub proof fn suggests_only_what_was_offered(days: [Day], plan: Plan, chosen: [Band]) {
  spec stays = ledger.stays(narrow(ledger.entries(days, plan), chosen), :actual)
  spec best = Plan { ..plan, hours: reach.best_hours(plan.hours, stays) }
  claim best.hours == plan.hours or any day in days { outcome.is_offered(day, best) }

  if best.hours != plan.hours {
    promises_are_kept(days, plan, chosen, best.hours)
    prove tally(narrow(ledger.entries(days, best), chosen)).possible > 0
    prove any day in ledger.entries(days, best) { day.outcome == :possible }
  }
}
