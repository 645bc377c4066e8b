// That no job is ever put on a day that stops it. What stops a job is spelled out again here, so
// that a slip in the table of jobs can't go unnoticed.
import ./days_off { DaysOff, Kind }
import ./diary { diary_for }
import ./estate { Estate }
import ./holidays { holiday_on }
import ./in_hand { DaysInHand }
import ./jobs { Job }
import ./plans { Plan }

spec fn has_entry(days_off: DaysOff, kind: Kind, day: Int) -> Bool {
  any entry in days_off.entries { entry.kind == kind and entry.first <= day <= entry.last }
}

spec fn is_stopped(job: Job, day: Int, days_off: DaysOff) -> Bool {
  is_shut = has_entry(days_off, :shut, day)
    or (days_off.is_shut_on_holidays and holiday_on(day) is not none)
  match job {
    :bidding | :bidding_closes => false
    :cataloguing | :private_previews | :open_preview | :public_auction | :invited_auction | :carting
      | :collection => is_shut or has_entry(days_off, :away, day)
    else => is_shut
  }
}

pub proof fn just_these_jobs_are_stopped(job: Job, day: Int, days_off: DaysOff) {
  claim days_off.stops(job, day) == is_stopped(job, day, days_off)
}

// The timeline and the paper both come from the diary, whether or not the plan is in time.
pub proof fn no_job_is_drawn_on_a_day_that_stops_it(
  plan: Plan,
  estate: Estate,
  in_hand: DaysInHand,
) {
  claim if diary_for(plan, estate, in_hand) returns diary {
    every booking in diary.bookings {
      every day in booking.days { not is_stopped(booking.job, day, estate.days_off) }
    }
  }
}
