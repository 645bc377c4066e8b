// The days that are to be left free of jobs, just before the handover.
import ./estate { Estate }
import ./jobs { Job }
import ./timetable

const most_in_hand = 14

pub type DaysInHand = Int where 0 <= it <= most_in_hand

// The day that the timetable counts back from. It keeps all the days in hand if there's time, and
// otherwise as many as it can, so that they never make a plan late.
pub fn finish_before(work: [Job], estate: Estate, in_hand: DaysInHand) -> Int {
  handover = estate.handover_day()
  for limit in handover - in_hand..handover {
    if estate.start_day() <= timetable.latest_start(work, limit, estate.days_off) { return limit }
  }

  handover
}
