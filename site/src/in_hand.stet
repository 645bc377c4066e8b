// The days that are to be left free of jobs, just before the handover.
import unicode
import ./estate { Estate }
import ./jobs { Job }
import ./timetable

pub const most_in_hand = 14

pub type DaysInHand = Int where 0 <= it <= most_in_hand

pub table InvalidCount | reason: Str {
  empty                | "Give a number of days, or 0 for none."
  not_whole            | "Give a whole number from 0 to {most_in_hand}."
  negative             | "There can’t be fewer than 0 days in hand."
  too_many             | "There may be at most {most_in_hand} days in hand."
}

pub fn read_days(typed: Str) -> DaysInHand {
  claim succeeds == (unicode.trim(typed).to_int() is some(number) and 0 <= number <= 14)
  claim if succeeds { unicode.trim(typed).to_int() == result }

  text = unicode.trim(typed)
  if text.is_empty() { fail InvalidCount.empty }
  count = text.to_int() else fail InvalidCount.not_whole
  if count < 0 { fail InvalidCount.negative }
  if count > most_in_hand { fail InvalidCount.too_many }
  count
}

expect read_days("\u{a0}14 ") == 14 and read_days("03") == 3
expect read_days(" ") fails InvalidCount.empty
expect read_days(each("three", "1e1", "1,0", "9".repeat(30))) fails InvalidCount.not_whole

pub fn summary(in_hand: DaysInHand) -> Text {
  if in_hand == 0 { return "No days are kept in hand." }
  "We aim to keep {in_hand.with_noun("day", "days")} in hand."
}

// Whether the work can be done with this many days left free before the handover.
pub spec fn has_time_to_keep(kept: Int, work: [Job], estate: Estate) -> Bool {
  timetable.can_be_done(work, estate.start_day(), estate.handover_day() - kept, estate.days_off)
}

// The day that the timetable counts back from. It keeps all the days in hand if there's time, and
// otherwise as many as it can, so that they never make a plan late.
pub fn finish_before(work: [Job], estate: Estate, in_hand: DaysInHand) -> Int {
  claim 0 <= estate.handover_day() - result <= in_hand
  claim has_time_to_keep(estate.handover_day() - result, work, estate)
    == has_time_to_keep(0, work, estate)
  claim result == estate.handover_day() or has_time_to_keep(0, work, estate)
  claim every kept in 0..=in_hand {
    if has_time_to_keep(kept, work, estate) { result <= estate.handover_day() - kept }
  }

  handover = estate.handover_day()
  for limit in handover - in_hand..handover {
    if estate.start_day() <= timetable.latest_start(work, limit, estate.days_off) { return limit }
  }

  handover
}
