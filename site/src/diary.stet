// The days on which a plan's jobs are done, and the go-ahead that they need.
import ./days
import ./days_off { DaysOff }
import ./estate { Estate }
import ./in_hand { DaysInHand, finish_before, has_time_to_keep }
import ./jobs { Job }
import ./plans { Plan }
import ./timetable
import ./work { last_chance_for, work_for }

// A job, and the days that the timetable gives it.
pub data Booking { job: Job, days: List<Int> }

// `in_hand` is the aim, which the bookings may fall short of. `go_ahead` is for the bookings'
// dates, and `last_chance` is the go-ahead that the plan would have with no days in hand.
pub data Diary {
  plan: Plan,
  start: Int,
  go_ahead: Int,
  last_chance: Int,
  bookings: List<Booking>,
  handover: Int,
  days_off: DaysOff,
  in_hand: DaysInHand,
}

pub fn diary_for(plan: Plan, estate: Estate, in_hand: DaysInHand) -> Diary {
  claim every booking in result.bookings {
    every day in booking.days { not estate.days_off.stops(booking.job, day) }
  }

  spec needed = work_for(plan, estate.house)
  claim result.start == estate.start_day() and result.handover == estate.handover_day()
  claim result.plan == plan and result.days_off == estate.days_off and result.in_hand == in_hand
  claim every booking in result.bookings { needed.has(booking.job) }

  // The days in hand are free of jobs, or else as many of them as any timetable could keep.
  claim every kept in 0..=in_hand {
    if has_time_to_keep(kept, needed, estate) {
      every booking in result.bookings {
        every day in booking.days { day < estate.handover_day() - kept }
      }
    }
  }

  // Otherwise each job is as late as it can be.
  claim result.bookings.flat_map(booking => booking.days)
    == timetable.latest_days(needed, finish_before(needed, estate, in_hand), estate.days_off)

  // They never make a plan look late that empties the house in time, or cut a job's notice short.
  claim (result.start <= result.go_ahead) == has_time_to_keep(0, needed, estate)
  claim every booking in result.bookings {
    every day in booking.days {
      result.go_ahead + booking.job.notice <= day < result.handover
    }
  }

  // A go-ahead leaves time to empty the house exactly when it's given by the last chance.
  claim every day: Int {
    (day <= result.last_chance)
      == timetable.can_be_done(needed, day, estate.handover_day(), estate.days_off)
  }

  claim result.go_ahead <= result.last_chance
  claim if result.go_ahead < result.start { result.go_ahead == result.last_chance }

  work = work_for(plan, estate.house)
  limit = finish_before(work, estate, in_hand)
  go_ahead = timetable.latest_start(work, limit, estate.days_off)
  proof timetable.more_time_never_hurts(work, limit, estate.handover_day(), estate.days_off)

  var bookings = List<Booking>()
  for at, day in timetable.latest_days(work, limit, estate.days_off) {
    invariant at == 0 or bookings.last()?.job == work[at - 1]
    invariant bookings.flat_map(booking => booking.days)
      == timetable.latest_days(work, limit, estate.days_off)[..at]
    invariant every booking in bookings {
      every booked in booking.days { go_ahead + booking.job.notice <= booked }
    }

    if at == 0 or work[at] != work[at - 1] { bookings.push(Booking { job: work[at], days: [] }) }
    bookings[bookings.size - 1].days.push(day)
  }

  Diary {
    plan,
    start: estate.start_day(),
    go_ahead,
    last_chance: last_chance_for(plan, estate),
    bookings,
    handover: estate.handover_day(),
    days_off: estate.days_off,
    in_hand,
  }
}

pub fn Diary.last_day(self) -> Int {
  claim any booking in @bookings { booking.days.has(result) }
  claim every booking in @bookings {
    every day in booking.days { day <= result }
  }

  @bookings.flat_map(booking => booking.days).max() else panic("every plan has work")
}

// How many days are free before the handover, if that's fewer than the aim.
pub fn Diary.too_few_in_hand(self) -> Int? {
  claim (result is none) == every booking in @bookings {
    every day in booking.days { day < @handover - @in_hand }
  }

  claim if result is some(free) { @last_day() + free + 1 == @handover }

  free = @handover - 1 - @last_day()
  if free < @in_hand { free } else { none }
}

// When the sheet says that a plan can't finish any sooner, no timetable for it does.
pub proof fn too_few_are_the_most_possible(plan: Plan, estate: Estate, in_hand: DaysInHand) {
  claim if diary_for(plan, estate, in_hand) returns diary {
    if diary.too_few_in_hand() returns some(free) {
      not has_time_to_keep(free + 1, work_for(plan, estate.house), estate)
    }
  }
}

// For example, "Fri 5 – Wed 10 Mar, 4 days".
pub fn Booking.dates(self) -> Text {
  (first, last) = (@days[0], @days[@days.size - 1])
  if first == last { return days.short_name(first) }
  is_one_month = days.format("%b %Y", first) == days.format("%b %Y", last)
  from = if is_one_month { days.format("%a %-d", first) } else { days.short_name(first) }
  "{from} – {days.short_name(last)}, {@days.size} days"
}

expect Booking { job: :bidding, days: [30, 31] }.dates() == "Sat 31 Jan – Sun 1 Feb, 2 days"
expect Booking { job: :carting, days: [30, 370] }.dates() == "Sat 31 Jan – Wed 6 Jan, 2 days"
