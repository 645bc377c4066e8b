// A plan's dates, arranged for drawing.
import time
import ./days
import ./days_off { DaysOff }
import ./estate { Estate }
import ./in_hand { DaysInHand, finish_before, has_time_to_keep }
import ./jobs { Job }
import ./plans { Plan }
import ./timetable
import ./work { last_chance_for, work_for }

// A job, and the days that the timetable gives it.
pub data Booking { job: Job, days: List<Int> }

// `in_hand` is the aim, which the bookings may fall short of. `go_ahead` is for the bookings'
// dates, and `last_chance` is the go-ahead that the plan would have with no days in hand.
pub data Diary {
  plan: Plan,
  start: Int,
  go_ahead: Int,
  last_chance: Int,
  bookings: List<Booking>,
  handover: Int,
  days_off: DaysOff,
  in_hand: DaysInHand,
}

pub fn diary_for(plan: Plan, estate: Estate, in_hand: DaysInHand) -> Diary {
  claim every booking in result.bookings {
    every day in booking.days { not estate.days_off.stops(booking.job, day) }
  }

  spec needed = work_for(plan, estate.house)
  claim result.start == estate.start_day() and result.handover == estate.handover_day()
  claim result.plan == plan and result.in_hand == in_hand
  claim every booking in result.bookings { needed.has(booking.job) }

  // The days in hand are free of jobs, or else as many of them as any timetable could keep.
  claim every kept in 0..=in_hand {
    if has_time_to_keep(kept, needed, estate) {
      every booking in result.bookings {
        every day in booking.days { day < estate.handover_day() - kept }
      }
    }
  }

  // Otherwise each job is as late as it can be.
  claim result.bookings.flat_map(booking => booking.days)
    == timetable.latest_days(needed, finish_before(needed, estate, in_hand), estate.days_off)

  // They never make a plan look late that empties the house in time, or cut a job's notice short.
  claim (result.start <= result.go_ahead) == has_time_to_keep(0, needed, estate)
  claim every booking in result.bookings {
    every day in booking.days {
      result.go_ahead + booking.job.notice <= day < result.handover
    }
  }

  // A go-ahead leaves time to empty the house exactly when it's given by the last chance.
  claim every day: Int {
    (day <= result.last_chance)
      == timetable.can_be_done(needed, day, estate.handover_day(), estate.days_off)
  }

  claim result.go_ahead <= result.last_chance
  claim if result.go_ahead < result.start { result.go_ahead == result.last_chance }

  work = work_for(plan, estate.house)
  limit = finish_before(work, estate, in_hand)
  go_ahead = timetable.latest_start(work, limit, estate.days_off)
  var bookings = List<Booking>()
  for at, day in timetable.latest_days(work, limit, estate.days_off) {
    invariant at == 0 or bookings.last()?.job == work[at - 1]
    invariant bookings.flat_map(booking => booking.days)
      == timetable.latest_days(work, limit, estate.days_off)[..at]
    invariant every booking in bookings {
      every booked in booking.days { go_ahead + booking.job.notice <= booked }
    }

    if at == 0 or work[at] != work[at - 1] { bookings.push(Booking { job: work[at], days: [] }) }
    bookings[bookings.size - 1].days.push(day)
  }

  Diary {
    plan,
    start: estate.start_day(),
    go_ahead,
    last_chance: last_chance_for(plan, estate),
    bookings,
    handover: estate.handover_day(),
    days_off: estate.days_off,
    in_hand,
  }
}

// It's none once the go-ahead can no longer be given in time.
fn Diary.days_to_spare(self, today: Int) -> Int? {
  claim (result is none) == (@go_ahead < @start or @go_ahead < today)
  claim if result is some(spare) { @go_ahead - spare == @start or @go_ahead - spare == today }

  // No day to spare has passed, or comes before work can begin.
  claim if result is some(spare) {
    spare >= 0 and every day in @go_ahead - spare..=@go_ahead { today <= day and @start <= day }
  }

  first = max(@start, today)
  if first <= @go_ahead { @go_ahead - first } else { none }
}

pub fn Diary.deadline(self, today: time.Date) -> Text {
  day = days.full_name(@go_ahead, today)
  if @go_ahead < @start {
    short = (@start - @go_ahead).with_noun("day", "days")
    return "We’d have to begin by {day}, {short} before we can."
  }

  match @days_to_spare(today.day_number()) {
    none => @overdue(today)
    some(0) => "Give the go-ahead by {day}, with not a day to spare."
    some(spare) => "Give the go-ahead by {day}, with {spare.with_noun("day", "days")} to spare."
  }
}

// Once the go-ahead has passed, giving up the days in hand may still leave time.
fn Diary.overdue(self, today: time.Date) -> Text {
  (day, last) = (days.full_name(@go_ahead, today), days.full_name(@last_chance, today))
  if @last_chance == @go_ahead {
    return "The go-ahead was due by {day}. This plan only holds if it was given by then."
  }

  due = "For these dates, the go-ahead was due by {day}."
  if @last_chance < today.day_number() {
    "{due} This plan only holds if it was given by {last}."
  } else {
    "{due} The house can still be emptied in time if it’s given by {last}."
  }
}

pub fn Diary.last_day(self) -> Int {
  claim any booking in @bookings { booking.days.has(result) }
  claim every booking in @bookings {
    every day in booking.days { day <= result }
  }

  @bookings.flat_map(booking => booking.days).max() else panic("every plan has work")
}

// How many days are free before the handover, if that's fewer than the aim.
pub fn Diary.too_few_in_hand(self) -> Int? {
  claim (result is none) == every booking in @bookings {
    every day in booking.days { day < @handover - @in_hand }
  }

  claim if result is some(free) { @last_day() + free + 1 == @handover }

  free = @handover - 1 - @last_day()
  if free < @in_hand { free } else { none }
}

// When the sheet says that a plan can't finish any sooner, no timetable for it does.
pub proof fn too_few_are_the_most_possible(plan: Plan, estate: Estate, in_hand: DaysInHand) {
  claim if diary_for(plan, estate, in_hand) returns diary {
    if diary.too_few_in_hand() returns some(free) {
      not has_time_to_keep(free + 1, work_for(plan, estate.house), estate)
    }
  }
}

pub fn Diary.ending(self, today: time.Date) -> Text? {
  if @in_hand == 0 { return none }
  last_job = "The last job is on {days.full_name(@last_day(), today)}."
  free = @too_few_in_hand() else return last_job
  left = if free == 0 { "no days" } else { "only {free.with_noun("day", "days")}" }
  "{last_job} That leaves {left} in hand, and this plan can’t finish any sooner."
}

// For example, "Fri 5 – Wed 10 Mar, 4 days".
pub fn Booking.dates(self) -> Text {
  (first, last) = (@days[0], @days[@days.size - 1])
  if first == last { return days.short_name(first) }
  is_one_month = days.format("%b %Y", first) == days.format("%b %Y", last)
  from = if is_one_month { days.format("%a %-d", first) } else { days.short_name(first) }
  "{from} – {days.short_name(last)}, {@days.size} days"
}

expect Booking { job: :bidding, days: [30, 31] }.dates() == "Sat 31 Jan – Sun 1 Feb, 2 days"
expect Booking { job: :carting, days: [30, 370] }.dates() == "Sat 31 Jan – Wed 6 Jan, 2 days"
