// The dates that a plan can have. The limits catch a year that's half typed, and leave room to
// count back from any date.
import time

const first_year = 2000
const last_year = 2999

pub const year_refusal = "Give a year from {first_year} to {last_year}."

// A `where` can only have its message written out, so a test checks that it's `year_refusal`.
pub type PlanDate = time.Date
  where first_year <= it.year <= last_year, "Give a year from 2000 to 2999."

const first_plan_day = time.Date { year: first_year, month: 1, day: 1 }.day_number()
pub const last_plan_day = time.Date { year: last_year, month: 12, day: 31 }.day_number()

// The same dates, as day numbers. The days off are kept and saved this way, since each plan's
// timetable looks through all of them for each of its days.
pub type PlanDay = Int where first_plan_day <= it <= last_plan_day

pub fn plan_date(day: Int) -> PlanDate? { PlanDate.of(time.Date.from_day_number(day)) }

pub proof fn dates_and_days_have_one_limit(date: time.Date) {
  claim (PlanDate.of(date) is none) == (PlanDay.of(date.day_number()) is none)
}
