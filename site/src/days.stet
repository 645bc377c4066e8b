// The rules count in days since 1 January 1970, which was a Thursday.
import time
import zone

// The days of the week on which a job can be done.
pub type Rota =
  | any_day
  | weekdays
  | weekends
  | not_sundays
  | tuesdays_and_fridays
  | wednesdays
  | thursdays
  | fridays
  | saturdays
  | sundays

// Monday is 1, and Sunday is 7.
pub fn weekday(day: Int) -> Int { (day + 3).floor_mod(7) + 1 }

pub fn Rota.allows(self, day: Int) -> Bool {
  match self {
    :any_day => true
    :weekdays => weekday(day) <= 5
    :weekends => weekday(day) >= 6
    :not_sundays => weekday(day) != 7
    :tuesdays_and_fridays => weekday(day) is 2 | 5
    :wednesdays => weekday(day) == 3
    :thursdays => weekday(day) == 4
    :fridays => weekday(day) == 5
    :saturdays => weekday(day) == 6
    :sundays => weekday(day) == 7
  }
}

pub fn Rota.last_before(self, limit: Int) -> Int {
  claim result < limit and @allows(result)
  claim every day in result + 1..limit { not @allows(day) }

  var day = limit - 1
  while not @allows(day) { day -= 1 }

  day
}

// For example, "Friday 2 April".
pub fn long_name(day: Int) -> Text { format("%A %-d %B", day) }

// The long name, with its year unless that's this one.
pub fn full_name(day: Int, today: time.Date) -> Text {
  year = time.Date.from_day_number(day).year
  if year == today.year { long_name(day) } else { "{long_name(day)} {year}" }
}

// For example, "Thursday 25 March – Thursday 1 April", or just the one name for a single day.
pub fn span_name(first: Int, last: Int, today: time.Date) -> Text {
  if first == last { return full_name(first, today) }
  "{full_name(first, today)} – {full_name(last, today)}"
}

// For example, "Fri 2 Apr".
pub fn short_name(day: Int) -> Text { format("%a %-d %b", day) }

pub fn format(pattern: Str, day: Int) -> Text {
  zone.format(pattern, time.Date.from_day_number(day).start_of_day())
}

test "weekdays agree with the calendar" (date: time.Date) {
  expect weekday(date.day_number()) == date.weekday()
}

expect long_name(1) == "Friday 2 January" and short_name(1) == "Fri 2 Jan"
