// The bank holidays of England and Wales.
import time
import ./days { weekday }

pub table Holiday      | label: Str {
  new_year             | "New Year’s Day"
  new_year_substitute  | "New Year’s Day (substitute)"
  good_friday          | "Good Friday"
  easter_monday        | "Easter Monday"
  early_may            | "Early May bank holiday"
  spring               | "Spring bank holiday"
  summer               | "Summer bank holiday"
  christmas            | "Christmas Day"
  boxing_day           | "Boxing Day"
  christmas_substitute | "Christmas Day (substitute)"
  boxing_substitute    | "Boxing Day (substitute)"
}

// The claims about timetables range over every number, so it answers for days off the calendar too.
pub fn holiday_on(day: Int) -> Holiday? {
  date = time.Date.from_day_number(try time.DayNumber.of(day))

  // A holiday on a weekend also takes the next weekday that's free, which is a Monday or a Tuesday.
  match (date.month, date.day, weekday(day)) {
    (1, 1, _) => :new_year
    (1, 2 | 3, 1) => :new_year_substitute
    (3 | 4, _, 5) if day + 2 == easter_sunday(date.year) => :good_friday
    (3 | 4, _, 1) if day - 1 == easter_sunday(date.year) => :easter_monday
    (5, 1..=7, 1) => :early_may
    (5, 25..=31, 1) => :spring
    (8, 25..=31, 1) => :summer
    (12, 25, _) => :christmas
    (12, 26, _) => :boxing_day
    (12, 27, 1 | 2) => :christmas_substitute
    (12, 28, 1 | 2) => :boxing_substitute
    else => none
  }
}

// The Sunday after the church's full moon, by Lichtenberg's form of Gauss's rule.
fn easter_sunday(year: time.Year) -> Int {
  (century, cycle) = (year / 100, year % 19)
  shift = 15 + (3 * century + 3) / 4 - (8 * century + 13) / 25
  wait = (19 * cycle + shift) % 30
  equinox = time.Date { year, month: 3, day: 21 }.day_number()
  full_moon = equinox + wait - (wait + cycle / 11) / 29
  full_moon + 7 - weekday(full_moon) % 7
}
