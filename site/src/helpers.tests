import time

// A day of March 2027, which begins on a Monday. 32 is 1 April, and 0 is 28 February.
pub fn march(day: Int) -> Int {
  time.Date { year: 2027, month: 3, day: 1 }.day_number() + day - 1
}
