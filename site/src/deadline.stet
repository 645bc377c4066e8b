// The words under the timeline, on when to give the go-ahead and how the plan ends.
import time
import ./days
import ./diary { Diary }
import ./saleroom { auction_day }

// `fits` is whether the choices can all be kept.
pub fn go_ahead_words(diary: Diary, fits: Bool, today: time.Date) -> Text {
  day = days.full_name(diary.go_ahead, today)
  if diary.go_ahead < diary.start {
    short = (diary.start - diary.go_ahead).with_noun("day", "days")
    return "We’d have to begin by {day}, {short} before we can."
  }

  if not fits {
    return "There’s time for this, but it can’t go ahead while the choices clash."
  }

  match days_to_spare(diary, today.day_number()) {
    none => overdue_words(diary, today)
    some(0) => "Give the go-ahead by {day}, with not a day to spare."
    some(spare) => "Give the go-ahead by {day}, with {spare.with_noun("day", "days")} to spare."
  }
}

// It's none once the diary's go-ahead can no longer be given.
fn days_to_spare(diary: Diary, today: Int) -> Int? {
  spec go_ahead = diary.go_ahead
  claim (result is none) == (go_ahead < diary.start or go_ahead < today)
  claim if result is some(spare) { go_ahead - spare == diary.start or go_ahead - spare == today }

  // No day to spare has passed, or comes before work can begin.
  claim if result is some(spare) {
    spare >= 0 and every day in go_ahead - spare..=go_ahead { today <= day and diary.start <= day }
  }

  first = max(diary.start, today)
  if first <= diary.go_ahead { diary.go_ahead - first } else { none }
}

// Once the go-ahead has passed, giving up the days in hand may still leave time.
fn overdue_words(diary: Diary, today: time.Date) -> Text {
  (day, last) = (days.full_name(diary.go_ahead, today), days.full_name(diary.last_chance, today))
  if diary.last_chance == diary.go_ahead {
    return "The go-ahead was due by {day}. This plan only holds if it was given by then."
  }

  due = "For these dates, the go-ahead was due by {day}."
  if diary.last_chance < today.day_number() {
    "{due} This plan only holds if it was given by {last}."
  } else {
    "{due} The house can still be emptied in time if it’s given by {last}."
  }
}

pub fn last_job_words(diary: Diary, today: time.Date) -> Text? {
  if diary.in_hand == 0 { return none }
  last_job = "The last job is on {days.full_name(diary.last_day(), today)}."
  free = diary.too_few_in_hand() else return last_job
  left = if free == 0 { "no days" } else { "only {free.with_noun("day", "days")}" }
  "{last_job} That leaves {left} in hand, and this plan can’t finish any sooner."
}

pub fn auction_words(diary: Diary, today: time.Date) -> Text? {
  "The saleroom’s auction is on {days.full_name(try auction_day(diary), today)}."
}
