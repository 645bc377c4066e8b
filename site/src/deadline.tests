// The deadline under the timeline, as the calendar moves against the plan.
import test_tabs { BrowserTab, css, open_tab, wait }
import time
import ./days
import ./estate { Estate }
import ./helpers { estate_until, march, march_date, online_plan }
import ./options { Topic }
import ./plans { Plan }
import ./steps {
  deadline, keep_in_hand, marked, move_handover, move_start, open_settled, reopen_after, store_plan,
}
import ./work { go_ahead_by }

with test_tabs

test "a day is spare only if it hasn't passed, work can begin on it, and the go-ahead is later" {
  set_time_limit(120s)
  tab = open_tab("/")
  today = march(1)
  for start in [-20, -1, 0, 1, 2, 5].map(march) {
    for handover in [-2, 26, 33, 40] {
      for plan in [online_plan, Plan { ..online_plan, catalogue: :researched }] {
        estate = Estate { ..estate_until(handover), start: time.Date.from_day_number(start) }
        store_plan(tab, plan, estate)
        go_ahead = go_ahead_by(plan, estate)
        day = days.long_name(go_ahead)
        var spare = 0
        for idle in start..go_ahead {
          if idle >= today { spare += 1 }
        }

        expect tab.is_enabled("Print") == (start <= go_ahead)
        expect deadline(tab)
          == if go_ahead < start {
            "We’d have to begin by {day}, {(start - go_ahead).with_noun("day", "days")} before we can."
          } else if go_ahead < today {
            "The go-ahead was due by {day}. This plan only holds if it was given by then."
          } else if spare == 0 {
            "Give the go-ahead by {day}, with not a day to spare."
          } else {
            "Give the go-ahead by {day}, with {spare.with_noun("day", "days")} to spare."
          }
      }
    }
  }
}

// The page opens half a minute after nine. There are no clicks, since each moves the page's clock.
test "a page that's left open loses a day to spare on the stroke of midnight" {
  tab = open_tab("/")
  store_plan(tab, online_plan, estate_until(33))
  wait(30s)
  tab.reload()
  wait(15h - 35s)
  expect deadline(tab).ends_with("with 4 days to spare.")
  wait(6s)
  expect deadline(tab).ends_with("with 3 days to spare.")
}

test "a go-ahead in another year says so" {
  tab = open_settled(handover: "2028-03-31")
  expect deadline(tab) == "Give the go-ahead by Monday 28 February 2028, with 364 days to spare."
}

test "once the go-ahead has passed, a plan with days in hand gives its last chance" {
  set_time_limit(180s)
  var tab = open_settled(handover: "2027-05-07")
  keep_in_hand(tab, "3")
  due = "For these dates, the go-ahead was due by Monday 29 March."
  in_time = "{due} The house can still be emptied in time if it’s given by Monday 5 April."
  for (days_later, words) in [
    (28, "Give the go-ahead by Monday 29 March, with not a day to spare."),
    (1, in_time),
    (6, in_time),
    (1, "{due} This plan only holds if it was given by Monday 5 April."),
  ] {
    tab = reopen_after(tab, days_later)
    for is_printing in [true, false] {
      tab.set_printing(is_printing)
      expect deadline(tab) == "{words} The last job is on Friday 30 April."
    }
  }

  keep_in_hand(tab, "2")
  expect deadline(tab)
    == "The go-ahead was due by Monday 5 April. This plan only holds if it was given by then. The last job is on Tuesday 4 May."
}

test "a plan whose last chance is today is still in time, and can be printed" {
  tab = open_settled()
  move_start(tab, "2027-02-15")
  keep_in_hand(tab, "3")
  expect deadline(tab)
    == "For these dates, the go-ahead was due by Monday 22 February. The house can still be emptied in time if it’s given by Monday 1 March. The last job is on Friday 26 March."
  expect marked(tab).is_empty() and tab.is_enabled("Print")
}

test "a pencilled plan gives its last chance too, and each date has its year unless it's this one" {
  tab = open_tab("/")
  move_start(tab, "2026-12-01")
  move_handover(tab, "2027-02-19")
  expect deadline(tab).starts_with("The go-ahead was due by Monday 4 January.")
  keep_in_hand(tab, "7")
  expect deadline(tab).starts_with(
    "For these dates, the go-ahead was due by Monday 28 December 2026. This plan only holds if it was given by Monday 4 January."
  )
  move_handover(tab, "2027-02-12")
  expect deadline(tab).starts_with(
    "For these dates, the go-ahead was due by Monday 21 December 2026. This plan only holds if it was given by Monday 28 December 2026."
  )
}

// The dates such as "Friday 2 April" in a text, as a reader would take them in 2027.
fn dates_in(text: Str) -> List<(Text, time.Date)> {
  weekdays = [1, 2, 3, 4, 5, 6, 7].map(day => days.format("%A", day))
  months = List.filled_by(12, month => days.format("%B", month * 31))
  spaced = text.replace(",", " ,").replace(".", " .") + " ."
  words = spaced.words().list()
  var found = List<(Text, time.Date)>()
  for at, word in words {
    if not weekdays.has(word) { continue }
    day = words[at + 1].to_int() else continue
    month = months.find(words[at + 2]) else continue
    year = words[at + 3].to_int()
    name = words[at..at + if year is none { 3 } else { 4 }].join(" ")
    found.push((name, time.Date { year: year else 2027, month: month + 1, day }))
  }

  found
}

test "every date that's written out has its year, unless that's this year" {
  set_time_limit(120s)
  tab = open_tab("/")
  plan = Plan { ..online_plan, venue: :saleroom }

  // These plans are in last year, across each New Year, in this year and in the next.
  for handover in [-200, -57, 33, 306, 320, 500] {
    // With 10 days, the plan clashes, and the dialog has two more dates.
    for (length, count) in [(40, 4), (10, 6)] {
      start = march_date(handover - length)
      store_plan(tab, plan, Estate { ..estate_until(handover), start })
      if tab.is_disabled("Print") { tab.click("See what has to give") }
      dates = dates_in(tab.texts(css(".sheet, dialog")).join(" "))
      expect dates.size == count
      for at, (name, date) in dates {
        // The dialog's last date is the later handover, which can't have passed.
        if at == 5 and handover < 0 {
          expect date.day_number() == march(1)
        } else {
          expect (date.day_number() - march(handover)).abs() <= 40
        }

        expect name == days.format("%A %-d %B %Y", date.day_number()).replace(" 2027", "")
      }
    }
  }
}
