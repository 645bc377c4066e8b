// The deadline under the timeline, as the calendar moves against the plan.
import test_tabs { css, open_tab, wait }
import ./days_off { DaysOff }
import ./diary { diary_for }
import ./estate { Estate, House }
import ./helpers { estate_until, march, online_plan, random_days_off, soonest_end }
import ./in_hand { DaysInHand }
import ./plans { Plan }
import ./steps {
  change, choose_online_plan, deadline, describe_house, jobs, keep_in_hand, marked, move_handover,
  move_start, open_saleroom_plan, open_settled, reopen_after, store_plan, toggle_fact,
}
import ./work { last_chance_for, work_for }

test "a day is spare only if it hasn't passed, work can begin on it, and the go-ahead is later"
    with test_tabs {
  set_time_limit(120s)
  tab = open_tab("/")
  today = march(1)
  for start in [-20, -1, 0, 1, 2, 5].map(march) {
    for handover in [-2, 26, 33, 40] {
      for plan in [online_plan, Plan { ..online_plan, catalogue: :researched }] {
        estate = Estate { ..estate_until(handover), start: time.Date.from_day_number(start) }
        store_plan(tab, plan, estate)
        go_ahead = last_chance_for(plan, estate)  // No days are kept in hand.
        day = days.long_name(go_ahead)
        var spare = 0
        for idle in start..go_ahead {
          if idle >= today { spare += 1 }
        }

        expect tab.is_enabled("Print") == (start <= go_ahead)
        expect deadline(tab)
          == if go_ahead < start {
            "We’d have to begin by {day}, {(start - go_ahead).with_noun("day", "days")} before we can."
          } else if go_ahead < today {
            "The go-ahead was due by {day}. This plan only holds if it was given by then."
          } else if spare == 0 {
            "Give the go-ahead by {day}, with not a day to spare."
          } else {
            "Give the go-ahead by {day}, with {spare.with_noun("day", "days")} to spare."
          }
      }
    }
  }
}

// The page opens half a minute after nine. There are no clicks, since each moves the page's clock.
test "a page that's left open loses a day to spare on the stroke of midnight" with test_tabs {
  tab = open_tab("/")
  store_plan(tab, online_plan, estate_until(33))
  wait(30s)
  tab.reload()
  wait(15h - 35s)
  expect deadline(tab).ends_with("with 4 days to spare.")
  wait(6s)
  expect deadline(tab).ends_with("with 3 days to spare.")
}

test "a go-ahead in another year says so" with test_tabs {
  tab = open_settled(handover: "2028-03-31")
  expect deadline(tab) == "Give the go-ahead by Monday 28 February 2028, with 364 days to spare."
}

test "once the go-ahead has passed, a plan with days in hand gives its last chance" with test_tabs {
  set_time_limit(180s)
  var tab = open_settled(handover: "2027-05-07")
  keep_in_hand(tab, "3")
  due = "For these dates, the go-ahead was due by Monday 29 March."
  in_time = "{due} The house can still be emptied in time if it’s given by Monday 5 April."
  for (days_later, words) in [
    (28, "Give the go-ahead by Monday 29 March, with not a day to spare."),
    (1, in_time),
    (6, in_time),
    (1, "{due} This plan only holds if it was given by Monday 5 April."),
  ] {
    tab = reopen_after(tab, days_later)
    for is_printing in [true, false] {
      tab.set_printing(is_printing)
      expect deadline(tab) == "{words} The last job is on Friday 30 April."
    }
  }

  keep_in_hand(tab, "2")
  expect deadline(tab)
    == "The go-ahead was due by Monday 5 April. This plan only holds if it was given by then. The last job is on Tuesday 4 May."
}

test "a plan whose last chance is today is still in time, and can be printed" with test_tabs {
  tab = open_settled()
  move_start(tab, "2027-02-15")
  keep_in_hand(tab, "3")
  expect deadline(tab)
    == "For these dates, the go-ahead was due by Monday 22 February. The house can still be emptied in time if it’s given by Monday 1 March. The last job is on Friday 26 March."
  expect marked(tab).is_empty() and tab.is_enabled("Print")
}

test "a pencilled plan gives its last chance too, and each date has its year unless it's this one"
    with test_tabs {
  tab = open_tab("/")
  move_start(tab, "2026-12-01")
  move_handover(tab, "2027-02-19")
  expect deadline(tab).starts_with("The go-ahead was due by Monday 4 January.")
  keep_in_hand(tab, "7")
  expect deadline(tab).starts_with(
    "For these dates, the go-ahead was due by Monday 28 December 2026. This plan only holds if it was given by Monday 4 January."
  )
  move_handover(tab, "2027-02-12")
  expect deadline(tab).starts_with(
    "For these dates, the go-ahead was due by Monday 21 December 2026. This plan only holds if it was given by Monday 28 December 2026."
  )
}

test "a plan that has to begin on the first day isn't called late" with test_tabs {
  tab = open_tab("/")
  choose_online_plan(tab)
  move_start(tab, "2027-03-05")
  expect deadline(tab) == "Give the go-ahead by Friday 5 March, with not a day to spare."
}

test "the days to spare run down, and then the go-ahead is overdue" with test_tabs {
  var tab = open_settled(handover: "2027-04-09")
  for (days_later, words) in [
    (0, "Give the go-ahead by Monday 8 March, with 7 days to spare."),
    (3, "Give the go-ahead by Monday 8 March, with 4 days to spare."),
    (4, "Give the go-ahead by Monday 8 March, with not a day to spare."),
    (1, "The go-ahead was due by Monday 8 March. This plan only holds if it was given by then."),
  ] {
    tab = reopen_after(tab, days_later)
    expect deadline(tab) == words
    expect marked(tab).is_empty() and tab.is_enabled("Print")
    tab.set_printing(true)
    expect deadline(tab) == words
    tab.set_printing(false)
  }
}

test "the days in hand count from the day that work can begin, even once it has passed"
    with test_tabs {
  tab = open_settled(handover: "2027-04-02")
  move_start(tab, "2027-02-22")
  keep_in_hand(tab, "3")
  expect deadline(tab)
    == "For these dates, the go-ahead was due by Monday 22 February. The house can still be emptied in time if it’s given by Monday 1 March. The last job is on Friday 26 March."
  tab.click("Count from today")
  expect deadline(tab).starts_with("Give the go-ahead by Monday 1 March,")
  expect deadline(tab).contains("That leaves only 2 days in hand")
}

test "the last job has its year, unless that's this year" with test_tabs {
  tab = open_settled(handover: "2028-01-07")
  keep_in_hand(tab, "2")
  expect deadline(tab).ends_with("The last job is on Tuesday 4 January 2028.")
  keep_in_hand(tab, "3")
  expect deadline(tab).ends_with("The last job is on Friday 31 December.")
}

test "a plan with no time for all the days in hand says how many it keeps, and can be printed"
    with test_tabs {
  set_time_limit(120s)
  (handover, left) = each(
    ("2027-03-31", "no days"),
    ("2027-04-01", "only 1 day"),
    ("2027-04-02", "only 2 days"),
    ("2027-04-07", "only 7 days"),
  )
  tab = open_settled(handover: handover)
  keep_in_hand(tab, "8")
  expect tab.is_enabled("Print")
  for is_printing in [false, true] {
    tab.set_printing(is_printing)
    expect deadline(tab)
      == "Give the go-ahead by Monday 1 March, with not a day to spare. The last job is on Tuesday 30 March. That leaves {left} in hand, and this plan can’t finish any sooner."
  }
}

test "a plan that's too slow anyway is as many days short as the dialog says" with test_tabs {
  tab = open_settled(handover: "2027-03-29")
  keep_in_hand(tab, "7")
  expect deadline(tab)
    == "We’d have to begin by Monday 22 February, 7 days before we can. The last job is on Friday 26 March. That leaves only 2 days in hand, and this plan can’t finish any sooner."
  tab.click("See what has to give")
  expect tab.has_text(css(".reason"), "begin by Monday 22 February, 7 days before we can.")
}

test "a saleroom plan on its last chance has every sentence, and can be printed" with test_tabs {
  var tab = open_saleroom_plan("2027-05-07")
  move_start(tab, "2027-04-14")
  keep_in_hand(tab, "14")
  tab = reopen_after(tab, 46)
  expect deadline(tab)
    == "For these dates, the go-ahead was due by Wednesday 14 April. The house can still be emptied in time if it’s given by Tuesday 20 April. The last job is on Friday 30 April. That leaves only 6 days in hand, and this plan can’t finish any sooner. The saleroom’s auction is on Wednesday 12 May."
  expect tab.is_enabled("Print")
}

test "a clash that isn't about time has its dates but no go-ahead, and waiting isn't offered"
    with test_tabs {
  tab = open_saleroom_plan("2027-05-07")
  toggle_fact(tab, "It has a piano")
  change(tab, "private previews", "no preview")
  keep_in_hand(tab, "3")
  toggle_fact(tab, "It has a piano")
  expect marked(tab) == ["no preview", "sells with the rest"]
  expect deadline(tab)
    == "There’s time for this, but it can’t go ahead while the choices clash. The last job is on Monday 3 May. The saleroom’s auction is on Wednesday 12 May."
  tab.click("See what has to give")
  expect tab.texts(css(".trades :is(p, small)")) == [
    "Preview no preview → an open preview",
    "Leaves up to £8,772 for the estate.",
    "Piano sells with the rest → goes to a specialist",
    "Leaves up to £8,020 for the estate.",
  ]
}

test "a job's notice can put the go-ahead days before the first job" with test_tabs {
  tab = open_tab("/")
  describe_house(tab, "Size", "a cottage")
  for fact in ["It’s down a narrow lane", "It has a piano"] { toggle_fact(tab, fact) }
  move_handover(tab, "2027-03-26")
  tab.click("Settle the rest for us")
  expect tab.texts(css(".paragraph")) == [
    "We sell online, catalogued with full research, with an open preview and reserves throughout. Buyers take delivery. What’s left goes to a clearance firm.",
  ]
  expect jobs(tab)[0].starts_with("Cataloguing Tue 9 –")
  expect deadline(tab) == "Give the go-ahead by Wednesday 3 March, with 2 days to spare."
  expect tab.texts(css(".costs dd")) == ["£3,850", "£9,590", "£5,740"]
}

test "on any day, the only go-ahead that a plan is said to need is the last that would do" (
  plan: Plan,
  house: House,
  length: u8,
  seed: u64?,
  in_hand: DaysInHand,
) {
  days_off = seed.map(random_days_off) else DaysOff {}
  estate = estate_until(30 + length % 70, house: house, days_off: days_off)
  work = work_for(plan, house)
  var last_chance = estate.handover_day()
  while soonest_end(work, last_chance, estate) >= estate.handover_day() { last_chance -= 1 }

  diary = diary_for(plan, estate, in_hand)
  for day in diary.go_ahead - 1..=last_chance + 1 {
    today = time.Date.from_day_number(day)
    (aim, last) = (days.full_name(diary.go_ahead, today), days.full_name(last_chance, today))
    words = go_ahead_words(diary, true, today)
    if last_chance < estate.start_day() {
      expect words.starts_with("We’d have to begin by {last},")
    } else if day <= diary.go_ahead {
      expect words.starts_with("Give the go-ahead by {aim},")
    } else if day <= last_chance {
      expect words.ends_with(
        "{aim}. The house can still be emptied in time if it’s given by {last}."
      )
    } else if aim == last {
      expect words.ends_with("{last}. This plan only holds if it was given by then.")
    } else {
      expect words.ends_with("{aim}. This plan only holds if it was given by {last}.")
    }
  }
}
