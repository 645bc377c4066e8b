// The day of the saleroom's auction.
import test_tabs { BrowserTab, css, open_tab }
import ./days_off { DaysOff }
import ./diary { Booking }
import ./estate { House }
import ./helpers { estate_until, march, online_plan, random_days_off }
import ./holidays { holiday_on }
import ./steps {
  add_entry, change, choose_online_plan, choose_saleroom_plan, deadline, jobs, keep_in_hand,
  move_handover, open_saleroom_plan, proceeds, strip, toggle_fact, toggle_holidays,
}

fn add_holiday(tab: BrowserTab, first: Str, last: Str) {
  add_entry(tab, "Holiday", first, last: last, kind: :away)
}

fn auction(tab: BrowserTab) -> Text {
  deadline(tab).cut_text("The saleroom’s auction is on ").1 else "no day"
}

test "the auction waits for a piano that sells with the rest, on the screen and on paper"
    with test_tabs {
  tab = open_saleroom_plan("2027-05-07")
  expect auction(tab) == "Wednesday 12 May."
  add_holiday(tab, "2027-04-21", "2027-05-05")
  for is_printing in [false, true] {
    tab.set_printing(is_printing)
    expect jobs(tab)[1].ends_with("Tue 20 Apr, 6 days") and jobs(tab)[2] == "Piano movers Wed 5 May"
    expect proceeds(tab) == "£8,260"
    expect deadline(tab)
      == "Give the go-ahead by Tuesday 6 April, with 36 days to spare. The saleroom’s auction is on Wednesday 12 May."
  }
}

test "the auction doesn't wait for a piano that it won't sell, or that isn't there" with test_tabs {
  tab = open_saleroom_plan("2027-05-07")
  add_holiday(tab, "2027-04-21", "2027-05-05")
  for choice in ["stays in the family", "goes to a specialist"] {
    change(tab, "sells with the rest", choice)
    expect auction(tab) == "Wednesday 28 April."
    tab.click("Undo")
  }

  toggle_fact(tab, "It has a piano")
  expect auction(tab) == "Wednesday 28 April."
}

test "the piano needs a full week at the saleroom, even with no days off" with test_tabs {
  tab = open_saleroom_plan("2027-05-08")
  expect jobs(tab)[1].ends_with("Wed 5 May, 6 days") and jobs(tab)[2] == "Piano movers Thu 6 May"
  expect auction(tab) == "Wednesday 19 May."
}

test "the auction waits for the piano when days in hand bring the carting forward" with test_tabs {
  tab = open_saleroom_plan("2027-05-07")
  keep_in_hand(tab, "3")
  add_holiday(tab, "2027-04-12", "2027-04-30")
  expect jobs(tab)[2] == "Piano movers Fri 30 Apr"
  expect auction(tab) == "Wednesday 12 May."
}

test "the saleroom may sell after the keys have gone" with test_tabs {
  tab = open_tab("/")
  choose_online_plan(tab)
  change(tab, "online", "at the saleroom")
  expect strip(tab) == "................ccc..cssss..ssplK........."
  expect deadline(tab)
    == "Give the go-ahead by Tuesday 16 March, with 15 days to spare. The saleroom’s auction is on Wednesday 7 April."
}

test "the saleroom's auction ignores entries, and waits for a Wednesday that isn't a bank holiday"
    with test_tabs {
  tab = open_tab("/")
  choose_saleroom_plan(tab)
  toggle_holidays(tab)
  move_handover(tab, "2027-12-29")
  expect jobs(tab)[2..] == ["Piano movers Thu 23 Dec", "Clearance firm Fri 24 Dec"]
  expect tab.has_text(css(".deadline"), "Give the go-ahead by Wednesday 8 December,")
  expect tab.texts(css(".absences small"))[..4].map(text => text.cut(',').0)
    == ["Saturday 25 December", "Sunday 26 December", "Monday 27 December", "Tuesday 28 December"]

  move_handover(tab, "2030-12-20")
  add_entry(tab, "Stocktaking", "2030-12-25", last: "2031-01-20")
  expect tab.has_text(css(".deadline"), "The saleroom’s auction is on Wednesday 8 January 2031.")
  toggle_holidays(tab)
  expect tab.has_text(css(".deadline"), "The saleroom’s auction is on Wednesday 25 December 2030.")
}

test "the saleroom needs a full week after the last load" {
  for (last_load, sale) in [(3, 10), (4, 17)] {
    bookings: List<Booking> = [Booking { job: :carting, days: [march(last_load)] }]
    dates = Diary {
      plan: Plan { ..online_plan, venue: :saleroom, piano: :kept },
      start: march(1),
      go_ahead: march(1),
      last_chance: march(1),
      bookings,
      handover: march(5),
      days_off: DaysOff {},
      in_hand: 0,
    }

    expect auction_day(dates) == march(sale)
  }
}

test "the auction is on the first Wednesday that gives all its lots a week, and isn't a holiday" (
  drawn: Plan,
  house: House,
  handover: u8,
  seed: u64?,
  in_hand: DaysInHand,
) {
  plan = Plan { ..drawn, venue: each(drawn.venue, :saleroom) }
  days_off = seed.map(random_days_off) else DaysOff {}
  diary = diary_for(plan, estate_until(handover, house: house, days_off: days_off), in_hand)
  if plan.venue != :saleroom {
    expect auction_day(diary) is none
    return
  }

  loads = diary.bookings
    .filter(
      booking => booking.job == :carting or (booking.job == :piano_movers and plan.piano == :sold)
    )
    .flat_map(booking => booking.days)
  var day = loads[0]
  while days.weekday(day) != 3
      or loads.any(load => day - load < 7)
      or (days_off.is_shut_on_holidays and holiday_on(day) is not none) {
    day += 1
  }

  expect auction_day(diary) == day
}
