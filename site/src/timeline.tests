import test_tabs { BrowserTab, css, open_tab }
import ./days_off { DaysOff }
import ./helpers { day_off, estate_until }
import ./steps {
  change, choose_online_plan, deadline, handover, jobs, move_handover, sheet_json, store_sheet,
  strip,
}

with test_tabs

test "the timeline shows each job on its days" {
  tab = open_tab("/")
  choose_online_plan(tab)
  expect strip(tab) == "....c..cccvvv.sssssss...uuu.hhplK........."
  expect tab.texts(css(".work b")).join("") == "12345678"
  expect tab.texts(css(".monday")) == ["1 Mar", "8 Mar", "15 Mar", "22 Mar", "29 Mar", "5 Apr"]
  expect jobs(tab) == [
    "Cataloguing Fri 5 – Wed 10 Mar, 4 days",
    "Private previews Thu 11 – Sat 13 Mar, 3 days",
    "Online bidding Mon 15 – Sat 20 Mar, 6 days",
    "Bidding closes Sun 21 Mar",
    "Buyers collect Thu 25 – Sat 27 Mar, 3 days",
    "Hauling unsold furniture Mon 29 – Tue 30 Mar, 2 days",
    "Piano movers Wed 31 Mar",
    "Clearance firm Thu 1 Apr",
  ]
  expect deadline(tab) == "Give the go-ahead by Friday 5 March, with 4 days to spare."
  expect tab.count(css(".day:nth-child(5) .go-ahead")) == 1
  expect tab.count(css(".pencilled")) == 0
}

test "only an open topic is pencilled in" {
  tab = open_tab("/")
  choose_online_plan(tab)
  change(tab, "sells with the rest", "Leave this open")
  expect tab.texts(css("li.pencilled")) == ["Piano movers Wed 31 Mar"]
  expect tab.texts(css(".work.pencilled")) == ["7"]
}

test "the strip shades the weekends, and the days from the handover on" {
  tab = open_tab("/")
  expect tab.count(css(".weekend")) == 12
  expect tab.count(css(".weekend:nth-child(6), .weekend:nth-child(7)")) == 2
  expect tab.count(css(".afterward")) == 10 and tab.count(css(".afterward .keys")) == 1
}

test "a plan that's too slow runs back past the first day" {
  tab = open_tab("/")
  choose_online_plan(tab)
  move_handover(tab, "2027-03-26")
  expect tab.count(css(".too-soon")) == 3
  expect deadline(tab) == "We’d have to begin by Friday 26 February, 3 days before we can."
}

test "the arrow keys move the handover a day at a time" {
  tab = open_tab("/")
  move_handover(tab, "2027-08-01")
  for _ in 0..3 { tab.press_in("Handover day", "right") }
  expect handover(tab) == "Wednesday 4 August"
}

// The days of March that are marked as off, while the strip begins on the 1st.
fn days_marked_off(tab: BrowserTab) -> List<Int> {
  List
    .filled_by(tab.count(css(".day")), at => at + 1)
    .filter(n => tab.count(css(".day.off:nth-child({n})")) == 1)
}

test "the days off that the timeline reaches are marked on it, and listed in date order" {
  tab = open_tab("/")
  expect tab.count(css(".absences, .off")) == 0
  entries = [
    day_off(43, 43, name: "Too late"),
    day_off(42, 45, name: "Last"),
    day_off(27, 27, kind: :away, name: "Farm sale"),
    day_off(17, 17),
    day_off(-3, 1, kind: :away, name: "First"),
    day_off(0, 0, name: "Too early"),
  ]
  days_off = DaysOff { entries, is_shut_on_holidays: true }
  store_sheet(tab, sheet_json(estate_until(33, days_off: days_off), []))
  expect days_marked_off(tab) == [1, 17, 26, 27, 29, 42]
  expect tab.texts(css(".absences li")) == [
    "First Thursday 25 February – Monday 1 March, the auctioneer is away",
    "Funeral Wednesday 17 March, the house is shut",
    "Good Friday Friday 26 March, the house is shut",
    "Farm sale Saturday 27 March, the auctioneer is away",
    "Easter Monday Monday 29 March, the house is shut",
    "Last Sunday 11 April – Wednesday 14 April, the house is shut",
  ]
}
