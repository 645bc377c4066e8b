import test_tabs { BrowserTab, css, open_tab }
import ./days
import ./steps {
  add_entry, ask_at_random, change, change_entry, choose_saleroom_plan, chosen, deadline,
  describe_house, in_hand_field, jobs, keep_in_hand, move_handover, move_start, open_settled,
  proceeds, saved, store_sheet, toggle_holidays,
}

with test_tabs

fn in_hand_phrase(tab: BrowserTab) -> Text { tab.texts(css(".in-hand")).join("") }

test "the phrase gives the number, and Undo takes back each change of it" {
  tab = open_tab("/")
  for typed in ["1", "14", "14", "0"] { keep_in_hand(tab, typed) }
  for was in [
    "No days are kept in hand.",
    "We aim to keep 14 days in hand.",
    "We aim to keep 1 day in hand.",
  ] {
    expect in_hand_phrase(tab) == was
    tab.click("Undo")
  }

  expect in_hand_phrase(tab) == "No days are kept in hand." and tab.is_disabled("Undo")
}

test "anything but a whole number from 0 to 14 is refused with its reason, and nothing is saved" {
  tab = open_tab("/")
  keep_in_hand(tab, "3")
  before = saved(tab)
  tab.click(css(".in-hand"))
  for (typed, reason) in [
    ("15", "There may be at most 14 days in hand."),
    ("-1", "There can’t be fewer than 0 days in hand."),
    ("2.5", "Give a whole number from 0 to 14."),
    ("", "Give a number of days, or 0 for none."),
  ] {
    tab.type(in_hand_field, typed)
    tab.click("Save")
    expect tab.texts(css("form [role=alert]")) == [reason] and saved(tab) == before
  }

  tab.press("escape")
  tab.click("We aim to keep 3 days in hand.")
  expect tab.value(in_hand_field) == "3" and tab.count(css("form [role=alert]")) == 0
  tab.type(in_hand_field, "4")
  tab.press("enter")
  expect tab.is_focused("We aim to keep 4 days in hand.")
}

test "the other facts and the trades leave the number alone" {
  tab = open_tab("/")
  keep_in_hand(tab, "3")
  describe_house(tab, "Name of the house", "2 Mill End")
  move_start(tab, "2027-03-02")
  move_handover(tab, "2027-03-26")
  toggle_holidays(tab)
  tab.click("goes to a specialist")
  tab.click(css(".later button"))
  add_entry(tab, "Probate", "2027-03-01", last: "2027-03-31", is_ticked: true)
  tab.click("See what has to give")
  tab.click("Agree: give up Probate")
  expect in_hand_phrase(tab) == "We aim to keep 3 days in hand."
}

test "a form that wasn't edited doesn't put back the number that another tab has changed" {
  is_heard = each(true, false)
  tab = open_tab("/")
  keep_in_hand(tab, "3")
  newer = saved(tab).map(text => text.replace(`"days_in_hand":3`, `"days_in_hand":5`))
  tab.click(css(".in-hand"))
  store_sheet(tab, newer, is_heard: is_heard)
  expect tab.value(in_hand_field) == if is_heard { "5" } else { "3" }
  tab.click("Save")
  expect saved(tab) == newer
}

test "the facts, the form and its refusal fit a small phone" {
  tab = open_tab("/")
  toggle_holidays(tab)
  keep_in_hand(tab, "14")
  for width in [320, 390, 560] {
    tab.resize(width, 640)
    keep_in_hand(tab, "-1")
    expect not tab.overflows_horizontally(css("html, .facts, .floating-panel"))
    for box in tab.bounding_boxes(css(".facts .phrase, form :is(input, .alert, button)")) {
      expect 0.0 <= box.x and box.x + box.width <= F64(width) and box.y + box.height <= 640.0
    }

    tab.press("escape")
  }
}

test "the charity van only moves once it's in the days in hand, on the screen and on paper" {
  tab = open_settled(handover: "2027-05-07")
  before = jobs(tab)
  expect before.last() == "Charity van Fri 30 Apr – Tue 4 May, 2 days"
  expect deadline(tab) == "Give the go-ahead by Monday 5 April, with 35 days to spare."
  keep_in_hand(tab, "2")
  expect jobs(tab) == before and deadline(tab).ends_with("spare. The last job is on Tuesday 4 May.")
  keep_in_hand(tab, "3")
  for is_printing in [true, false] {
    tab.set_printing(is_printing)
    expect in_hand_phrase(tab) == "We aim to keep 3 days in hand."
    expect jobs(tab).last() == "Charity van Tue 27 – Fri 30 Apr, 2 days"
    expect deadline(tab)
      == "Give the go-ahead by Monday 29 March, with 28 days to spare. The last job is on Friday 30 April."
  }

  expect tab.texts(css(".headline")) == ["Glebe House must be empty by Friday 7 May."]
  expect tab.attribute("Handover day", "aria-valuetext") == "Friday 7 May"
  expect proceeds(tab) == "£15,274"
  tab.click("Undo")
  expect in_hand_phrase(tab) == "We aim to keep 2 days in hand." and jobs(tab) == before
}

test "a day off counts as a day in hand" {
  tab = open_settled(handover: "2027-05-07")
  keep_in_hand(tab, "3")
  before = jobs(tab)
  add_entry(tab, "Survey", "2027-05-05")
  expect jobs(tab) == before
  change_entry(tab, "Survey", "First day", "2027-04-30")
  expect jobs(tab).last() == "Charity van Fri 23 – Tue 27 Apr, 2 days"
  expect deadline(tab).starts_with("Give the go-ahead by Monday 29 March,")
}

test "the days in hand follow the handover, and outlast Start over and a reload" {
  tab = open_settled(handover: "2027-05-07")
  keep_in_hand(tab, "14")
  expect deadline(tab)
    == "Give the go-ahead by Monday 22 March, with 21 days to spare. The last job is on Tuesday 20 April."
  keep_in_hand(tab, "3")
  move_handover(tab, "2027-05-14")
  expect deadline(tab)
    == "Give the go-ahead by Monday 5 April, with 35 days to spare. The last job is on Friday 7 May."
  tab.click("Start over")
  expect in_hand_phrase(tab) == "We aim to keep 3 days in hand."
  tab.reload()
  expect in_hand_phrase(tab) == "We aim to keep 3 days in hand."
}

test "the clearance firm and the saleroom's auction come forward" {
  tab = open_tab("/")
  move_handover(tab, "2027-05-07")
  choose_saleroom_plan(tab)
  for (typed, day) in [("0", "Thu 6 May"), ("1", "Wed 5 May"), ("3", "Mon 3 May")] {
    keep_in_hand(tab, typed)
    expect jobs(tab).last() == "Clearance firm {day}"
  }

  toggle_holidays(tab)
  expect jobs(tab).last() == "Clearance firm Sat 1 May"
  keep_in_hand(tab, "7")
  expect deadline(tab)
    == "Give the go-ahead by Tuesday 13 April, with 43 days to spare. The last job is on Thursday 29 April. The saleroom’s auction is on Wednesday 5 May."
}

test "a pencilled plan keeps the days in hand too" {
  tab = open_tab("/")
  move_handover(tab, "2027-05-07")
  expect deadline(tab) == "Give the go-ahead by Monday 22 March, with 21 days to spare."
  keep_in_hand(tab, "7")
  expect deadline(tab)
    == "Give the go-ahead by Monday 15 March, with 14 days to spare. The last job is on Tuesday 27 April."
}

test "settling takes the plan that leaves most, though another would keep all the days in hand" {
  tab = open_tab("/")
  keep_in_hand(tab, "3")
  tab.click("Settle the rest for us")
  expect chosen(tab).last() == "to charity" and proceeds(tab) == "£15,274"
  expect deadline(tab)
    .ends_with("That leaves only 2 days in hand, and this plan can’t finish any sooner.")
  change(tab, "to charity", "to a clearance firm")
  expect deadline(tab).ends_with("The last job is on Monday 29 March.")
    and proceeds(tab) == "£14,714"
}

// All that the days in hand have to leave alone.
fn all_but_the_dates(tab: BrowserTab) -> List<List<Text>> {
  [
    ".headline",
    ".paragraph",
    ".struck",
    ".clashing",
    ".standing",
    ".costs",
    ".toolbar .primary:disabled",
  ].map(part => tab.texts(css(part)))
}

// The days that the strip shows between its last job and the key.
fn free_days_drawn(tab: BrowserTab) -> Int {
  tab.count(css(".day:not(.afterward, :has(.work), :has(~ .day .work))"))
}

test "on random sheets, the number changes only dates, and the sheet says what the strip shows" {
  set_time_limit(300s)
  tab = open_tab("/")
  var seen = Set<(Bool, Bool)>()
  for seed in 0..30 {
    (sheet, question) = ask_at_random(tab, u64(seed), has_days_off: seed % 2 == 0)
    tab.click("Leave the plan as it is")
    before = all_but_the_dates(tab)
    in_hand = 1 + seed % 14
    keep_in_hand(tab, "{in_hand}")
    expect all_but_the_dates(tab) == before

    free = free_days_drawn(tab)
    last_job = days.long_name(sheet.estate.handover_day() - 1 - free)
    expect deadline(tab).contains("The last job is on {last_job}.")
    left = if free == 0 { "no days" } else { "only {free} day" }
    expect deadline(tab).contains("That leaves") == (free < in_hand)
    expect free >= in_hand or deadline(tab).contains("That leaves {left}")
    seen.add((free < in_hand, question == :clash))
  }

  // The sheets have to keep the days and fall short, both with a clash and without.
  expect seen.size == 4
}
