// What the page makes of what it finds saved.
import test_tabs { css }
import ./helpers { estate_until }
import ./steps {
  chosen, deadline, describe_house, entries, jobs, move_handover, open_with_saved,
  sheet_before_days_off, sheet_json, store_sheet,
}

with test_tabs

const notice = "The saved plan couldn’t be read, so this is the sample."

test "a saved plan that can't be read is reported, until something is chosen" {
  tab = open_with_saved("broken")
  expect tab.is_visible("Glebe House must be empty by Friday 2 April.") and chosen(tab).is_empty()
  expect tab.is_visible(notice)
  tab.click("online")
  expect not tab.is_visible(notice)
  tab.reload()
  expect not tab.is_visible(notice) and chosen(tab) == ["online"]
}

test "the notice shows exactly when something was saved and the sample has taken its place" {
  set_time_limit(120s)
  good = sheet_json(estate_until(40), [:venue(:online)])
  tab = open_with_saved(none)
  expect not tab.is_visible(notice)
  for text in [
    "",
    "null",
    `{}`,
    good[..good.size - 1],
    good.replace("online", "by_post"),
    good.replace("2027-04", "1999-04"),
    sheet_json(estate_until(40), [:venue(:online), :venue(:saleroom)]),
    good,
  ] {
    store_sheet(tab, text)
    expect tab.is_visible(notice) == (text != good)
    tab.reload()
    expect tab.is_visible(notice) == (text != good)
    expect chosen(tab).is_empty() == (text != good)
  }
}

table Step   | is_change: Bool {
  reload     | false
  decline    | false
  same_day   | false
  same_house | false
  pick       | true
  settle     | true
  new_day    | true
  new_house  | true
}

test "the notice lasts until something is changed, whether or not that can be saved" {
  set_time_limit(120s)
  is_full = each(false, true)
  tab = open_with_saved(none)
  for step in Step.all {
    tab.set_storage_full(false)
    store_sheet(tab, "broken")
    tab.reload()
    tab.set_storage_full(is_full)
    match step {
      :reload => tab.reload()
      :decline => for label in ["on site to all comers", "Leave the plan as it is"] {
        tab.click(label)
      }
      :same_day => move_handover(tab, "2027-04-02")
      :same_house => describe_house(tab, "Name of the house", "Glebe House")
      :pick => tab.click("online")
      :settle => tab.click("Settle the rest for us")
      :new_day => move_handover(tab, "2027-04-09")
      :new_house => describe_house(tab, "Name of the house", "2 Mill End")
    }

    expect "{step.name}: {tab.is_visible(notice)}" == "{step.name}: {not step.is_change}"
  }
}

test "the notice isn't printed" {
  tab = open_with_saved("broken")
  tab.set_printing(true)
  expect tab.texts(css("body")) == tab.texts(css(".refusal"))
}

test "an older saved plan opens as it was, with no days off" {
  tab = open_with_saved(sheet_before_days_off)
  expect tab.is_visible("There are no days off.") and tab.is_enabled("Print")
  expect tab.count(css(".unreadable")) == 0
  opened = tab.texts(css(".sheet"))
  store_sheet(tab, none)
  tab.click("Settle the rest for us")
  expect tab.texts(css(".sheet")) == opened
}

// The page saved this before it had days in hand, and showed the dates that are expected below.
const sheet_before_days_in_hand = `{"name":"Glebe House","estate":{"house":{"size":"family","has_narrow_lane":true,"has_piano":true},"start":"2027-03-01","handover":"2027-05-07","days_off":{"entries":[{"name":"Survey","first":20938,"last":20938,"kind":"shut","can_be_given_up":true}],"is_shut_on_holidays":true}},"choices":[{"venue":"online"},{"catalogue":"researched"},{"preview":"private"},{"reserves":"unreserved"},{"pickup":"slots"},{"piano":"specialist"},{"leftovers":"charity"}]}`

test "an older saved plan opens as it was, with no days in hand" {
  tab = open_with_saved(sheet_before_days_in_hand)
  expect tab.texts(css(".in-hand")) == ["No days are kept in hand."] and tab.is_enabled("Print")
  expect tab.count(css(".unreadable")) == 0
  expect chosen(tab) == [
    "online", "with full research", "private previews", "no reserves", "collect in timed slots",
    "goes to a specialist", "to charity",
  ]
  expect entries(tab) == ["Survey Friday 30 April, the house is shut, could be given up"]
  expect jobs(tab) == [
    "Cataloguing Thu 25 Mar – Wed 7 Apr, 8 days",
    "Private previews Thu 8 – Sat 10 Apr, 3 days",
    "Online bidding Mon 12 – Sat 17 Apr, 6 days",
    "Bidding closes Sun 18 Apr",
    "Buyers collect Mon 19 – Wed 21 Apr, 3 days",
    "Specialist’s piano movers Thu 22 Apr",
    "Charity van Tue 27 Apr – Tue 4 May, 2 days",
  ]
  expect deadline(tab) == "Give the go-ahead by Thursday 25 March, with 24 days to spare."
}
