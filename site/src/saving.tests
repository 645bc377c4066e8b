// What the page makes of what it finds saved.
import test_tabs { BrowserTab, css, open_blank_tab }
import ./helpers { estate_until }
import ./steps { chosen, describe_house, move_handover, open_with_saved, sheet_json, store_sheet }

with test_tabs

const notice = "The saved plan couldn’t be read, so this is the sample."

test "a saved plan that can't be read is reported, until something is chosen" {
  tab = open_with_saved("broken")
  expect tab.is_visible("Glebe House must be empty by Friday 2 April.") and chosen(tab).is_empty()
  expect tab.is_visible(notice)
  tab.click("online")
  expect not tab.is_visible(notice)
  tab.reload()
  expect not tab.is_visible(notice) and chosen(tab) == ["online"]
}

test "the notice shows exactly when something was saved and the sample has taken its place" {
  set_time_limit(120s)
  good = sheet_json(estate_until(40), [:venue(:online)])
  tab = open_with_saved(none)
  expect not tab.is_visible(notice)
  for text in [
    "",
    "null",
    `{}`,
    good[..good.size - 1],
    good.replace("online", "by_post"),
    good.replace("2027-04", "1999-04"),
    sheet_json(estate_until(40), [:venue(:online), :venue(:saleroom)]),
    good,
  ] {
    store_sheet(tab, text)
    expect tab.is_visible(notice) == (text != good)
    tab.reload()
    expect tab.is_visible(notice) == (text != good)
    expect chosen(tab).is_empty() == (text != good)
  }
}

table Step   | is_change: Bool {
  reload     | false
  decline    | false
  same_day   | false
  same_house | false
  pick       | true
  settle     | true
  new_day    | true
  new_house  | true
}

test "the notice lasts until something is changed, whether or not that can be saved" {
  set_time_limit(120s)
  is_full = each(false, true)
  tab = open_with_saved(none)
  for step in Step.all {
    tab.set_storage_full(false)
    store_sheet(tab, "broken")
    tab.reload()
    tab.set_storage_full(is_full)
    match step {
      :reload => tab.reload()
      :decline => for label in ["on site to all comers", "Leave the plan as it is"] {
        tab.click(label)
      }
      :same_day => move_handover(tab, "2027-04-02")
      :same_house => describe_house(tab, "Name of the house", "Glebe House")
      :pick => tab.click("online")
      :settle => tab.click("Settle the rest for us")
      :new_day => move_handover(tab, "2027-04-09")
      :new_house => describe_house(tab, "Name of the house", "2 Mill End")
    }

    expect "{step.name}: {tab.is_visible(notice)}" == "{step.name}: {not step.is_change}"
  }
}

test "the notice isn't printed" {
  tab = open_with_saved("broken")
  tab.set_printing(true)
  expect tab.texts(css("body")) == tab.texts(css(".refusal"))
}
