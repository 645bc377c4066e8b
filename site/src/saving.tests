// What the page makes of what it finds saved.
import test_tabs { BrowserTab, open_blank_tab }
import ./steps { chosen }

with test_tabs

const notice = "The saved plan couldn’t be read, so this is the sample."

fn open_on(saved: Str?) -> BrowserTab {
  tab = open_blank_tab()
  tab.store(:local, "sheet", saved)
  tab.visit("/")
  tab
}

test "a saved plan that can't be read is reported, until something is chosen" {
  tab = open_on("broken")
  expect tab.is_visible("Glebe House must be empty by Friday 2 April.") and chosen(tab).is_empty()
  expect tab.is_visible(notice)
  tab.click("online")
  expect not tab.is_visible(notice)
  tab.reload()
  expect not tab.is_visible(notice) and chosen(tab) == ["online"]
}
