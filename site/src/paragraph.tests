import test_tabs { BrowserTab, css, open_tab }
import ./steps { change, choose_online_plan, chosen, marked, move_handover, standing, toggle_fact }

with test_tabs

// What's struck through in the list under a settled phrase.
fn struck_under(tab: BrowserTab, phrase: Str) -> List<Text> {
  tab.click(css(".settled", text: phrase))
  struck = tab.texts(css(".alternative .struck"))
  expect tab.count(css(".alternative"), showing: "Ruled out.") == struck.size
  tab.press("escape")
  struck
}

test "a settled phrase's list strikes what the other choices rule out, though nothing clashes" {
  tab = open_tab("/")
  choose_online_plan(tab)
  expect marked(tab).is_empty()
  expect struck_under(tab, "online") == ["on site to all comers"]
  expect struck_under(tab, "lot by lot") == ["by the roomful"]
  expect struck_under(tab, "private previews") == ["no preview", "an open preview"]

  // These are only short of time.
  expect struck_under(tab, "to a clearance firm") == ["to relatives", "to charity"]
  move_handover(tab, "2027-06-01")
  expect struck_under(tab, "to a clearance firm").is_empty()
}

test "a choice that clashes is struck in its own list, and touching it there asks what has to give" {
  tab = open_tab("/")
  tab.click("goes to a specialist")
  change(tab, "goes to a specialist", "goes to a specialist")
  expect tab.count(css("dialog")) == 0
  move_handover(tab, "2027-03-26")
  expect struck_under(tab, "goes to a specialist") == ["goes to a specialist"]
  change(tab, "goes to a specialist", "goes to a specialist")
  expect tab.is_visible("What has to give?") and chosen(tab) == ["goes to a specialist"]
}

test "a piano that isn't there is never counted among the clashes" {
  tab = open_tab("/")
  tab.click("goes to a specialist")
  tab.click("online")
  toggle_fact(tab, "It has a piano")
  move_handover(tab, "2027-03-16")
  expect marked(tab) == ["online"]
  expect standing(tab) == "1 choice clashes, so the plan can’t be printed."
}

test "a screen reader is told what's struck, and what clashes" {
  tab = open_tab("/")
  expect tab.texts(css(`[aria-description^="Ruled out"]`)) == ["on site to all comers"]
  tab.click("goes to a specialist")
  tab.click("lot by lot")
  move_handover(tab, "2027-03-26")
  expect tab.texts(css(`[aria-description="This choice clashes."]`)) == ["goes to a specialist"]
}
