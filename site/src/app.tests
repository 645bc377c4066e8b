import test_tabs { css, open_tab }
import ./steps { change, choose_online_plan, chosen, struck }

with test_tabs

test "at first, only the narrow lane rules anything out" {
  tab = open_tab("/")
  expect tab.texts(css(".headline")) == ["Glebe House must be empty by Friday 2 April."]
  expect tab.count(css(".offered")) == 22
  expect struck(tab) == ["on site to all comers"]
}

test "a choice narrows the others, until it's left open again" {
  tab = open_tab("/")
  tab.click("online")
  expect tab.is_focused("online")
  expect struck(tab) == ["by the roomful", "an open preview", "collect in one day"]
  tab.click("online")
  tab.click("Leave this open")
  expect chosen(tab).is_empty() and struck(tab) == ["on site to all comers"]
  expect tab.is_focused("on site to all comers")
}

test "a complete plan reads as a paragraph, and is still there after a reload" {
  tab = open_tab("/")
  choose_online_plan(tab)
  change(tab, "sells with the rest", "stays in the family")
  tab.reload()
  expect tab.texts(css(".paragraph")) == [
    "We sell online, catalogued lot by lot, with private previews and a few reserves. Buyers collect in timed slots. The piano stays in the family, and what’s left goes to a clearance firm.",
  ]
}

test "a double click makes one choice" {
  tab = open_tab("/")
  tab.double_click("on site by invitation")
  expect chosen(tab) == ["on site by invitation"]
}
