import test_tabs { css, open_tab }
import ./steps {
  change, choose_online_plan, chosen, deadline, online_phrases, proceeds, reopen_after, saved_text,
  standing, store_sheet, struck,
}

with test_tabs

test "at first, only the narrow lane rules anything out" {
  tab = open_tab("/")
  expect tab.texts(css(".headline")) == ["Glebe House must be empty by Friday 2 April."]
  expect tab.count(css(".offered")) == 22
  expect struck(tab) == ["on site to all comers"]
}

// The sample's dates move by whole weeks, and it has no days off, so one week covers every day.
test "README.md's example works as it's written, on each day of the week" {
  tab = reopen_after(open_tab("/"), each(0..7))
  expect struck(tab).has("on site to all comers") and not struck(tab).has("by the roomful")
  tab.click("online")
  expect struck(tab).has("by the roomful")
  tab.click("by the roomful")
  expect tab.texts(css(".reason"))
    == ["Online bidders need a photograph of each lot, and a roomful has none."]
  expect tab.count(css(".trades li")) == 1
  tab.click("Agree: on site by invitation")
  for phrase in [
    "private previews",
    "no reserves",
    "collect in timed slots",
    "sells with the rest",
    "to a clearance firm",
  ] {
    tab.click(phrase)
  }

  expect standing(tab) == "It’s all settled, and the house is empty in time."
  expect proceeds(tab) == "£7,993" and deadline(tab).starts_with("Give the go-ahead by ")
  expect tab.is_enabled("Print")
}

test "a choice narrows the others, until it's left open again" {
  tab = open_tab("/")
  tab.click("online")
  expect tab.is_focused("online")
  expect struck(tab) == ["by the roomful", "an open preview", "collect in one day"]
  tab.click("online")
  tab.click("Leave this open")
  expect chosen(tab).is_empty() and struck(tab) == ["on site to all comers"]
  expect tab.is_focused("on site to all comers")
}

test "a complete plan reads as a paragraph, and is still there after a reload" {
  tab = open_tab("/")
  choose_online_plan(tab)
  change(tab, "sells with the rest", "stays in the family")
  tab.reload()
  expect tab.texts(css(".paragraph")) == [
    "We sell online, catalogued lot by lot, with private previews and a few reserves. Buyers collect in timed slots. The piano stays in the family, and what’s left goes to a clearance firm.",
  ]
}

test "a double click makes one choice" {
  tab = open_tab("/")
  tab.double_click("on site by invitation")
  expect chosen(tab) == ["on site by invitation"]
}

test "Undo takes back a whole trade, or starting over, as one step" {
  tab = open_tab("/")
  choose_online_plan(tab)
  change(tab, "lot by lot", "by the roomful")
  tab.click("Agree: on site by invitation, no reserves")
  traded = chosen(tab)
  tab.click("Start over")
  expect chosen(tab).is_empty()
  tab.click("Undo")
  tab.press("ctrl+z")
  expect chosen(tab) == online_phrases
  if each(true, false) { tab.click("Redo") } else { tab.press("ctrl+shift+z") }
  expect chosen(tab) == traded
}

test "settling the rest keeps what's chosen, and takes the top of the range" {
  tab = open_tab("/")
  for phrase in online_phrases[..5] { tab.click(phrase) }
  range = proceeds(tab)
  tab.click("Settle the rest for us")
  expect chosen(tab)[..5] == online_phrases[..5]
  expect standing(tab) == "It’s all settled, and the house is empty in time."
  expect range.ends_with(" – {proceeds(tab)}")
}

test "another tab's change withdraws an open offer, and can't be undone from here" {
  (tab, other) = (open_tab("/"), open_tab("/"))
  tab.click("online")
  tab.click("by the roomful")
  expect tab.count(css("dialog")) == 1
  other.click("a few reserves")
  expect tab.count(css("dialog")) == 0 and tab.is_disabled("Undo")
  expect chosen(tab) == ["online", "a few reserves"]
}

test "Undo doesn't erase what another tab saved while this one was asleep" {
  tab = open_tab("/")
  tab.click("online")
  before = saved_text(tab)
  newer = before.replace(`{"venue":"online"}`, `{"venue":"online"},{"reserves":"few"}`)
  tab.hide()
  store_sheet(tab, newer, is_heard: false)
  tab.show()
  tab.press("ctrl+z")
  expect chosen(tab) == ["online", "a few reserves"] and tab.is_disabled("Undo")
}

test "Undo takes back just one change while nothing can be saved" {
  tab = open_tab("/")
  tab.click("online")
  tab.set_storage_full(true)
  for label in ["lot by lot", "no reserves", "Undo"] { tab.click(label) }
  expect chosen(tab) == ["online", "lot by lot"]
}

test "the page fits a phone" {
  tab = open_tab("/")
  tab.resize(340, 700)
  expect not tab.overflows_horizontally(css("html, .toolbar, .facts, .paragraph, .diary, .costs"))
}

test "random use never breaks the page" {
  set_time_limit(180s)
  tab = open_tab("/")
  tab.run_random_steps(80)
}
