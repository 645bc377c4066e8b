import test_tabs { BrowserTab, css, open_tab }
import ./steps {
  add_entry, describe_house, in_hand_field, keep_in_hand, move_handover, move_start,
  toggle_holidays,
}

with test_tabs

fn phrase(tab: BrowserTab) -> Text { tab.texts(css(".in-hand")).join("") }

fn saved(tab: BrowserTab) -> Text? { tab.stored(:local, "sheet") }

test "the phrase gives the number, and Undo takes back each change of it" {
  tab = open_tab("/")
  for typed in ["1", "14", "14", "0"] { keep_in_hand(tab, typed) }
  for was in [
    "No days are kept in hand.",
    "We aim to keep 14 days in hand.",
    "We aim to keep 1 day in hand.",
  ] {
    expect phrase(tab) == was
    tab.click("Undo")
  }

  expect phrase(tab) == "No days are kept in hand." and tab.is_disabled("Undo")
}

test "anything but a whole number from 0 to 14 is refused with its reason, and nothing is saved" {
  tab = open_tab("/")
  keep_in_hand(tab, "3")
  before = saved(tab)
  tab.click(css(".in-hand"))
  for (typed, reason) in [
    ("15", "There may be at most 14 days in hand."),
    ("-1", "There can’t be fewer than 0 days in hand."),
    ("2.5", "Give a whole number from 0 to 14."),
    ("", "Give a number of days, or 0 for none."),
  ] {
    tab.type(in_hand_field, typed)
    tab.click("Save")
    expect tab.texts(css("form [role=alert]")) == [reason] and saved(tab) == before
  }

  tab.press("escape")
  tab.click("We aim to keep 3 days in hand.")
  expect tab.value(in_hand_field) == "3" and tab.count(css("form [role=alert]")) == 0
  tab.type(in_hand_field, "4")
  tab.press("enter")
  expect tab.is_focused("We aim to keep 4 days in hand.")
}

test "the other facts and the trades leave the number alone" {
  tab = open_tab("/")
  keep_in_hand(tab, "3")
  describe_house(tab, "Name of the house", "2 Mill End")
  move_start(tab, "2027-03-02")
  move_handover(tab, "2027-03-26")
  toggle_holidays(tab)
  tab.click("goes to a specialist")
  tab.click(css(".later button"))
  add_entry(tab, "Probate", "2027-03-01", last: "2027-03-31", is_ticked: true)
  tab.click("See what has to give")
  tab.click("Agree: give up Probate")
  expect phrase(tab) == "We aim to keep 3 days in hand."
}

test "a form that wasn't edited doesn't put back the number that another tab has changed" {
  is_heard = each(true, false)
  tab = open_tab("/")
  keep_in_hand(tab, "3")
  newer = saved(tab).map(text => text.replace(`"days_in_hand":3`, `"days_in_hand":5`))
  tab.click(css(".in-hand"))
  tab.store(:local, "sheet", newer, is_heard: is_heard)
  expect tab.value(in_hand_field) == if is_heard { "5" } else { "3" }
  tab.click("Save")
  expect saved(tab) == newer
}

test "the facts, the form and its refusal fit a small phone" {
  tab = open_tab("/")
  toggle_holidays(tab)
  keep_in_hand(tab, "14")
  for width in [320, 390, 560] {
    tab.resize(width, 640)
    keep_in_hand(tab, "-1")
    expect not tab.overflows_horizontally(css("html, .facts, .floating-panel"))
    for box in tab.bounding_boxes(css(".facts .phrase, form :is(input, .alert, button)")) {
      expect 0.0 <= box.x and box.x + box.width <= F64(width) and box.y + box.height <= 640.0
    }

    tab.press("escape")
  }
}
