import json
import test_tabs { css, open_tab }
import ./steps { deadline, handover, move_handover, move_start }

test "a date is refused in the same words as a day off" {
  decoded = json.decode<PlanDate>(each(`"1999-12-31"`, `"3000-01-01"`)) catch refusal {
    expect refusal.reason == year_refusal
    return
  }

  panic("{decoded} was taken")
}

test "a plan can be made at either end of the calendar, and the handover goes no further"
    with test_tabs {
  tab = open_tab("/")
  move_start(tab, "2999-11-01")
  move_handover(tab, "2999-12-31")
  expect deadline(tab) == "Give the go-ahead by Monday 11 November 2999, with 10 days to spare."
  tab.press_in("Handover day", "right")
  move_handover(tab, "3000-01-01")
  tab.press("escape")
  expect handover(tab) == "Tuesday 31 December 2999"

  move_start(tab, "2000-01-01")
  move_handover(tab, "2000-01-01")
  expect deadline(tab) == "We’d have to begin by Tuesday 21 December 1999, 11 days before we can."
  tab.press_in("Handover day", "left")
  expect handover(tab) == "Saturday 1 January 2000"
  tab.click("See what has to give")
  expect tab.texts(css(".later p")) == ["Hand over on Monday 1 March"]
}
