import test_tabs { BoundingBox, BrowserTab, becomes_true, css, open_tab }
import ./steps {
  change, choose_online_plan, deadline, marked, move_handover, move_start, open_settled,
}

with test_tabs

test "Print waits for a complete plan with no clash, even after a reload" {
  tab = open_tab("/")
  expect tab.is_disabled("Print")
  choose_online_plan(tab)
  expect tab.is_enabled("Print")
  move_handover(tab, "2027-03-26")
  tab.reload()
  expect tab.is_disabled("Print") and marked(tab).has("online")
  change(tab, "online", "at the saleroom")
  expect tab.is_enabled("Print") and marked(tab).is_empty()
}

test "the browser's own Print gets a refusal in place of a plan that isn't ready" {
  tab = open_tab("/")
  choose_online_plan(tab)
  tab.set_printing(true)
  expect [".paragraph", ".timeline", ".costs", ".signatures"].all(part => tab.is_visible(css(part)))
  tab.set_printing(false)
  move_handover(tab, "2027-03-26")
  tab.set_printing(true)
  expect tab.texts(css("body")) == ["This plan can’t be printed until its clashes are resolved."]
  tab.set_printing(false)
  change(tab, "online", "Leave this open")
  tab.set_printing(true)
  expect tab.texts(css("body")) == ["This plan can’t be printed yet. Still to settle: sale."]
}

test "a printed plan says so if it counts from a day that has passed" {
  tab = open_tab("/")
  choose_online_plan(tab)
  move_start(tab, "2027-02-01")
  move_handover(tab, "2027-03-05")
  tab.set_printing(true)
  expect deadline(tab)
    == "The go-ahead was due by Friday 5 February. This plan only holds if it was given by then."
  expect tab.texts(css(".stale")) == ["That day has passed, and the plan still counts from it."]
}

const screen_only = [
  " Count from today",
  " It’s all settled, and the house is empty in time.",
  " Drag the key to try another handover.",
]

test "the paper has every word of the sheet on the screen, apart from its prompts" {
  set_time_limit(120s)
  tab = open_tab("/")
  move_start(tab, each("2027-02-01", "2027-03-01"))
  tab.click(each("online", "at the saleroom"))
  tab.click("Settle the rest for us")
  var expected = tab.texts(css(".sheet"))[0]
  for prompt in screen_only { expected = expected.replace(prompt, "") }

  // The screen leaves out this year's number.
  tab.set_printing(true)
  expect tab.texts(css(".sheet"))[0].replace(" 2027", "") == expected
}

test "with a dialog open, the browser's Print still gives the sheet to sign" {
  tab = open_settled(handover: "2028-03-31")
  change(tab, "online", "on site to all comers")
  tab.set_printing(true)
  expect [".paragraph", ".timeline", ".costs", ".signatures"].all(part => tab.is_visible(css(part)))
  expect not tab.is_visible(css("dialog"))
  tab.set_printing(false)
  expect tab.is_visible("Why not “on site to all comers”?")
}

// The letters on the paper, and where its parts are. Spaces are left out, since an open list's
// unseen backdrop is read as one.
fn paper(tab: BrowserTab) -> (Text, List<BoundingBox>) {
  tab.set_printing(true)
  letters = tab.texts(css("body"))[0].replace(" ", "")
  boxes = tab.bounding_boxes(css(".sheet, .phrase, .paper-only"))
  tab.set_printing(false)
  (letters, boxes)
}

type Overlay = dialog | list | date_form | house_form | days_off | in_hand_form | note

test "whatever is open on the screen, the paper is the same, and it's still open afterward" {
  set_time_limit(240s)
  tab = open_settled()
  move_handover(tab, each("2027-04-09", "2027-03-26"))
  expected = paper(tab)
  for overlay in Overlay.all {
    match overlay {
      :dialog => change(tab, "online", "on site to all comers")
      :list => tab.click("online")
      :date_form => tab.click(css(".headline .phrase"))
      :house_form => tab.click(css(".house"))
      :days_off => tab.click(css(".days-off"))
      :in_hand_form => tab.click(css(".in-hand"))
      :note => tab.hover(css(".work.topic-piano"))
    }

    open = css("dialog, .floating-panel")
    expect becomes_true(2s, () => tab.is_visible(open))
    shown = tab.texts(open)
    expect paper(tab) == expected
    expect tab.texts(open) == shown
    tab.reload()
  }
}
