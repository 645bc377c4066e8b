// Where the keyboard's focus goes when the control that had it is gone.
import test_tabs { css, open_tab }
import ./steps { ask_at_random, move_start, saved_text, store_sheet }

with test_tabs

test "any Agree puts the focus on what was asked about, or else on how the plan stands" {
  set_time_limit(240s)
  tab = open_tab("/")
  agree = css(each(".trades:not(.later) li:last-child button", ".later button"))
  var seen = Set<Bool>()
  for seed in 0..30 {
    (_, question) = ask_at_random(tab, u64(seed))
    if tab.count(agree) == 0 { continue }
    tab.press_in(agree, "enter")
    expect tab.is_focused(match question {
      :why_not(option) => css(".settled", text: option.phrase())
      :clash => css(".standing p")
    })

    seen.add(question == :clash)
  }

  expect seen.size == 2
}

test "no other control that goes away takes the focus with it" {
  tab = open_tab("/")
  move_start(tab, "2027-02-20")
  for label in [
    "Count from today", "on site to all comers", "Leave the plan as it is", "online", "online",
    "Leave this open", "Settle the rest for us", "Friday 2 April", "Set the day",
  ] {
    tab.press_in(label, "enter")
    expect (label, tab.count(css(".page :focus"))) == (label, 1)
  }
}

test "an Agree that another tab has made impossible still leaves the focus on the page" {
  tab = open_tab("/")
  tab.click("online")
  tab.click("by the roomful")
  before = saved_text(tab)
  store_sheet(tab, before.replace("2027-03-01", "2027-04-01"), is_heard: false)
  tab.click("Agree: on site by invitation")
  expect tab.is_focused(css(".struck", text: "by the roomful"))
}
