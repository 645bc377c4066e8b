import test_tabs { css, open_tab, wait }
import ./steps {
  add_entry, change, choose_online_plan, choose_saleroom_plan, chosen, deadline, entries, handover,
  move_handover, move_start, online_phrases, open_settled, proceeds, reopen_after, saved,
  saved_text, store_sheet, toggle_fact,
}

with test_tabs

test "an option that the lane rules out has no trade" {
  tab = open_tab("/")
  tab.click("on site to all comers")
  expect tab.texts(css(".reason")) == [
    "A sale to all comers draws a crowd, and the narrow lane can’t take one.",
    "No other choice can make up for that.",
  ]
  expect tab.count(css(".trades li")) == 0 and chosen(tab).is_empty()
}

test "a trade names every choice that has to give, and changes just those" {
  tab = open_tab("/")
  choose_online_plan(tab)
  change(tab, "lot by lot", "by the roomful")
  expect tab.texts(css(".trades p"))
    == ["Sale online → on site by invitation", "Reserves a few reserves → no reserves"]

  // The sales are 73% of £16,000, plus £900. Then 15% comes off, and £2,700 of fees.
  expect tab.texts(css(".trades small")) == ["Leaves up to £7,993 for the estate."]
  tab.click("Agree: on site by invitation, no reserves")
  expect chosen(tab) == [
    "on site by invitation", "by the roomful", "private previews", "no reserves",
    "collect in timed slots", "sells with the rest", "to a clearance firm",
  ]
  expect tab.count(css("dialog")) == 0
}

test "declining leaves the plan as it was" {
  tab = open_tab("/")
  choose_online_plan(tab)
  before = saved(tab)
  change(tab, "to a clearance firm", "to relatives")
  expect tab.count(css("dialog")) == 1
  if each(true, false) { tab.press("escape") } else { tab.click("Leave the plan as it is") }
  expect tab.count(css("dialog")) == 0
  expect chosen(tab) == online_phrases and saved(tab) == before
}

test "an option that's only short of time can be had by waiting" {
  tab = open_tab("/")
  choose_online_plan(tab)
  change(tab, "to a clearance firm", "to relatives")

  // Relatives need 21, 27 and 28 March, which pushes the close of bidding back two Sundays.
  expect tab.texts(css(".reason")) == [
    "There’s more work than time. Counting back from the handover, we’d have to begin by Friday 19 February, 10 days before we can.",
  ]
  tab.click("Agree: hand over on Sunday 11 April")
  expect tab.texts(css(".headline")) == ["Glebe House must be empty by Sunday 11 April."]
  expect chosen(tab) == online_phrases[..6] + ["to relatives"]
}

test "an option that's too slow by itself isn't blamed on another choice" {
  tab = open_tab("/")
  move_handover(tab, "2027-03-14")
  tab.click("by the roomful")
  tab.click("online")
  expect tab.has_text(css(".reason"), "There’s more work than time.")
  expect tab.is_visible("No other choice can make up for that.")
}

test "a double click on a struck phrase agrees to nothing" {
  tab = open_tab("/")
  tab.click("online")
  tab.double_click("collect in one day")
  expect tab.count(css("dialog")) == 1 and chosen(tab) == ["online"]
}

test "a long list of trades begins with three" {
  tab = open_tab("/")
  choose_online_plan(tab)
  toggle_fact(tab, "It’s down a narrow lane")
  move_handover(tab, "2027-03-27")
  tab.click("See what has to give")
  expect tab.count(css(".trades del")) == 3

  // The plan is a day over, which the sale, the pickup or the reserves can each make up. Dropping
  // the preview would too, but then the piano can't be sold unplayed.
  tab.click("Show 1 more")
  expect tab.texts(css(".trades li:nth-child(4) del"))
    == ["private previews", "sells with the rest"]
}

test "each Agree button makes the trade in its own row" {
  set_time_limit(120s)
  tab = open_tab("/")
  choose_online_plan(tab)
  toggle_fact(tab, "It’s down a narrow lane")
  move_handover(tab, "2027-03-27")
  for place in 1..=4 {
    tab.click("See what has to give")
    tab.click("Show 1 more")
    row = ".trades:not(.later) li:nth-child({place})"
    (lost, gained) = (tab.texts(css("{row} del")), tab.texts(css("{row} ins")))
    tab.click(css("{row} button"))
    expect chosen(tab) == online_phrases.map(phrase => if lost.find(phrase) is some(at) {
      gained[at]
    } else {
      phrase
    })

    expect tab.is_enabled("Print") and tab.is_visible("Saturday 27 March")
    tab.click("Undo")
  }
}

test "the page names the choice that a struck option would replace" {
  tab = open_tab("/")
  choose_online_plan(tab)
  change(tab, "lot by lot", "by the roomful")
  expect tab.has_text(css("dialog"), "It would replace “lot by lot”.")
}

test "the keyboard can't undo the plan from under an offer" {
  tab = open_tab("/")
  tab.click("online")
  tab.click("by the roomful")
  tab.press("ctrl+z")
  tab.click("Leave the plan as it is")
  expect chosen(tab) == ["online"]
}

test "waiting ends a clash, and keeps every choice" {
  tab = open_tab("/")
  choose_online_plan(tab)
  move_handover(tab, each("2027-03-26", "2026-03-26"))
  tab.click("See what has to give")
  tab.click("Agree: hand over on Wednesday 31 March")
  expect handover(tab) == "Wednesday 31 March"
  expect chosen(tab) == online_phrases and tab.is_enabled("Print")
}

test "an offer that another tab has just made impossible changes nothing" {
  tab = open_tab("/")
  choose_online_plan(tab)
  change(tab, "to a clearance firm", "to relatives")
  before = saved_text(tab)
  newer = before.replace("2027-03-01", "2027-04-01")
  store_sheet(tab, newer, is_heard: false)
  tab.click(each("Agree: on site by invitation", "Agree: hand over on Sunday 11 April"))
  expect saved(tab) == newer and tab.count(css("dialog")) == 0
}

test "the keys are never asked to wait for a day that has passed" {
  var tab = open_settled()
  settled = chosen(tab)
  move_handover(tab, "2027-03-26")
  for (days_later, offered) in [
    (0, "Wednesday 31 March"),
    (30, "Wednesday 31 March"),
    (1, "Thursday 1 April"),
    (5, "Tuesday 6 April"),
  ] {
    tab = reopen_after(tab, days_later)
    tab.click("See what has to give")
    expect tab.texts(css(".later p")) == ["Hand over on {offered}"]
  }

  tab.click("Agree: hand over on Tuesday 6 April")
  expect handover(tab) == "Tuesday 6 April" and chosen(tab) == settled
  expect deadline(tab)
    == "The go-ahead was due by Monday 1 March. This plan only holds if it was given by then."
}

test "an offer that's left open moves on at midnight" {
  var tab = open_tab("/")
  move_start(tab, "2027-01-04")
  move_handover(tab, "2027-01-08")

  // The clock starts at nine.
  tab.close()
  wait(14h + 55m)
  tab = open_tab("/")
  tab.click("See what has to give")
  expect tab.texts(css(".later p")) == ["Hand over on Monday 1 March"]
  wait(6m)
  expect tab.texts(css(".later p")) == ["Hand over on Tuesday 2 March"]
}

test "a handover that's offered for next year says so" {
  tab = open_tab("/")
  choose_online_plan(tab)
  move_start(tab, "2028-03-01")
  tab.click("See what has to give")
  expect tab.texts(css(".later p")) == ["Hand over on Wednesday 29 March 2028"]
}

test "an offer and the slider name the handover just as the headline does, in any year" {
  set_time_limit(120s)
  tab = open_tab("/")
  move_start(tab, each("2026-06-01", "2026-12-28", "2027-06-01", "2027-12-28", "2031-06-01"))
  move_handover(tab, "2026-03-01")
  tab.click("See what has to give")
  offered = tab.texts(css(".later p"))
  tab.click(css(".later button"))
  agreed = handover(tab)
  expect offered == ["Hand over on {agreed}"]
  expect tab.attribute("Handover day", "aria-valuetext") == agreed
}

test "a swap that the reason doesn't explain has a line of its own" {
  tab = open_tab("/")
  move_handover(tab, "2027-03-26")
  for phrase in ["online", "lot by lot", "no preview", "reserves throughout"] { tab.click(phrase) }
  expect tab.texts(css(".reason"))
    == ["Nobody meets a reserve on everyday furniture that they couldn’t look over."]
  expect tab.texts(css(".trades :is(p, small)")) == [
    "Sale online → on site by invitation",
    "Keeping “online” would take too long.",
    "Preview no preview → private previews",
    "Leaves up to £11,961 for the estate.",
  ]
  tab.click("Agree: on site by invitation, private previews")
  expect tab.is_focused(css(".settled", text: "reserves throughout"))
}

test "a reason about another way of selling says that it's the quickest" {
  tab = open_tab("/")
  move_handover(tab, "2027-03-17")
  tab.click("on site by invitation")
  tab.click("an open preview")
  expect tab.texts(css(".reason")) == [
    "Even the quickest way, selling at the saleroom, is too slow.",
    "We need 7 days’ notice for the carting to the saleroom. Counting back from the handover, we’d have to begin by Friday 26 February, 3 days before we can.",
    "No other choice can make up for that.",
  ]
}

test "if nothing is quick enough, the dialog explains the quickest plan, and the timeline theirs" {
  tab = open_tab("/")
  tab.click("online")
  tab.click("lot by lot")
  move_handover(tab, "2027-03-10")
  tab.click("See what has to give")
  reasons = tab.texts(css(".reason"))
  expect reasons[0] == "Even the quickest way, selling on site by invitation, is too slow."
  expect reasons[1].ends_with("begin by Friday 26 February, 3 days before we can.")
  expect tab.texts(css(".trades p")) == ["Hand over on Saturday 20 March"]
  tab.click("Leave the plan as it is")
  expect deadline(tab) == "We’d have to begin by Tuesday 16 February, 13 days before we can."
}

test "a clash of time needs no more reasons, and waiting puts the focus on how the plan stands" {
  tab = open_settled(handover: "2027-03-26")
  tab.click("See what has to give")
  tab.click("Show 2 more")
  expect tab.has_text(css(".reason"), "before we can.")
  expect tab.count(css(".trades:not(.later) li")) == 5 and tab.count(css(".why")) == 0
  tab.set_printing(true)
  expect tab.texts(css("body")) == ["This plan can’t be printed until its clashes are resolved."]
  tab.set_printing(false)
  tab.click("Agree: hand over on Wednesday 31 March")
  expect tab.is_focused(css("p", text: "It’s all settled, and the house is empty in time."))
}

test "the days off that could go are listed by first day, and each goes by itself" {
  tab = open_settled(handover: "2027-04-09")

  // Cataloguing has five days to spare, and these take six. The first isn't ticked.
  add_entry(tab, "Funeral", "2027-03-02")
  add_entry(tab, "Survey", "2027-03-10", is_ticked: true)
  add_entry(tab, "Wedding", "2027-03-05", last: "2027-03-08", is_ticked: true)
  add_entry(tab, "Farm sale", "2027-03-03", last: "2027-03-04", kind: :away, is_ticked: true)
  add_entry(tab, "Dentist", "2027-03-03", kind: :away, is_ticked: true)
  all = entries(tab)
  for name in ["Farm sale", "Wedding", "Survey"] {
    tab.click("See what has to give")
    expect tab.texts(css("dialog h3"))[1..] == ["If a day off could go", "If the keys could wait"]
    expect tab.texts(css(".freed p"))
      == ["Give up “Farm sale”", "Give up “Wedding”", "Give up “Survey”"]
    tab.click("Agree: give up {name}")
    expect tab.is_focused(css(".standing p")) and tab.is_enabled("Print")
    expect entries(tab) == all.filter(row => not row.starts_with(name))
    tab.click("Undo")
  }
}

test "an entry isn't given up if another tab has just changed it, or made its going useless" {
  tab = open_tab("/")
  add_entry(tab, "Family staying", "2027-03-25", last: "2027-04-01", is_ticked: true)
  tab.click("goes to a specialist")
  before = saved_text(tab)
  (was, now) = each(
    (`given_up":true`, `given_up":false`),
    ("Family staying", "Wedding"),
    ("2027-03-01", "2027-03-15"),
  )
  store_sheet(tab, before.replace(was, now), is_heard: false)
  tab.click("Agree: give up Family staying")
  expect saved(tab) == before.replace(was, now) and tab.count(css("dialog")) == 0
}

test "the days off aren't blamed for what would be too slow without them" {
  tab = open_tab("/")
  choose_online_plan(tab)
  add_entry(tab, "Funeral", "2027-03-09", is_ticked: true)
  change(tab, "to a clearance firm", "to relatives")
  expect tab.texts(css(".reason"))[0].ends_with("before we can.") and tab.count(css(".freed")) == 0
}

test "an offer with the longest name fits a small phone" {
  tab = open_tab("/")
  tab.resize(320, 640)
  add_entry(tab, "W".repeat(40), "2027-03-25", last: "2027-04-01", is_ticked: true)
  tab.click("goes to a specialist")
  expect tab.count(css(".freed li")) == 1
    and not tab.overflows_horizontally(css("dialog, .freed li"))
}

test "all three kinds of offer come in order, and giving up a day off swaps only what was asked" {
  tab = open_tab("/")
  choose_saleroom_plan(tab)
  change(tab, "at the saleroom", "online")
  add_entry(tab, "Farm sale", "2027-03-04", kind: :away, is_ticked: true)
  (choices, days_off) = (chosen(tab), entries(tab))
  change(tab, "lot by lot", "with full research")
  expect tab.has_text(css("dialog"), "It would replace “lot by lot”.")
  expect tab.texts(css(".reason"))
    .join(" ")
    .ends_with(
      "begin by Friday 26 February, 3 days before we can. It would fit but for the days off."
    )
  expect tab.texts(css(".trades li > div")) == [
    "Sale online → on site by invitation Leaves up to £12,353 for the estate.",
    "Preview private previews → no preview Piano sells with the rest → goes to a specialist Nobody buys a piano that they haven’t been allowed to play. Leaves up to £13,576 for the estate.",
    "Give up “Farm sale” Thursday 4 March. Nothing else has to give.",
    "Hand over on Saturday 3 April Nothing else has to give.",
  ]
  tab.click("Agree: give up Farm sale")
  expect chosen(tab) == choices.map(it => it.replace("lot by lot", "with full research"))
  expect tab.is_visible("There are no days off.") and proceeds(tab) == "£13,554"
  tab.click("Undo")
  expect chosen(tab) == choices and entries(tab) == days_off
}

test "a ticked day off is still offered once it has passed" {
  var tab = open_settled()
  settled = chosen(tab)
  add_entry(tab, "Funeral", "2027-03-09", is_ticked: true)
  tab = reopen_after(tab, 19)
  tab.click("See what has to give")
  tab.click("Agree: give up Funeral")
  expect chosen(tab) == settled
  expect deadline(tab)
    == "The go-ahead was due by Monday 1 March. This plan only holds if it was given by then."
}
