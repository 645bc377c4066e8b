// What days off do to a plan. The form for entering them has days_off_editor.tests.
import test_tabs { BrowserTab, css, open_tab }
import ./steps {
  add_entry, change_entry, chosen, deadline, entries, jobs, marked, move_handover, open_settled,
  proceeds, saved, standing, struck, toggle_holidays,
}

with test_tabs

fn reason(tab: BrowserTab) -> Text { tab.texts(css(".reason")).join(" ") }

fn first_trade(tab: BrowserTab) -> List<Text> {
  tab.texts(css(".trades:not(.later, .freed) li:first-child :is(p, small)"))
}

// The offers that give up no choice.
fn other_offers(tab: BrowserTab) -> List<Text> { tab.texts(css(".freed p, .later p")) }

fn listed(tab: BrowserTab) -> List<Text> { tab.texts(css(".absences li")) }

test "shutting on bank holidays rules plans out, and moves the charity van off Good Friday" {
  tab = open_tab("/")
  toggle_holidays(tab)
  expect standing(tab) == "525 plans still empty the house in time."
  tab.click("Undo")
  expect standing(tab) == "647 plans still empty the house in time."
  tab.click("Settle the rest for us")
  settled = chosen(tab)
  toggle_holidays(tab)
  expect chosen(tab) == settled and tab.is_disabled("Print")
  expect marked(tab) == settled.filter(it => it != "no reserves" and it != "collect in timed slots")
  tab.click("See what has to give")
  expect reason(tab).ends_with(
    "begin by Monday 22 February, 7 days before we can. It would fit but for the days off."
  )
  expect tab.count(css(".trades:not(.later) li")) == 3 and tab.count(css("dialog .link")) == 0
  expect first_trade(tab)
    == ["Leftovers to charity → to a clearance firm", "Leaves up to £14,714 for the estate."]
  expect other_offers(tab) == ["Hand over on Saturday 3 April"]
    and not tab.is_visible("If a day off could go")
  tab.click("Agree: hand over on Saturday 3 April")
  expect jobs(tab).last() == "Charity van Tue 30 Mar – Fri 2 Apr, 2 days"
  expect listed(tab) == [
    "Good Friday Friday 26 March, the house is shut",
    "Easter Monday Monday 29 March, the house is shut",
  ]
}

test "bidding goes on through a funeral, cataloguing doesn't, and the later handover counts it all" {
  tab = open_settled()
  before = jobs(tab)
  add_entry(tab, "Funeral", "2027-03-17")
  expect jobs(tab) == before and tab.count(css(".off .topic-venue")) == 1
  tab.set_printing(true)
  expect listed(tab) == ["Funeral Wednesday 17 March, the house is shut"]
  tab.set_printing(false)
  change_entry(tab, "Funeral", "First day", "2027-03-09")
  expect marked(tab) == ["online", "with full research", "private previews"]
  tab.click("See what has to give")
  expect other_offers(tab) == ["Hand over on Wednesday 7 April"]
  tab.click("Leave the plan as it is")
  add_entry(tab, "Survey", "2027-04-06")
  tab.click("See what has to give")
  expect other_offers(tab) == ["Hand over on Saturday 10 April"]
}

test "cataloguing straddles a funeral, at no cost" {
  tab = open_settled()
  move_handover(tab, "2027-04-09")
  add_entry(tab, "Funeral", "2027-03-09")
  expect jobs(tab)[0] == "Cataloguing Fri 5 – Wed 17 Mar, 8 days"
  expect deadline(tab) == "Give the go-ahead by Friday 5 March, with 4 days to spare."
  expect proceeds(tab) == "£15,274"
  tab.click("Start over")
  expect listed(tab) == ["Funeral Tuesday 9 March, the house is shut"]
  tab.reload()
  expect listed(tab) == ["Funeral Tuesday 9 March, the house is shut"]
}

test "giving up a ticked entry brings in the struck option, as one step" {
  tab = open_tab("/")
  add_entry(tab, "Family staying", "2027-03-25", last: "2027-04-01", is_ticked: true)
  before = saved(tab)
  expect standing(tab) == "235 plans still empty the house in time."
    and struck(tab).has("goes to a specialist")
  tab.click("goes to a specialist")
  expect tab.texts(css("dialog h3")) == ["If a day off could go", "If the keys could wait"]
  expect other_offers(tab) == ["Give up “Family staying”", "Hand over on Saturday 10 April"]
  expect tab.texts(css(".freed small"))
    == ["Thursday 25 March – Thursday 1 April. Nothing else has to give."]
  tab.click("Leave the plan as it is")
  expect saved(tab) == before
  tab.click("goes to a specialist")
  tab.click("Agree: give up Family staying")
  expect chosen(tab) == ["goes to a specialist"] and tab.is_focused("goes to a specialist")
  expect standing(tab) == "188 plans still empty the house in time." and entries(tab).is_empty()
  tab.click("Undo")
  expect standing(tab) == "235 plans still empty the house in time." and saved(tab) == before
  change_entry(tab, "Family staying", "Kind", "the auctioneer is away")
  expect standing(tab) == "647 plans still empty the house in time."
}

test "an entry is offered only if its going is enough by itself" {
  tab = open_settled()
  add_entry(tab, "Farm sale", "2027-03-23", kind: :away, is_ticked: true)
  add_entry(tab, "Valuation day", "2027-03-17", kind: :away, is_ticked: true)
  for is_apart in [true, false] {
    tab.click("See what has to give")
    expect tab.texts(css(".freed p")) == if is_apart { ["Give up “Farm sale”"] } else { [] }
    expect reason(tab).ends_with("It would fit but for the days off.")
    expect first_trade(tab)
      == ["Sale online → on site by invitation", "Leaves up to £14,028 for the estate."]
    expect tab.texts(css(".later p")) == ["Hand over on Wednesday 7 April"]
    tab.click("Leave the plan as it is")
    change_entry(tab, "Valuation day", "First day", "2027-03-23")
  }
}

test "a month of probate leaves no way of selling" {
  tab = open_tab("/")
  add_entry(tab, "Probate", "2027-03-01", last: "2027-03-31")
  expect standing(tab) == "No way of selling can empty the house by then."
  tab.click("See what has to give")
  expect other_offers(tab) == ["Hand over on Thursday 8 April"]
}
