import test_tabs { BrowserTab, css, open_tab }
import ./days_off { DaysOff }
import ./helpers { day_off, estate_until }
import ./steps {
  add_entry, change_entry, chosen, describe_house, entries, last_day_field, move_handover,
  move_start, open_settled, open_with_saved, saved, sheet_before_days_off, sheet_json, store_sheet,
  submit_entry, toggle_holidays,
}

with test_tabs

fn days_off_phrase(tab: BrowserTab) -> Text { tab.texts(css(".days-off")).join("") }

fn json_with(listed: List<DayOff>) -> Text {
  sheet_json(estate_until(33, days_off: DaysOff { entries: listed }), [])
}

test "the phrase sums up the days off, and counts an overlap once" {
  tab = open_tab("/")
  expect days_off_phrase(tab) == "There are no days off."
  toggle_holidays(tab)
  expect days_off_phrase(tab) == "The only days off are bank holidays."
  add_entry(tab, "Funeral", "2027-03-09")
  expect days_off_phrase(tab) == "There’s 1 day off, as well as bank holidays."
  toggle_holidays(tab)
  add_entry(tab, "Farm sale", "2027-03-08", last: "2027-03-10", kind: :away)
  expect days_off_phrase(tab) == "There are 3 days off."
}

test "entries are listed by first day, then as entered, and a change keeps an entry's turn" {
  tab = open_tab("/")
  add_entry(tab, "  Valuation day ", "2027-03-17", kind: :away, is_ticked: true)
  add_entry(tab, "Holiday", "2027-12-30", last: "2028-01-02", kind: :away)
  add_entry(tab, "Funeral", "2027-03-09")
  expect entries(tab) == [
    "Funeral Tuesday 9 March, the house is shut",
    "Valuation day Wednesday 17 March, the auctioneer is away, could be given up",
    "Holiday Thursday 30 December – Sunday 2 January 2028, the auctioneer is away",
  ]
  change_entry(tab, "Valuation day", "First day", "2027-03-09")
  change_entry(tab, "Holiday", last_day_field, "")
  expect entries(tab) == [
    "Valuation day Tuesday 9 March, the auctioneer is away, could be given up",
    "Funeral Tuesday 9 March, the house is shut",
    "Holiday Thursday 30 December, the auctioneer is away",
  ]
}

test "an entry that breaks a limit is refused with its reason, and nothing is saved" {
  set_time_limit(120s)
  tab = open_tab("/")
  tab.click("online")
  before = saved(tab)
  tab.click(css(".days-off"))
  for (name, first, last, reason) in [
    ("   ", "2027-03-10", "", "Give it a name."),
    ("x".repeat(41), "2027-03-10", "", "Keep the name to 40 characters."),
    ("Survey", "", "2027-03-10", "Give the first day."),
    ("Survey", "1999-03-10", "", "Give a year from 2000 to 2999."),
    ("Survey", "2027-03-10", "2027-03-09", "The last day can’t come before the first."),
    ("Survey", "2027-03-01", "2027-04-01", "An entry can cover at most 31 days."),
  ] {
    submit_entry(tab, name, first, last: last)
    expect tab.texts(css("dialog [role=alert]")) == [reason] and saved(tab) == before
    tab.click("Cancel")
  }
}

test "the field itself refuses a last day whose year is half typed" {
  tab = open_tab("/")
  tab.click(css(".days-off"))
  submit_entry(tab, "Survey", "2027-03-10", last: "0027-03-12")
  expect saved(tab) is none and tab.is_focused(last_day_field)
}

test "a refusal is in sight on a short screen" {
  tab = open_tab("/")
  tab.resize(320, 480)
  tab.click(css(".days-off"))
  tab.click("Add a day off")
  tab.press_in("Name", "enter")
  (refusal, frame) = (tab.bounding_box(css("dialog .alert")), tab.bounding_box(css("dialog")))
  expect frame.y <= refusal.y and refusal.y + refusal.height <= frame.y + frame.height
}

test "a twenty-first entry is refused, as soon as its form opens and again at Save" {
  tab = open_tab("/")
  store_sheet(tab, json_with(List.filled(19, day_off(9, 9))))
  add_entry(tab, "Twentieth", "2027-03-10")
  before = saved(tab)
  tab.click(css(".days-off"))
  tab.click("Add a day off")
  expect tab.is_visible("There may be 20 entries. Remove one to add another.")
  tab.click("Cancel")
  submit_entry(tab, "Twenty-first", "2027-03-11")
  expect tab.is_visible("There may be 20 entries. Remove one to add another.")
    and saved(tab) == before
  tab.click("Cancel")
  expect tab.count(css(".entries li")) == 20
}

test "a change that's refused or abandoned leaves the entry as it was" {
  tab = open_tab("/")
  add_entry(tab, "Funeral", "2027-03-09", last: "2027-03-10")
  before = saved(tab)
  tab.click(css(".days-off"))
  tab.click("Change Funeral")
  tab.type("First day", "2027-03-11")
  tab.click("Save")
  expect tab.is_visible("The last day can’t come before the first.")
  tab.type("First day", "2027-03-08")
  if each(true, false) { tab.press("escape") } else { tab.click("Cancel") }
  expect saved(tab) == before
}

test "each change to the days off is one step for Undo and Redo, and keeps every choice" {
  set_time_limit(120s)
  tab = open_settled()
  settled = chosen(tab)
  var sheets: List<Text?> = [saved(tab)]
  for step in 0..4 {
    match step {
      0 => toggle_holidays(tab)
      1 => add_entry(tab, "Funeral", "2027-03-09")
      2 => change_entry(tab, "Funeral", "Name", "Wake")
      else => for label in [days_off_phrase(tab), "Remove Wake", "Done"] { tab.click(label) }
    }

    expect chosen(tab) == settled and saved(tab) != sheets[step]
    sheets.push(saved(tab))
  }

  for sheet in reverse sheets[..4] {
    tab.click("Undo")
    expect saved(tab) == sheet
  }

  for sheet in sheets[1..] {
    tab.click("Redo")
    expect saved(tab) == sheet
  }
}

test "Start over, the other facts and a reload leave the days off alone" {
  tab = open_tab("/")
  tab.click("online")
  toggle_holidays(tab)
  add_entry(tab, "Funeral", "2027-03-09")
  tab.click("Start over")
  move_start(tab, "2027-06-01")
  move_handover(tab, "2027-07-09")
  describe_house(tab, "Size", "a cottage")
  tab.reload()
  expect entries(tab) == ["Funeral Tuesday 9 March, the house is shut"]
  expect days_off_phrase(tab) == "There’s 1 day off, as well as bank holidays."
}

test "the focus stays in the list as entries come, move and go" {
  tab = open_tab("/")
  store_sheet(tab, json_with([day_off(9, 9), day_off(12, 12, name: "Survey")]))
  tab.press_in(css(".days-off"), "enter")
  tab.press_in("Change Funeral", "enter")
  expect tab.is_focused("Name")
  tab.type("First day", "2027-03-20")
  tab.press_in("Save", "enter")
  expect tab.is_focused("Change Funeral")
  for (label, focused) in [
    ("Add a day off", "Name"),
    ("Cancel", "Add a day off"),
    ("Remove Funeral", "Change Survey"),
    ("Remove Survey", "Add a day off"),
    ("Done", "There are no days off."),
  ] {
    tab.press_in(label, "enter")
    expect tab.is_focused(focused)
  }
}

test "a double click on Remove takes one entry" {
  tab = open_tab("/")
  store_sheet(tab, json_with(List.filled_by(20, at => day_off(at + 1, at + 1, name: "Day {at}"))))
  tab.click(css(".days-off"))
  tab.double_click("Remove Day 1")
  expect tab.count(css(".entries li")) == 19
}

test "while another tab changes the list, a form only ever changes its own entry" {
  (funeral, survey) = (day_off(9, 9), day_off(12, 12, name: "Survey"))
  is_heard = each(true, false)
  tab = open_tab("/")
  for (theirs, expected) in [
    (json_with([survey]), json_with([day_off(12, 12, name: "Wake")])),
    (json_with([funeral, funeral]), json_with([funeral, funeral])),
    (
      json_with([funeral, day_off(13, 13, name: "Survey")]),
      json_with([funeral, day_off(13, 13, name: "Survey")]),
    ),
  ] {
    store_sheet(tab, json_with([funeral, survey]))
    tab.click(css(".days-off"))
    tab.click("Change Survey")
    store_sheet(tab, theirs, is_heard: is_heard)
    tab.type("Name", "Wake")
    tab.click("Save")
    expect saved(tab) == expected
    expect tab.is_visible("Another tab has changed or removed this entry.") == (expected == theirs)
    tab.press("escape")
    expect entries(tab).any(row => row.contains("12 March")) == (expected != theirs)
  }
}

test "Remove doesn't take an entry that another tab has just put in that place" {
  tab = open_tab("/")
  store_sheet(tab, json_with([day_off(9, 9)]))
  tab.click(css(".days-off"))
  theirs = json_with([day_off(12, 12, name: "Survey")])
  store_sheet(tab, theirs, is_heard: false)
  tab.click("Remove Funeral")
  expect saved(tab) == theirs and tab.texts(css(".entries p")) == ["Survey"]
}

fn longest_name(day: Int) -> Text { "W".repeat(39) + "ABCDEFGHIJKLMNOPQRST"[day - 1..day] }

test "on a small phone, twenty entries with the longest names can be read, changed and removed" {
  set_time_limit(400s)
  tab = open_with_saved(sheet_before_days_off)
  tab.resize(320, 640)
  tab.click(css(".days-off"))
  for day in 1..=20 {
    submit_entry(tab, longest_name(day), "2027-03-{day.zero_pad(2)}")
  }

  expect tab.texts(css(".entries p")) == List.filled_by(20, at => longest_name(at + 1))
  expect tab.count(css(".absences li")) == 20
  expect not tab.overflows_horizontally(
    css("html, dialog, .entries, .entries p, .absences, .absences li")
  )
  for box in tab.bounding_boxes(css("dialog, .entries :is(p, small, button), .absences span")) {
    expect 0.0 <= box.x and box.x + box.width <= 320.0
  }

  tab.scroll_by(css("dialog"), 0.0, -10_000.0)
  done = tab.bounding_box("Done")
  expect done.y + done.height <= 640.0
  for day in 1..=20 {
    tab.click("Change {longest_name(day)}")
    tab.click("Could be given up")
    tab.click("Save")
  }

  expect tab.texts(css(".entries small")).all(text => text.ends_with("could be given up"))
  for day in 1..=20 { tab.click("Remove {longest_name(day)}") }
  tab.click("Done")
  expect tab.is_visible("There are no days off.") and tab.is_enabled("Print")
}
