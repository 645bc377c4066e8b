import test_tabs { BrowserTab, css, open_tab, wait }
import ./steps {
  change, choose_online_plan, chosen, deadline, describe_house, keep_in_hand, marked, move_handover,
  move_start, online_phrases, saved, saved_text, standing, store_sheet, struck, toggle_fact,
}

with test_tabs

test "an earlier handover marks just the choice that clashes, until a trade is agreed" {
  tab = open_tab("/")
  phrases: List<Text> = ["at the saleroom", "a few reserves", "goes to a specialist"]
  for phrase in phrases { tab.click(phrase) }
  move_handover(tab, "2027-03-26")
  expect chosen(tab) == phrases and marked(tab) == ["goes to a specialist"]
  expect standing(tab) == "1 choice clashes, so the plan can’t be printed."
  tab.click("See what has to give")
  expect tab.texts(css(".reason")) == [
    "We need 21 days’ notice for the specialist’s piano movers. Counting back from the handover, we’d have to begin by Thursday 25 February, 4 days before we can.",
  ]
  tab.click("Leave the plan as it is")
  expect chosen(tab) == phrases and marked(tab) == ["goes to a specialist"]
  tab.click("See what has to give")
  tab.click("Agree: sells with the rest")
  expect chosen(tab) == phrases[..2] + ["sells with the rest"] and marked(tab).is_empty()
}

test "a handover that's too soon for anything loses no choice" {
  tab = open_tab("/")
  choose_online_plan(tab)
  move_handover(tab, each("2027-03-04", "2026-03-04"))
  expect standing(tab) == "No way of selling can empty the house by then."
  expect marked(tab) == online_phrases
  move_handover(tab, "2027-04-02")
  expect chosen(tab) == online_phrases and marked(tab).is_empty()
}

test "a date that's blank, half typed or abandoned changes nothing" {
  tab = open_tab("/")
  move_handover(tab, each("", "0027-03-20"))
  tab.type("The keys are handed over on", "2027-03-20")
  tab.press("escape")
  expect tab.texts(css(".headline")) == ["Glebe House must be empty by Friday 2 April."]
  tab.click("Friday 2 April")
  expect tab.value("The keys are handed over on") == "2027-04-02"
}

test "a wide road allows a crowd, which clashes if the road turns out to be a lane" {
  tab = open_tab("/")
  toggle_fact(tab, "It’s down a narrow lane")
  expect struck(tab).is_empty()
  tab.click("on site to all comers")
  tab.click("no reserves")
  toggle_fact(tab, "It’s down a narrow lane")
  expect marked(tab) == ["on site to all comers"]
  expect deadline(tab) == "There’s time for this, but it can’t go ahead while the choices clash."

  // A choice that has no part in the clash isn't struck through in its own list.
  tab.click("no reserves")
  expect tab.texts(css(".alternative strong:not(.struck)")) == ["no reserves"]
}

test "a house with no piano leaves it out, and remembers what was chosen for it" {
  tab = open_tab("/")
  choose_online_plan(tab)
  move_handover(tab, "2027-06-01")
  toggle_fact(tab, "It has a piano")
  change(tab, "to a clearance firm", "Leave this open")
  expect standing(tab) == "3 plans still empty the house in time."
  expect chosen(tab) == online_phrases[..5] and tab.count(css(".costs tbody tr")) == 7
  toggle_fact(tab, "It has a piano")
  expect chosen(tab) == online_phrases[..6]
}

test "once the first day has passed, the page offers to count from today" {
  tab = open_tab("/")
  tab.click("online")
  expect not tab.is_visible("Count from today")
  wait(16h)
  tab.click("Count from today")
  expect tab.texts(css(".particulars")) == [
    "It’s a family house down a narrow lane, with a piano. We can begin on Tuesday 2 March. There are no days off. No days are kept in hand.",
  ]
}

test "a house can be renamed and resized, but needs a name" {
  tab = open_tab("/")
  choose_online_plan(tab)
  tab.click(css(".house"))
  tab.type("Name of the house", "  ")
  expect tab.is_disabled("Save")
  tab.type("Name of the house", "2 Mill End")
  tab.type("Size", "a cottage")
  tab.click("Save")
  expect tab.texts(css(".headline")) == ["2 Mill End must be empty by Friday 2 April."]

  // That's 106% of £7,000, and £900 for the piano.
  expect tab.texts(css(".costs dl div")).has("Expected sales £8,320")
}

type FactChange =
  | earlier_start
  | later_start
  | count_from_today
  | earlier_handover
  | later_handover
  | key_moved
  | renamed
  | resized
  | road_widened
  | piano_removed
  | days_in_hand

test "each change of a fact saves that fact alone, and every choice stays" {
  set_time_limit(180s)
  tab = open_tab("/")
  choose_online_plan(tab)
  before = saved_text(tab)
  (was, now) = match each(FactChange.all) {
    :earlier_start => {
      move_start(tab, "2027-02-10")
      ("2027-03-01", "2027-02-10")
    }
    :later_start => {
      move_start(tab, "2027-05-01")
      ("2027-03-01", "2027-05-01")
    }
    :count_from_today => {
      wait(16h)
      tab.click("Count from today")
      ("2027-03-01", "2027-03-02")
    }
    :earlier_handover => {
      move_handover(tab, "2027-03-20")
      ("2027-04-02", "2027-03-20")
    }
    :later_handover => {
      move_handover(tab, "2999-12-31")
      ("2027-04-02", "2999-12-31")
    }
    :key_moved => {
      tab.press_in("Handover day", "left")
      ("2027-04-02", "2027-04-01")
    }
    :renamed => {
      describe_house(tab, "Name of the house", "2 Mill End")
      ("Glebe House", "2 Mill End")
    }
    :resized => {
      describe_house(tab, "Size", "a large house")
      ("family", "large")
    }
    :road_widened => {
      toggle_fact(tab, "It’s down a narrow lane")
      (`"has_narrow_lane":true`, `"has_narrow_lane":false`)
    }
    :piano_removed => {
      toggle_fact(tab, "It has a piano")
      (`"has_piano":true`, `"has_piano":false`)
    }
    :days_in_hand => {
      keep_in_hand(tab, "14")
      (`"days_in_hand":0`, `"days_in_hand":14`)
    }
  }

  expect before.contains(was) and saved(tab) == before.replace(was, now)
  tab.click("Undo")
  expect saved(tab) == before
}

test "a start after the last day for the go-ahead marks the clash, and loses no choice" {
  tab = open_tab("/")
  choose_online_plan(tab)
  move_start(tab, "2027-03-05")
  expect marked(tab).is_empty() and tab.is_enabled("Print")
  move_start(tab, "2027-03-06")
  expect chosen(tab) == online_phrases and marked(tab).has("online") and tab.is_disabled("Print")
}

test "renaming the house doesn't put back a size that another tab has corrected" {
  (tab, other) = (open_tab("/"), open_tab("/"))
  tab.click(css(".house"))
  describe_house(other, "Size", "a large house")
  tab.type("Name of the house", "2 Mill End")
  tab.click("Save")
  expect tab.texts(css(".house")) == ["It’s a large house down a narrow lane, with a piano."]
}

// What editing each of the house's fields does to the saved sheet.
table Field  | was: Str                 | now: Str {
  house_name | "Glebe House"            | "2 Mill End"
  size       | "family"                 | "large"
  lane       | `"has_narrow_lane":true` | `"has_narrow_lane":false`
  piano      | `"has_piano":true`       | `"has_piano":false`
}

fn Field.edit_in(self, tab: BrowserTab) {
  match self {
    :house_name => tab.type("Name of the house", "2 Mill End")
    :size => tab.type("Size", "a large house")
    :lane => tab.click("It’s down a narrow lane")
    :piano => tab.click("It has a piano")
  }
}

fn Field.is_edited_in(self, tab: BrowserTab) -> Bool {
  match self {
    :house_name => tab.value("Name of the house") == "2 Mill End"
    :size => tab.value("Size") == "large"
    :lane => not tab.is_checked("It’s down a narrow lane")
    :piano => not tab.is_checked("It has a piano")
  }
}

type WhileOpen = other_tab | other_tab_unheard | redo

test "the house's form saves just what was edited in it, whatever changes while it's open" {
  set_time_limit(180s)
  (ours, theirs, meanwhile) = (each(Field.all), each(Field.all), each(WhileOpen.all))
  if ours == theirs { return }
  tab = open_tab("/")
  tab.click(css(".house"))
  theirs.edit_in(tab)
  tab.click("Save")
  newer = saved_text(tab)
  tab.click("Undo")

  tab.click(css(".house"))
  ours.edit_in(tab)
  match meanwhile {
    :other_tab => store_sheet(tab, newer)
    :other_tab_unheard => store_sheet(tab, newer, is_heard: false)
    :redo => tab.press_in("Save", "ctrl+shift+z")
  }

  shows_theirs = theirs.is_edited_in(tab)
  tab.click("Save")
  expect newer.contains(theirs.now) and newer.contains(ours.was)
  expect saved(tab) == newer.replace(ours.was, ours.now)
  expect shows_theirs == (meanwhile != :other_tab_unheard)
}

test "an open date form follows another tab's change to its day" {
  (tab, other) = (open_tab("/"), open_tab("/"))
  tab.click("Friday 2 April")
  move_handover(other, "2027-03-26")
  tab.click("Set the day")
  expect tab.texts(css(".headline")) == ["Glebe House must be empty by Friday 26 March."]
}
