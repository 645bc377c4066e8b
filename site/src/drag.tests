// Dragging the key along the strip.
import test_tabs { BrowserTab, css, open_tab }
import ./days
import ./helpers { march }
import ./steps {
  choose_online_plan, chosen, handover, marked, online_phrases, open_settled, saved, saved_text,
  store_sheet,
}

with test_tabs

// How far along the strip a day of March begins, while the strip has its first 42 days.
fn place_of(tab: BrowserTab, day: Int) -> F64 {
  tab.bounding_box(css(".strip")).width * F64(day - 1) / 42.0
}

test "dragging the key marks clashes on the way, and is one step to undo" {
  set_time_limit(120s)
  tab = open_tab("/")
  choose_online_plan(tab)
  before = saved_text(tab)
  tab.point_at(css(".strip"), place_of(tab, 33), 2.0)
  tab.pointer_down()
  for day in [31, 28, 24, 26] {
    tab.point_at(css(".strip"), place_of(tab, day), 2.0)
    expect marked(tab).is_empty() == (day == 31)
  }

  tab.pointer_up()
  expect saved(tab) == before.replace("2027-04-02", "2027-03-26")
  expect handover(tab) == "Friday 26 March" and chosen(tab) == online_phrases
  expect tab.count(css(".too-soon")) == 3
  tab.click("Undo")
  expect handover(tab) == "Friday 2 April" and chosen(tab) == online_phrases
}

// Presses the key and drags it, without letting go. Both days are days of March.
fn drag_to(tab: BrowserTab, day: Int, from: Int = 33) {
  tab.point_at(css(".strip"), place_of(tab, from), 2.0)
  tab.pointer_down()
  tab.point_at(css(".strip"), place_of(tab, day), 2.0)
}

test "each drag is a step of its own" {
  tab = open_settled()
  tab.reload()
  drag_to(tab, 36)
  tab.pointer_up()
  drag_to(tab, 40, from: 36)
  tab.pointer_up()
  expect handover(tab) == "Friday 9 April"
  tab.click("Undo")
  expect handover(tab) == "Monday 5 April"
  tab.click("Undo")
  expect handover(tab) == "Friday 2 April" and tab.is_disabled("Undo")
}

test "Undo in the middle of a drag ends it" {
  set_time_limit(120s)
  is_reloaded = each(true, false)
  tab = open_settled()
  if is_reloaded { tab.reload() }
  drag_to(tab, 26)
  tab.press("ctrl+z")
  tab.point_at(css(".strip"), place_of(tab, 26) + 1.0, 2.0)
  tab.point_at(css(".strip"), place_of(tab, 24), 2.0)
  tab.pointer_up()
  expect handover(tab) == "Friday 2 April" and marked(tab).is_empty()
  expect tab.is_disabled("Undo") == is_reloaded
  tab.click("Redo")
  expect handover(tab) == "Friday 26 March"
  tab.click("Undo")
  expect handover(tab) == "Friday 2 April"

  drag_to(tab, 31)
  tab.pointer_up()
  expect handover(tab) == "Wednesday 31 March"
  tab.click("Undo")
  expect handover(tab) == "Friday 2 April" and chosen(tab).size == 7
  if not is_reloaded {
    tab.click("Undo")
    expect handover(tab) == "Friday 2 April" and chosen(tab).is_empty() and tab.is_disabled("Undo")
  }
}

type WhileHeld = undo | redo | undo_button | arrow_key | choice | other_tab | other_tab_unheard

test "whatever happens while the key is held, the rest of the drag is one Undo, or does nothing" {
  set_time_limit(240s)
  (meanwhile, held_at) = (each(WhileHeld.all), each(33, 31))
  tab = open_tab("/")
  for label in ["online", "lot by lot", "Undo"] { tab.click(label) }
  drag_to(tab, held_at)
  renamed = saved(tab).map(text => text.replace("Glebe House", "2 Mill End"))
  match meanwhile {
    :undo => tab.press("ctrl+z")
    :redo => tab.press("ctrl+shift+z")
    :undo_button => tab.press_in("Undo", "enter")
    :arrow_key => tab.press_in("Handover day", "right")
    :choice => tab.press_in("no reserves", "enter")
    :other_tab => store_sheet(tab, renamed)
    :other_tab_unheard => store_sheet(tab, renamed, is_heard: false)
  }

  before = saved(tab)
  for day in [28, 24] { tab.point_at(css(".strip"), place_of(tab, day), 2.0) }
  tab.pointer_up()
  if meanwhile is not :undo | :redo | :undo_button {
    expect handover(tab) == "Wednesday 24 March"
    tab.press("ctrl+z")
  }

  expect saved(tab) == before
}

test "a drag that's interrupted doesn't leave the scale stuck" {
  tab = open_tab("/")
  choose_online_plan(tab)
  tab.finger_down(css(".strip"), place_of(tab, 33), 2.0)
  tab.finger_move(css(".strip"), place_of(tab, 26), 2.0)
  tab.cancel_touch()
  expect handover(tab) == "Friday 26 March"
  expect tab.count(css(".too-soon")) == 3
}

test "a tap on the edge of the key leaves the handover alone" {
  tab = open_tab("/")
  tab.resize(390, 800)
  tab.finger_down(css(".strip"), place_of(tab, 33) + 14.0, -30.0)
  tab.finger_up()
  expect handover(tab) == "Friday 2 April"
}

type Hand = mouse | finger

// Presses at `x` along the strip, level with the key, and lets go after moving `across` and `down`.
fn stroke(tab: BrowserTab, hand: Hand, x: F64, across: F64, down: F64) {
  (target, y) = (css(".strip"), -30.0)
  match hand {
    :mouse => {
      tab.point_at(target, x, y)
      tab.pointer_down()
      tab.point_at(target, x + across, y + down)
      tab.pointer_up()
    }
    :finger => {
      tab.finger_down(target, x, y)
      tab.finger_move(target, x + across, y + down)
      tab.finger_up()
    }
  }
}

test "wherever the key is held, the handover moves just as many days as it's dragged" {
  set_time_limit(240s)
  hand = each(Hand.all)
  tab = open_tab("/")
  tab.resize(each(340, 1280), 800)
  day_width = place_of(tab, 2)

  // Each goes across and down, and has the days that it should move. The first is a hand that
  // shakes, and the last is someone scrolling.
  strokes = [
    (5.0, 2.0, 0),
    (3.0 * day_width, 4.0, 3),
    (-5.0 * day_width, 0.0, -5),
    (12.0, -90.0, 0),
  ]
  for off_center in [-18.0, 0.0, 18.0] {
    for (across, down, moved) in strokes {
      stroke(tab, hand, place_of(tab, 33) + off_center, across, down)
      expect handover(tab) == days.long_name(march(33 + moved))
      if moved != 0 { tab.press("ctrl+z") }
      expect tab.is_disabled("Undo")
    }
  }
}
