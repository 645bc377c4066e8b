// The whole page against a plain model, which shares only the list of plans and `works` with it.
import json
import random
import test_tabs { BrowserTab, css, open_tab }
import ./days_off { Kind }
import ./estate { Estate }
import ./helpers { day_off, estate_until, march_date }
import ./plans { all_plans }
import ./steps
import ./work { works }

with test_tabs

// `picked` has a place for each topic.
data Model { estate: Estate, picked: List<Option?> }

fn Model.fits(self) -> Bool {
  options = @picked.filter_map(it => it)
  all_plans().any(plan => plan.has_all(options) and works(plan, @estate))
}

fn Model.allows(self, option: Option) -> Bool {
  var tried = copy self
  tried.picked[Int(option.topic())] = option
  tried.fits()
}

fn Model.topics(self) -> List<Topic> {
  Topic.all.filter(topic => @estate.house.has_piano or topic != :piano)
}

fn expect_page_to_match(tab: BrowserTab, model: Model) {
  settled = model.topics().filter_map(topic => model.picked[Int(topic)])
  open = model.topics().filter(topic => model.picked[Int(topic)] is none)
  ruled_out = open.flat_map(topic => topic.options()).filter(option => not model.allows(option))
  expect steps.chosen(tab) == settled.map(option => option.phrase())
  expect steps.struck(tab) == ruled_out.map(option => option.phrase())
  expect steps.marked(tab).is_empty() == (model.fits() or settled.is_empty())
  expect tab.is_enabled("Print") == (model.fits() and open.is_empty())
  if steps.saved(tab) is some(text) { expect json.decode<Sheet>(text).estate == model.estate }
}

// If the option is struck, this agrees to the first trade that's shown, or else declines.
fn touch_in_both(tab: BrowserTab, edit model: Model, option: Option, agrees: Bool) {
  topic = option.topic()
  if model.picked[Int(topic)] is some(choice) {
    if choice == option { return }
    tab.click(css(".settled", text: choice.phrase()))
    struck = tab.texts(css(".alternative .struck"))
    for other in topic.options() {
      expect other == choice or struck.has(other.phrase()) == not model.allows(other)
    }

    tab.click(css(".alternative strong", text: option.phrase()))
  } else {
    tab.click(option.phrase())
  }

  if not model.allows(option) {
    row = ".trades:not(.later, .freed) li:first-child"
    if not agrees or tab.count(css(row)) == 0 {
      tab.click("Leave the plan as it is")
      return
    }

    shown = tab.texts(css("{row} ins"))
    tab.click(css("{row} button"))
    for other in Topic.all.flat_map(it => it.options()) {
      if shown.has(other.phrase()) { model.picked[Int(other.topic())] = other }
    }
  }

  model.picked[Int(topic)] = option
}

fn change_days_off_in_both(tab: BrowserTab, edit model: Model, edit rng: random.Rng) {
  edit days_off = model.estate.days_off
  match rng.below(4) {
    0 => {
      days_off.is_shut_on_holidays = not days_off.is_shut_on_holidays
      steps.toggle_holidays(tab)
    }
    1 if not days_off.entries.is_empty() => {
      gone = days_off.entries.remove(rng.below(days_off.entries.size))
      tab.click(css(".days-off"))
      tab.click("Remove {gone.name}")
      tab.click("Done")
    }
    else => {
      (first, kind, name) =
        (1 + rng.below(35), Kind.all[rng.below(2)], "No. {rng.below(1_000_000)}")
      last = first + rng.below(3)
      days_off.entries.push(day_off(first, last, kind: kind, name: name, is_ticked: true))
      (from, to) = (march_date(first), march_date(last))
      steps.add_entry(tab, name, "{from}", last: "{to}", kind: kind, is_ticked: true)
    }
  }
}

test "through a long sitting, the page changes only as it's asked, and strikes what the model does" {
  set_time_limit(300s)
  (seed, has_days_off) = each((1, false), (2, false), (3, false), (4, true), (5, true))
  var rng = random.new(u64(seed))
  var model = Model { estate: estate_until(33), picked: Topic.all.map(_ => none) }
  tab = open_tab("/")
  for _ in 0..40 {
    topic = model.topics()[rng.below(model.topics().size)]
    match rng.below(if has_days_off { 16 } else { 12 }) {
      0 | 1 => {
        model.estate.handover = march_date(14 + rng.below(26))
        steps.move_handover(tab, "{model.estate.handover}")
      }
      2 => {
        model.estate.start = march_date(rng.below(8))
        steps.move_start(tab, "{model.estate.start}")
      }
      3 => {
        model.estate.house.has_narrow_lane = not model.estate.house.has_narrow_lane
        steps.toggle_fact(tab, "It’s down a narrow lane")
      }
      4 => {
        model.estate.house.has_piano = not model.estate.house.has_piano
        steps.toggle_fact(tab, "It has a piano")
      }
      5 => if model.picked[Int(topic)].take() is some(choice) {
        steps.change(tab, choice.phrase(), "Leave this open")
      }
      12..=15 => change_days_off_in_both(tab, edit model, edit rng)
      else => {
        option = topic.options()[rng.below(topic.options().size)]
        touch_in_both(tab, edit model, option, rng.below(2) == 0)
      }
    }

    expect_page_to_match(tab, model)
  }
}

type Control =
  | undo
  | redo
  | pick
  | reopen
  | trade
  | settle
  | start_over
  | date
  | key
  | house
  | holidays
  | entry
  | in_hand

test "no control, nor any Undo after it, loses a save that this tab hadn't heard" {
  set_time_limit(180s)
  tab = open_tab("/")
  for label in ["online", "lot by lot", "Undo"] { tab.click(label) }
  before = steps.saved_text(tab)
  steps.store_sheet(tab, before.replace("Glebe House", "2 Mill End"), is_heard: false)
  match each(Control.all) {
    :undo => tab.click("Undo")
    :redo => tab.click("Redo")
    :pick => tab.click("no reserves")
    :reopen => steps.change(tab, "online", "Leave this open")
    :trade => {
      tab.click("by the roomful")
      tab.click("Agree: on site by invitation")
    }
    :settle => tab.click("Settle the rest for us")
    :start_over => tab.click("Start over")
    :date => steps.move_handover(tab, "2027-04-09")
    :key => tab.press_in("Handover day", "right")
    :house => steps.toggle_fact(tab, "It has a piano")
    :holidays => steps.toggle_holidays(tab)
    :entry => steps.add_entry(tab, "Funeral", "2027-03-09")
    :in_hand => steps.keep_in_hand(tab, "3")
  }

  for _ in 0..3 {
    expect tab.has_text(css(".headline"), "2 Mill End")
    tab.press("ctrl+z")
  }

  tab.reload()
  expect tab.has_text(css(".headline"), "2 Mill End")
}
