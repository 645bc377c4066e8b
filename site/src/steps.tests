// What the page tests share. A test's clock starts on Monday 1 March 2027.
import json
import random
import test_tabs { BrowserTab, css, open_blank_tab, open_tab, wait }
import ./days_off { DaysOff, Kind }
import ./estate { Estate }
import ./helpers { estate_until, houses, options_of, random_days_off }
import ./offers { Question }
import ./options { Option, Topic, choice_for }
import ./plans { Plan, all_plans }
import ./sheet { Sheet }
import ./ways { can_keep }

pub const online_phrases: List<Text> = [
  "online", "lot by lot", "private previews", "a few reserves", "collect in timed slots",
  "sells with the rest", "to a clearance firm",
]

// Opens the sample and settles it. Given a handover, it then moves to that day.
pub fn open_settled(handover: Str? = none) -> BrowserTab {
  tab = open_tab("/")
  tab.click("Settle the rest for us")
  if handover is some(date) { move_handover(tab, date) }
  tab
}

pub fn choose_online_plan(tab: BrowserTab) {
  for phrase in online_phrases { tab.click(phrase) }
}

pub fn choose_saleroom_plan(tab: BrowserTab) {
  for phrase in [
    "at the saleroom", "lot by lot", "private previews", "no reserves", "collect in timed slots",
    "sells with the rest", "to a clearance firm",
  ] {
    tab.click(phrase)
  }
}

pub fn open_saleroom_plan(handover: Str) -> BrowserTab {
  tab = open_tab("/")
  move_handover(tab, handover)
  choose_saleroom_plan(tab)
  tab
}

// Opens a settled phrase, and touches another of its options.
pub fn change(tab: BrowserTab, from: Str, to: Str) {
  tab.click(css(".settled", text: from))
  tab.click(css("[role=option]", showing: to))
}

// Closes the page, and opens it again this many days later.
pub fn reopen_after(tab: BrowserTab, days: Int) -> BrowserTab {
  tab.close()
  wait(24h * days)
  open_tab("/")
}

pub fn chosen(tab: BrowserTab) -> List<Text> { tab.texts(css(".settled")) }

pub fn struck(tab: BrowserTab) -> List<Text> { tab.texts(css(".paragraph .struck")) }

pub fn marked(tab: BrowserTab) -> List<Text> { tab.texts(css(".clashing")) }

pub fn standing(tab: BrowserTab) -> Text { tab.texts(css(".standing p")).join("") }

pub fn handover(tab: BrowserTab) -> Text { tab.texts(css(".headline .phrase")).join("") }

pub fn jobs(tab: BrowserTab) -> List<Text> { tab.texts(css(".diary li")) }

// The strip, with a character for each day.
pub fn strip(tab: BrowserTab) -> Text {
  marks = [
    (":has(.keys)", "K"), (":has(.topic-catalogue)", "c"), (":has(.topic-preview)", "v"),
    (":has(.topic-venue)", "s"), (":has(.topic-pickup)", "u"), (":has(.topic-reserves)", "h"),
    (":has(.topic-piano)", "p"), (":has(.topic-leftovers)", "l"),
  ]
  var drawn = ""
  for n in 1..=tab.count(css(".day")) {
    found = marks.first_where(mark => tab.count(css(".day:nth-child({n}){mark.0}")) == 1)
    drawn.add(if found is some((_, letter)) { letter } else { "." })
  }

  drawn
}

pub fn deadline(tab: BrowserTab) -> Text { tab.texts(css(".deadline")).join("") }

pub fn proceeds(tab: BrowserTab) -> Text { tab.texts(css(".proceeds dd")).join("") }

pub fn move_handover(tab: BrowserTab, date: Str) {
  tab.click(css(".headline .phrase"))
  tab.type("The keys are handed over on", date)
  tab.click("Set the day")
}

pub fn move_start(tab: BrowserTab, date: Str) {
  tab.click(css(".particulars .unbroken .phrase"))
  tab.type("Work can begin on", date)
  tab.click("Set the day")
}

// Types in one of the house's fields.
pub fn describe_house(tab: BrowserTab, field: Str, text: Str) {
  tab.click(css(".house"))
  tab.type(field, text)
  tab.click("Save")
}

// Ticks or unticks a fact about the house.
pub fn toggle_fact(tab: BrowserTab, fact: Str) {
  tab.click(css(".house"))
  tab.click(fact)
  tab.click("Save")
}

pub const in_hand_field = "Days to keep in hand, from 0 to 14"

pub fn keep_in_hand(tab: BrowserTab, typed: Str) {
  tab.click(css(".in-hand"))
  tab.type(in_hand_field, typed)
  tab.click("Save")
}

// The text that the page saves for a sheet.
pub fn sheet_json(estate: Estate, choices: [Option]) -> Text {
  listed = choices.map(choice => json.encode(choice)).join(",")
  `{"name":"Glebe House","estate":`
    + json.encode(estate)
    + `,"choices":[`
    + listed
    + `],"days_in_hand":0}`
}

// The page saved this before it had days off.
pub const sheet_before_days_off = `{"name":"Glebe House","estate":{"house":{"size":"family","has_narrow_lane":true,"has_piano":true},"start":"2027-03-01","handover":"2027-04-02"},"choices":[{"venue":"online"},{"catalogue":"researched"},{"preview":"private"},{"reserves":"unreserved"},{"pickup":"slots"},{"piano":"specialist"},{"leftovers":"charity"}]}`

// It's none until the page has saved something.
pub fn saved(tab: BrowserTab) -> Text? { tab.stored(:local, "sheet") }

pub fn saved_text(tab: BrowserTab) -> Text { saved(tab) else panic("the sheet wasn't saved") }

// Saves this as another tab would. A page that's asleep doesn't hear of it.
pub fn store_sheet(tab: BrowserTab, text: Str?, is_heard: Bool = true) {
  tab.store(:local, "sheet", text, is_heard: is_heard)
}

pub fn store_plan(tab: BrowserTab, plan: Plan, estate: Estate) {
  store_sheet(tab, sheet_json(estate, options_of(plan)))
}

pub fn open_with_saved(text: Str?) -> BrowserTab {
  tab = open_blank_tab()
  store_sheet(tab, text)
  tab.visit("/")
  tab
}

// Saves a random sheet, and opens the dialog on something that it rules out.
pub fn ask_at_random(tab: BrowserTab, seed: u64, has_days_off: Bool = false) -> (Sheet, Question) {
  var rng = random.new(seed)
  loop {
    var estate =
      estate_until(6 + rng.below(32), house: houses(has_piano: rng.below(4) > 0)[rng.below(6)])
    if has_days_off { estate.days_off = random_days_off(u64(rng.below(1_000_000))) }
    topics = Topic.all.filter(topic => estate.house.has_piano or topic != :piano)
    plan = all_plans()[rng.below(all_plans().size)]
    choices = topics.filter(_ => rng.below(3) > 0).map(topic => plan.option(topic))
    text = sheet_json(estate, choices)
    sheet = json.decode<Sheet>(text)
    options = topics.flat_map(topic => topic.options())
    option = options[rng.below(options.size)]
    question: Question = if choices.has(option) { :clash } else { :why_not(option) }
    if can_keep(question.wanted_and_others(sheet), estate) { continue }

    // Few sheets are stopped by their days off alone, so most of the others are passed over.
    free = Estate { ..estate, days_off: DaysOff {} }
    if has_days_off
        and rng.below(20) > 0
        and not can_keep(question.wanted_and_others(sheet), free) {
      continue
    }

    store_sheet(tab, text)
    if question == :clash {
      tab.click("See what has to give")
    } else if choice_for(choices, option.topic()) is some(choice) {
      change(tab, choice.phrase(), option.phrase())
    } else {
      tab.click(option.phrase())
    }

    return (sheet, question)
  }
}

pub fn toggle_holidays(tab: BrowserTab) {
  tab.click(css(".days-off"))
  tab.click("Shut on bank holidays")
  tab.click("Done")
}

pub const last_day_field = "Last day, if it’s more than one"

// Fills in the form for a new entry and presses Save, which leaves the dialog open.
pub fn submit_entry(
  tab: BrowserTab,
  name: Str,
  first: Str,
  last: Str = "",
  kind: Kind = :shut,
  is_ticked: Bool = false,
) {
  tab.click("Add a day off")
  tab.type("Name", name)
  tab.type("First day", first)
  if not last.is_empty() { tab.type(last_day_field, last) }
  if kind != :shut { tab.type("Kind", kind.phrase) }
  if is_ticked { tab.click("Could be given up") }
  tab.click("Save")
}

pub fn add_entry(
  tab: BrowserTab,
  name: Str,
  first: Str,
  last: Str = "",
  kind: Kind = :shut,
  is_ticked: Bool = false,
) {
  tab.click(css(".days-off"))
  submit_entry(tab, name, first, last: last, kind: kind, is_ticked: is_ticked)
  tab.click("Done")
}

// Types in one of an entry's fields.
pub fn change_entry(tab: BrowserTab, name: Str, field: Str, text: Str) {
  tab.click(css(".days-off"))
  tab.click("Change {name}")
  tab.type(field, text)
  tab.click("Save")
  tab.click("Done")
}

// The rows of the dialog that lists the days off.
pub fn entries(tab: BrowserTab) -> List<Text> {
  tab.click(css(".days-off"))
  rows = tab.texts(css(".entries div"))
  tab.click("Done")
  rows
}
