// What the dialog says about random sheets, against a plain model.
import json
import test_tabs { css, open_tab }
import time
import ./days
import ./days_off { DaysOff }
import ./estate { Estate }
import ./helpers { is_stopped }
import ./objections { objections_to }
import ./offers { swap_offers }
import ./options { Option, Topic }
import ./plans { Plan, all_plans }
import ./sheet { Sheet }
import ./steps { ask_at_random, saved_text }
import ./ways { Ways }
import ./work { last_chance_for, work_for }

with test_tabs

fn put_back(choice: Option, trade: Plan) -> Plan {
  rest = Topic.all.filter(topic => topic != choice.topic()).map(topic => trade.option(topic))
  all_plans().first_where(plan => plan.has(choice) and plan.has_all(rest)) else panic("no plan")
}

// What has to be said about a plan that doesn't work, once `reasons` have been given.
fn left_to_say(choice: Option, plan: Plan, estate: Estate, reasons: Str) -> Text? {
  objections = objections_to(plan, estate.house).map(it => "{it.reason}")
  is_too_slow = last_chance_for(plan, estate) < estate.start_day()
  expect is_too_slow or not objections.is_empty()
  if objections.any(it => reasons.contains(it)) { return none }
  if not is_too_slow { return objections.join(" ") }
  if reasons.contains("before we can") { return none }
  "Keeping “{choice.phrase()}” would take too long."
}

test "every choice that a trade gives up has a true reason, under its swap if it isn't above" {
  set_time_limit(240s)
  tab = open_tab("/")
  var lines = List<Text?>()
  for seed in 0..60 {
    (sheet, question) = ask_at_random(tab, u64(seed))
    if tab.count(css("dialog .link")) == 1 { tab.click(css("dialog .link")) }
    reasons = tab.texts(css(".reason")).join(" ")
    for at, offer in swap_offers(question, sheet, Ways(sheet.estate)) {
      var expected = List<Text>()
      for swap in offer.swaps {
        expected.push("{swap.from.topic().label} {swap.from.phrase()} → {swap.to.phrase()}")
        line = left_to_say(swap.from, put_back(swap.from, offer.plan), sheet.estate, reasons)
        if line is some(text) { expected.push(text) }
        lines.push(line)
      }

      // The row ends with what the trade leaves.
      row = ".trades:not(.later) li:nth-child({at + 1})"
      expect tab.texts(css("{row} div > :not(:last-child)")) == expected
    }
  }

  // The sheets have to reach each kind of line.
  expect lines.has(none)
  expect lines.any(line => line is some(text) and text.starts_with("Keeping"))
  expect lines.any(line => line is some(text) and not text.starts_with("Keeping"))
}

test "a reason of time is about their own choices, or else first says which plan it's about" {
  set_time_limit(240s)
  tab = open_tab("/")
  var seen = Set<Bool>()
  for seed in 0..60 {
    (sheet, question) = ask_at_random(tab, u64(seed))
    has_trades = tab.count(css(".trades del")) > 0
    kept = if has_trades { question.wanted() + question.others(sheet) } else { question.wanted() }
    plans = all_plans()
      .filter(plan => plan.has_all(kept) and objections_to(plan, sheet.estate.house).is_empty())
    reasons = tab.texts(css(".reason")).join(" ")
    expect reasons.contains("quickest") == (not has_trades and not plans.is_empty())
    latest = plans.map(plan => last_chance_for(plan, sheet.estate)).max() else continue
    expect reasons.contains("begin by {days.long_name(latest)}")
    expect has_trades or plans.any(plan => {
      last_chance_for(plan, sheet.estate) == latest
        and reasons.starts_with("Even the quickest way, selling {plan.venue.phrase}, is too slow.")
    })

    seen.add(has_trades)
  }

  expect seen.size == 2
}

// Whether some plan with these options empties the house, if each job is done as soon as it can be.
fn fits(options: [Option], estate: Estate) -> Bool {
  all_plans().any(plan => {
    if not plan.has_all(options) or not objections_to(plan, estate.house).is_empty() {
      return false
    }

    var day = estate.start_day()
    for job in work_for(plan, estate.house) {
      day = max(day, estate.start_day() + job.notice)
      while not job.rota.allows(day) or is_stopped(job, day, estate.days_off) { day += 1 }

      day += 1
    }

    day <= estate.handover_day()
  })
}

fn without(estate: Estate, name: Str) -> Estate {
  entries = estate.days_off.entries.filter(entry => entry.name != name)
  Estate { ..estate, days_off: DaysOff { ..estate.days_off, entries } }
}

test "the dialog blames the days off, and offers one or a later handover, just when that's true" {
  set_time_limit(400s)
  tab = open_tab("/")
  var seen = Set<(Bool, Int)>()
  for seed in 0..120 {
    (sheet, question) = ask_at_random(tab, u64(seed), has_days_off: true)
    (estate, all) = (sheet.estate, question.wanted() + question.others(sheet))
    about = if tab.count(css(".trades del")) > 0 { all } else { question.wanted() }
    is_blamed = fits(about, Estate { ..estate, days_off: DaysOff {} })
    expect tab.texts(css(".reason"))
        .any(it => it.ends_with("before we can. It would fit but for the days off."))
      == is_blamed

    // Each entry has a name of its own.
    names = estate.days_off.entries
      .filter(entry => entry.can_be_given_up and fits(all, without(estate, entry.name)))
      .sorted_by(entry => entry.first)
      .map(entry => entry.name)
    expect tab.texts(css(".freed p")) == names.map(name => "Give up “{name}”")
    seen.add((is_blamed, min(names.size, 2)))

    later = List
      .filled_by(200, at => time.Date.from_day_number(estate.handover_day() + 1 + at))
      .first_where(handover => fits(all, Estate { ..estate, handover }))
    expect tab.texts(css(".later p")).first()
      == later.map(date => "Hand over on {days.long_name(date.day_number())}")

    name = names.last() else continue
    tab.click("Agree: give up {name}")
    agreed = json.decode<Sheet>(saved_text(tab))
    expect agreed.estate == without(estate, name)
    expect agreed.choices.size == all.size and all.all(option => agreed.choices.has(option))
  }

  // The sheets have to reach each kind of dialog.
  expect [(false, 0), (true, 0), (true, 1), (true, 2)].all(kind => seen.has(kind))
}
