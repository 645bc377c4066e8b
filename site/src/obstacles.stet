// Why some options can't all be had, and when they could be.
import time
import ./days
import ./days_off { DaysOff }
import ./estate { Estate }
import ./jobs { Job }
import ./objections { Objection, objections_to }
import ./options { Option }
import ./plan_dates { PlanDate, PlanDay, last_plan_day }
import ./plans { Plan, all_plans }
import ./timetable
import ./ways { can_be_had, can_keep }
import ./work { last_chance_for, work_for, works }

pub type Obstacle = objection(Objection) | lack_of_time

pub spec fn Obstacle.stops(self, plan: Plan, estate: Estate) -> Bool {
  match self {
    :objection(objection) => objections_to(plan, estate.house).has(objection)
    :lack_of_time => not timetable.can_be_done(
      work_for(plan, estate.house),
      estate.start_day(),
      estate.handover_day(),
      estate.days_off,
    )
  }
}

pub data Reason { obstacle: Obstacle, words: Text }

// Of the plans with these options, the quickest of those that meet the fewest objections.
pub fn nearest_plan(options: [Option], estate: Estate) -> Plan {
  claim result.has_all(options)
  claim every plan: Plan {
    if plan.has_all(options) and objections_to(plan, estate.house).is_empty() {
      objections_to(result, estate.house).is_empty()
        and last_chance_for(plan, estate) <= last_chance_for(result, estate)
    }
  }

  all_plans()
      .filter(plan => plan.has_all(options))
      .min_by(plan => (objections_to(plan, estate.house).size, -last_chance_for(plan, estate)))
    else panic("two of the options have the same topic")
}

// There are none if the options can all be had.
pub fn reasons_against(options: [Option], estate: Estate, today: time.Date) -> List<Reason> {
  plan = nearest_plan(options, estate)
  if works(plan, estate) { return [] }
  objections = objections_in_words(plan, estate)
  if not objections.is_empty() { return objections }
  var words = lateness(plan, estate, today)
  if can_keep(options, Estate { ..estate, days_off: DaysOff {} }) {
    words.add(" It would fit but for the days off.")
  }

  [Reason { obstacle: :lack_of_time, words }]
}

// Why a trade's plan can't keep a choice, unless one of the reasons already `given` says so.
pub fn further_reasons(
  choice: Option,
  trade: Plan,
  estate: Estate,
  given: [Reason],
) -> List<Reason> {
  spec put_back = trade.taking(choice)
  spec is_explained = any reason in given { reason.obstacle.stops(put_back, estate) }
  claim result.is_empty() == (is_explained or works(put_back, estate))
  claim every reason in result { reason.obstacle.stops(put_back, estate) }

  // If time is short, that's all that it says.
  claim every reason in result {
    (reason.obstacle == :lack_of_time) == Obstacle.lack_of_time.stops(put_back, estate)
  }

  plan = trade.taking(choice)
  objections = objections_in_words(plan, estate)
  if given.any(reason => objections.any(it => it.obstacle == reason.obstacle)) { return [] }
  if estate.start_day() <= last_chance_for(plan, estate) { return objections }
  if given.any(reason => reason.obstacle == :lack_of_time) { return [] }
  [Reason { obstacle: :lack_of_time, words: "Keeping “{choice.phrase()}” would take too long." }]
}

fn objections_in_words(plan: Plan, estate: Estate) -> List<Reason> {
  objections_to(plan, estate.house).map(it => Reason { obstacle: :objection(it), words: it.reason })
}

fn lateness(plan: Plan, estate: Estate, today: time.Date) -> Text {
  last_chance = last_chance_for(plan, estate)
  short = (estate.start_day() - last_chance).with_noun("day", "days")
  cause = if job_short_of_notice(plan, estate) is some(job) {
    "We need {job.notice} days’ notice for the {job.label.lower_ascii()}."
  } else {
    "There’s more work than time."
  }

  "{cause} Counting back from the handover, we’d have to begin by {days.full_name(last_chance, today)}, {short} before we can."
}

// The job whose notice sets the go-ahead, if one does.
fn job_short_of_notice(plan: Plan, estate: Estate) -> Job? {
  work = work_for(plan, estate.house)
  last_chance = last_chance_for(plan, estate)
  for at, day in timetable.latest_days(work, estate.handover_day(), estate.days_off) {
    if work[at].notice > 0 and day - work[at].notice == last_chance { return work[at] }
  }

  none
}

// The first handover after this estate's that isn't before today, and would leave time for these
// options. It's none if time isn't all that's wrong.
pub fn next_possible_handover(options: [Option], estate: Estate, today: time.Date) -> PlanDate? {
  claim if result is some(handover) { handover > estate.handover and handover >= today }
  claim if result is some(handover) { can_be_had(options, Estate { ..estate, handover }) }

  // It's only none if no later day would do.
  claim if result is none {
    every handover: PlanDate {
      if estate.handover < handover and today <= handover {
        not can_be_had(options, Estate { ..estate, handover })
      }
    }
  }

  // No day between the two would do.
  claim if result is some(offered) {
    every handover: PlanDate {
      if estate.handover < handover < offered and today <= handover {
        not can_be_had(options, Estate { ..estate, handover })
      }
    }
  }

  plans = all_plans()
    .filter(plan => plan.has_all(options) and objections_to(plan, estate.house).is_empty())

  // Days off can put the answer most of two years away, so this halves the gap that it's in.
  first = max(estate.handover_day() + 1, today.day_number())
  var too_soon = first - 1, enough = last_plan_day
  if first > enough or not leaves_time(plans, estate, enough) { return none }
  while enough - too_soon > 1 {
    invariant first - 1 <= too_soon < enough <= last_plan_day
    invariant leaves_time(plans, estate, enough)
    invariant every handover: PlanDate {
      if first <= handover.day_number() <= too_soon {
        not can_be_had(options, Estate { ..estate, handover })
      }
    }

    middle = (too_soon + enough) / 2
    if leaves_time(plans, estate, middle) { enough = middle } else { too_soon = middle }
  }

  time.Date.from_day_number(enough)
}

fn leaves_time(plans: [Plan], estate: Estate, handover: PlanDay) -> Bool {
  claim result == any plan in plans {
    works(plan, Estate { ..estate, handover: time.Date.from_day_number(handover) })
  }

  // An earlier handover never leaves more time.
  claim result or every sooner: PlanDate {
    if sooner.day_number() <= handover {
      every plan in plans { not works(plan, Estate { ..estate, handover: sooner }) }
    }
  }

  later = Estate { ..estate, handover: time.Date.from_day_number(handover) }
  plans.any(plan => works(plan, later))
}
