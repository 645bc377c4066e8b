// Why some options can't all be had, and when they could be.
import ./days
import ./estate { Estate, PlanDate }
import ./jobs { Job }
import ./objections { objections_to }
import ./options { Option }
import ./plans { Plan, all_plans }
import ./timetable
import ./work { go_ahead_by, work_for, works }

// Of the plans with these options, the quickest of those that meet the fewest objections.
pub fn nearest_plan(options: [Option], estate: Estate) -> Plan {
  all_plans()
      .filter(plan => plan.has_all(options))
      .min_by(plan => (objections_to(plan, estate.house).size, -go_ahead_by(plan, estate)))
    else panic("two of the options have the same topic")
}

// A sentence for each obstacle. There are none if the options can all be had.
pub fn reasons_against(options: [Option], estate: Estate) -> List<Text> {
  plan = nearest_plan(options, estate)
  if works(plan, estate) { return [] }
  objections = objections_to(plan, estate.house)
  if objections.is_empty() { [lateness(plan, estate)] } else { objections.map(it => "{it.reason}") }
}

fn lateness(plan: Plan, estate: Estate) -> Text {
  go_ahead = go_ahead_by(plan, estate)
  short = (estate.start_day() - go_ahead).with_noun("day", "days")
  cause = if job_short_of_notice(plan, estate) is some(job) {
    "We need {job.notice} days’ notice for the {job.label.lower_ascii()}."
  } else {
    "There’s more work than time."
  }

  "{cause} Counting back from the handover, we’d have to begin by {days.long_name(go_ahead)}, {short} before we can."
}

// The job whose notice sets the go-ahead, if one does.
fn job_short_of_notice(plan: Plan, estate: Estate) -> Job? {
  work = work_for(plan, estate.house)
  go_ahead = go_ahead_by(plan, estate)
  for at, day in timetable.latest_days(work, estate.handover_day()) {
    if work[at].notice > 0 and day - work[at].notice == go_ahead { return work[at] }
  }

  none
}

spec fn has_time(options: [Option], estate: Estate) -> Bool {
  any plan: Plan { plan.has_all(options) and works(plan, estate) }
}

// The first handover after this estate's that would leave time for these options. It's none if time
// isn't all that's wrong.
pub fn next_possible_handover(options: [Option], estate: Estate) -> PlanDate? {
  claim if result is some(handover) { handover > estate.handover }
  claim if result is some(handover) {
    any plan: Plan {
      plan.has_all(options) and works(plan, Estate { ..estate, handover })
    }
  }

  // No day between the two would do.
  claim if result is some(offered) {
    every handover: PlanDate {
      if estate.handover < handover < offered {
        not has_time(options, Estate { ..estate, handover })
      }
    }
  }

  plans = all_plans()
    .filter(plan => plan.has_all(options) and objections_to(plan, estate.house).is_empty())
  if plans.is_empty() { return none }
  var later = Estate { ..estate, handover: max(estate.start, estate.handover) }
  loop {
    invariant later.handover >= estate.handover
    invariant every handover: PlanDate {
      if estate.handover < handover <= later.handover {
        not has_time(options, Estate { ..estate, handover })
      }
    }

    later.handover = try PlanDate.of(try later.handover.plus_days(1))
    if plans.any(plan => works(plan, later)) { return later.handover }
  }
}
