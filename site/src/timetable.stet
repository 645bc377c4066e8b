// Works backward from a `limit`, which is the first day that's too late for a job. That's the
// handover, or an earlier day if some are kept in hand. `work` has an item for each day of work, in
// the order that it has to be done, and a timetable gives each item its day.
import ./days_off { DaysOff }
import ./jobs { Job }

// Each job is on a day that its rota allows and that doesn't stop it, after those before it and
// before the limit.
spec fn is_timetable(days: [Int], work: [Job], limit: Int, days_off: DaysOff) -> Bool {
  days.size == work.size
    and every i in 0..work.size { work[i].rota.allows(days[i]) and days[i] < limit }
    and every i in 0..work.size { not days_off.stops(work[i], days[i]) }
    and every later in 0..work.size {
      every i in 0..later { days[i] < days[later] }
    }
}

// What it means to finish the work in time, however the days are picked.
pub spec fn can_be_done(work: [Job], start: Int, limit: Int, days_off: DaysOff) -> Bool {
  start <= limit and any days: List<Int> {
    is_timetable(days, work, limit, days_off)
      and every i in 0..work.size { start + work[i].notice <= days[i] }
  }
}

// The timetable that leaves every job as late as it can be.
pub fn latest_days(work: [Job], limit: Int, days_off: DaysOff) -> List<Int> {
  claim is_timetable(result, work, limit, days_off)
  claim every other: List<Int> {
    if is_timetable(other, work, limit, days_off) {
      every i in 0..work.size { other[i] <= result[i] }
    }
  }

  last_job = work.last() else return []
  last_day = days_off.last_day_for(last_job, limit)

  // No other timetable ends later than this, so its earlier jobs also fit before `last_day`.
  prove every other: List<Int> {
    if is_timetable(other, work, limit, days_off) {
      last_job.rota.allows(other[work.size - 1])
        and not days_off.stops(last_job, other[work.size - 1])
        and other[work.size - 1] <= last_day
    }
  }

  var days = latest_days(work[..work.size - 1], last_day, days_off)
  prove every other: List<Int> {
    if is_timetable(other, work, limit, days_off) {
      is_timetable(other[..work.size - 1], work[..work.size - 1], last_day, days_off)
    }
  }

  days.push(last_day)
  days
}

// The last day on which a go-ahead lets the work be done before the limit.
pub fn latest_start(work: [Job], limit: Int, days_off: DaysOff) -> Int {
  claim every start: Int {
    (start <= result) == can_be_done(work, start, limit, days_off)
  }

  claim every i in 0..work.size {
    result + work[i].notice <= latest_days(work, limit, days_off)[i]
  }

  days = latest_days(work, limit, days_off)
  var latest = limit
  for at, job in work {
    invariant latest <= limit and every i in 0..at { latest + work[i].notice <= days[i] }
    invariant latest == limit or any i in 0..at { latest + work[i].notice == days[i] }

    latest = min(latest, days[at] - job.notice)
  }

  latest
}

// Whatever is done before one limit is done before any later one.
pub proof fn more_time_never_hurts(work: [Job], limit: Int, later: Int, days_off: DaysOff) {
  require limit <= later
  claim latest_start(work, limit, days_off) <= latest_start(work, later, days_off)

  prove can_be_done(work, latest_start(work, limit, days_off), later, days_off)
}
