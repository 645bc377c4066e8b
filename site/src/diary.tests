import ./days_off { DaysOff }
import ./estate { House }
import ./helpers { estate_until, is_stopped, random_days_off }

test "the diary has all of a plan's work, each job on a day of its own that the strip shows" (
  plan: Plan,
  house: House,
  handover: i8,
  seed: u64,
) {
  estate = estate_until(handover, house: house, days_off: each(DaysOff {}, random_days_off(seed)))
  diary = diary_for(plan, estate)
  booked = diary.entries.flat_map(entry => entry.days.map(day => (entry.job, day)))
  expect booked.map(it => it.0) == work_for(plan, house)
  for at, (job, day) in booked {
    expect job.rota.allows(day) and diary.go_ahead + job.notice <= day < estate.handover_day()
    expect not is_stopped(job, day, estate.days_off)
    expect at == 0 or booked[at - 1].1 < day
  }

  expect diary.axis().first <= diary.go_ahead and estate.handover_day() < diary.axis().last
}

test "the narrowest strip has room for any plan's numbers" (
  plan: Plan,
  house: House,
  handover: i8,
) {
  diary = diary_for(plan, estate_until(handover, house: house))

  // The styles count on a day being 4 pixels wide, of the 288 that a small phone has.
  expect diary.axis().size() <= 72
  places =
    List.filled_by(diary.entries.size, at => diary.entries[at].days[0] - diary.crowding(at, 1))
  for at, place in places {
    room = (places.get(at + 1) else (diary.handover + 1)) - place
    expect room == 3 or (room > 3 and diary.crowding(at, 1) == 0)
  }
}
