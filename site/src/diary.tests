import ./estate { House }
import ./helpers { estate_until }

test "the diary has all of a plan's work, each job on a day of its own that the strip shows" (
  plan: Plan,
  house: House,
  handover: i8,
) {
  estate = estate_until(handover, house: house)
  diary = diary_for(plan, estate)
  booked = diary.entries.flat_map(entry => entry.days.map(day => (entry.job, day)))
  expect booked.map(it => it.0) == work_for(plan, house)
  for at, (job, day) in booked {
    expect job.rota.allows(day) and diary.go_ahead + job.notice <= day < estate.handover_day()
    expect at == 0 or booked[at - 1].1 < day
  }

  expect diary.axis().first <= diary.go_ahead and estate.handover_day() < diary.axis().last
}
