import ./axis { axis_for }
import ./days_off { DaysOff }
import ./estate { House }
import ./helpers {
  can_do, estate_until, is_stopped, march, online_plan, random_days_off, soonest_end,
}
import ./work { last_chance_for }

test "the diary has all of a plan's work, each job on a day of its own that the strip shows" (
  plan: Plan,
  house: House,
  handover: i8,
  seed: u64,
  in_hand: DaysInHand,
) {
  estate = estate_until(handover, house: house, days_off: each(DaysOff {}, random_days_off(seed)))
  diary = diary_for(plan, estate, in_hand)
  booked = diary.bookings.flat_map(booking => booking.days.map(day => (booking.job, day)))
  expect booked.map(it => it.0) == work_for(plan, house)
  for at, (job, day) in booked {
    expect job.rota.allows(day) and diary.go_ahead + job.notice <= day < estate.handover_day()
    expect not is_stopped(job, day, estate.days_off)
    expect at == 0 or booked[at - 1].1 < day
  }

  expect axis_for(diary).first <= diary.go_ahead and estate.handover_day() < axis_for(diary).last
}

fn booked_days(diary: Diary) -> List<Int> { diary.bookings.flat_map(booking => booking.days) }

test "a plan keeps as many of the days in hand as it has time for" {
  // Begun on 1 March, its bidding closes on Sunday the 21st, and it can end on Tuesday the 30th.
  for (handover, last_job) in [(40, 32), (39, 31), (38, 30), (37, 30), (31, 30)] {
    diary = diary_for(online_plan, estate_until(handover), 7)
    expect booked_days(diary).last() == march(last_job) and diary.go_ahead >= march(1)
  }

  // A plan that's too slow anyway is no later for them.
  expect diary_for(online_plan, estate_until(30), 7).go_ahead
    == last_chance_for(online_plan, estate_until(30))
}

// A plain model, which finds the soonest end by going forward, and then steps back a day at a time.
fn model_days(work: [Job], estate: Estate, in_hand: Int) -> List<Int> {
  soonest = soonest_end(work, estate.start_day(), estate)
  var day = estate.handover_day()
  for _ in 0..in_hand {
    if day - 1 > soonest { day -= 1 }
  }

  var found = List<Int>()
  for job in reverse work {
    day -= 1
    while not can_do(job, day, estate) { day -= 1 }

    found.push(day)
  }

  found.reversed()
}

test "with any days in hand, the jobs and the go-ahead are where a plain model has them" (
  plan: Plan,
  house: House,
  length: u8,
  seed: u64?,
) {
  days_off = seed.map(random_days_off) else DaysOff {}
  estate = estate_until(10 + length % 70, house: house, days_off: days_off)
  work = work_for(plan, house)
  for in_hand in 0..=14 {
    diary = diary_for(plan, estate, in_hand)
    expected = model_days(work, estate, in_hand)
    expect booked_days(diary) == expected and diary.handover == estate.handover_day()
    expect diary.go_ahead == List.filled_by(work.size, at => expected[at] - work[at].notice).min()
    expect (diary.start <= diary.go_ahead) == (diary.start <= last_chance_for(plan, estate))
  }
}
