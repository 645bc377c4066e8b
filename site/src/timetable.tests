import ./helpers { day_off, is_stopped, march, random_days_off }

test "jobs step back over the days that don't suit them" {
  work: List<Job> = [:cataloguing, :cataloguing, :public_auction, :collection, :charity_van]
  expect latest_days(work, march(26), DaysOff {}) == [18, 19, 20, 22, 23].map(march)
}

test "the go-ahead leaves time to advertise" {
  expect latest_start([:cataloguing, :public_auction], march(26), DaysOff {}) == march(6)
}

test "nothing is done on the day of the handover" {
  expect latest_days([:cataloguing], march(2), DaysOff {}) == [march(1)]
}

test "a job straddles a day off, bidding goes on through one, and notice still counts it" {
  days_off = DaysOff { entries: [day_off(9, 9), day_off(11, 11)] }
  expect latest_days([:cataloguing, :cataloguing, :bidding], march(12), days_off)
    == [8, 10, 11].map(march)
  expect latest_start([:clearance], march(13), days_off) == march(9)
}

test "the charity van doesn't come on Good Friday, once the house is shut for it" {
  expect latest_days([:charity_van], march(30), DaysOff {}) == [march(26)]
  expect latest_days([:charity_van], march(30), DaysOff { is_shut_on_holidays: true })
    == [march(23)]
}

// A plain model, which goes the other way: it starts at once, and does each job as soon as it can.
fn finishes_going_forward(work: [Job], start: Int, limit: Int, days_off: DaysOff) -> Bool {
  var done = 0
  for day in start..limit {
    job = work.get(done) else break
    if is_stopped(job, day, days_off) { continue }
    if job.rota.allows(day) and day - start >= job.notice { done += 1 }
  }

  done == work.size
}

test "working backward agrees with working forward" (
  work: List<Job>,
  from: u8,
  length: u8,
  seed: u64,
) {
  (start, limit) = (march(from), march(from) + length)
  for days_off in [DaysOff {}, random_days_off(seed)] {
    latest = latest_start(work, limit, days_off)
    expect (start <= latest) == finishes_going_forward(work, start, limit, days_off)
    expect finishes_going_forward(work, latest, limit, days_off)
    expect work.is_empty() or not finishes_going_forward(work, latest + 1, limit, days_off)
  }
}
