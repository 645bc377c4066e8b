import ./helpers { march }

test "jobs step back over the days that don't suit them" {
  work: List<Job> = [:cataloguing, :cataloguing, :public_auction, :collection, :charity_van]
  expect latest_days(work, march(26)) == [18, 19, 20, 22, 23].map(march)
}

test "the go-ahead leaves time to advertise" {
  expect latest_start([:cataloguing, :public_auction], march(26)) == march(6)
}

test "nothing is done on the day of the handover" {
  expect latest_days([:cataloguing], march(2)) == [march(1)]
}

// A plain model, which goes the other way: it starts at once, and does each job as soon as it can.
fn finishes_going_forward(work: [Job], start: Int, handover: Int) -> Bool {
  var done = 0
  for day in start..handover {
    job = work.get(done) else break
    if job.rota.allows(day) and day - start >= job.notice { done += 1 }
  }

  done == work.size
}

test "working backward agrees with working forward" (work: List<Job>, from: u8, length: u8) {
  (start, handover) = (march(from), march(from) + length)
  expect (start <= latest_start(work, handover)) == finishes_going_forward(work, start, handover)
}
