import ./days_off { DaysOff, Kind }
import ./helpers { day_off, march }
import ./timetable { latest_days, latest_start }

// Read back through the timetable: the days of the week that a job can be done on, with a dot for
// each that it can't, and the notice that it needs.
fn booking(job: Job) -> (Text, Int) {
  var week = ""
  for at, letter in ["M", "T", "W", "T", "F", "S", "S"] {
    day = march(1 + at)
    week.add(if latest_days([job], day + 1, DaysOff {}) == [day] { letter } else { "." })
  }

  (week, latest_days([job], march(60), DaysOff {})[0] - latest_start([job], march(60), DaysOff {}))
}

test booking {
  :cataloguing       => ("MTWTF..", 0)
  :private_previews  => ("MTWTFS.", 5)
  :open_preview      => ("MTWTFS.", 10)
  :public_auction    => (".....S.", 14)
  :invited_auction   => ("MTWTFS.", 7)
  :bidding           => ("MTWTFSS", 0)
  :bidding_closes    => ("......S", 0)
  :carting           => ("MTWTF..", 7)
  :collection        => ("MTWTFS.", 0)
  :deliveries        => ("MTWTF..", 5)
  :hauling           => ("MTWTF..", 5)
  :piano_movers      => ("MTWTF..", 7)
  :specialist_movers => ("...T...", 21)
  :relatives         => (".....SS", 0)
  :charity_van       => (".T..F..", 10)
  :clearance         => ("MTWTFS.", 3)
}

fn jobs_stopped_by(kind: Kind) -> List<Job> {
  week_off = DaysOff { entries: [day_off(8, 14, kind: kind)] }
  Job.all.filter(job => latest_days([job], march(15), week_off)[0] < march(8))
}

test "a shut house stops every job but online bidding and its close" {
  expect jobs_stopped_by(:shut) == Job.all.filter(job => job is not :bidding | :bidding_closes)
}

test "the auctioneer's being away stops seven jobs, and nothing else" {
  expect jobs_stopped_by(:away) == [
    :cataloguing, :private_previews, :open_preview, :public_auction, :invited_auction, :carting,
    :collection,
  ]
}
