import ./helpers { march }
import ./timetable { latest_days, latest_start }

// Read back through the timetable: the days of the week that a job can be done on, with a dot for
// each that it can't, and the notice that it needs.
fn booking(job: Job) -> (Text, Int) {
  var week = ""
  for at, letter in ["M", "T", "W", "T", "F", "S", "S"] {
    day = march(1 + at)
    week.add(if latest_days([job], day + 1) == [day] { letter } else { "." })
  }

  (week, latest_days([job], march(60))[0] - latest_start([job], march(60)))
}

test booking {
  :cataloguing       => ("MTWTF..", 0)
  :private_previews  => ("MTWTFS.", 5)
  :open_preview      => ("MTWTFS.", 10)
  :public_auction    => (".....S.", 14)
  :invited_auction   => ("MTWTFS.", 7)
  :bidding           => ("MTWTFSS", 0)
  :bidding_closes    => ("......S", 0)
  :carting           => ("MTWTF..", 7)
  :collection        => ("MTWTFS.", 0)
  :deliveries        => ("MTWTF..", 5)
  :hauling           => ("MTWTF..", 5)
  :piano_movers      => ("MTWTF..", 7)
  :specialist_movers => ("...T...", 21)
  :relatives         => (".....SS", 0)
  :charity_van       => (".T..F..", 10)
  :clearance         => ("MTWTFS.", 3)
}
