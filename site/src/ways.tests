import ./days_off { DaysOff }
import ./helpers { day_off, estate_until }
import ./options { Topic }

fn unavailable(handover: Int, choices: [Option]) -> List<Text> {
  ways = Ways(estate_until(handover))
  Topic.all
    .flat_map(topic => topic.options())
    .filter(option => not ways.is_available(option, choices))
    .map(option => option.phrase())
}

test "with plenty of time, only the lane rules anything out" {
  expect unavailable(100, []) == ["on site to all comers"]
}

test "a choice narrows the other topics, but not its own" {
  expect unavailable(100, [:venue(:online)])
    == ["on site to all comers", "by the roomful", "an open preview", "collect in one day"]
}

test "the specialist goes when there's no Thursday left after three weeks' notice" {
  // The movers come on the 25th, and the leftovers need a day after that.
  expect not unavailable(27, []).has("goes to a specialist")
  expect unavailable(26, []).has("goes to a specialist")
}

test "with no time, there's no way at all" {
  expect Ways(estate_until(each(-30, 1, 5))).plans.is_empty()
}

fn count_ways(days_off: DaysOff) -> Int { Ways(estate_until(33, days_off: days_off)).plans.size }

test count_ways {
  DaysOff {}                             => 647
  DaysOff { is_shut_on_holidays: true }  => 525
  DaysOff { entries: [day_off(25, 32)] } => 235
  DaysOff { entries: [day_off(25, 32, kind: :away)] } => 647
  DaysOff { entries: [day_off(1, 31)] }  => 0
}
