import ./days_off { DaysOff }
import ./estate { House }
import ./helpers { day_off, estate_until, march, march_date, random_days_off }
import ./options { Topic }
import ./ways { can_keep }

test "options that can't be had have a reason, and the day that's offered is the first to fit" (
  plan: Plan,
  topics: List<Topic>,
  house: House,
  length: u8,
  seed: u64?,
  days_passed: u8,
) {
  set_time_limit(120s)
  options = topics.map(topic => plan.option(topic))
  days_off = seed.map(random_days_off) else DaysOff {}
  handover = Int(length % 40)
  estate = estate_until(handover, house: house, days_off: days_off)
  expect reasons_against(options, estate, estate.start).is_empty() == can_keep(options, estate)
  today = 1 + days_passed % 60
  if next_possible_handover(options, estate, march_date(today)) is some(date) {
    (first, offered) = (max(handover + 1, today), date.day_number() - march(0))
    expect offered >= first
    expect can_keep(options, estate_until(offered, house: house, days_off: days_off))
    expect offered == first
      or not can_keep(options, estate_until(offered - 1, house: house, days_off: days_off))
  } else {
    expect not can_keep(options, estate_until(365, house: house, days_off: days_off))
  }
}

test "a later handover is found beyond twenty months of days off" {
  entries = List.filled_by(20, at => day_off(1 + 31 * at, 31 + 31 * at))
  estate = estate_until(33, days_off: DaysOff { entries })
  offered = next_possible_handover([], estate, estate.start) else panic("the house does open again")
  expect offered.day_number() > march(620) and can_keep([], Estate { ..estate, handover: offered })
  day_before = time.Date.from_day_number(offered.day_number() - 1)
  expect not can_keep([], Estate { ..estate, handover: day_before })
}

test "no handover is offered after the last day that a plan can have" {
  last = time.Date { year: 2999, month: 12, day: 31 }
  estate = Estate { ..estate_until(33), start: time.Date { ..last, day: 30 } }
  today = march_date(1)
  expect next_possible_handover([], estate, today) is none
  expect next_possible_handover([], Estate { ..estate_until(33), handover: last }, today) is none
  eve = Estate { ..estate_until(33), handover: estate.start }
  expect next_possible_handover([], eve, today) == last
  expect next_possible_handover([], estate_until(2), last) == last
  expect next_possible_handover([], estate_until(2), time.Date { ..last, year: 3000 }) is none
}
