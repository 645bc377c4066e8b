import ./estate { House }
import ./helpers { estate_until, march }
import ./options { Topic }
import ./ways { can_keep }

test "options that can't be had have a reason, and the day that's offered is the first to fit" (
  plan: Plan,
  topics: List<Topic>,
  house: House,
  length: u8,
) {
  set_time_limit(120s)
  options = topics.map(topic => plan.option(topic))
  handover = Int(length % 40)
  estate = estate_until(handover, house: house)
  expect reasons_against(options, estate, estate.start).is_empty() == can_keep(options, estate)
  if next_possible_handover(options, estate) is some(date) {
    offered = date.day_number() - march(0)
    expect can_keep(options, estate_until(offered, house: house))
    expect offered == handover + 1 or not can_keep(options, estate_until(offered - 1, house: house))
  } else {
    expect not can_keep(options, estate_until(365, house: house))
  }
}
