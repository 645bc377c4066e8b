import ./days_off { DaysOff }
import ./helpers { estate_until, houses, lane_house, march, online_plan }
import ./objections { Objection }
import ./options { Option }
import ./plans { all_plans }

test "an online sale, worked back by hand from Friday 2 April" {
  days = timetable.latest_days(work_for(online_plan, lane_house), march(33), DaysOff {})
  (listing, viewing, bidding) = ([5, 8, 9, 10], [11, 12, 13], [15, 16, 17, 18, 19, 20, 21])
  expect days[..4] == listing.map(march) and days[4..7] == viewing.map(march)
  expect days[7..14] == bidding.map(march)
  expect days[14..] == [25, 26, 27, 29, 30, 31, 32].map(march)
  expect last_chance_for(online_plan, estate_until(33)) == march(5)
}

test "a plan works with no day to spare after its sale, and not a day sooner" {
  expect works(online_plan, estate_until(31))
  expect not works(online_plan, estate_until(30))
}

test "reserves need hauling days, twice as many down a lane, and none at the saleroom" {
  reserved = Plan { ..online_plan, reserves: :throughout }
  expect hauling_days(reserved, lane_house) == 4
  expect hauling_days(reserved, House { ..lane_house, has_narrow_lane: false }) == 2
  expect hauling_days(Plan { ..reserved, venue: :saleroom }, lane_house) == 0
  expect hauling_days(Plan { ..reserved, reserves: :unreserved }, lane_house) == 0
}

fn hauling_days(plan: Plan, house: House) -> Int {
  work_for(plan, house).count(job => job == :hauling)
}

test "each objection is raised by its own plan" {
  plain = Plan { ..online_plan, venue: :invited, reserves: :unreserved, piano: :kept }
  cases: List<(Plan, Objection)> = [
    (Plan { ..plain, venue: :all_comers }, :auction_crowd),
    (Plan { ..plain, preview: :open }, :preview_crowd),
    (Plan { ..plain, venue: :online, pickup: :one_day }, :pickup_crowd),
    (Plan { ..plain, catalogue: :roomfuls, venue: :online }, :nothing_to_bid_on),
    (Plan { ..plain, catalogue: :roomfuls, reserves: :few }, :nothing_to_reserve),
    (Plan { ..plain, catalogue: :roomfuls, pickup: :delivery }, :nothing_to_insure),
    (Plan { ..plain, preview: :unseen, reserves: :throughout }, :unseen_furniture),
    (Plan { ..plain, preview: :unseen, piano: :sold }, :unplayed_piano),
    (Plan { ..plain, reserves: :throughout, leftovers: :relatives }, :too_big_for_cars),
  ]
  for (plan, objection) in cases { expect objections_to(plan, lane_house) == [objection] }
}

// Of the 2,916 plans, a quarter have a given venue, and a third have any other given option.
test "no objection rules out more plans than it's about" {
  house = each(houses() + houses(has_piano: false))
  raised = all_plans().flat_map(plan => objections_to(plan, house))
  crowds = if house.has_narrow_lane { [729, 729, 243] } else { [0, 0, 0] }
  counts = Objection.all.map(objection => raised.count(it => it == objection))
  expect counts[..3] == crowds
  expect counts[3..] == [243, 648, 324, 324, if house.has_piano { 324 } else { 0 }, 243]
}

test "a crowd is welcome on a wide road, or at the saleroom" {
  crowded = Plan { ..online_plan, venue: :all_comers, preview: :open, pickup: :one_day }
  expect works(crowded, estate_until(33, house: House { ..lane_house, has_narrow_lane: false }))
  expect works(Plan { ..crowded, venue: :saleroom }, estate_until(33))
}

test "a later handover never rules a plan out" (plan: Plan, house: House) {
  for day in 0..90 {
    if works(plan, estate_until(day, house: house)) {
      expect works(plan, estate_until(day + 1, house: house))
    }
  }
}

// The days of a job that an option needs in each of the six houses. Every plan with that option has
// to agree, and needs no other work on that topic, apart from the close of bidding.
fn days_needed(option: Option, job: Job) -> List<Int> {
  is_done_by_saleroom = option.topic() is :preview | :reserves | :pickup
  plans = all_plans()
    .filter(plan => plan.has(option) and not (is_done_by_saleroom and plan.venue == :saleroom))
  houses().map(house => {
    count = work_for(plans[0], house).count(it => it == job)
    for plan in plans {
      work =
        work_for(plan, house).filter(it => it.topic == option.topic() and it != :bidding_closes)
      expect work == List.filled(count, job)
    }

    count
  })
}

test days_needed {
  :venue(:all_comers), :public_auction    => [1, 1, 1, 1, 1, 1]
  :venue(:invited), :invited_auction      => [1, 1, 1, 1, 1, 1]
  :venue(:online), :bidding               => [6, 6, 6, 6, 6, 6]
  :venue(:saleroom), :carting             => [2, 4, 6, 3, 6, 9]
  :catalogue(:roomfuls), :cataloguing     => [1, 2, 3, 1, 2, 3]
  :catalogue(:lots), :cataloguing         => [2, 4, 6, 2, 4, 6]
  :catalogue(:researched), :cataloguing   => [4, 8, 12, 4, 8, 12]
  :preview(:unseen), :private_previews    => [0, 0, 0, 0, 0, 0]
  :preview(:private), :private_previews   => [3, 3, 3, 3, 3, 3]
  :preview(:open), :open_preview          => [1, 1, 1, 1, 1, 1]
  :reserves(:unreserved), :hauling        => [0, 0, 0, 0, 0, 0]
  :reserves(:few), :hauling               => [1, 1, 1, 2, 2, 2]
  :reserves(:throughout), :hauling        => [1, 2, 3, 2, 4, 6]
  :pickup(:one_day), :collection          => [1, 1, 1, 1, 1, 1]
  :pickup(:slots), :collection            => [2, 3, 4, 2, 3, 4]
  :pickup(:delivery), :deliveries         => [2, 3, 4, 3, 5, 7]
  :piano(:sold), :piano_movers            => [1, 1, 1, 1, 1, 1]
  :piano(:specialist), :specialist_movers => [1, 1, 1, 1, 1, 1]
  :piano(:kept), :piano_movers            => [1, 1, 1, 1, 1, 1]
  :leftovers(:relatives), :relatives      => [2, 3, 4, 2, 3, 4]
  :leftovers(:charity), :charity_van      => [1, 2, 3, 1, 2, 3]
  :leftovers(:cleared), :clearance        => [1, 1, 1, 1, 1, 1]
}

test "the saleroom's previews, pickup and unsold lots take no days at the house" (
  plan: Plan,
  house: House,
) {
  work = work_for(Plan { ..plan, venue: :saleroom }, house)
  expect not work.any(job => job.topic is :preview | :reserves | :pickup)
}

test "the charity van's notice can be all that's in the way" {
  cottage = House { size: :cottage, has_narrow_lane: false, has_piano: false }
  plan = Plan { ..online_plan, venue: :saleroom, leftovers: :charity }

  // The van comes on Friday 12 March. Carting on the 10th and 11th could be booked on the 3rd.
  expect last_chance_for(plan, estate_until(13, house: cottage)) == march(2)
}
