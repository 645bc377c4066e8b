import ./helpers { estate_until, lane_house, march, online_plan }
import ./objections { Objection }

test "an online sale, worked back by hand from Friday 2 April" {
  days = timetable.latest_days(work_for(online_plan, lane_house), march(33))
  (listing, viewing, bidding) = ([5, 8, 9, 10], [11, 12, 13], [15, 16, 17, 18, 19, 20, 21])
  expect days[..4] == listing.map(march) and days[4..7] == viewing.map(march)
  expect days[7..14] == bidding.map(march)
  expect days[14..] == [25, 26, 27, 29, 30, 31, 32].map(march)
  expect go_ahead_by(online_plan, estate_until(33)) == march(5)
}

test "a plan works with no day to spare after its sale, and not a day sooner" {
  expect works(online_plan, estate_until(31))
  expect not works(online_plan, estate_until(30))
}

test "reserves need hauling days, twice as many down a lane, and none at the saleroom" {
  reserved = Plan { ..online_plan, reserves: :throughout }
  expect hauling_days(reserved, lane_house) == 4
  expect hauling_days(reserved, House { ..lane_house, has_narrow_lane: false }) == 2
  expect hauling_days(Plan { ..reserved, venue: :saleroom }, lane_house) == 0
  expect hauling_days(Plan { ..reserved, reserves: :unreserved }, lane_house) == 0
}

fn hauling_days(plan: Plan, house: House) -> Int {
  work_for(plan, house).count(job => job == :hauling)
}

test "each objection is raised by its own plan" {
  plain = Plan { ..online_plan, venue: :invited, reserves: :unreserved, piano: :kept }
  cases: List<(Plan, Objection)> = [
    (Plan { ..plain, venue: :all_comers }, :auction_crowd),
    (Plan { ..plain, preview: :open }, :preview_crowd),
    (Plan { ..plain, venue: :online, pickup: :one_day }, :pickup_crowd),
    (Plan { ..plain, catalogue: :roomfuls, venue: :online }, :nothing_to_bid_on),
    (Plan { ..plain, catalogue: :roomfuls, reserves: :few }, :nothing_to_reserve),
    (Plan { ..plain, catalogue: :roomfuls, pickup: :delivery }, :nothing_to_insure),
    (Plan { ..plain, preview: :unseen, reserves: :throughout }, :unseen_furniture),
    (Plan { ..plain, preview: :unseen, piano: :sold }, :unplayed_piano),
    (Plan { ..plain, reserves: :throughout, leftovers: :relatives }, :too_big_for_cars),
  ]
  for (plan, objection) in cases { expect objections_to(plan, lane_house) == [objection] }
}

test "a crowd is welcome on a wide road, or at the saleroom" {
  crowded = Plan { ..online_plan, venue: :all_comers, preview: :open, pickup: :one_day }
  expect works(crowded, estate_until(33, house: House { ..lane_house, has_narrow_lane: false }))
  expect works(Plan { ..crowded, venue: :saleroom }, estate_until(33))
}

test "a later handover never rules a plan out" (plan: Plan, house: House) {
  for day in 0..90 {
    if works(plan, estate_until(day, house: house)) {
      expect works(plan, estate_until(day + 1, house: house))
    }
  }
}
