import ./helpers { lane_house, online_plan }

test "an online sale, costed by hand" {
  // The contents fetch 106% of £16,000, and the piano £900. The commission is 12%.
  found = estimate(online_plan, lane_house)
  expect found == Estimate { sales: 17_860, commission: 2_143, fees: 3_190 }
  expect found.costs() == 5_333 and found.proceeds() == 12_527
  expect Topic.all.map(topic => fee(topic, online_plan, lane_house))
    == [300, 720, 270, 480, 360, 380, 680]
}

test "the topics' fees add up to the total" (plan: Plan, house: House) {
  expect Topic.all.sum(topic => fee(topic, plan, house)) == estimate(plan, house).fees
}

test "a piano that isn't there fetches and costs nothing" (plan: Plan) {
  house = House { ..lane_house, has_piano: false }
  expect fee(:piano, plan, house) == 0
  expect estimate(plan, house) == estimate(Plan { ..plan, piano: :kept }, house)
}

expect pounds(12_527) == "£12,527" and pounds(-40) == "−£40"
