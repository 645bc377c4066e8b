import ./helpers { houses, lane_house, online_plan }
import ./options { Option }
import ./plans { all_plans }

test "an online sale, costed by hand" {
  // The contents fetch 106% of £16,000, and the piano £900. The commission is 12%.
  found = estimate(online_plan, lane_house)
  expect found == Estimate { sales: 17_860, commission: 2_143, fees: 3_190 }
  expect found.costs() == 5_333 and found.proceeds() == 12_527
  expect Topic.all.map(topic => fee(topic, online_plan, lane_house))
    == [300, 720, 270, 480, 360, 380, 680]
}

test "the topics' fees add up to the total" (plan: Plan, house: House) {
  expect Topic.all.sum(topic => fee(topic, plan, house)) == estimate(plan, house).fees
}

test "a piano that isn't there fetches and costs nothing" (plan: Plan) {
  house = House { ..lane_house, has_piano: false }
  expect fee(:piano, plan, house) == 0
  expect estimate(plan, house) == estimate(Plan { ..plan, piano: :kept }, house)
}

expect pounds(12_527) == "£12,527" and pounds(-40) == "−£40"

// The online plan with one option changed: its sales, its commission and that topic's fee.
fn figures_with(option: Option) -> (Int, Int, Int) {
  options =
    Topic.all.map(topic => if topic == option.topic() { option } else { online_plan.option(topic) })
  plan = all_plans().first_where(it => it.has_all(options)) else panic("no such plan")
  found = estimate(plan, lane_house)
  (found.sales, found.commission, fee(option.topic(), plan, lane_house))
}

// Each 1% of the contents is £160.
test figures_with {
  :venue(:all_comers)     => (19_460, 2_919, 1_100)
  :venue(:invited)        => (17_540, 2_631, 650)
  :venue(:saleroom)       => (15_460, 3_092, 1_560)
  :catalogue(:roomfuls)   => (13_860, 1_663, 360)
  :catalogue(:researched) => (20_260, 2_431, 1_440)
  :preview(:unseen)       => (16_260, 1_951, 0)
  :preview(:open)         => (18_500, 2_220, 320)
  :reserves(:unreserved)  => (16_900, 2_028, 0)
  :reserves(:throughout)  => (18_660, 2_239, 960)
  :pickup(:one_day)       => (17_380, 2_085, 120)
  :pickup(:delivery)      => (18_980, 2_277, 1_100)
  :piano(:specialist)     => (19_360, 2_323, 540)
  :piano(:kept)           => (16_960, 2_035, 380)
  :leftovers(:relatives)  => (17_860, 2_143, 0)
  :leftovers(:charity)    => (17_860, 2_143, 120)
}

test "the sales go by the size of the house, and not by its road" {
  expect houses().map(house => estimate(online_plan, house).sales)
    == [8_320, 17_860, 36_940, 8_320, 17_860, 36_940]
}
