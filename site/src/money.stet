// What a plan should fetch and cost. These are estimates, so they're in whole pounds.
import ./estate { House }
import ./options { Topic }
import ./plans { Plan }
import ./work { work_for }

pub data Estimate { sales: Int, commission: Int, fees: Int }

pub fn Estimate.costs(self) -> Int { @commission + @fees }

// What's left for the estate.
pub fn Estimate.proceeds(self) -> Int { @sales - @costs() }

pub fn estimate(plan: Plan, house: House) -> Estimate {
  piano = if house.has_piano { plan.piano.price } else { 0 }
  sales = house.size.value * (100 + price_effect(plan)) / 100 + piano
  Estimate {
    sales,
    commission: sales * plan.venue.commission / 100,
    fees: work_for(plan, house).sum(job => job.day_rate),
  }
}

// The part of the fees that one topic accounts for.
pub fn fee(topic: Topic, plan: Plan, house: House) -> Int {
  work_for(plan, house).filter(job => job.topic == topic).sum(job => job.day_rate)
}

fn price_effect(plan: Plan) -> Int {
  plan.venue.effect
    + plan.catalogue.effect
    + plan.preview.effect
    + plan.reserves.effect
    + plan.pickup.effect
}

pub fn pounds(amount: Int) -> Text {
  sign = if amount < 0 { "−" } else { "" }
  "{sign}£{amount.abs().with_commas()}"
}
