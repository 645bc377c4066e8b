// What the choices so far come to.
import ./estate { House }
import ./money { estimate, fee, pounds }
import ./obstacles { nearest_plan }
import ./options { Option, Topic }
import ./plans { Plan }
import ./ways { Ways, can_be_had }
import ./work { works }

// `plans` are those that the figures cover, and `drawn` is the one on the timeline, which leaves
// most for the estate. While the choices clash, both are just the plan that comes nearest to
// working.
pub data Outlook { house: House, fits: Bool, plans: List<Plan>, drawn: Plan }

pub fn outlook_for(choices: [Option], ways: Ways) -> Outlook {
  claim result.fits == can_be_had(choices, ways.estate)
  claim if result.fits {
    works(result.drawn, ways.estate) and result.drawn.has_all(choices)
  }

  // No plan that's still possible leaves more for the estate than the one that's drawn.
  claim every plan in ways.keeping(choices) {
    estimate(plan, ways.estate.house).proceeds()
      <= estimate(result.drawn, ways.estate.house).proceeds()
  }

  // The ranges cover no plan that's been ruled out.
  claim if result.fits {
    every plan in result.plans { works(plan, ways.estate) and plan.has_all(choices) }
  }

  // They leave out none that's still possible, unless it's over a piano that isn't there.
  claim every plan in ways.keeping(choices) {
    if ways.estate.house.has_piano or plan.piano == result.drawn.piano { result.plans.has(plan) }
  }

  house = ways.estate.house
  plans = ways.keeping(choices)
  drawn = plans.max_by(plan => estimate(plan, house).proceeds()) else {
    nearest = nearest_plan(choices, ways.estate)
    return Outlook { house, fits: false, plans: [nearest], drawn: nearest }
  }

  // Plans that differ only about a piano that isn't there count as one.
  distinct = plans.filter(plan => house.has_piano or plan.piano == drawn.piano)
  Outlook { house, fits: true, plans: distinct, drawn }
}

// Each is a sum of money, or a range if the plans differ.
pub data Totals { sales: Text, commission: Text, costs: Text, proceeds: Text }

pub fn Outlook.totals(self) -> Totals {
  estimates = @plans.map(plan => estimate(plan, @house))
  Totals {
    sales: spread(estimates.map(it => it.sales)),
    commission: spread(estimates.map(it => it.commission)),
    costs: spread(estimates.map(it => it.costs())),
    proceeds: spread(estimates.map(it => it.proceeds())),
  }
}

pub fn Outlook.fees_for(self, topic: Topic) -> Text {
  spread(@plans.map(plan => fee(topic, plan, @house)))
}

fn spread(amounts: [Int]) -> Text {
  (some(low), some(high)) =
    (amounts.min(), amounts.max()) else panic("an outlook always has a plan")
  if low == high { pounds(low) } else { "{pounds(low)} – {pounds(high)}" }
}
