// The ways of selling that are still possible.
import ./estate { Estate }
import ./options { Option, choices_besides }
import ./plans { Plan, all_plans }
import ./work { works }

// Whether some plan that works has all of these options.
pub spec fn can_be_had(options: [Option], estate: Estate) -> Bool {
  any plan: Plan { works(plan, estate) and plan.has_all(options) }
}

// What makes an option available. It takes the place of any choice on its own topic, so only the
// others can stand in its way.
pub spec fn can_be_picked(option: Option, choices: [Option], estate: Estate) -> Bool {
  any plan: Plan {
    works(plan, estate)
      and plan.has(option)
      and every choice in choices { choice.topic() == option.topic() or plan.has(choice) }
  }
}

// Every plan that works for an estate. The page finds them once for each change to the facts.
pub type Ways { pub readonly estate: Estate, pub readonly plans: List<Plan> }
  claim every plan: Plan { @plans.has(plan) == works(plan, @estate) }

pub fn Ways.new(estate: Estate) -> Ways {
  claim result.estate == estate

  Ways { estate, plans: all_plans().filter(plan => works(plan, estate)) }
}

// The complete plans that these choices leave open.
pub fn Ways.keeping(self, choices: [Option]) -> List<Plan> {
  claim every plan: Plan {
    result.has(plan) == (works(plan, @estate) and plan.has_all(choices))
  }

  @plans.filter(plan => plan.has_all(choices))
}

pub fn Ways.is_available(self, option: Option, choices: [Option]) -> Bool {
  claim result == can_be_picked(option, choices, @estate)

  others = choices_besides(choices, option.topic())
  @plans.any(plan => plan.has(option) and plan.has_all(others))
}

// For a single question, this is quicker than finding all the ways.
pub fn can_keep(choices: [Option], estate: Estate) -> Bool {
  claim result == can_be_had(choices, estate)

  all_plans().any(plan => plan.has_all(choices) and works(plan, estate))
}
