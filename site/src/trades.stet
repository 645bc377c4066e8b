// Which choices have to give, when they can't all be kept.
import ./money { estimate }
import ./options { Option }
import ./plans { Plan }
import ./ways { Ways, can_be_had }
import ./work { works }

// The choices that this plan gives up.
pub fn given_up(plan: Plan, choices: [Option]) -> List<Option> {
  choices.filter(choice => not plan.has(choice))
}

// Whether `plan` keeps every choice that `other` does.
pub fn keeps_as_much(plan: Plan, other: Plan, choices: [Option]) -> Bool {
  claim result == every lost in given_up(plan, choices) { given_up(other, choices).has(lost) }

  choices.all(choice => plan.has(choice) or not other.has(choice))
}

// One plan for each set of choices that's enough to give up, and has none to spare. Of plans that
// give up the same choices, the earliest is taken.
fn closest(plans: [Plan], choices: [Option]) -> List<Plan> {
  claim every found in result { plans.has(found) }
  claim every plan in plans {
    any found in result { keeps_as_much(found, plan, choices) }
  }

  claim every found in result {
    every plan in plans {
      if keeps_as_much(plan, found, choices) { keeps_as_much(found, plan, choices) }
    }
  }

  var best = List<Plan>()
  for at, plan in plans {
    invariant every seen in plans[..at] {
      any found in best { keeps_as_much(found, seen, choices) }
    }

    invariant every a in best {
      every b in best { a == b or not keeps_as_much(a, b, choices) }
    }

    if best.any(found => keeps_as_much(found, plan, choices)) { continue }
    best.retain(found => not keeps_as_much(plan, found, choices))
    best.push(plan)
  }

  best
}

// The ways to make room for what's `wanted` among `choices`, with the smallest first. If nothing is
// wanted, they're the ways out of a clash. Each is a complete plan, which shows what the choices
// that it gives up would become, and is the one of its kind that leaves most for the estate.
pub fn trades_for(wanted: [Option], choices: [Option], ways: Ways) -> List<Plan> {
  claim every trade in result { works(trade, ways.estate) and trade.has_all(wanted) }

  // No way is missed.
  claim every plan: Plan {
    if works(plan, ways.estate) and plan.has_all(wanted) {
      any trade in result { keeps_as_much(trade, plan, choices) }
    }
  }

  // No trade asks for more than it needs.
  claim every plan: Plan {
    if works(plan, ways.estate) and plan.has_all(wanted) {
      every trade in result {
        if keeps_as_much(plan, trade, choices) { keeps_as_much(trade, plan, choices) }
      }
    }
  }

  best_first = ways.keeping(wanted).sorted_by(plan => -estimate(plan, ways.estate.house).proceeds())
  closest(best_first, choices).sorted_by(plan => given_up(plan, choices).size)
}

// The choices that take part in a clash, which are those that some way out of it would give up. If
// no plan at all is quick enough, that's all of them.
pub fn clashing(choices: [Option], ways: Ways) -> List<Option> {
  spec fit = can_be_had(choices, ways.estate)
  claim result.is_empty() == (fit or choices.is_empty())

  // The choices that aren't marked can all be kept.
  claim ways.plans.is_empty() or any plan: Plan {
    works(plan, ways.estate) and every choice in choices { result.has(choice) or plan.has(choice) }
  }

  // No choice is marked for nothing: some of the others fit together without it, and not with it.
  claim ways.plans.is_empty() or every marked in result {
    any without in ways.plans {
      every plan in ways.plans {
        not (plan.has(marked) and keeps_as_much(plan, without, choices))
      }
    }
  }

  nearest = closest(ways.plans, choices)

  // A choice that one of these gives up can't be put back without losing another.
  prove every choice in choices {
    every given in nearest {
      given.has(choice) or any without in ways.plans {
        every plan in ways.plans {
          not (plan.has(choice) and keeps_as_much(plan, without, choices))
        }
      }
    }
  } by {
    prove ways.plans.has(given)
    prove given.has(choice) or every plan in ways.plans {
      not (plan.has(choice) and keeps_as_much(plan, given, choices))
    }
  }

  choices.filter(choice => nearest.is_empty() or nearest.any(plan => not plan.has(choice)))
}
