// What the paragraph marks and strikes through. The page draws these lists as they are.
import ./estate { Estate }
import ./options { Option, Piano, Topic }
import ./plans { Plan }
import ./sheet { Sheet }
import ./trades { clashing, keeps_as_much }
import ./ways { Ways, can_be_had, can_be_picked }
import ./work { works }

pub data Marks { clashes: List<Option>, struck: List<Option> }

pub fn marks_for(sheet: Sheet, ways: Ways) -> Marks {
  require ways.estate == sheet.estate
  claim result.clashes == shown_clashes(sheet, ways)

  // In its own list, a choice is struck through only for its part in a clash.
  claim every choice in sheet.choices { result.struck.has(choice) == result.clashes.has(choice) }

  // Any other option is struck through exactly when no plan with it works.
  claim every option: Option {
    if not sheet.choices.has(option) {
      result.struck.has(option) == not can_be_picked(option, sheet.choices, sheet.estate)
    }
  }

  clashes = shown_clashes(sheet, ways)
  struck = all_options().filter(option => {
    if sheet.choices.has(option) {
      clashes.has(option)
    } else {
      not ways.is_available(option, sheet.choices)
    }
  })

  Marks { clashes, struck }
}

fn all_options() -> List<Option> {
  claim every option: Option { result.has(option) }

  Topic.all.flat_map(topic => topic.options())
}

spec fn is_shown(choice: Option, sheet: Sheet) -> Bool {
  sheet.estate.house.has_piano or choice.topic() != :piano
}

fn shown_clashes(sheet: Sheet, ways: Ways) -> List<Option> {
  require ways.estate == sheet.estate
  spec fit = can_be_had(sheet.choices, ways.estate)
  claim every marked in result { sheet.choices.has(marked) and is_shown(marked, sheet) }

  // If no plan at all is quick enough, every choice in the paragraph is marked.
  claim if ways.plans.is_empty() {
    every choice in sheet.choices { result.has(choice) == is_shown(choice, sheet) }
  }

  // Otherwise, there's a mark exactly when the choices can't all be kept.
  claim ways.plans.is_empty() or result.is_empty() == fit

  // The choices that aren't marked can all be kept, even one that isn't shown.
  claim ways.plans.is_empty() or any plan: Plan {
    works(plan, ways.estate)
      and every choice in sheet.choices { result.has(choice) or plan.has(choice) }
  }

  // No choice is marked for nothing: some of the others fit together without it, and not with it.
  claim ways.plans.is_empty() or every marked in result {
    any without in ways.plans {
      every plan in ways.plans {
        not (plan.has(marked) and keeps_as_much(plan, without, sheet.choices))
      }
    }
  }

  proof hidden_choice_never_clashes(sheet, ways)
  topics = sheet.topics()
  clashing(sheet.choices, ways).filter(choice => topics.has(choice.topic()))
}

// A choice about a piano that isn't there can be added to any plan, at no other choice's expense.
proof fn hidden_choice_never_clashes(sheet: Sheet, ways: Ways) {
  require ways.estate == sheet.estate
  claim every choice in sheet.choices {
    every without in ways.plans {
      is_shown(choice, sheet) or any plan in ways.plans {
        plan.has(choice) and keeps_as_much(plan, without, sheet.choices)
      }
    }
  } by {
    if not sheet.estate.house.has_piano and choice is :piano(piano) {
      absent_piano_has_no_effect(without, piano, ways.estate)
      added = Plan { ..without, piano }
      prove ways.plans.has(added)
        and added.has(choice)
        and keeps_as_much(added, without, sheet.choices)
    }
  }
}

proof fn absent_piano_has_no_effect(plan: Plan, piano: Piano, estate: Estate) {
  require not estate.house.has_piano
  claim works(Plan { ..plan, piano }, estate) == works(plan, estate)
}
