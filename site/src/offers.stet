// What the page offers to change, each with the trade that agreeing to it makes.
import time
import ./days_off { Listed }
import ./estate { Estate }
import ./obstacles { Reason, further_reasons, next_possible_handover }
import ./options { Option, choice_for, choices_besides }
import ./plan_dates { PlanDate }
import ./plans { Plan }
import ./sheet { Sheet, Trade }
import ./trades { given_up, keeps_as_much, trades_for }
import ./ways { Ways, can_be_had, can_be_picked, can_keep }
import ./work { works }

pub type Question = why_not(Option) | clash

pub fn Question.wanted(self) -> List<Option> {
  claim every option: Option { result.has(option) == (self == :why_not(option)) }

  if self is :why_not(option) { [option] } else { [] }
}

// The choice that the page says the wanted option would replace.
pub fn Question.replaced(self, sheet: Sheet) -> Option? {
  claim every choice: Option {
    (result == some(choice))
      == (sheet.choices.has(choice)
        and self is :why_not(option)
        and option.topic() == choice.topic())
  }

  if self is :why_not(option) { choice_for(sheet.choices, option.topic()) } else { none }
}

// The choices that may have to give, to make room for what's wanted.
pub fn Question.others(self, sheet: Sheet) -> List<Option> {
  claim every choice: Option {
    result.has(choice) == (sheet.choices.has(choice) and @replaced(sheet) != some(choice))
  }

  if self is :why_not(option) {
    choices_besides(sheet.choices, option.topic())
  } else {
    sheet.choices
  }
}

// All that a plan would need to have, for nothing else to give.
pub fn Question.wanted_and_others(self, sheet: Sheet) -> List<Option> {
  claim every option: Option {
    result.has(option) == (self == :why_not(option) or @others(sheet).has(option))
  }

  @wanted() + @others(sheet)
}

pub data Swap { from: Option, to: Option }

// What gives may be some choices, a day off or the handover. Each kind of offer has what the page
// shows of it, and the `trade` that its Agree button makes.
pub data SwapOffer { plan: Plan, swaps: List<Swap>, trade: Trade }
pub data DayOffOffer { listed: Listed, trade: Trade }
pub data HandoverOffer { handover: PlanDate, trade: Trade }

// Each swap puts another option of the same topic in the place of something that's chosen.
spec fn shows_real_swaps(offer: SwapOffer, sheet: Sheet) -> Bool {
  every swap in offer.swaps {
    sheet.choices.has(swap.from) and swap.to != swap.from and swap.to.topic() == swap.from.topic()
  }
}

spec fn does_what_it_shows(offer: SwapOffer, question: Question, sheet: Sheet) -> Bool {
  every option: Option {
    is_coming = question == :why_not(option) or offer.swaps.any(swap => swap.to == option)
    is_going =
      question.replaced(sheet) == some(option) or offer.swaps.any(swap => swap.from == option)
    offer.trade.leaves(option, sheet.choices)
      == (is_coming or (sheet.choices.has(option) and not is_going))
  }
}

// The swaps are of just the choices that the plan gives up, for the options that it has instead.
spec fn follows_its_plan(offer: SwapOffer, question: Question, sheet: Sheet) -> Bool {
  every swap: Swap {
    offer.swaps.has(swap)
      == (question.others(sheet).has(swap.from)
        and not offer.plan.has(swap.from)
        and swap.to == offer.plan.option(swap.from.topic()))
  }
}

pub fn swap_offers(question: Question, sheet: Sheet, ways: Ways) -> List<SwapOffer> {
  require ways.estate == sheet.estate
  claim result.map(offer => offer.plan)
    == trades_for(question.wanted(), question.others(sheet), ways)
  claim every offer in result { follows_its_plan(offer, question, sheet) }

  // Agreeing is never refused, and changes just what was shown.
  claim every offer in result { offer.trade.is_possible(sheet.choices, sheet.estate) }
  claim every offer in result {
    shows_real_swaps(offer, sheet) and does_what_it_shows(offer, question, sheet)
  }

  var offers = List<SwapOffer>()
  for plan in trades_for(question.wanted(), question.others(sheet), ways) {
    offers.push(swap_offer(plan, question, sheet))
  }

  offers
}

fn swap_offer(plan: Plan, question: Question, sheet: Sheet) -> SwapOffer {
  proved require works(plan, sheet.estate) and plan.has_all(question.wanted())
  claim result.plan == plan and follows_its_plan(result, question, sheet)
  claim shows_real_swaps(result, sheet)
  claim result.trade.is_possible(sheet.choices, sheet.estate)
  claim does_what_it_shows(result, question, sheet)

  lost = given_up(plan, question.others(sheet)).sorted_by(choice => Int(choice.topic()))
  swaps = lost.map(from => Swap { from, to: plan.option(from.topic()) })
  prove every option: Option { swaps.any(swap => swap.from == option) == lost.has(option) }
  takes = question.wanted() + swaps.map(swap => swap.to)
  SwapOffer { plan, swaps, trade: Trade { gives: given_up(plan, sheet.choices), takes } }
}

// No trade takes a choice away without a true reason, whichever reasons head the dialog.
pub proof fn every_swap_has_a_reason(
  question: Question,
  sheet: Sheet,
  ways: Ways,
  given: [Reason],
) {
  require ways.estate == sheet.estate
  claim every offer in swap_offers(question, sheet, ways) {
    every swap in offer.swaps {
      if further_reasons(swap.from, offer.plan, sheet.estate, given) returns further {
        any reason in given + further {
          reason.obstacle.stops(offer.plan.taking(swap.from), sheet.estate)
        }
      }
    }
  } by {
    prove trades_for(question.wanted(), question.others(sheet), ways).has(offer.plan)
    cannot_be_put_back(swap.from, offer.plan, question, sheet, ways)
  }
}

// If the plan worked with the choice put back, the trade would be asking for more than it needs.
proof fn cannot_be_put_back(
  choice: Option,
  trade: Plan,
  question: Question,
  sheet: Sheet,
  ways: Ways,
) {
  require trades_for(question.wanted(), question.others(sheet), ways).has(trade)
  require question.others(sheet).has(choice) and not trade.has(choice)
  claim not works(trade.taking(choice), ways.estate)

  prove sheet.choices.has(choice) and question.replaced(sheet) != some(choice)
  prove trade.has_all(question.wanted())
  prove keeps_as_much(trade.taking(choice), trade, question.others(sheet))
  prove not keeps_as_much(trade, trade.taking(choice), question.others(sheet))
}

// Picking an option is agreeing to give up the one on its own topic, and no other.
pub fn picking(option: Option, sheet: Sheet) -> Trade {
  claim every other: Option {
    result.leaves(other, sheet.choices)
      == (other == option or (sheet.choices.has(other) and other.topic() != option.topic()))
  }

  // It's accepted exactly when the option is available.
  claim result.is_possible(sheet.choices, sheet.estate)
    == can_be_picked(option, sheet.choices, sheet.estate)

  Trade { gives: sheet.choices.filter(choice => choice.topic() == option.topic()), takes: [option] }
}

// The trade that goes with more time, which takes what's wanted and gives up nothing else.
fn Question.granting(self, sheet: Sheet) -> Trade {
  claim every option: Option {
    result.leaves(option, sheet.choices) == (self == :why_not(option) or @others(sheet).has(option))
  }

  match self {
    :why_not(option) => picking(option, sheet)
    :clash => Trade { gives: [], takes: [] }
  }
}

// The offer to wait for what's wanted, if time is all that's in the way.
pub fn handover_offer(question: Question, sheet: Sheet, today: time.Date) -> HandoverOffer? {
  // The keys can't wait until a day that has passed.
  claim if result is some(offer) { offer.handover >= today }
  claim if result is some(offer) {
    offer.handover > sheet.estate.handover and offer.trade.is_possible(sheet.choices, Estate {
      ..sheet.estate,
      handover: offer.handover,
    })
  }

  // Nothing else has to give.
  claim if result is some(offer) {
    every option: Option {
      offer.trade.leaves(option, sheet.choices)
        == (question == :why_not(option) or question.others(sheet).has(option))
    }
  }

  handover = try next_possible_handover(question.wanted_and_others(sheet), sheet.estate, today)
  HandoverOffer { handover, trade: question.granting(sheet) }
}

// The entries that could go so that nothing else has to give, by first day and then as entered.
pub fn day_off_offers(question: Question, sheet: Sheet) -> List<DayOffOffer> {
  claim every listed: Listed {
    result.any(offer => offer.listed == listed)
      == (sheet.entries().get(listed.at) == listed.entry
        and listed.entry.can_be_given_up
        and can_be_had(question.wanted_and_others(sheet), sheet.estate.without_entry(listed.at)))
  }

  // Agreeing is never refused, and nothing else has to give.
  claim every offer in result {
    sheet.estate.days_off.place_of(offer.listed) == offer.listed.at
      and offer.trade.is_possible(sheet.choices, sheet.estate.without_entry(offer.listed.at))
      and offer.trade == question.granting(sheet)
  }

  options = question.wanted_and_others(sheet)
  sheet.estate.days_off.by_first_day()
    .filter(it => it.entry.can_be_given_up and can_keep(options, sheet.estate.without_entry(it.at)))
    .map(listed => DayOffOffer { listed, trade: question.granting(sheet) })
}

// Takes the plan's option for each topic that's still open.
pub fn settling(plan: Plan, sheet: Sheet) -> Trade {
  claim if works(plan, sheet.estate) and plan.has_all(sheet.choices) {
    result.is_possible(sheet.choices, sheet.estate)
  }

  claim every option: Option {
    result.leaves(option, sheet.choices)
      == (sheet.choices.has(option)
        or (plan.has(option) and sheet.open_topics().has(option.topic())))
  }

  Trade { gives: [], takes: sheet.open_topics().map(topic => plan.option(topic)) }
}
