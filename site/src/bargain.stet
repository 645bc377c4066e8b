// What the dialog has to say to a question: why not, and what could give.
import time
import ./obstacles { Reason, nearest_plan, reasons_against }
import ./offers {
  DayOffOffer, HandoverOffer, Question, SwapOffer, day_off_offers, handover_offer, swap_offers,
}
import ./plans { Plan }
import ./sheet { Sheet }
import ./ways { Ways }

// If the reasons are that even the `quickest` plan is too slow, the dialog first says which plan
// that is, since it may not be theirs.
pub data Bargain {
  quickest: Plan?,
  reasons: List<Reason>,
  swap_offers: List<SwapOffer>,
  day_off_offers: List<DayOffOffer>,
  handover_offer: HandoverOffer?,
}

pub fn bargain_for(question: Question, sheet: Sheet, ways: Ways, today: time.Date) -> Bargain {
  require ways.estate == sheet.estate

  swaps = swap_offers(question, sheet, ways)

  // If no swap helps, the other choices aren't to blame.
  blamed = if swaps.is_empty() { question.wanted() } else { question.wanted_and_others(sheet) }
  reasons = reasons_against(blamed, sheet.estate, today)
  is_always_late = swaps.is_empty() and reasons.any(reason => reason.obstacle == :lack_of_time)
  Bargain {
    quickest: if is_always_late { nearest_plan(blamed, sheet.estate) } else { none },
    reasons,
    swap_offers: swaps,
    day_off_offers: day_off_offers(question, sheet),
    handover_offer: handover_offer(question, sheet, today),
  }
}
