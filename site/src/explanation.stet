// Says why an option is struck through or the choices clash, and offers the trades that would help.
import widgets/dialog
import ./bargain { bargain_for }
import ./days
import ./money { estimate, pounds }
import ./notes { note_on }
import ./obstacles { Reason, further_reasons }
import ./offers { DayOffOffer, HandoverOffer, Question, SwapOffer }
import ./paragraph { focus_if_chosen }
import ./planner

const trades_at_first = 3

pub view Explanation(question: Question) {
  match question {
    :why_not(option) => {
      <BargainDialog title="Why not “{option.phrase()}”?" question={question}>
        {note_on(option)}
        if question.replaced(planner.current) is some(choice) {
          " It would replace “{choice.phrase()}”."
        }
      </BargainDialog>
    }
    :clash => {
      <BargainDialog title="What has to give?" question={question}>
        "Nothing changes until you agree to it."
      </BargainDialog>
    }
  }
}

view BargainDialog(title: Str, question: Question, children: view()) {
  live bargain = bargain_for(question, planner.current, planner.possible, planner.today)

  <dialog.AlertDialog class="bargain" aria-labelledby="bargain-title" on.close={planner.decline()}>
    <h2 id="bargain-title" tabindex="-1" autofocus>{title}</h2>
    <p class="muted">children()</p>
    if @bargain.quickest is some(plan) {
      <p class="reason">"Even the quickest way, selling {plan.venue.phrase}, is too slow."</p>
    }
    for i, reason in @bargain.reasons key i { <p class="reason">{reason.words}</p> }
    if @bargain.swap_offers.is_empty() {
      <p class="reason">"No other choice can make up for that."</p>
    } else {
      <SwapOffers offers={@bargain.swap_offers} reasons={@bargain.reasons} question={question}/>
    }
    if not @bargain.day_off_offers.is_empty() {
      <DayOffOffers offers={@bargain.day_off_offers} question={question}/>
    }
    if @bargain.handover_offer is some(offer) { <LaterHandover offer={offer} question={question}/> }
    <footer>
      <button class="primary" on.click={planner.decline()}>"Leave the plan as it is"</button>
    </footer>
  </dialog.AlertDialog>
}

view SwapOffers(offers: [SwapOffer], reasons: [Reason], question: Question) {
  var shows_all = false
  live shown = if @shows_all { offers.size } else { min(offers.size, trades_at_first) }

  <h3>
    if offers.size == 1 { "This would have to give" } else { "One of these would have to give" }
  </h3>
  <ul class="trades" tabindex="-1">
    for i, offer in offers[..@shown] key i {
      <OfferRow
        label={offer.swaps.map(swap => swap.to.phrase()).join(", ")}
        question={question}
        on.agree={planner.agree(offer.trade)}
      >
        <Swaps offer={offer} reasons={reasons}/>
      </OfferRow>
    }
  </ul>
  if @shown < offers.size {
    <button class="link" on.click={@shows_all = true}>"Show {offers.size - @shown} more"</button>
  }
}

view Swaps(offer: SwapOffer, reasons: [Reason]) {
  for i, swap in offer.swaps key i {
    <p class="topic-{swap.from.topic().name}">
      <span class="topic-label">{swap.from.topic().label}</span>
      " " <del>{swap.from.phrase()}</del> " → " <ins>{swap.to.phrase()}</ins>
    </p>
    further = further_reasons(swap.from, offer.plan, planner.estate, reasons)
    if not further.is_empty() {
      <small class="why">{further.map(reason => reason.words).join(" ")}</small>
    }
  }
  <small>
    "Leaves up to {pounds(estimate(offer.plan, planner.estate.house).proceeds())} for the estate."
  </small>
}

view DayOffOffers(offers: [DayOffOffer], question: Question) {
  <h3>"If a day off could go"</h3>
  <ul class="trades freed">
    for offer in offers key offer.listed.at {
      entry = offer.listed.entry
      <OfferRow
        label="give up {entry.name}"
        question={question}
        on.agree={planner.agree_to_give_up(offer)}
      >
        <p>"Give up “{entry.name}”"</p>
        <small>
          "{days.span_name(entry.first, entry.last, planner.today)}. Nothing else has to give."
        </small>
      </OfferRow>
    }
  </ul>
}

view LaterHandover(offer: HandoverOffer, question: Question) {
  live name = days.full_name(offer.handover.day_number(), planner.today)

  <h3>"If the keys could wait"</h3>
  <ul class="trades later">
    <OfferRow
      label="hand over on {@name}"
      question={question}
      on.agree={planner.agree_to_wait(offer)}
    >
      <p>"Hand over on {@name}"</p>
      <small>"Nothing else has to give."</small>
    </OfferRow>
  </ul>
}

view OfferRow(label: Str, question: Question, children: view(), on.agree) {
  // A dialog hands the focus back to what opened it, which agreeing may have removed.
  fn agree() {
    on.agree()
    match question {
      :why_not(option) => focus_if_chosen(option)
      :clash => Window.focus("standing")
    }
  }

  <li>
    <div>children()</div>
    <button aria-label="Agree: {label}" on.click={agree()}>"Agree"</button>
  </li>
}
