// Says why an option is struck through or the choices clash, and offers the trades that would help.
import widgets/dialog
import ./days
import ./money { estimate, pounds }
import ./notes { note_on }
import ./obstacles { Reason, further_reasons, nearest_plan, reasons_against }
import ./offers { SwapOffer, Question, day_off_offers, swap_offers, handover_offer }
import ./paragraph { focus_if_chosen }
import ./planner

const trades_at_first = 3

pub view Explanation(question: Question) {
  match question {
    :why_not(option) => {
      <Bargain title="Why not “{option.phrase()}”?" question={question}>
        {note_on(option)}
        if question.replaced(planner.current) is some(choice) {
          " It would replace “{choice.phrase()}”."
        }
      </Bargain>
    }
    :clash => {
      <Bargain title="What has to give?" question={question}>
        "Nothing changes until you agree to it."
      </Bargain>
    }
  }
}

view Bargain(title: Str, question: Question, children: view()) {
  var shows_all = false
  live wanted = question.wanted()
  live trades = swap_offers(question, planner.current, planner.possible)
  live shown = if @shows_all { @trades.size } else { min(@trades.size, trades_at_first) }
  live spare_entries = day_off_offers(question, planner.current)
  live later = handover_offer(question, planner.current, planner.today)

  // If no trade helps, the other choices aren't to blame.
  live reasons = reasons_against(
    if @trades.is_empty() { @wanted } else { question.wanted_and_others(planner.current) },
    planner.estate,
    planner.today,
  )

  <dialog.AlertDialog class="bargain" aria-labelledby="bargain-title" on.close={planner.decline()}>
    <h2 id="bargain-title" tabindex="-1" autofocus>{title}</h2>
    <p class="muted">children()</p>
    if @trades.is_empty() and @reasons.any(reason => reason.obstacle == :lack_of_time) {
      quickest = nearest_plan(@wanted, planner.estate)
      <p class="reason">"Even the quickest way, selling {quickest.venue.phrase}, is too slow."</p>
    }
    for i, reason in @reasons key i { <p class="reason">{reason.words}</p> }
    if @trades.is_empty() {
      <p class="reason">"No other choice can make up for that."</p>
    } else {
      <h3>
        if @trades.size == 1 {
          "This would have to give"
        } else {
          "One of these would have to give"
        }
      </h3>
      <ul class="trades" tabindex="-1">
        for i, offer in @trades[..@shown] key i {
          <TradeOffer
            offer={offer}
            reasons={@reasons}
            on.agree={
              planner.agree(offer.trade)
              focus_outcome(question)
            }
          />
        }
      </ul>
      if @shown < @trades.size {
        <button class="link" on.click={@shows_all = true}>
          "Show {@trades.size - @shown} more"
        </button>
      }
    }
    if not @spare_entries.is_empty() {
      <h3>"If a day off could go"</h3>
      <ul class="trades freed">
        for offer in @spare_entries key offer.listed.at {
          entry = offer.listed.entry
          <OfferRow
            label="give up {entry.name}"
            on.agree={
              planner.agree_to_give_up(offer)
              focus_outcome(question)
            }
          >
            <p>"Give up “{entry.name}”"</p>
            <small>
              "{days.span_name(entry.first, entry.last, planner.today)}. Nothing else has to give."
            </small>
          </OfferRow>
        }
      </ul>
    }
    if @later is some(offer) {
      name = days.full_name(offer.handover.day_number(), planner.today)
      <h3>"If the keys could wait"</h3>
      <ul class="trades later">
        <OfferRow
          label="hand over on {name}"
          on.agree={
            planner.agree_to_wait(offer)
            focus_outcome(question)
          }
        >
          <p>"Hand over on {name}"</p>
          <small>"Nothing else has to give."</small>
        </OfferRow>
      </ul>
    }
    <footer>
      <button class="primary" on.click={planner.decline()}>"Leave the plan as it is"</button>
    </footer>
  </dialog.AlertDialog>
}

// A dialog hands the focus back to what opened it, which agreeing may have removed.
fn focus_outcome(question: Question) {
  match question {
    :why_not(option) => focus_if_chosen(option)
    :clash => Window.focus("standing")
  }
}

view TradeOffer(offer: SwapOffer, reasons: [Reason], on.agree) {
  <OfferRow label={offer.swaps.map(swap => swap.to.phrase()).join(", ")} on.agree={on.agree()}>
    for i, swap in offer.swaps key i {
      <p class="topic-{swap.from.topic().name}">
        <span class="topic-label">{swap.from.topic().label}</span>
        " " <del>{swap.from.phrase()}</del> " → " <ins>{swap.to.phrase()}</ins>
      </p>
      further = further_reasons(swap.from, offer.plan, planner.estate, reasons)
      if not further.is_empty() {
        <small class="why">{further.map(reason => reason.words).join(" ")}</small>
      }
    }
    <small>
      "Leaves up to {pounds(estimate(offer.plan, planner.estate.house).proceeds())} for the estate."
    </small>
  </OfferRow>
}

view OfferRow(label: Str, children: view(), on.agree) {
  <li>
    <div>children()</div>
    <button aria-label="Agree: {label}" on.click={on.agree()}>"Agree"</button>
  </li>
}
