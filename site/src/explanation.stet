// Says why an option is struck through or the choices clash, and offers the trades that would help.
import widgets/dialog
import ./days
import ./money { estimate, pounds }
import ./notes { note_on }
import ./obstacles { next_possible_handover, reasons_against }
import ./options { Option, choice_for, choices_besides }
import ./planner
import ./plans { Plan }
import ./sheet { Trade }
import ./trades { given_up, trades_for }

const trades_at_first = 3

pub view Explanation(question: planner.Question) {
  match question {
    :why_not(option) => {
      others = choices_besides(planner.choices, option.topic())
      <Bargain title="Why not “{option.phrase()}”?" wanted={[option]} others={others}>
        {note_on(option)}
        if choice_for(planner.choices, option.topic()) is some(choice) {
          " It would replace “{choice.phrase()}”."
        }
      </Bargain>
    }
    :clash => {
      <Bargain title="What has to give?" wanted={[]} others={planner.choices}>
        "Nothing changes until you agree to it."
      </Bargain>
    }
  }
}

// `others` are the choices that may have to give, to make room for what's `wanted`.
view Bargain(title: Str, wanted: List<Option>, others: List<Option>, children: view()) {
  var shows_all = false
  live trades = trades_for(wanted, others, planner.possible)
  live shown = if @shows_all { @trades.size } else { min(@trades.size, trades_at_first) }
  live later = next_possible_handover(wanted + others, planner.estate)

  // If no trade helps, the other choices aren't to blame.
  live reasons =
    reasons_against(if @trades.is_empty() { wanted } else { wanted + others }, planner.estate)

  <dialog.AlertDialog class="bargain" aria-labelledby="bargain-title" on.close={planner.decline()}>
    <h2 id="bargain-title" tabindex="-1" autofocus>{title}</h2>
    <p class="muted">children()</p>
    for reason in @reasons { <p class="reason">{reason}</p> }
    if @trades.is_empty() {
      <p class="reason">"No other choice can make up for that."</p>
    } else {
      <h3>
        if @trades.size == 1 {
          "This would have to give"
        } else {
          "One of these would have to give"
        }
      </h3>
      <ul class="trades" tabindex="-1">
        for i, plan in @trades[..@shown] key i {
          <TradeOffer plan={plan} wanted={wanted} others={others}/>
        }
      </ul>
      if @shown < @trades.size {
        <button class="link" on.click={@shows_all = true}>
          "Show {@trades.size - @shown} more"
        </button>
      }
    }
    if @later is some(date) {
      name = days.long_name(date.day_number())
      <h3>"If the keys could wait"</h3>
      <ul class="trades later">
        <Offer label="hand over on {name}" on.agree={planner.agree_to_wait(date, wanted)}>
          <p>"Hand over on {name}"</p>
          <small>"Nothing else has to give."</small>
        </Offer>
      </ul>
    }
    <footer>
      <button class="primary" on.click={planner.decline()}>"Leave the plan as it is"</button>
    </footer>
  </dialog.AlertDialog>
}

view TradeOffer(plan: Plan, wanted: List<Option>, others: List<Option>) {
  live lost = given_up(plan, others).sorted_by(choice => Int(choice.topic()))
  live instead = @lost.map(choice => plan.option(choice.topic()))
  live trade = Trade { gives: given_up(plan, planner.choices), takes: wanted + @instead }

  <Offer
    label={@instead.map(option => option.phrase()).join(", ")}
    on.agree={planner.agree(@trade)}
  >
    for i, choice in @lost key i {
      <p class="topic-{choice.topic().name}">
        <span class="topic-label">{choice.topic().label}</span>
        " " <del>{choice.phrase()}</del> " → " <ins>{plan.option(choice.topic()).phrase()}</ins>
      </p>
    }
    <small>
      "Leaves up to {pounds(estimate(plan, planner.estate.house).proceeds())} for the estate."
    </small>
  </Offer>
}

view Offer(label: Str, children: view(), on.agree) {
  <li>
    <div>children()</div>
    <button aria-label="Agree: {label}" on.click={on.agree()}>"Agree"</button>
  </li>
}
