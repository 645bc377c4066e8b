// A line on how the plan stands, with the thing to do next.
import ./planner

pub view Standing() {
  <div tabindex="-1" class="standing" class.alarming={not planner.prospects.fits}>
    <div>
      <p id="standing" role="status" tabindex="-1">{summary()}</p>
      if planner.prospects.fits and not planner.current.open_topics().is_empty() {
        <small class="hint">"Touch a phrase to choose it, or a struck one to ask why not."</small>
      }
    </div>
    if not planner.prospects.fits {
      <button on.click={planner.ask_about_clash()}>"See what has to give"</button>
    } else if not planner.current.open_topics().is_empty() {
      <button
        data-tip="Takes the remaining plan that leaves most for the estate."
        on.click={planner.settle_the_rest()}
      >
        "Settle the rest for us"
      </button>
    }
  </div>
}

fn summary() -> Text {
  if planner.possible.plans.is_empty() { return "No way of selling can empty the house by then." }
  if not planner.prospects.fits {
    return "{planner.marked.clashes.size.with_noun("choice clashes", "choices clash")}, so the plan can’t be printed."
  }

  if planner.current.open_topics().is_empty() {
    return "It’s all settled, and the house is empty in time."
  }

  count = planner.prospects.plans.size
  "{count.with_noun("plan still empties", "plans still empty")} the house in time."
}
