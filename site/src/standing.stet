// A line on how the plan stands, with the thing to do next.
import ./planner

pub view Standing() {
  <div class="standing" class.alarming={not planner.prospects.fits}>
    <p role="status">{summary()}</p>
    if not planner.prospects.fits {
      <button on.click={planner.ask_about_clash()}>"See what has to give"</button>
    }
  </div>
}

fn summary() -> Text {
  if planner.possible.plans.is_empty() { return "No way of selling can empty the house by then." }
  if not planner.prospects.fits {
    return "{planner.clashes.size.with_noun("choice clashes", "choices clash")}, so the plan can’t be printed."
  }

  if planner.current.open_topics().is_empty() {
    return "It’s all settled, and the house is empty in time."
  }

  "{planner.prospects.plans.size.with_noun("plan still empties", "plans still empty")} the house in time."
}
