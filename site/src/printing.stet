// Only a plan that's complete and has no clash reaches paper. The browser's own Print can't be
// disabled, so until then the print styles put a refusal in the plan's place.
import icons { Icon }
import ./planner

pub live is_allowed = planner.current.can_print()

pub view PrintButton() {
  <button class="primary" disabled={not @is_allowed} on.click={Window.print()}>
    <Icon name={icons.printer}/>"Print"
  </button>
}

pub view PaperOnly() {
  if @is_allowed {
    <footer class="paper-only signatures">
      <p>"Executor"</p>
      <p>"Auctioneer"</p>
      <p>"Date"</p>
    </footer>
  } else {
    <p class="paper-only refusal">{refusal()}</p>
  }
}

fn refusal() -> Text {
  if not planner.prospects.fits {
    return "This plan can’t be printed until its clashes are resolved."
  }

  open = planner.current.open_topics().map(topic => topic.label.lower_ascii()).join(", ")
  "This plan can’t be printed yet. Still to settle: {open}."
}
