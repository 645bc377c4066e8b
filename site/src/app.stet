// A planner for selling the contents of a house, which works back from the day it has to be empty.
import icons { Icon }
import widgets/shortcuts
import widgets/tooltips
import ./costs { Costs }
import ./days_off_editor { DaysOffEditor }
import ./explanation { Explanation }
import ./facts { Facts }
import ./paragraph { Paragraph }
import ./planner
import ./printing
import ./sheet { Sheet }
import ./standing { Standing }
import ./timeline { Timeline }

// No other handler can change or remove a day off.
claim never uses Sheet.change_entry except [planner.save_entry]
claim never uses Sheet.remove_entry except [planner.remove_entry]
claim never uses Sheet.accept_without except [planner.agree_to_give_up]

// Nothing is saved behind Undo's back.
claim never uses Storage.set except [planner.change, planner.restore]

type Shortcut = undo | redo

const commands: List<shortcuts.Command<Shortcut>> = [
  shortcuts.Command { id: Shortcut.undo, label: "Undo", keys: "mod+z" },
  shortcuts.Command { id: Shortcut.redo, label: "Redo", keys: "mod+shift+z" },
]

view Page() {
  var listener = shortcuts.Listener()

  fn press(key: KeyEvent) {
    shortcut = @listener.press(key, commands) else return
    match shortcut {
      :undo => planner.undo_change()
      :redo => planner.redo_change()
    }
  }

  <div class="page" on.keydown={press(event)}>
    <Toolbar/>
    if planner.is_stand_in {
      <p class="alert warning unreadable" role="alert">
        "The saved plan couldn’t be read, so this is the sample."
      </p>
    }
    <main class="sheet" class.unprintable={not printing.is_allowed}>
      <Facts/>
      <div class="plan">
        <Paragraph/>
        <Standing/>
        <Timeline/>
      </div>
      <Costs/>
    </main>
    <printing.PaperOnly/>
    if planner.question is some(question) { <Explanation question={question}/> }
    <DaysOffEditor/>
    <tooltips.Tooltips/>
  </div>
}

view Toolbar() {
  <header class="toolbar">
    <span class="wordmark">"Empty House Sale Planner"</span>
    <div class="tools">
      <button
        class="ghost icon"
        aria-label="Undo"
        data-tip="Undo"
        disabled={not planner.history.can_undo()}
        on.click={planner.undo_change()}
      >
        <Icon name={icons.undo_2}/>
      </button>
      <button
        class="ghost icon"
        aria-label="Redo"
        data-tip="Redo"
        disabled={not planner.history.can_redo()}
        on.click={planner.redo_change()}
      >
        <Icon name={icons.redo_2}/>
      </button>
      <button class="ghost" disabled={planner.choices.is_empty()} on.click={planner.reopen_all()}>
        "Start over"
      </button>
      <printing.PrintButton/>
    </div>
  </header>
}
