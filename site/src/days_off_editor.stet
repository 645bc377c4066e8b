// Lists the days off, and has a form for one entry at a time.
import widgets/dialog
import ./days
import ./days_off { DayOff, Kind, Listed, Refusal, most_entries }
import ./drafts { Draft, draft_of }
import ./planner

type Editing = new_entry | entry(Listed)

var is_open = false

pub view DaysOffPhrase() {
  <button class="plain phrase days-off" aria-haspopup="dialog" on.click={@is_open = true}>
    {planner.estate.days_off.summary()}
  </button>
}

pub view DaysOffEditor() {
  if @is_open { <Editor/> }
}

view Editor() {
  var editing: Editing? = none

  // The focus goes back to the button that opened the form, wherever its row now is.
  fn leave_form() {
    was = @editing
    @editing = none
    rows = planner.estate.days_off.by_first_day()
    focus_row(
      if was is some(:entry(listed)) { rows.find_where(it => it.at == listed.at) } else { none }
    )
  }

  <dialog.Dialog class="editor" aria-labelledby="editor-title" on.close={@is_open = false}>
    <h2 id="editor-title">"Days off"</h2>
    match @editing {
      none => <Overview on.edit={@editing = value}/>
      some(:new_entry) => <EntryForm listed={none} on.done={leave_form()}/>
      some(:entry(listed)) => <EntryForm listed={listed} on.done={leave_form()}/>
    }
  </dialog.Dialog>
}

fn focus_row(row: Int?) {
  if row is some(at) {
    Window.focus_match(".entries .change", at)
  } else {
    Window.focus("add-entry")
  }
}

view Overview(on.edit: Editing) {
  live rows = planner.estate.days_off.by_first_day()

  fn remove(row: Int, listed: Listed) {
    planner.remove_entry(listed)
    focus_row(if @rows.is_empty() { none } else { min(row, @rows.size - 1) })
  }

  <label>
    <input
      type="checkbox"
      role="switch"
      checked={planner.estate.days_off.is_shut_on_holidays}
      on.change={planner.set_facts([:is_shut_on_holidays(checked)])}
    />
    "Shut on bank holidays"
  </label>
  if @rows.is_empty() {
    <p class="muted">"Add any days when the house is shut, or the auctioneer is away."</p>
  } else {
    // A new key gives new buttons, so a double click on Remove doesn't take the next row too.
    <ul class="entries" key={@rows.size}>
      for row, listed in @rows key row {
        <EntryRow
          entry={listed.entry}
          on.change={on.edit(:entry(listed))}
          on.remove={remove(row, listed)}
        />
      }
    </ul>
  }
  <footer>
    <button id="add-entry" on.click={on.edit(:new_entry)}>"Add a day off"</button>
    <button class="primary" on.click={@is_open = false}>"Done"</button>
  </footer>
}

view EntryRow(entry: DayOff, on.change, on.remove) {
  <li>
    <div>
      <p>{entry.name}</p>
      " "
      <small>
        "{days.span_name(entry.first, entry.last, planner.today)}, {entry.kind.phrase}"
        if entry.can_be_given_up { ", could be given up" }
      </small>
    </div>
    <button class="ghost small change" aria-label="Change {entry.name}" on.click={on.change()}>
      "Change"
    </button>
    <button class="ghost small" aria-label="Remove {entry.name}" on.click={on.remove()}>
      "Remove"
    </button>
  </li>
}

// It adds an entry, unless it's given one to change.
view EntryForm(listed: Listed?, on.done) {
  var draft = listed.map(it => draft_of(it.entry)) else Draft {}

  // Nobody should fill in the form before they hear that there's no room.
  var refusal: Refusal? = if listed is none and planner.current.entries().size == most_entries {
    :full
  } else {
    none
  }

  fn submit() {
    planner.save_entry(listed, @draft.entry()) catch refusal {
      @refusal = refusal
      Window.scroll_into_view("entry-footer")
      return
    }

    on.done()
  }

  <form on.submit={submit()}>
    <label>"Name" <input autofocus value={edit @draft.name}/></label>
    <div class="columns">
      <label>"First day" <input type="date" value={edit @draft.first}/></label>
      <label>"Last day, if it’s more than one" <input type="date" value={edit @draft.last}/></label>
    </div>
    <label>
      "Kind"
      <select value={edit @draft.kind}>
        for kind in Kind.all { <option value={kind.name}>{kind.phrase}</option> }
      </select>
    </label>
    <label><input type="checkbox" checked={edit @draft.can_be_given_up}/>"Could be given up"</label>
    <footer id="entry-footer">
      if @refusal is some(refusal) { <p class="alert danger" role="alert">{refusal.reason}</p> }
      <button type="button" on.click={on.done()}>"Cancel"</button>
      <button class="primary">"Save"</button>
    </footer>
  </form>
}
